# scanpieces

Converts a large polygon model of a tomb wall into small indexed triangle pieces for a viewer. It
triangulates concave faces, rounds coordinates onto one grid, grows compact pieces, moves scholars'
notes onto the triangles, and reports the faces that collapsed. It can also give each piece a coarse
copy, for viewing from a distance.

    stet build -o tmp/scanpieces
    tmp/scanpieces example/wall.obj tmp/wall --notes example/notes.json --max-vertices 6 --grid 0.001

That creates the folder tmp/wall, and prints:

    3 faces became 6 triangles in 3 pieces: 1 collapsed, 0 partly collapsed, 0 folded

| Option | Default | Meaning |
|-|-|-|
| `--notes PATH` | none | The notes to remap, all in one file. Giving it twice is a bad option |
| `--max-vertices N` | 65535 | The most vertices in one piece, 3 or more |
| `--grid STEP` | 0.0001 | The grid's step for positions, in the model's units |
| `--spot-grid STEP` | 0.00001 | The grid's step for spots, where a photograph is 1 wide |
| `--coarse DISTANCE` | none | Adds coarse copies, in which nothing moves further than this, in the model's units. It takes the same numbers as `--grid` |
| `--join` | off | Shares vertices even where the model repeats its `v` or `vt` lines |

Any other option that's repeated takes its last value.

The output folder must be new. The exit code is 1 for a mistake in the model or the notes, 2 for a
bad option, a file that can't be read or an output that exists, and 3 if saving failed. A run that's
killed can leave a folder `.partial-tree-of-NAME` beside the output, which the next run to that name removes.

A sound face comes through whole on any grid, and is never reported. That's one whose outline neither
touches nor crosses itself, and runs the same way round, both as scanned and as rounded. It may go in
and out along bridges, as a wall with a niche does, and a corner that's written twice in a row counts
once. NOTES.md has the exact rules, and says what becomes of other faces.

A piece crosses no gap wider than about a full piece of its triangles, which is 0.26 m for 1 mm squares
at the default limit. So it gathers nearby flakes, but a viewer can load one wall without a distant one.

A model of 20 million triangles (1.2 GB) took 24 seconds and 3 GB of memory.

## Input
The **model** is a Wavefront OBJ file. `v` gives a position, `vt` a spot, `f` a face of
`position/spot` corners, and `usemtl` names the photograph for the faces after it.

**Give each photograph its own `usemtl` name.** A model is refused if faces with the same one come under
different `mtllib` or `usemap` names, as they may when two exports are put in one file.

A model is refused if its last line has no ending, and holds anything but blanks or a comment, since
the file may have been cut short. If it's whole, end the line. A cut between two lines can't be
noticed, and nor can one that leaves only blanks or a comment on the last line.

The **notes** are a JSON list of objects. Each has `faces`, which counts the model's `f` statements
from 1, and any other fields that you like.

## Output
Every file is JSON. Pieces, triangles and vertices count from 0, and faces and lines from 1.

| File | Contents |
|-|-|
| piece-00000.json, … | Its `photograph`, its `vertices` as `[x, y, z, u, v]`, and its `triangles` as three indices each. Multiply x, y and z by the grid's step, and u and v by the spot grid's. |
| manifest.json | The `settings`, and the `pieces` in order, each with its `file`, `photograph`, counts, and box from `low` to `high`. |
| notes.json | For each note in order, the `note` as it was written, its `triangles` as `[piece, triangle]`, and its `collapsed_faces`. |
| report.json | Totals, and the faces that `collapsed` (no triangle has any area on the grid), `partly_collapsed` or were `folded` (a triangle faces backward, as scanned or on the grid). Each has its `face`, `line`, `triangles` and how many are `surviving`. |

## Joining repeated lines
**Use `--join` if your exporter writes new `vt` or `v` lines for every face.** You can tell from the
manifest: the pieces have more vertices than triangles, where a wall should have about half as many.
And coarse copies save next to nothing. Leave it off if the model marks a seam by giving its two sides
separate `vt` lines with equal numbers, since joining takes those for repeats.

With it, corners on one photograph share a vertex in their piece if their positions round to the same
numbers and their spots are equal as scanned, whichever lines they name and however they're spelled.
**Spots that differ as scanned are a seam, and stay apart even if they round alike.** A joined vertex
counts once toward `--max-vertices`, and coarse copies are made from the joined pieces. Faces are cut,
counted and reported just as without the option. The manifest's `settings` gain `"join": true`.

A wall of 320,000 triangles with every line repeated went from 960,000 vertices to 169,000, and its
copies from all of its triangles to 6%, just as if it had no repeats. One of 20 million triangles
(2.9 GB) took 31 seconds and 7 GB of memory.

## Coarse copies
`--coarse DISTANCE` prints a second line, such as `coarse triangles: 14 of 32`, and adds to the output.
The full pieces, notes.json and report.json are just as they are without it.

| File | Contents |
|-|-|
| coarse-00000.json, … | The copy of piece-00000.json, in the same form, on the same photograph and grids. Its vertices are some of the piece's, but have their own indices. |
| manifest.json | The `settings` gain `coarse`. So does each piece, with its copy's `file` and counts of `vertices` and `triangles`. The piece's box holds its copy too. |
| coarse-notes.json | For each note in order, the `note` as it was written but without `faces`, and its `triangles` in the copies as `[piece, triangle]`, ascending. With no notes it's an empty list. |

A viewer opens with the manifest, the copies and coarse-notes.json. When the visitor comes near enough
to a piece's box that DISTANCE would show, it fetches that piece and draws it in place of its copy.
Each piece can be swapped by itself, since any mix of full and coarse ones meets without a crack. To
mark a note, it uses coarse-notes.json for the pieces that it shows coarse, and notes.json for those
that it shows full. The two files have the notes in the same order, and mark the same part of the wall.

No point of the wall or its paint moves by more than DISTANCE. A copy keeps every vertex and edge on
its piece's outline, a hole, a seam or a note's border, and any that another piece shares. So **many
seams, notes or small pieces limit the saving**, and a model that repeats its `vt` lines for every face
gets next to none without `--join`. NOTES.md has the exact rules.

With `--coarse 0.0005`, a carved wall of 4 million triangles, with a seam every 40 mm, kept 6% of them.
That took 10 seconds on four cores. Each piece is thinned on one core, so as a single piece it took 30.

## Limits
- About 1 in 100 bow ties on a very rough wall, with relief a tenth of their width, passes as sound.
- A face that laps over itself may be covered twice, unreported, and one that touches itself other than at a bridge may get hairlines.
- Two exports in one file whose `usemtl`, `mtllib` and `usemap` names all agree can't be told apart, so
  they're taken for one photograph.
- Numbers above 2^53 are written exactly, but a JavaScript viewer would round them.

## What's proved, and what's tested
The proofs begin with the model and the notes as they were read, once repeated corners are dropped, and
end with the records that are then written as JSON. src/conversion.stet joins them up. They cover any
run that finishes. Numbers are read to a billionth, and a photograph is known only by its `usemtl` name.

Proved of the pieces, the notes and the report:
- No piece has more vertices than the limit.
- Each position and spot goes to the nearest grid line, and each corner of a piece's triangles gets
  those very numbers. So a position that pieces share is the same in each.
- Corners on different photographs never share a vertex. Two corners in a piece share one if they name
  the same `v` and `vt` lines, and not otherwise. With `--join`, the test is instead that their
  positions round alike and their spots are equal as scanned.
- Joining loses no triangle, and changes neither its face nor any of the numbers at its corners. So a
  note marks the same part of the full pieces, joined or not.
- Each triangle that a face is cut into survives if it has area on the grid. It's then in exactly
  one piece, with that face's photograph and the numbers of its corners. The pieces have no other triangles.
- A note lists each surviving triangle of its faces once, and no other. Its `collapsed_faces` are
  exactly those of its faces that have no triangle left.
- The report's `collapsed` are exactly the faces with no triangle left. Its `partly_collapsed` are
  those with some left, but fewer than their corners less two. Its `folded` are those that the cutting
  found to be folded. No list has a face twice, and the lines, counts and totals are right.
- The manifest has each piece's photograph and counts, and the smallest box around its vertices.
- The output is written only by one call of the library's all-or-nothing save, which is told to
  replace nothing. What that call then does is only tested.

Proved of how a face is cut. The program looks at each face along one axis, and decides whether it's
sound. These rules hold as seen along that axis. Choosing it, and deciding rightly, are only tested.
- No triangle is written facing backward unless its face is reported as folded.
- A face that's found sound is never folded, and each of its triangles has area and faces forward on
  the grid. **That they cover the face is only tested.**
- Any other face is cut into two triangles fewer than it has corners. It's folded if one of them faces
  backward, as scanned or on the grid. If none does, it isn't folded, and they cover the face and
  nothing else, twice over where it overlaps itself.

Proved of the coarse copies:
- A copy is on its piece's photograph. Each corner of its triangles is one of the piece's vertices,
  with the same numbers, and no two of those are merged. That it keeps the piece's seams, outline and
  holes is checked on every run, as described below.
- The manifest has each copy's name and counts.
- The arithmetic that compares a gap with DISTANCE, or two directions with a right angle, is exact.
  Finding the gaps and the directions is only tested, and **so is the promise that nothing moves by
  more than DISTANCE.**

Only tested:
- Reading the model and the notes, handing them on, and writing each record as JSON under the right name.
- That just the repeated corners are dropped, and that a statement with no line ending is refused.
- That a `\` before another statement, a broken number such as `-1.#IND00`, a `usemtl` name under two
  `mtllib` or `usemap` names, and a second `--notes` are refused.
- That the cutting is given a face's own positions, as scanned and as rounded.
- That a sound face, with bridges or without, gets two triangles fewer than it has corners, which cover
  its rounded outline exactly, and that it isn't reported.
- That a sound face gets no hairlines where there's room.
- That a face which only touches itself isn't called folded, and that a bow tie is, even on an uneven
  wall.
- That pieces are compact and well filled, and that none is empty or has a spare vertex.
- That no piece holds parts that are far apart, whatever their shapes and however they're turned, and
  that nearby flakes are gathered.
- That no point of a piece is more than DISTANCE from its copy, and that each triangle of a copy has
  area and faces as the piece does at its corners.
- That no triangle of a copy lies partly in a note, and that a coarse note loses nothing but `faces`.
- That a copy has no spare vertex, doubles no edge, is thinned well, and is the same on every run.
- That `--coarse` changes nothing in the full pieces, notes.json or report.json.
- That a joined export gets the same pieces and copies as one with no repeats.
- That any model converts without a crash or an endless loop.
- That the output is whole or absent after a kill, a power cut or a failing disk, and replaces nothing.

Checked on every run: that indices and sums are in range, that a triangle joins a piece on its own
photograph, and that a sound face doesn't run out of ears to cut. If a check failed, the program would
stop without saving. So it would if a coarse copy failed one of these checks, which are proved to mean
what they say. A border here is the edges that are left once those that run opposite ways have cancelled.
- A copy has the same border as its piece, which takes in its outline, holes and seams.
- It keeps each vertex at a point where another piece has one, and each edge between two of those.
- A note's triangles in all the copies have the same border as its triangles in all the pieces.

test/large_wall.py checks the built program's output for a wall of 160,000 faces, by its own arithmetic.
test/large_face.py does the same for single faces of 300,000 corners.
test/far_walls.py does it for the pieces of large walls that face each other.
test/coarse_copies.py does it for the coarse copies of 150 awkward walls, and of a carved one.
test/joined_walls.py compares joined walls with the same ones unjoined, or exported without repeats.
slow/coarse_walls.py, which is run by hand, times the copies of walls of 4 million triangles.
