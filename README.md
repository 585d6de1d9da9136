# scanpieces

A scan of a tomb wall is a large model made of polygons, painted from photographs, with scholars' notes
attached to some of its faces. A viewer takes only triangles, in pieces of a limited size. This command
converts the one into the other. It cuts the faces into triangles, rounds their coordinates onto one
grid, shares them out among compact pieces, moves the notes onto the triangles, and reports the faces
that didn't come through whole. It can also give each piece a coarse copy, for viewing from a distance.

## Converting a wall
Run these from the top of the project:

    stet build -o tmp/scanpieces
    tmp/scanpieces example/wall.obj tmp/wall --notes example/notes.json --max-vertices 6 --grid 0.001

The second command creates the folder tmp/wall, which mustn't exist yet, and prints:

    3 faces became 6 triangles in 3 pieces: 1 collapsed, 0 partly collapsed, 0 folded

| Option | Default | Meaning |
|-|-|-|
| `--notes PATH` | none | The notes to move, all in one file |
| `--max-vertices N` | 65535 | The most vertices in one piece, 3 or more |
| `--grid STEP` | 0.0001 | The grid's step for positions, in the model's units |
| `--spot-grid STEP` | 0.00001 | The grid's step for spots, which are places on a photograph that's 1 wide |
| `--coarse DISTANCE` | none | Adds coarse copies, in which nothing moves further than this, in the model's units. It takes the same numbers as `--grid` |
| `--join` | off | Shares vertices even where the model repeats its `v` or `vt` lines |

A second `--notes` is a bad option. Any other option that's repeated takes its last value.

The exit code is 1 for a mistake in the model or the notes, 2 for a bad option, a file that can't be
read or an output that exists, and 3 if saving failed. A run that's killed can leave a folder
`.partial-tree-of-NAME` beside the output, which the next run to that name removes.

A model of 20 million triangles (1.2 GB) took 24 seconds and 3 GB of memory.

## Words used here
- Each corner of a face has a **position** in space, and a **spot**, which is the place on a photograph
  that it's painted from. Other programs call spots texture coordinates.
- A **seam** is an edge where the faces on its two sides are painted from different spots or different
  photographs. Each side needs its own vertices, or the paint would smear.
- A face is **sound** if its outline neither touches nor crosses itself, and runs the same way round,
  both as scanned and as rounded. It may still go in to a niche and back out along the same line, which
  is called a **bridge**. A sound face comes through whole on any grid, and is never reported.
- A **bow tie** is a face whose outline crosses itself, as a square's does if two corners are swapped.
- A **hairline** is a triangle that's so thin that it's hardly more than a line.
- A **flake** is a small scrap of surface that touches nothing else.

NOTES.md has the exact rules.

## Input
The **model** is a Wavefront OBJ file. `v` gives a position, `vt` a spot, `f` a face of `position/spot`
corners, and `usemtl` names the photograph for the faces after it. Numbers are read to a billionth.

**Give each photograph its own `usemtl` name,** since that's all that it's known by. A model is refused
if faces with the same one come under different `mtllib` or `usemap` names, as they may when two exports
are put in one file.

A model is refused if its last line has no ending, and holds anything but blanks or a comment, since
the file may have been cut short. If it's whole, end the line.

The **notes** are a JSON list of objects. Each has `faces`, which counts the model's `f` statements
from 1, and any other fields that you like.

## Output
Every file is JSON. Pieces, triangles and vertices count from 0, and faces and lines from 1.

| File | Contents |
|-|-|
| piece-00000.json, … | Each has its `photograph`, its `vertices` as `[x, y, z, u, v]`, and its `triangles` as three indices each. Multiply x, y and z by the grid's step, and u and v by the spot grid's. |
| manifest.json | It has the `settings`, and the `pieces` in order, each with its `file`, `photograph`, counts, and box from `low` to `high`. |
| notes.json | For each note in order, it has the `note` as it was written, its `triangles` as `[piece, triangle]`, and its `collapsed_faces`. |
| report.json | It has totals, and lists the faces that `collapsed` (no triangle has any area on the grid), `partly_collapsed` (some have none) or were `folded` (one faces backward, as scanned or on the grid). Each has its `face`, `line`, `triangles` and how many are `surviving`. |

A piece that has room crosses a gap up to about as wide as a full piece of its triangles, which is
0.26 m for 1 mm squares at the default limit. So it gathers nearby flakes, but a viewer can load one wall
without a distant one.

## Joining repeated lines
Without `--join`, corners that name different `v` or `vt` lines never share a vertex, even if their
numbers are equal. So **use `--join` if your exporter writes new lines for every face.** You can tell
from the manifest: the pieces have more vertices than triangles, where a wall should have about half as
many. Leave it off if the model marks a seam by giving its two sides separate `vt` lines with equal
numbers, since joining takes those for repeats.

With it, corners on one photograph share a vertex in their piece if their positions round to the same
numbers and their spots are equal as scanned, whichever lines they name and however they're spelled.
**Spots that differ as scanned are a seam, and stay apart even if they round alike.** A joined vertex
counts once toward `--max-vertices`, and coarse copies are made from the joined pieces. Faces are cut,
counted and reported just as without the option. The manifest's `settings` gain `"join": true`.

A wall of 320,000 triangles with every line repeated went from 960,000 vertices to 169,000, just as if it
had no repeats. One of 20 million triangles (2.9 GB) took 31 seconds and 7 GB of memory.

## Coarse copies
`--coarse DISTANCE` prints a second line, such as `coarse triangles: 14 of 32`, and adds to the output.
The full pieces, notes.json and report.json are just as they are without it.

| File | Contents |
|-|-|
| coarse-00000.json, … | This is the copy of piece-00000.json, in the same form, on the same photograph and grids. Its vertices are some of the piece's, but have their own indices. |
| manifest.json | The `settings` gain `coarse`. So does each piece, with its copy's `file` and counts of `vertices` and `triangles`. The piece's box holds its copy too. |
| coarse-notes.json | For each note in order, it has the `note` as it was written but without `faces`, and its `triangles` in the copies as `[piece, triangle]`, ascending. With no notes it's an empty list. |

A viewer opens with the manifest, the copies and coarse-notes.json. When the visitor comes near enough
to a piece's box that DISTANCE would show, it fetches that piece and draws it in place of its copy.
Each piece can be swapped by itself, since any mix of full and coarse ones meets without a crack. To
mark a note, it uses coarse-notes.json for the pieces that it shows coarse, and notes.json for the rest.

A copy keeps every vertex and edge on its piece's outline, a hole, a seam or a note's border, and any
that another piece shares. So **many seams, notes or small pieces limit the saving**, and a model that
repeats its `vt` lines for every face gets next to none without `--join`.

With `--coarse 0.0005`, a carved wall of 4 million triangles, with a seam every 40 mm, kept 6% of them.
That took 10 seconds on four cores. Each piece is thinned on one core, so as a single piece it took 40.

## Limits
- A grid that's coarser than the scan spoils the coarse copies. On the default grid, with
  `--coarse 0.0005`, a flat wall of 0.1 mm squares keeps 1% of its triangles, but one of 0.05 mm squares
  keeps all that survive. Choose a finer `--grid` for such a scan.
- The exit code is 101 if the summary can't be printed, though the output was saved. A script that then
  tries again is refused, since the folder exists.
- Loose flakes that are far from everything each get a tiny piece of their own.
- A model that was cut short between two lines, or in a last line of blanks or a comment, passes as whole.
- Two exports in one file whose `usemtl`, `mtllib` and `usemap` names all agree are taken for one photograph.
- About 1 in 100 bow ties on a very rough wall, with relief a tenth of their width, passes as sound.
- A face that laps over itself may be covered twice, unreported. One that touches itself other than at
  a bridge may get hairlines.
- Numbers above 2^53 are written exactly, but a JavaScript viewer would round them.

## What's proved, and what's only tested
The proofs hold for every run that finishes. They begin with the model and the notes once they've been
read, and end with the records that are then written as JSON. src/conversion.stet joins them up.

**These things are proved.**
- No piece has more vertices than the limit. Each position and spot goes to the nearest grid line, so a
  position that pieces share is the same in each.
- Two corners in a piece share a vertex just if they name the same `v` and `vt` lines, or with `--join`,
  just if their positions round alike and their spots are equal as scanned. A piece has one photograph.
- Each triangle that's cut from a face and has area on the grid is in exactly one piece, with its corners'
  numbers, whether or not it's joined. The pieces have no other triangles.
- A note lists exactly the surviving triangles of its faces, and exactly its faces that collapsed.
- The report lists exactly the faces that lost triangles or were found to be folded, with the right
  lines and counts. The manifest's photographs, counts and boxes are right.
- Seen along the axis that the program chose for a face, no triangle faces backward unless that face is
  reported as folded. A face that's found to be sound is never folded, and its triangles all have area.
  The triangles of any other face that isn't folded cover it and nothing else, twice where it overlaps.
- A coarse copy's triangles use only its piece's vertices, and merge none of them.
- The output is written by one all-or-nothing save, which is told to replace nothing.

**These things are checked on every run,** which would stop without saving if one failed. A copy has the
same outline, holes and seams as its piece, and keeps what another piece shares. A note has the same
border in the copies as in the pieces. Those checks are proved to mean what they say.

**Everything else is only tested.** That includes these things, which matter most.
- The model and the notes are read rightly, repeated corners are dropped, and mistakes are refused.
  Each record is written under the right name.
- Each face is cut by its own positions, along the right axis, and is rightly judged sound or not. A bow
  tie is reported as folded. **A sound face's triangles cover it exactly,** with no needless hairlines.
- Pieces are compact and well filled, gather nearby flakes, and hold no parts that are far apart.
- **Nothing in a copy moves by more than DISTANCE.** Its triangles face as the piece does, and none lies
  partly in a note. The arithmetic that compares distances and directions is proved exact, but finding
  what to compare is only tested.
- Any model converts without a crash or an endless loop. After a kill, a power cut or a failing disk, the
  output is whole or absent.

`stet prove` checks the proofs. `stet test` runs each module's tests, which are beside it, and those of
the whole command, which are in src/command/. `stet test --scripts` also runs the scripts in test/, which
check the built program's output for large and awkward walls by their own arithmetic.
slow/coarse_walls.py is run by hand, and times the copies of walls of 4 million triangles.
