# Notes

README.md explains the words that are used here.

## Rules that must always hold
1. No piece has more vertices than the limit.
2. No crack opens, whichever pieces are shown full and whichever coarse. A position that several pieces
   share has the same whole numbers in each.
3. Vertices on opposite sides of a texture seam are never merged, in a piece or in its copy. Faces under
   different `usemtl`, `mtllib` or `usemap` names never even share a piece.
4. Each note covers exactly the surviving triangles of its original faces. It marks the same part of the
   wall, within the same border, whether that's coarse or full, and joined or not. No triangle of a copy
   lies partly in a note, even where notes overlap.
5. No face, position, spot or note is silently lost or misread. Each triangle is in exactly one piece, or
   its face is in the report. Joining loses none, even where two faces lie on each other, and changes
   none of the numbers at a triangle's corners.
6. A sound face comes through whole, on any grid, and is never reported. It has two triangles fewer
   than it has corners, which all face its way and cover its rounded outline exactly. A face is
   *sound* if its outline neither touches nor crosses itself, and runs the same way round, both as
   scanned and as rounded. Corners along a straight side are fine. So is touching along its bridges
   and at their ends. A *bridge* is a side that the outline walks once each way between the same two
   positions, with the face on both sides of it. Bridges may join end to end, or end at the same
   corner, and each visit to an end counts as a corner. All this is as seen along the axis that shows
   the most of the scanned face. Where axes tie, sound along one of them is enough, and the first such
   axis of x, y and z is used.
7. The output appears whole or not at all, and never replaces anything.
8. The triangles of a face that isn't sound cover it as it was scanned and nothing else, and face the
   same way, unless it's reported as `folded`. That's before rounding.
9. No triangle is written facing backward on the grid unless its face is reported as `folded`. That's
   as seen along the axis by which the face is judged. One that's exactly edge on isn't backward.
10. A coarse copy's vertices are some of its piece's, with the same five numbers, and none is merged or
    unused. It keeps every vertex and edge that lies on the piece's outline, a hole, a seam or a note's
    border, or that another piece shares. It opens no hole, and closes none.
11. No point of the wall or its paint moves by more than the `--coarse` distance. Every point of a
    piece, not only each vertex, is at most that far from a point of the copy that shows the same spot
    of the photograph. That's judged by the whole numbers written, times their steps.
12. Every triangle of a copy has area. At each of its corners, it faces less than a right angle away
    from at least one of the full piece's triangles at that vertex.
13. No piece holds parts that are far apart, whatever their shapes and however they're turned. Any of
    its triangles can be reached from any other, through the piece's own triangles, without crossing
    a gap over 1.25 times as wide as a full piece of them. A *gap* is the straight line between the
    nearest corners of two triangles. A *full piece* is as wide as √limit times the mean of
    √(2 × area) over the piece's triangles.

## Other rules

### Reading
- A line ends with LF, CR LF or CR, and the file may begin with a byte-order mark.
- A line whose statement ends in `\` goes on to the next, even if that's the end of a name. But if the
  next begins with the keyword of a statement that's read or dropped, as a whole word, the model is
  refused at the line that ends in `\`. A `\` that's alone on its line, with no statement begun, swallows
  nothing and is allowed. A comment is never continued.
- A mistake in a continued statement is refused with the number of its first line. But a last line with
  no ending is refused with its own number.
- A `usemtl`, `mtllib` or `usemap` name may contain `#`, so it can't be followed by a comment.
- In a `v` or `vt`, a number with `#` directly after its decimal point, such as `-1.#IND00`, is refused
  just as `nan` is. That `#` begins no comment.
- Coordinates must be within ±4e9. A step has at most 8 decimal places.
- Normals, even broken ones, are dropped, as are colors, groups, lines and points. Any other unknown
  statement is refused, and so is a model with no faces.
- A corner with no spot is refused, and so is one that names a `v` or `vt` from later in the file.
- A face comes under the latest `usemtl`, `mtllib` and `usemap` names before it, each of which is empty
  until it's given. They're compared exactly as they're written, even for a face that collapses.
  Material files aren't read.
- A note that names a face which doesn't exist is refused.

### Cutting and rounding
- A corner is a *repeat* if its position and spot have the same numbers, as scanned, as the corner
  before it, whichever lines it names. So is a last corner that has the first's. The one written first
  is kept, and the face is judged, cut and counted as if its repeats weren't there. If fewer than three
  corners would be left, it's collapsed, and counted as it was written.
- The grid passes through the model's origin, so separate runs with the same step line up. A tie
  rounds toward positive infinity.
- How much an axis shows of a face is its net area there, in which loops that run opposite ways cancel.
  But a bow tie isn't seen edge on for that: another axis is used if, counting both loops, it clearly
  shows over twice as much as a string around the corners would hold along the first.
- A face isn't sound if its bridges cut it in two, as a slit does whose tip touches the far side.
- A narrow gap that only rounding closes isn't a bridge. A bridge's positions have to have the same
  numbers as scanned, whichever lines they're on.
- A sound face gets no hairline where there's room to avoid one. The Ls, the U, the five-cornered
  square and the walls with niches in src/samples.tests, at any angle and begun at any corner, get no
  triangle under 100 steps wide on the default grid.
- A face that isn't sound is split before it's rounded, as it looks along the axis that shows the most
  of it. It's converted, and reported as `folded`, even if a triangle has to face backward, as in a bow
  tie, or if rounding turns over a sliver that's about a step wide, which may be the whole face.
- A face with no area as scanned, such as three corners in line, faces the way that it does once it's
  rounded. So it's only folded if its triangles then face both ways.
- A note whose faces all collapsed is kept, with a warning. Collapsed faces don't change the exit code,
  even if nothing is left.

### Pieces and their copies
- A piece may gather a flake of much finer triangles than its own. It leaves a finer wall alone, or
  ends early, if those triangles would make a gap too wide for it.
- Another piece *shares* a vertex if it has one whose position has the same whole numbers, even from a
  different `v` line. So such a vertex stays in the copy.
- A vertex that the numbered rules don't need should leave the copy, though a copy needn't have the
  fewest triangles possible. One stays where the surface branches or touches itself, or where the
  photograph is folded or has no area. One with over 12 neighbors may stay because the search for a way
  to do without it gave up.
- The same input always gives the same copies.
- Take a wall of 1 mm squares, carved to a depth of 2 mm × sin(x / 9 mm) × sin(y / 7 mm), with a seam
  every 40 mm each way. `--coarse 0.0005` leaves at most a tenth of its triangles. Four million
  triangles of it, or of a flat wall with no seams, take about a minute at most.
