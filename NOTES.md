# Notes

## Open questions
- SPEC.md names no formats. The model is read as Wavefront OBJ, whose corners name a position and a
  spot separately, and the notes and all output are JSON. Is that what the project and its viewer use?
- SPEC.md gives no vertex limit and no grid, so both are options. Are the defaults right?

## Rules that must always hold
1. No piece has more vertices than the limit.
2. A position that several pieces share has the same whole numbers in each, so no crack opens.
3. Vertices on opposite sides of a texture seam are never merged.
4. Each note covers exactly the surviving triangles of its original faces.
5. Nothing vanishes unreported: each triangle is in exactly one piece, or its face is in the report.
6. The triangles of a concave face cover that face and nothing else, and face the same way.
7. The output appears whole or not at all, and never replaces anything.

## Other rules
- A seam is wherever corners name different `vt` lines or photographs, even if the numbers are equal.
  A model that repeats its `vt` lines for every face therefore gets no shared vertices.
- A corner with no spot is refused, and so is one that names a `v` or `vt` from later in the file.
- A photograph is known by its `usemtl` name, which is "" before the first. Material files aren't read.
- Normals, colors, groups, lines and points are dropped. Any other unknown statement is refused, and
  so is a model with no faces.
- Coordinates must be within ±4e9, and are read to a billionth. A step has at most 8 decimal places.
- The grid passes through the model's origin, so separate runs with the same step line up. A tie
  rounds toward positive infinity.
- A face is split before it's rounded, as it looks along the axis that shows the most of it. Rounding
  can then turn over a sliver that's about a step wide. That triangle is kept, and isn't reported.
- A face that can't be split without a triangle facing backward, as when its outline crosses itself,
  is still converted, and is reported as `folded`. Rule 6 can't hold for it.
- A piece is on one photograph. It may hold nearby parts that don't touch, but not distant ones.
- A note that names a face which doesn't exist is refused. One whose faces all collapsed is kept, with
  a warning. Collapsed faces don't change the exit code, even if nothing is left.
