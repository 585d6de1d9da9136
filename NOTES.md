# Notes

## Open questions
- SPEC.md names no formats. The model is read as Wavefront OBJ, whose corners name a position and a
  spot separately, and the notes and all output are JSON. Is that what the project and its viewer use?
- SPEC.md gives no vertex limit and no grid, so both are options. Are the defaults right?

## Rules that must always hold
1. No piece has more vertices than the limit.
2. A position that several pieces share has the same whole numbers in each, so no crack opens.
3. Vertices on opposite sides of a texture seam are never merged.
4. Each note covers exactly the surviving triangles of its original faces.
5. Nothing vanishes unreported: each triangle is in exactly one piece, or its face is in the report.
6. The triangles of a concave face cover that face and nothing else, and face the same way.
7. The output appears whole or not at all, and never replaces anything.
