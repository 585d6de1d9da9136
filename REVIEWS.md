# Reviews

## 2027-01-09, after `--join`
One bug was found. It loses no data, and breaks none of the numbered rules in NOTES.md.

### Bug: one piece can hold walls that are far apart
**Input.** Two painted bands on one photograph face each other across a corridor 1.5 m wide. Each is
6 m by 30 mm, of 1 mm squares. This writes them, and `scanpieces bands.obj out` converts them:

    LENGTH, HEIGHT, APART = 6000, 30, 1.5
    count = (LENGTH + 1) * (HEIGHT + 1)
    with open("bands.obj", "w") as file:
        for y in (0, APART):
            for z in range(HEIGHT + 1):
                for x in range(LENGTH + 1):
                    print(f"v {x}e-3 {y} {z}e-3\nvt {x}e-4 {z}e-4", file=file)
            for z in range(HEIGHT):
                for x in range(LENGTH):
                    low = z * (LENGTH + 1) + x - count
                    corners = low, low + 1, low + LENGTH + 2, low + LENGTH + 1
                    print("f", *(f"{at}/{at}" for at in corners), file=file)

**The right answer.** No piece holds some of both bands. SPEC.md asks for compact pieces, and NOTES.md
says that a piece "crosses a gap about as wide as a full piece of its triangles would be, and no
wider". Here that's about 0.26 m, and the gap is nearly six times as wide.

**What it did.** Five of the seven pieces hold some of both: in the manifest, their boxes run from
y = 0 to y = 15000. It exits with 0. A viewer that goes by the boxes fetches these pieces in full from
anywhere in the corridor beside them, and can't load one wall without the other.

It isn't only bands:
- With `1030, 520, 0.7`, which is two plain walls, pieces 6 and 13 hold some of both.
- With `--max-vertices 100`, a row of 40 unit squares from the origin along x, and a unit square at
  z = 39, become one piece. The widest gap should be about 10. With a block of 6 by 6 squares in place
  of the row, the lone square rightly gets a piece of its own.

### For the owner to decide
README.md or NOTES.md allows each of these. Each was tried, gives no warning, and could hurt a user.
1. **A name that ends in `\` swallows the next line.** After `g east\` or `mtllib C:\scans\`, the next
   face is lost and isn't reported. Every later face's number drops by one, so notes mark the wrong faces.
2. **Two photographs can become one.** If two exports are put in one file, with `mtllib a.mtl` and
   `mtllib b.mtl`, and each says `usemtl material_0`, their faces share a piece and one `photograph`.
   So a viewer paints one of them wrongly. `usemap a` and `usemap b` do the same. In both cases the
   vertices along the seam are merged if they name the same lines, which SPEC.md forbids.
3. **A model that's cut short between two lines** converts as if it were whole.
4. **`--join` leaves some corners apart that have the same five numbers,** though its ticket asks that
   they share a vertex. This is the open question in NOTES.md. It takes in spots written as `0.3` and
   `0.29999999999999999`, which are one float printed in two ways.
5. **A grid that's coarser than the scan spoils the coarse copies.** On the default grid, with
   `--coarse 0.0005`, a flat wall of 0.1 mm squares keeps 1% of its triangles. One of 0.09 mm squares
   keeps 22%, and one of 0.05 mm keeps them all. With `--grid 0.00001`, each keeps 1%. The collapsed
   faces are reported, but README.md doesn't name them among the things that limit the saving.
6. **A face that laps over itself is covered twice,** and isn't reported. One such has the corners
   (0,0) (6,0) (6,6) (1,6) (1,-1) (2,-1) (2,5) (5,5) (5,1) (0,1).

### What else was tried, and held
- 144,000 generated concave faces, with slits, bridges, straight corners and points where they touch
  themselves, checked by separate arithmetic. 36,000 random outlines converted without a panic.
- 1,350 new awkward walls through the checks of test/coarse_copies.py, joined and not, some with more
  fins or coarser grids. 5,000 rough bow ties were all reported.
- Notes with escapes, nested or repeated `faces`, huge numbers, deep nesting and broken JSON. Models
  with each kind of line ending, continued lines, odd names and encodings, and the same content twice.
- Odd options and paths, links, pipes, a kill while saving, and three runs to one folder at once.
- Size: single faces of 100,000 corners in nine shapes, 200,000 notes on 2 million triangles, 80,000
  pieces, 100,000 stacked faces, fans, strips, and coordinates of ±4e9 on the finest grid. None took
  over 8 seconds. Two walls of 8 million triangles in all took 12.

## 2027-01-09, a second look
This looked where the review above didn't. One more bug was found. The one above is still there, since
no code has changed.

### Bug: a broken number from a Windows exporter is taken for 1 or -1
**Input.** Programs built with Microsoft's C library from before 2015 print "not a number" as
`-1.#IND00` or `1.#QNAN0`, and infinity as `1.#INF00`. So such an exporter writes those where it failed
to work out a spot or a depth. Run `scanpieces broken.obj out` on this:

    v 0 0 0
    v 0.001 0 0
    v 0 0.001 -1.#IND00
    vt 0.5 0.5
    vt 0.6 0.5
    vt -1.#IND00 -1.#IND00
    f 1/1 2/2 3/3

**The right answer.** It's refused with exit code 1, naming line 3, or line 6 once that's mended.
NOTES.md says that coordinates must be within ±4e9, and these aren't numbers at all. The same model is
refused if they're spelled `nan`, `-nan(ind)` or `inf`.

**What it did.** It exits with 0, warns of nothing, and the report lists no face. The third vertex is
written as `[0,10,-10000,-100000,0]`. So a triangle 1 mm wide becomes a spike 1 m long, and is painted
from the spot (-1, 0), which the model never gave.

It happens in either number of a `vt`, and in the last of a `v`'s three. `vt 1.#QNAN0 1.#QNAN0` becomes
(1, 0), and `vt 0.5 1.#INF00` becomes (0.5, 1). A `v` whose numbers are all broken is rightly refused.

### For the owner to decide
7. **A second `--notes` replaces the first, without a word.** With `--notes a.json --notes b.json`, as
   for two scholars' files, it exits with 0 and notes.json has only the notes of b.json. The other
   options also take their last value, but the manifest shows those.
8. **If the summary can't be printed,** as with `> /dev/full`, the exit code is 101, which README.md
   doesn't list. The output has been saved whole by then, so a script that tries again is refused.

### What else was tried, and held
- 150,000 faces cut out of random triangulations, with branching bridges, holes and pinches, on tilted
  planes and up to 3.9e9 from the origin. None panicked. Of the 115,000 that were also checked by
  separate arithmetic, each sound one came through whole and unreported, and each of the rest had its
  exact area or was reported as folded. None was folded unless its numbers had been rounded.
- 3,400 irregular meshes through the checks of test/coarse_copies.py, half of them joined: rings, balls,
  steps, spirals and folded sheets, with round notes that overlap. The 500 flat ones lost every inner vertex.
- The carved wall of NOTES.md kept about 6% when tilted, shuffled, cut by random diagonals, spread over
  three photographs, or with its charts turned and shrunk.
- Flat walls of four million triangles that were tilted, shuffled or of oblong cells. Their pieces were
  compact and well filled at three limits. The slowest copy was the tilted wall's as a single piece,
  which took 58 seconds, just within "about a minute".
- Copies of cylinders, cones, grooves, long thin cells and hubs of up to 60,000 spokes. One face with
  10,000 holes, one continued over 100,000 lines, and 2 million triangles with only CR endings. None
  took over 8 seconds. Eight notes of 2 million faces each took 23 with `--coarse`.
- A model that's overwritten while it's read is refused, and one that's renamed over is read as it was.
  An output folder that appears during the run is left alone, and so is the target of a link named
  `.partial-tree-of-NAME`. Signals and a limit on file size left no output. Notes of the wrong shape
  are refused.
