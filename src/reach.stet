// Decides which gaps a growing piece may cross.
//
// It may cross one that's about as wide as a full piece of its triangles would be. That gathers
// flakes and scraps, and leaves a distant wall alone. The piece's own size won't do as the measure,
// since each gap would then allow a wider one. A gap runs from a triangle's corner to the nearest
// corner in the piece.
import ./extent { Extent, Place }
import ./geometry { Normal }
import ./grid { Point }
import ./nearest { Tree }
import ./surface { Surface, Triangle }

// Two things may each be out by this much. A gap that's taken to be in range may be this much
// wider, since an exact search would be slow for a wall that's just out of reach. And `widest` may
// be this much over a full piece's width, or a piece would end as soon as its triangles got a
// little smaller.
const slack = 1.1

// The two multiply, and that has to stay within what rule 13 of NOTES.md promises.
expect slack * slack < 1.25

// A gap is measured by trying narrower and narrower ones, each this much of the last.
const narrowing = 0.8

// What the rule needs to know of a triangle.
pub type Shape { corners: [Place; 3], full_width: F64 }

pub inline fn Shape.of(surface: Surface, triangle: Triangle, limit: Int) -> Shape {
  [a, b, c] = points_of(surface, triangle)
  Shape {
    corners: [thirds(a), thirds(b), thirds(c)],
    full_width: full_width(geometry.normal(a, b, c), limit),
  }
}

pub type Verdict =
  | fits(widest: F64)    // The piece may take it, and this would then be its widest gap.
  | too_far              // No corner of the piece is in range.
  | fine_wall(gap: F64)  // It's in range, but is part of a wall that's too fine for its gap.
  | too_fine             // It would make a gap that the piece has already crossed too wide.

pub type Reach {
  surface: read Surface,
  first_round: Size,  // The piece has what the tree gave out in this round and later.
  count: Size = 0,
  total_width: F64 = 0.0,  // This adds up each triangle's `full_width`.
  extent: Extent,
  latest: [Place; 3],             // These are the last triangle's corners, or at first the seed's.
  widest: F64 = 0.0,              // No gap in the piece is wider, but for the slack.
  ceiling: F64 = F64.infinity(),  // Beyond this is a wall that's too fine for its gap.
}

pub fn Reach.new(surface: read Surface, seed: Triangle, tree: Tree) -> Reach {
  from surface

  latest = corners_of(surface, seed)
  Reach { surface, first_round: tree.round + 1, extent: Extent.around(latest), latest }
}

// Says whether the piece may take a triangle. `is_touching` is whether they share a vertex.
pub fn Reach.judge(self, tree: Tree, shape: Shape, is_touching: Bool) -> Verdict {
  var widest = @widest
  if @count > 0 and not is_touching and not @is_triangle_within(tree, shape, widest) {
    gap = @measure_gap(tree, shape) else return :too_far
    if @is_fine_wall(tree, shape, gap) { return :fine_wall(gap) }
    widest = max(widest, gap)
  }

  if @could_span(widest, 1, shape) { :fits(widest) } else { :too_fine }
}

// Counts in a triangle that fits, once the piece has it.
pub fn Reach.add(edit self, shape: Shape, widest: F64) {
  @count += 1
  @total_width += shape.full_width
  @extent = @extent.union(Extent.around(shape.corners))
  @latest = shape.corners
  @widest = widest
}

// Puts a gap this wide out of range, so that the rest of a fine wall is passed over too.
pub fn Reach.stay_short_of(edit self, gap: F64) { @ceiling = narrowing * gap }

// False if nothing in the region is in range of what the piece took in this round or the last. What
// was in range of its older triangles has been offered already.
pub fn Reach.extends_to(self, tree: Tree, region: Extent) -> Bool {
  since = max(@first_round, tree.round - 1)
  @count == 0 or @search_piece(tree, [region], region, @range(), since)
}

// Returns the widest gap that the piece may cross now.
fn Reach.range(self) -> F64 { min(@total_width / F64(@count), @ceiling) }

// Returns the gap to within one narrowing, or none if it's out of range.
fn Reach.measure_gap(self, tree: Tree, shape: Shape) -> F64? {
  var gap = @range()
  if not @is_triangle_within(tree, shape, gap) { return none }
  while @is_triangle_within(tree, shape, narrowing * gap) { gap *= narrowing }
  gap
}

// A flake may be much finer than the piece. A wall may not, since it would soon outweigh it. To
// tell them apart, this supposes that the piece took all that's left in a cube around the triangle.
// The cube is as wide as the gap, so it reaches only halfway back, and leaves out the piece's own
// side. A wrong guess can end a piece early, but can't break the rule, since each triangle is
// judged.
fn Reach.is_fine_wall(self, tree: Tree, shape: Shape, gap: F64) -> Bool {
  not @could_span(gap, tree.count_left_in_cube(shape.corners[0], width: gap), shape)
}

// True if the piece could still cross the gap, once it had `more` triangles of this shape.
fn Reach.could_span(self, gap: F64, more: Size, shape: Shape) -> Bool {
  gap * F64(@count + more) <= slack * (@total_width + F64(more) * shape.full_width)
}

// True if the triangle's gap to the whole piece is within the range, give or take the slack.
fn Reach.is_triangle_within(self, tree: Tree, shape: Shape, range: F64) -> Bool {
  [a, b, c] = shape.corners
  targets = [Extent.at(a), Extent.at(b), Extent.at(c)]
  @search_piece(tree, targets, Extent.around(shape.corners), range, @first_round)
}

// Looks for a corner near any of the targets, which are all inside `around`, among the triangles
// that were taken in round `since` or later. It's true if one is in range, and false if none is
// even with the slack. The piece's box and its last triangle settle most cases, and save asking the
// tree.
fn Reach.search_piece(
  self,
  tree: Tree,
  targets: [Extent],
  around: Extent,
  range: F64,
  since: Size,
) -> Bool {
  if not @extent.has_gap_within(around, range) { return false }
  has_corner_within(@latest, targets, range)
    or tree.any_taken_in_range(around, range, since, id => {
      has_corner_within(corners_of(@surface, @surface.triangles[id]), targets, slack * range)
    })
}

// This compares a single triangle with the targets, and has no slack of its own.
fn has_corner_within(corners: [Place; 3], targets: [Extent], range: F64) -> Bool {
  corners.any(corner => targets.any(target => Extent.at(corner).has_gap_within(target, range)))
}

pub fn corners_of(surface: Surface, triangle: Triangle) -> [Place; 3] {
  [a, b, c] = points_of(surface, triangle)
  [thirds(a), thirds(b), thirds(c)]
}

pub fn center_of(surface: Surface, triangle: Triangle) -> Place {
  [a, b, c] = points_of(surface, triangle)
  [a[0] + b[0] + c[0], a[1] + b[1] + c[1], a[2] + b[2] + c[2]]
}

fn points_of(surface: Surface, triangle: Triangle) -> [Point; 3] {
  [a, b, c] = triangle.corners
  [surface.positions[a.position], surface.positions[b.position], surface.positions[c.position]]
}

// Places are in thirds of a grid step, which makes a triangle's center exact.
fn thirds(point: Point) -> Place { [3 * point[0], 3 * point[1], 3 * point[2]] }

// Returns the width of a square that's filled with triangles that have this normal, two for each
// vertex. A normal is as long as twice the area, and in thirds that's 9 times as much.
fn full_width(normal: Normal, limit: Int) -> F64 {
  (x, y, z) = (F64(9 * normal[0]), F64(9 * normal[1]), F64(9 * normal[2]))
  ((z * z + x * x + y * y).sqrt() * F64(limit)).sqrt()
}
