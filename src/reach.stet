// Decides which gaps a growing piece may cross.
//
// It may cross one that's about as wide as a full piece of its triangles would be. That gathers
// flakes and scraps, and leaves a distant wall alone. The piece's own size won't do as the measure,
// since each gap would then allow a wider one. A gap runs from a triangle's corner to the nearest
// corner in the piece.
import ./extent { Extent, Place }
import ./grid { Point }
import ./nearest { Answer, Tree }
import ./surface { Surface, Triangle }

// Limits may be overstepped by this much. An exact search would be slow for a wall that's just out
// of reach, and a piece would end as soon as its triangles got a little smaller.
const slack = 1.1

// A gap is measured by trying narrower and narrower ones, each this much of the last.
const narrowing = 0.8

pub type Reach {
  surface: read Surface,
  limit: Int,
  first_round: Size,  // The piece has what the tree gave out in this round and later.
  count: Size = 0,
  total_width: F64 = 0.0,  // This adds up each triangle's `full_width`.
  extent: Extent,
  latest: [Place; 3],             // These are the last triangle's corners, or at first the seed's.
  widest: F64 = 0.0,              // No gap in the piece is wider, but for the slack.
  ceiling: F64 = F64.infinity(),  // Beyond this is a wall that's too fine for its gap.
}

pub fn Reach.new(surface: read Surface, limit: Int, seed: Triangle, tree: Tree) -> Reach {
  from surface

  latest = corners_of(surface, seed)
  Reach { surface, limit, first_round: tree.round + 1, extent: Extent.around(latest), latest }
}

// Places are in thirds of a grid step, which makes a triangle's center exact.
pub fn corners_of(surface: Surface, triangle: Triangle) -> [Place; 3] {
  [a, b, c] = triangle.corners
  [
    thirds(surface.positions[a.position]),
    thirds(surface.positions[b.position]),
    thirds(surface.positions[c.position]),
  ]
}

fn thirds(point: Point) -> Place { [3 * point[0], 3 * point[1], 3 * point[2]] }

// Returns the width of a square that's filled with such triangles, two for each vertex.
fn full_width(corners: [Place; 3], limit: Int) -> F64 {
  [a, b, c] = corners
  var squared = 0.0
  for (x, y) in [(0, 1), (1, 2), (2, 0)] {
    squared += F64(i128(b[x] - a[x]) * (c[y] - a[y]) - i128(b[y] - a[y]) * (c[x] - a[x])).powi(2)
  }

  (squared.sqrt() * F64(limit)).sqrt()
}

fn Reach.range(self) -> F64 { min(@total_width / F64(@count), @ceiling) }

// True if the piece could still cross the gap, once it had `more` triangles of this full width.
fn Reach.could_span(self, gap: F64, more: Size, width: F64) -> Bool {
  gap * F64(@count + more) <= slack * (@total_width + F64(more) * width)
}

// False if nothing in the region is in range of what the piece took in this round or the last. What
// was in range of its older triangles has been offered already.
pub fn Reach.extends_to(self, tree: Tree, region: Extent) -> Bool {
  since = max(@first_round, tree.round - 1)
  @count == 0 or @is_near_any(tree, [region], region, @range(), since)
}

fn Reach.is_near(self, tree: Tree, corners: [Place; 3], range: F64) -> Bool {
  targets = [Extent.at(corners[0]), Extent.at(corners[1]), Extent.at(corners[2])]
  @is_near_any(tree, targets, Extent.around(corners), range, @first_round)
}

// True if a corner of the piece is in range of a target, and false if none is, even with the slack.
// The piece's box and its last triangle settle most cases, and save searching the tree.
fn Reach.is_near_any(
  self,
  tree: Tree,
  targets: [Extent],
  around: Extent,
  range: F64,
  since: Size,
) -> Bool {
  if not @extent.has_gap_within(around, range) { return false }
  are_near(@latest, targets, range) or tree.any_taken_in_range(around, range, since, id => {
    are_near(corners_of(@surface, @surface.triangles[id]), targets, slack * range)
  })
}

fn are_near(corners: [Place; 3], targets: [Extent], range: F64) -> Bool {
  corners.any(corner => targets.any(target => Extent.at(corner).has_gap_within(target, range)))
}

// Says whether the piece may take the triangle, and if so counts it in. The piece has to stop if
// smaller triangles would make a gap that it has already crossed too wide.
pub fn Reach.admit(edit self, tree: Tree, triangle: Triangle, is_touching: Bool) -> Answer {
  corners = corners_of(@surface, triangle)
  width = full_width(corners, @limit)
  if @count > 0 and not is_touching and not @is_near(tree, corners, @widest) {
    var gap = @range()
    if not @is_near(tree, corners, gap) { return :pass }
    while @is_near(tree, corners, narrowing * gap) { gap *= narrowing }

    // A flake may be much finer than the piece. A wall may not, since it would soon outweigh it.
    if not @could_span(gap, tree.count_left_in_cube(corners[0], gap), width) {
      @ceiling = narrowing * gap
      return :pass
    }

    @widest = max(@widest, gap)
  }

  if not @could_span(@widest, 1, width) { return :stop }
  @count += 1
  @total_width += width
  @extent = @extent.union(Extent.around(corners))
  @latest = corners
  :accept
}
