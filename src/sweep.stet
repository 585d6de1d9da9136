// Finds out whether an outline touches or crosses itself, without comparing every pair of edges.
//
// A line sweeps from left to right, and keeps the edges that it meets in order from the bottom up.
// Two edges can't cross without first being neighbors there (Shamos and Hoey). Corners with the
// same x are met from the bottom up, so an upright edge is no special case.
import ./geometry { Flat, holds_diagonal, is_spike, turn }
import ./grid { Point }

// An edge of the outline, by its corners, which may be either way round.
data Edge { from: Size, to: Size }

// An edge that leads away from a point. Each time that the outline visits the point, it arrives
// along one spoke and leaves along another.
data Spoke { edge: Edge, visit: Size, is_leaving: Bool }

// True if the outline runs counterclockwise, doesn't cross itself, and touches itself only along
// its bridges and at their ends. `points` is a view of `scanned`, which may have been rounded.
pub fn is_sound_counterclockwise(points: [Flat], scanned: [Point]) -> Bool {
  require points.size >= 3 and scanned.size == points.size

  // Most faces are triangles or quads, which have no room for a bridge, and needn't be swept.
  if points is [a, b, c] { return turn(a, b, c) > 0 }
  if points is [a, b, c, d] {
    return holds_diagonal(a, b, c, d) or holds_diagonal(b, c, d, a)
  }

  var order: List<Size> = List.filled_by(points.size, corner => corner)
  order.sort_by(corner => points[corner])
  var sweep = Sweep { points, scanned }
  for rank, corners in order.chunks_by(corner => points[corner]) {
    if not sweep.pass(corners) { return false }

    // Nothing of the face is below its leftmost point's lowest edge.
    if rank == 0 and not sweep.spokes[0].is_leaving { return false }
  }

  true
}

type Sweep {
  points: [Flat],
  scanned: [Point],
  met: List<Edge> = [],      // These lead from left to right.
  spokes: List<Spoke> = [],  // These are the latest point's, counterclockwise from straight down.
}

// Moves the sweep past the corners that are at one point. Returns false if the outline touches
// itself there in a way that it mustn't, or two edges that become neighbors cross.
fn Sweep.pass(edit self, corners: [Size]) -> Bool {
  (point, count) = (@points[corners[0]], @points.size)
  @spokes.clear()
  for from in corners {
    @add_spoke(Edge { from, to: (from + count - 1) % count })
    @add_spoke(Edge { from, to: (from + 1) % count })
  }

  at = @met.partition_point(edge => @side_of(edge, point) > 0)
  while at < @met.size and @side_of(@met[at], point) == 0 {
    edge = @met.remove(at)
    if @points[edge.to] != point {  // An edge that runs through the point visits it too.
      @add_spoke(edge)
      @add_spoke(Edge { from: edge.to, to: edge.from })
    }
  }

  if @spokes.any(spoke => @points[spoke.edge.to] == point) { return false }
  @spokes.sort_with((a, b) => comes_before(a, b, point, @points))
  if not @spokes_fit(point) { return false }
  var end = at
  for spoke in @spokes {
    if point < @points[spoke.edge.to] {
      @met.insert(end, spoke.edge)
      end += 1
    }
  }

  not [at, end].any(gap => 0 < gap < @met.size and @cross(@met[gap - 1], @met[gap]))
}

// A visit's two spokes are added one after the other.
fn Sweep.add_spoke(edit self, edge: Edge) {
  is_leaving = edge.to == (edge.from + 1) % @points.size
  @spokes.push(Spoke { edge, visit: @spokes.size / 2, is_leaving })
}

// Orders spokes counterclockwise from straight down. Along a bridge, the one that arrives is first.
fn comes_before(a: Spoke, b: Spoke, point: Flat, points: [Flat]) -> Bool {
  (end, other_end) = (points[a.edge.to], points[b.edge.to])
  if (point < end) != (point < other_end) { return point < end }
  bend = turn(point, end, other_end)
  bend > 0 or (bend == 0 and b.is_leaving and not a.is_leaving)
}

// Each visit has the face between its spokes, counterclockwise from the one that leaves. No other
// spoke may be there, or the outline would cross itself, or run through empty space, or cut the
// face in two. Spokes may only coincide along a bridge, and only its ends may be visited again.
fn Sweep.spokes_fit(self, point: Flat) -> Bool {
  var is_bridge_end = false
  for at, spoke in @spokes {
    next = @spokes[(at + 1) % @spokes.size]
    if spoke.is_leaving and next.visit != spoke.visit { return false }
    if is_spike(@points[spoke.edge.to], point, @points[next.edge.to]) {
      if @scanned[spoke.edge.to] != @scanned[next.edge.to] { return false }
      is_bridge_end = true
    }
  }

  is_bridge_end or @spokes.size == 2
}

fn Sweep.cross(self, a: Edge, b: Edge) -> Bool { @separates(a, b) and @separates(b, a) }

// True if the ends of `other` are on opposite sides of the line through `edge`.
fn Sweep.separates(self, edge: Edge, other: Edge) -> Bool {
  @side_of(edge, @points[other.from]).sign() * @side_of(edge, @points[other.to]).sign() < 0
}

fn Sweep.side_of(self, edge: Edge, point: Flat) -> i128 {
  turn(@points[edge.from], @points[edge.to], point)
}
