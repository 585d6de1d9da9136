// Finds out whether an outline touches or crosses itself, without comparing every pair of edges.
//
// A line sweeps from left to right, and keeps the edges that it meets in order from the bottom up.
// Two edges can't cross without first being neighbors there (Shamos and Hoey). Corners with the
// same x are met from the bottom up, so an upright edge is no special case.
import ./geometry { Flat, turn }

// The sweep meets `from` before `to`.
data Edge { from: Flat, to: Flat }

// True if the outline runs counterclockwise, and neither touches nor crosses itself.
pub fn is_simple_counterclockwise(points: [Flat]) -> Bool {
  require points.size >= 3

  // Most faces are quads, and it's much quicker to look for a diagonal that's inside one.
  if points is [a, b, c, d] {
    return (turn(a, b, c) > 0 and turn(a, c, d) > 0) or (turn(a, b, d) > 0 and turn(b, c, d) > 0)
  }

  var order: List<Size> = List.filled_by(points.size, corner => corner), met = List<Edge>()
  order.sort_by(corner => points[corner])
  for rank, corner in order {
    point = points[corner]
    before = points[(corner + points.size - 1) % points.size]
    after = points[(corner + 1) % points.size]
    bend = turn(before, point, after)

    // A simple outline turns the way that it runs at its leftmost corner.
    if rank == 0 and bend <= 0 { return false }
    if rank > 0 and point == points[order[rank - 1]] { return false }
    (lower, upper) = if bend > 0 { (after, before) } else { (before, after) }
    if not pass_corner(edit met, point, lower, upper) { return false }
  }

  true
}

// Moves the sweep past a corner, whose edges lead to `lower` and `upper`. Returns false if another
// edge touches the corner, or two that become neighbors cross.
fn pass_corner(edit met: List<Edge>, point: Flat, lower: Flat, upper: Flat) -> Bool {
  at = met.partition_point(edge => turn(edge.from, edge.to, point) > 0)
  while at < met.size and turn(met[at].from, met[at].to, point) == 0 {
    if met[at].to != point { return false }
    met.remove(at)
  }

  var end = at
  for to in [lower, upper] {
    if point < to {
      met.insert(end, Edge { from: point, to })
      end += 1
    }
  }

  not [at, end].any(gap => 0 < gap < met.size and cross(met[gap - 1], met[gap]))
}

fn cross(a: Edge, b: Edge) -> Bool { separates(a, b) and separates(b, a) }

// True if the ends of `other` are on opposite sides of the line through `edge`.
fn separates(edge: Edge, other: Edge) -> Bool {
  turn(edge.from, edge.to, other.from).sign() * turn(edge.from, edge.to, other.to).sign() < 0
}
