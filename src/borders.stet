// Checks that a coarse copy can stand beside anything that its piece can. The thinning is meant to
// see to that, but it's long and unproved, so these short checks have the last word.
import ./grid { Point }
import ./model { Corner }
import ./surface { Triangle }

type Edge = (Corner, Corner)

spec fn along(a: Corner, b: Corner, from: Corner, to: Corner) -> Int {
  Int(a == from and b == to) - Int(a == to and b == from)
}

spec fn drawn_by(triangle: Triangle, from: Corner, to: Corner) -> Int {
  [a, b, c] = triangle.corners
  along(a, b, from, to) + along(b, c, from, to) + along(c, a, from, to)
}

// Counts the edges that go from one corner to the other, less those that come back. It's 0 inside a
// surface, and not on its outline, a hole or a seam.
spec fn drawn(triangles: [Triangle], from: Corner, to: Corner) -> Int {
  triangles.sum(triangle => drawn_by(triangle, from, to))
}

pub spec fn have_same_border(one: [Triangle], other: [Triangle]) -> Bool {
  opaque
  every from: Corner {
    every to: Corner { drawn(one, from, to) == drawn(other, from, to) }
  }
}

pub fn are_same(one: [Triangle], other: [Triangle]) -> Bool {
  claim if result { have_same_border(one, other) }

  var unmatched = Map<Edge, Int>()
  add_edges(edit unmatched, one, 1)
  add_edges(edit unmatched, other, -1)
  unmatched.is_empty()
}

spec fn net(counts: Map<Edge, Int>, from: Corner, to: Corner) -> Int {
  (counts.get((from, to)) else 0) - (counts.get((to, from)) else 0)
}

fn add_edges(edit counts: Map<Edge, Int>, triangles: [Triangle], sign: Int) {
  proved require sign == 1 or sign == -1
  claim every from: Corner {
    every to: Corner {
      net(counts, from, to) == net(old counts, from, to) + sign * drawn(triangles, from, to)
    }
  }

  for done, triangle in triangles {
    invariant every from: Corner {
      every to: Corner {
        net(counts, from, to)
          == net(old counts, from, to) + sign * drawn(triangles[..done], from, to)
      }
    }

    [a, b, c] = triangle.corners
    add_edge(edit counts, a, b, sign)
    add_edge(edit counts, b, c, sign)
    add_edge(edit counts, c, a, sign)
  }
}

// An edge is kept under one of its two directions, and only until it cancels.
fn add_edge(edit counts: Map<Edge, Int>, a: Corner, b: Corner, sign: Int) {
  proved require sign == 1 or sign == -1
  claim every from: Corner {
    every to: Corner {
      net(counts, from, to) == net(old counts, from, to) + sign * along(a, b, from, to)
    }
  }

  is_forward = (a.position, a.spot) < (b.position, b.spot)
  (edge, change) = if is_forward { ((a, b), sign) } else { ((b, a), -sign) }
  count = (counts.get(edge) else 0) + change
  if count == 0 { _ = counts.swap_remove(edge) } else { counts[edge] = count }
}

pub spec fn has_corner(triangles: [Triangle], corner: Corner) -> Bool {
  any triangle in triangles { triangle.corners.has(corner) }
}

pub spec fn has_edge(triangles: [Triangle], from: Corner, to: Corner) -> Bool {
  any triangle in triangles {
    [a, b, c] = triangle.corners
    (from == a and to == b) or (from == b and to == c) or (from == c and to == a)
  }
}

// True if `coarse` has each of `full`'s corners that's at a shared point, and each edge between
// two.
pub spec fn has_shared(
  full: [Triangle],
  coarse: [Triangle],
  positions: [Point],
  shared_points: Set<Point>,
) -> Bool {
  every from: Corner {
    if positions.get(from.position) is some(start) and shared_points.has(start) {
      (not has_corner(full, from) or has_corner(coarse, from)) and every to: Corner {
        if positions.get(to.position) is some(end) and shared_points.has(end) {
          not has_edge(full, from, to) or has_edge(coarse, from, to)
        }
      }
    }
  }
}

pub fn keeps_shared(
  full: [Triangle],
  coarse: [Triangle],
  positions: [Point],
  shared_points: Set<Point>,
) -> Bool {
  claim if result { has_shared(full, coarse, positions, shared_points) }

  var corners = Set<Corner>(), edges = Set<Edge>()
  for triangle in coarse {
    invariant every corner in corners { has_corner(coarse, corner) }
    invariant every edge in edges { has_edge(coarse, edge.0, edge.1) }

    [a, b, c] = triangle.corners
    corners.extend([a, b, c])
    edges.extend([(a, b), (b, c), (c, a)])
  }

  full.all(triangle => {
    [a, b, c] = triangle.corners
    [(a, b), (b, c), (c, a)].all(((from, to)) => {
      not shared_points.has(positions[from.position])
        or (corners.has(from)
          and (not shared_points.has(positions[to.position]) or edges.has((from, to))))
    })
  })
}
