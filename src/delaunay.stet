// Chooses the diagonals of a sound outline that make its sharpest angle as wide as it can be,
// which is its constrained Delaunay triangulation.
import ./geometry { Flat, all_turn_left, cotangent, turn, turns_left }

// Takes the ears that were cut from the polygon, in order, as [before, tip, after].
//
// They're put back from last to first. Each tip takes over the triangles behind its ear for as long
// as that widens them, so the part that's been rebuilt always has the best diagonals.
pub fn improve(points: [Flat], ears: [[Size; 3]]) -> List<[Size; 3]> {
  proved require all_turn_left(ears, points)
  claim all_turn_left(result, points)

  // Each triangle is here three times, as the corner that's across from each of its edges.
  var across = Map<(Size, Size), Size>(), edges = List<(Size, Size)>()
  for _, [before, tip, after] in reverse ears {
    edges.push((after, before))
    while edges.pop() is some((from, to)) {
      invariant every edge in edges { turns_left(edge.0, edge.1, tip, points) }
      invariant every edge, far in across { turns_left(edge.0, edge.1, far, points) }

      if across.get((to, from)) is some(far)
          and should_flip(points[from], points[far], points[to], points[tip]) {
        for edge in [(to, from), (from, far), (far, to)] { across.swap_remove(edge) }
        edges.extend([(from, far), (far, to)])
      } else {
        across[(from, to)] = tip
        across[(to, tip)] = from
        across[(tip, from)] = to
      }
    }
  }

  // A triangle runs the way that the polygon does, so just one of its three entries is in order.
  across.filter_map(((a, b), c) => if a < b < c { [a, b, c] } else { none })
}

// True if the quad a, b, c, d is better split from b to d than from a to c.
fn should_flip(a: Flat, b: Flat, c: Flat, d: Flat) -> Bool {
  // The angles at b and d add up to more than a straight one.
  cotangent(a, b, c) + cotangent(c, d, a) < 0.0 and turn(d, a, b) > 0 and turn(b, c, d) > 0
}
