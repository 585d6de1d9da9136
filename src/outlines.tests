// Slow, plain geometry for tests. It does its own arithmetic, and calls nothing in the program.
import math
import random
import ./grid { Point }

pub type Xy = (Int, Int)

pub fn side(a: Xy, b: Xy, c: Xy) -> i128 {
  i128(b.0 - a.0) * (c.1 - a.1) - i128(b.1 - a.1) * (c.0 - a.0)
}

pub fn edges(outline: [Xy]) -> List<(Xy, Xy)> {
  List.filled_by(outline.size, at => (outline[at], outline[(at + 1) % outline.size]))
}

pub fn doubled_area(outline: [Xy]) -> i128 { edges(outline).sum(((a, b)) => side((0, 0), a, b)) }

fn touches(a: Xy, b: Xy, point: Xy) -> Bool {
  side(a, b, point) == 0 and min(a, b) <= point <= max(a, b)
}

fn separates(a: Xy, b: Xy, c: Xy, d: Xy) -> Bool { side(a, b, c).sign() * side(a, b, d).sign() < 0 }

pub fn is_simple(outline: [Xy]) -> Bool {
  sides = edges(outline)
  for i, (a, b) in sides {
    for j, (c, d) in sides {
      if j != i and j != (i + 1) % outline.size and touches(a, b, c) { return false }
      if separates(a, b, c, d) and separates(c, d, a, b) { return false }
    }
  }

  true
}

// Says of each side whether the outline also walks it the other way.
pub fn retraced<T: Plain + Equal>(corners: [T]) -> List<Bool> {
  sides = List.filled_by(corners.size, at => (corners[at], corners[(at + 1) % corners.size]))
  sides.map(((from, to)) => sides.has((to, from)))
}

pub fn is_bridge_end(point: Xy, outline: [Xy], is_bridge: [Bool]) -> Bool {
  for at, corner in outline {
    if corner == point and is_bridge[at] { return true }
  }

  false
}

// Measures counterclockwise. An angle of nothing counts as a full turn.
fn angle_at(point: Xy, from: Xy, to: Xy) -> F64 {
  along = i128(from.0 - point.0) * (to.0 - point.0) + i128(from.1 - point.1) * (to.1 - point.1)
  angle = F64(side(point, from, to)).atan2(F64(along))
  if angle > 0.0 { angle } else { angle + math.tau }
}

// True if the outline touches itself only along these bridges and at their ends. Wherever it passes
// a place twice, neither pass may lead into the other's angle of the face. If one did, the outline
// would cross itself, or a bridge would run through empty space, or the face would be in two parts.
pub fn is_simple_but_for(outline: [Xy], is_bridge: [Bool]) -> Bool {
  if not is_bridge.has(true) { return is_simple(outline) }
  sides = edges(outline)
  var passes = List<(Xy, Xy, Xy)>()
  for i, (a, b) in sides {
    if a == b { return false }
    passes.push((a, b, sides[(i + 1) % sides.size].1))
    for j, (c, d) in sides {
      if separates(a, b, c, d) and separates(c, d, a, b) { return false }
      if touches(a, b, c) and c != a and c != b { passes.push_unique((a, c, b)) }
      is_shared = side(a, b, c) == 0
        and side(a, b, d) == 0
        and max(min(a, b), min(c, d)) < min(max(a, b), max(c, d))
      if i != j and is_shared and not (is_bridge[i] and is_bridge[j] and (a, b) == (d, c)) {
        return false
      }
    }
  }

  area = doubled_area(outline)
  for i, (before, point, after) in passes {
    (start, end) = if area > 0 { (after, before) } else { (before, after) }
    for j, (a, b, c) in passes {
      if i == j or b != point { continue }
      if not is_bridge_end(point, outline, is_bridge) { return false }
      if [a, c].any(to => angle_at(point, start, to) < angle_at(point, start, end)) { return false }
    }
  }

  area != 0
}

// Returns the outlines of a face as it grows, by one triangle at a time that's joined to one of its
// sides. Where two triangles meet without being joined there's a bridge, and the gaps are niches.
pub fn glued_outlines(edit rng: random.Rng) -> List<List<Xy>> {
  var outline: List<Xy> = [(1, 1), (2, 1), (1, 2)]
  var triangles: List<List<Xy>> = [outline]
  var grown = List<List<Xy>>()
  (width, largest) = (rng.between(3, 5), rng.between(1, 2))
  for _ in 0..300 {
    at = rng.below(outline.size)
    tip = (rng.below(width), rng.below(width))
    added: List<Xy> = [outline[at], tip, outline[(at + 1) % outline.size]]
    if not (0 < doubled_area(added) <= largest) { continue }
    if not triangles.all(other => keeps_out(added, other) or keeps_out(other, added)) { continue }
    triangles.push(added)
    outline.insert(at + 1, tip)
    grown.push(outline)
  }

  grown
}

fn keeps_out(triangle: [Xy], other: [Xy]) -> Bool {
  edges(triangle).any(((a, b)) => other.all(corner => side(a, b, corner) <= 0))
}

// True if the triangles all run the way that a sound outline does, and cover it exactly. They do
// if their edges add up to the outline, since they then wind around each point as often as it does.
pub fn is_tiled_by(outline: [Xy], triangles: [List<Xy>]) -> Bool {
  drawn = triangles.flat_map(triangle => edges(triangle)) + edges(outline.reversed())
  triangles.all(triangle => doubled_area(triangle).sign() == doubled_area(outline).sign())
    and drawn.sorted() == drawn.map(((from, to)) => (to, from)).sorted()
}

pub fn seen(points: [Point], axis: Int) -> List<Xy> {
  points.map(point => (point[(axis + 1) % 3], point[(axis + 2) % 3]))
}

pub fn fullest_axes(points: [Point]) -> List<Int> {
  areas = List.filled_by(3, axis => doubled_area(seen(points, axis)).abs())
  [0, 1, 2].filter(axis => areas[axis] == areas.max())
}

pub fn is_sound(scanned: [Xy], rounded: [Xy], is_bridge: [Bool]) -> Bool {
  is_simple_but_for(scanned, is_bridge)
    and is_simple_but_for(rounded, is_bridge)
    and doubled_area(scanned).sign() == doubled_area(rounded).sign()
}

// Returns the axes along which the face is sound, by the words of NOTES.md.
pub fn sound_axes(scanned: [Point], rounded: [Point]) -> List<Int> {
  fullest_axes(scanned)
    .filter(axis => is_sound(seen(scanned, axis), seen(rounded, axis), retraced(scanned)))
}

// Returns twice the area inside an outline, where loops count whichever way they run. Between two
// corners or crossings, the length that's inside changes evenly, so it's measured halfway.
pub fn doubled_cover(outline: [Xy]) -> F64 {
  sides = edges(outline)
  var xs = outline.map(((x, _)) => F64(x)), area = 0.0
  for (a, b) in sides {
    for (c, d) in sides.filter(((c, d)) => separates(c, d, a, b)) {
      xs.push(F64(a.0) + F64(b.0 - a.0) * F64(side(c, d, a)) / F64(side(c, d, a) - side(c, d, b)))
    }
  }

  xs.sort_by(x => x)
  for at in 1..xs.size {
    x = (xs[at - 1] + xs[at]) / 2.0
    met = sides
      .filter(((a, b)) => (F64(a.0) < x) != (F64(b.0) < x))
      .map(
        ((a, b)) => (
          F64(a.1) + F64(b.1 - a.1) * (x - F64(a.0)) / F64(b.0 - a.0),
          (b.0 - a.0).sign(),
        )
      )
      .sorted_by(((y, _)) => y)
    for above in 1..met.size {
      turns = met[..above].sum(((_, way)) => way).abs()
      area += 2.0 * F64(turns) * (met[above].0 - met[above - 1].0) * (xs[at] - xs[at - 1])
    }
  }

  area
}

// Returns twice the area of the convex hull, whose edges have no corner to their right or beyond
// their ends.
pub fn doubled_hull(outline: [Xy]) -> i128 {
  corners = Set.of(outline).keys()
  corners.sum(a => {
    corners
      .filter(b => a != b and corners.all(c => side(a, b, c) > 0 or touches(a, b, c)))
      .sum(b => side((0, 0), a, b))
  })
}

// Returns the axes that show so much more of the face that this one may be passed over.
pub fn far_fuller_axes(points: [Point], axis: Int) -> List<Int> {
  hull = F64(doubled_hull(seen(points, axis)))
  [0, 1, 2].filter(other => other != axis and doubled_cover(seen(points, other)) > 2.0 * hull)
}
