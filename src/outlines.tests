// Slow, plain geometry for tests. It does its own arithmetic, and calls nothing in the program.
import ./grid { Point }

pub type Xy = (Int, Int)

pub fn side(a: Xy, b: Xy, c: Xy) -> Int { (b.0 - a.0) * (c.1 - a.1) - (b.1 - a.1) * (c.0 - a.0) }

pub fn edges(outline: [Xy]) -> List<(Xy, Xy)> {
  List.filled_by(outline.size, at => (outline[at], outline[(at + 1) % outline.size]))
}

pub fn doubled_area(outline: [Xy]) -> Int { edges(outline).sum(((a, b)) => side((0, 0), a, b)) }

fn touches(a: Xy, b: Xy, point: Xy) -> Bool {
  side(a, b, point) == 0 and min(a, b) <= point <= max(a, b)
}

fn separates(a: Xy, b: Xy, c: Xy, d: Xy) -> Bool { side(a, b, c).sign() * side(a, b, d).sign() < 0 }

pub fn is_simple(outline: [Xy]) -> Bool {
  sides = edges(outline)
  for i, (a, b) in sides {
    for j, (c, d) in sides {
      if j != i and j != (i + 1) % outline.size and touches(a, b, c) { return false }
      if separates(a, b, c, d) and separates(c, d, a, b) { return false }
    }
  }

  true
}

// True if the triangles all run the way that a simple outline does, and cover it exactly. They do
// if their edges add up to the outline, since they then wind around each point as often as it does.
pub fn is_tiled_by(outline: [Xy], triangles: [List<Xy>]) -> Bool {
  drawn = triangles.flat_map(triangle => edges(triangle)) + edges(outline.reversed())
  triangles.all(triangle => doubled_area(triangle).sign() == doubled_area(outline).sign())
    and drawn.sorted() == drawn.map(((from, to)) => (to, from)).sorted()
}

pub fn seen(points: [Point], axis: Int) -> List<Xy> {
  points.map(point => (point[(axis + 1) % 3], point[(axis + 2) % 3]))
}

pub fn fullest_axes(points: [Point]) -> List<Int> {
  areas = List.filled_by(3, axis => doubled_area(seen(points, axis)).abs())
  [0, 1, 2].filter(axis => areas[axis] == areas.max())
}

pub fn is_sound(scanned: [Xy], rounded: [Xy]) -> Bool {
  is_simple(scanned)
    and is_simple(rounded)
    and doubled_area(scanned).sign() == doubled_area(rounded).sign()
}

// Returns the axes along which the face is sound, by the words of NOTES.md.
pub fn sound_axes(scanned: [Point], rounded: [Point]) -> List<Int> {
  fullest_axes(scanned).filter(axis => is_sound(seen(scanned, axis), seen(rounded, axis)))
}

// Returns twice the area inside an outline, where loops count whichever way they run. Between two
// corners or crossings, the length that's inside changes evenly, so it's measured halfway.
pub fn doubled_cover(outline: [Xy]) -> F64 {
  sides = edges(outline)
  var xs = outline.map(((x, _)) => F64(x)), area = 0.0
  for (a, b) in sides {
    for (c, d) in sides.filter(((c, d)) => separates(c, d, a, b)) {
      xs.push(F64(a.0) + F64(b.0 - a.0) * F64(side(c, d, a)) / F64(side(c, d, a) - side(c, d, b)))
    }
  }

  xs.sort_by(x => x)
  for at in 1..xs.size {
    x = (xs[at - 1] + xs[at]) / 2.0
    met = sides
      .filter(((a, b)) => (F64(a.0) < x) != (F64(b.0) < x))
      .map(
        ((a, b)) => (
          F64(a.1) + F64(b.1 - a.1) * (x - F64(a.0)) / F64(b.0 - a.0),
          (b.0 - a.0).sign(),
        )
      )
      .sorted_by(((y, _)) => y)
    for above in 1..met.size {
      turns = met[..above].sum(((_, way)) => way).abs()
      area += 2.0 * F64(turns) * (met[above].0 - met[above - 1].0) * (xs[at] - xs[at - 1])
    }
  }

  area
}

// Returns twice the area of the convex hull, whose edges have no corner to their right or beyond
// their ends.
pub fn doubled_hull(outline: [Xy]) -> Int {
  corners = Set.of(outline).keys()
  corners.sum(a => {
    corners
      .filter(b => a != b and corners.all(c => side(a, b, c) > 0 or touches(a, b, c)))
      .sum(b => side((0, 0), a, b))
  })
}

// Returns the axes that show so much more of the face that this one may be passed over.
pub fn far_fuller_axes(points: [Point], axis: Int) -> List<Int> {
  hull = F64(doubled_hull(seen(points, axis)))
  [0, 1, 2].filter(other => other != axis and doubled_cover(seen(points, other)) > 2.0 * hull)
}
