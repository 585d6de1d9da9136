// Slow, plain geometry for tests. It does its own arithmetic, and calls nothing in the program.
import ./grid { Point }

pub type Xy = (Int, Int)

pub fn side(a: Xy, b: Xy, c: Xy) -> Int { (b.0 - a.0) * (c.1 - a.1) - (b.1 - a.1) * (c.0 - a.0) }

pub fn edges(outline: [Xy]) -> List<(Xy, Xy)> {
  List.filled_by(outline.size, at => (outline[at], outline[(at + 1) % outline.size]))
}

pub fn doubled_area(outline: [Xy]) -> Int { edges(outline).sum(((a, b)) => side((0, 0), a, b)) }

fn touches(a: Xy, b: Xy, point: Xy) -> Bool {
  side(a, b, point) == 0 and min(a, b) <= point <= max(a, b)
}

fn separates(a: Xy, b: Xy, c: Xy, d: Xy) -> Bool { side(a, b, c).sign() * side(a, b, d).sign() < 0 }

pub fn is_simple(outline: [Xy]) -> Bool {
  sides = edges(outline)
  for i, (a, b) in sides {
    for j, (c, d) in sides {
      if j != i and j != (i + 1) % outline.size and touches(a, b, c) { return false }
      if separates(a, b, c, d) and separates(c, d, a, b) { return false }
    }
  }

  true
}

// True if the triangles all run the way that a simple outline does, and cover it exactly. They do
// if their edges add up to the outline, since they then wind around each point as often as it does.
pub fn is_tiled_by(outline: [Xy], triangles: [List<Xy>]) -> Bool {
  drawn = triangles.flat_map(triangle => edges(triangle)) + edges(outline.reversed())
  triangles.all(triangle => doubled_area(triangle).sign() == doubled_area(outline).sign())
    and drawn.sorted() == drawn.map(((from, to)) => (to, from)).sorted()
}

pub fn seen(points: [Point], axis: Int) -> List<Xy> {
  points.map(point => (point[(axis + 1) % 3], point[(axis + 2) % 3]))
}

pub fn fullest_axes(points: [Point]) -> List<Int> {
  areas = List.filled_by(3, axis => doubled_area(seen(points, axis)).abs())
  [0, 1, 2].filter(axis => areas[axis] == areas.max())
}

pub fn is_sound(scanned: [Xy], rounded: [Xy]) -> Bool {
  is_simple(scanned)
    and is_simple(rounded)
    and doubled_area(scanned).sign() == doubled_area(rounded).sign()
}

// Returns the axes along which the face is sound, by the words of NOTES.md.
pub fn sound_axes(scanned: [Point], rounded: [Point]) -> List<Int> {
  fullest_axes(scanned).filter(axis => is_sound(seen(scanned, axis), seen(rounded, axis)))
}
