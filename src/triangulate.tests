import random
import ./outlines { Xy, doubled_area, edges, is_simple, is_tiled_by, side }

// Counts how often an outline winds around a point just beside `near`, which is on no edge.
fn winding(outline: [Xy], near: Xy) -> Int {
  point = (near.0 * 100_003 + 1000, near.1 * 100_003 + 1)
  edges(outline.map(((x, y)) => (x * 100_003, y * 100_003))).sum(((a, b)) => {
    Int(a.1 <= point.1 < b.1 and side(a, b, point) > 0)
      - Int(b.1 <= point.1 < a.1 and side(a, b, point) < 0)
  })
}

type Wall = floor | east | north | slanted

fn placed(outline: [Xy], wall: Wall) -> List<Point> {
  outline.map(((x, y)) => match wall {
    :floor => [x, y, 7]
    :east => [-3, y, x]
    :north => [x, 0, y]
    :slanted => [2 * x + y, x - 3 * y, x + y]
  })
}

fn expect_exact_cover(outline: [Xy], wall: Wall) {
  found = split_as_scanned(placed(outline, wall))
  expect found.triangles.size == outline.size - 2
  expect not found.is_folded
  triangles = found.triangles.map(triangle => triangle.map(corner => outline[corner]))
  area = doubled_area(outline)
  expect triangles.all(triangle => doubled_area(triangle) * area >= 0)
  expect triangles.sum(triangle => doubled_area(triangle).abs()) == area.abs()
  for near in outline {
    expect triangles.count(triangle => winding(triangle, near) != 0) == winding(outline, near).abs()
  }
}

const shapes: List<List<Xy>> = [
  [(0, 0), (4, 2), (0, 4), (1, 2)],                                  // a dart
  [(0, 0), (4, 0), (4, 1), (1, 1), (1, 4), (0, 4)],                  // an L
  [(0, 0), (1, 0), (2, 0), (3, 0), (3, 3), (2, 2), (1, 1)],          // corners along straight sides
  [(0, 0), (4, 0), (4, 0), (4, 4), (2, 1), (0, 4), (0, 0)],          // repeated corners
  [(0, 0), (4, 0), (6, 0), (6, 3), (6, 0), (4, 0), (4, 4), (0, 4)],  // a bent spike
  [(0, 1), (1, 0), (0, 1), (0, 0), (0, 0)],                          // nothing but two spikes
  // A wall with a niche, whose outline goes in and out along a bridge.
  [(0, 0), (9, 0), (9, 9), (0, 9), (0, 0), (3, 3), (3, 6), (6, 6), (6, 3), (3, 3)],
  // A notch whose tip touches the far side.
  [(0, 0), (8, 0), (8, 8), (5, 8), (4, 0), (3, 8), (0, 8)],
]

test "awkward faces are covered exactly, on any wall, from any corner and in either direction" {
  shape = shapes[each(0..shapes.size)]
  wall = each(Wall.all)
  for start in 0..shape.size {
    outline = shape[start..] + shape[..start]
    expect_exact_cover(outline, wall)
    expect_exact_cover(outline.reversed(), wall)
  }
}

// The lattice is small, so that many corners line up.
fn simple_outline(seed: u32) -> List<Xy> {
  var rng = random.new(seed), outline: List<Xy> = [(2, 2), (5, 2), (3, 5)]
  for _ in 0..80 {
    var grown = copy outline
    grown.insert(rng.below(outline.size), (rng.below(8), rng.below(8)))
    if is_simple(grown) { outline = grown }
  }

  outline
}

test "any simple polygon is covered exactly, with no empty triangle" (seed: u32, wall: Wall) {
  outline = simple_outline(seed)
  expect_exact_cover(outline, wall)
  for [a, b, c] in split_as_scanned(placed(outline, wall)).triangles {
    expect side(outline[a], outline[b], outline[c]) != 0
  }
}

fn is_in_circle(a: Xy, b: Xy, c: Xy, point: Xy) -> Bool {
  sum = [(a, b, c), (b, c, a), (c, a, b)].sum(((first, second, third)) => {
    ((first.0 - point.0).pow(2) + (first.1 - point.1).pow(2)) * side(point, second, third)
  })

  sum * side(a, b, c) > 0
}

// This is Delaunay's condition, under which no other diagonals would widen the sharpest angle.
test "no triangle of a sound face has a neighbor's corner in its circle" (seed: u32) {
  outline = simple_outline(seed)
  if outline.size <= 4 { return }
  face = placed(outline, :floor)
  triangles = split(face, face).triangles
  expect is_tiled_by(outline, triangles.map(triangle => triangle.map(corner => outline[corner])))
  for [a, b, c] in triangles {
    for other in triangles.filter(other => other.count(corner => [a, b, c].has(corner)) == 2) {
      expect not other.any(far => is_in_circle(outline[a], outline[b], outline[c], outline[far]))
    }
  }
}

test "any outline at all is covered exactly, or is said to be folded" (corners: List<(u8, u8)>) {
  outline: List<Xy> = corners.map(((x, y)) => (Int(x) % 5, Int(y) % 5))
  if outline.size < 3 { return }
  found = split_as_scanned(placed(outline, :floor))
  expect found.triangles.size == outline.size - 2
  if not found.is_folded { expect_exact_cover(outline, :floor) }
}

expect split_as_scanned(placed([(0, 0), (2, 2), (2, 0), (0, 2)], :floor)).is_folded

test "a quad is split so as to avoid a sliver" {
  found = split_as_scanned(placed([(0, 0), (50, -1), (100, 0), (50, 150)], :floor))
  expect found.triangles == [[0, 1, 3], [1, 2, 3]]
}

test "the largest coordinates don't overflow" {
  far = 4_000_000_000_000_000_000
  outline = [(-far, -far), (far, -far), (far, far), (0, 1 - far), (-far, far)]
  expect not split_as_scanned(placed(outline, :floor)).is_folded
}

test "an outline that winds round the largest square many times doesn't overflow" {
  far = 4_000_000_000_000_000_000
  square: List<Xy> = [(-far, -far), (-far, far), (far, far), (far, -far)]
  face = placed(square + square + square, :floor)
  expect split(face, face).triangles.size == 10
}
