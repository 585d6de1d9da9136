import random
import ./outlines {
  Xy, doubled_area, edges, far_fuller_axes, fullest_axes, glued_outlines, is_simple, is_sound,
  is_tiled_by, retraced, seen, side, sound_axes,
}

// Counts how often an outline winds around a point just beside `near`, which is on no edge.
fn winding(outline: [Xy], near: Xy) -> Int {
  point = (near.0 * 100_003 + 1000, near.1 * 100_003 + 1)
  edges(outline.map(((x, y)) => (x * 100_003, y * 100_003))).sum(((a, b)) => {
    Int(a.1 <= point.1 < b.1 and side(a, b, point) > 0)
      - Int(b.1 <= point.1 < a.1 and side(a, b, point) < 0)
  })
}

type Wall = floor | east | north | slanted

fn placed(outline: [Xy], wall: Wall) -> List<Point> {
  outline.map(((x, y)) => match wall {
    :floor => [x, y, 7]
    :east => [-3, y, x]
    :north => [x, 0, y]
    :slanted => [2 * x + y, x - 3 * y, x + y]
  })
}

// A step of 1 leaves an outline as it is, and one of 1000 shrinks it to a point, which is never
// sound.
const steps: [Int; 4] = [1, 2, 3, 1000]

fn on_grid(outline: [Xy], step: Int) -> List<Xy> {
  outline.map(((x, y)) => ((x + step / 2).floor_div(step), (y + step / 2).floor_div(step)))
}

fn split_on(outline: [Xy], wall: Wall, step: Int) -> Split {
  split(placed(outline, wall), placed(on_grid(outline, step), wall))
}

fn drawn_on(outline: [Xy], found: Split) -> List<List<Xy>> {
  found.triangles.map(triangle => triangle.map(corner => outline[corner]))
}

fn covers_exactly(outline: [Xy], found: Split) -> Bool {
  triangles = drawn_on(outline, found)
  area = doubled_area(outline)
  triangles.all(triangle => doubled_area(triangle) * area >= 0)
    and triangles.sum(triangle => doubled_area(triangle).abs()) == area.abs()
    and outline.all(near => {
      triangles.count(triangle => winding(triangle, near) != 0) == winding(outline, near).abs()
    })
}

fn faces_both_ways(outline: [Xy], found: Split) -> Bool {
  areas = drawn_on(outline, found).map(triangle => doubled_area(triangle))
  areas.any(area => area < 0) and areas.any(area => area > 0)
}

// True if a triangle faces backward on the grid. A face with no area may be seen from either side.
fn is_turned_over(outline: [Xy], rounded: [Xy], found: Split) -> Bool {
  way = doubled_area(outline).sign()
  if way == 0 { return faces_both_ways(rounded, found) }
  drawn_on(rounded, found).any(triangle => doubled_area(triangle).sign() == -way)
}

// Checks rule 9 of NOTES.md, and then rule 6 if the face is sound on this grid, or else rule 8.
fn expect_exact_cover(outline: [Xy], step: Int, found: Split) {
  expect found.triangles.size == outline.size - 2
  rounded = on_grid(outline, step)
  expect found.is_folded == is_turned_over(outline, rounded, found)
  if is_sound(outline, rounded, retraced(outline)) {
    expect is_tiled_by(rounded, drawn_on(rounded, found))
  } else {
    expect covers_exactly(outline, found)
  }
}

const shapes: List<List<Xy>> = [
  [(0, 0), (4, 2), (0, 4), (1, 2)],                                  // a dart
  [(0, 0), (4, 0), (4, 1), (1, 1), (1, 4), (0, 4)],                  // an L
  [(0, 0), (1, 0), (2, 0), (3, 0), (3, 3), (2, 2), (1, 1)],          // corners along straight sides
  [(0, 0), (4, 0), (4, 0), (4, 4), (2, 1), (0, 4), (0, 0)],          // repeated corners
  [(0, 0), (4, 0), (6, 0), (6, 3), (6, 0), (4, 0), (4, 4), (0, 4)],  // a bent spike
  [(0, 1), (1, 0), (0, 1), (0, 0), (0, 0)],                          // nothing but two spikes
  // A wall with a niche, whose outline goes in and out along a bridge.
  [(0, 0), (9, 0), (9, 9), (0, 9), (0, 0), (3, 3), (3, 6), (6, 6), (6, 3), (3, 3)],
  // A notch whose tip touches the far side.
  [(0, 0), (8, 0), (8, 8), (5, 8), (4, 0), (3, 8), (0, 8)],
  // Two triangles that meet at a corner. Cutting one off leaves a spike.
  [(0, 3), (3, 3), (1, 2), (3, 2), (3, 0), (1, 2)],
  // Two triangles that are joined by a bent bridge, which has nothing inside its bend.
  [(2, 1), (2, 2), (1, 1), (1, 2), (2, 2), (2, 1), (3, 1), (3, 0), (2, 0), (3, 1)],
]

// Returns the shape from each of its corners, in both directions.
fn ways_to_write(shape: [Xy]) -> List<List<Xy>> {
  forward = List.filled_by(shape.size, start => shape[start..] + shape[..start])
  forward + forward.map(outline => outline.reversed())
}

test "awkward faces are covered exactly, on any wall and grid, from any corner and either way" {
  wall = each(Wall.all)
  for outline in ways_to_write(shapes[each(0..shapes.size)]) {
    for step in steps {
      expect_exact_cover(outline, step, split_on(outline, wall, step))
    }
  }
}

// The lattice is small, so that many corners line up.
fn simple_outline(seed: u32) -> List<Xy> {
  var rng = random.new(seed), outline: List<Xy> = [(2, 2), (5, 2), (3, 5)]
  for _ in 0..80 {
    var grown = copy outline
    grown.insert(rng.below(outline.size), (rng.below(8), rng.below(8)))
    if is_simple(grown) { outline = grown }
  }

  outline
}

test "any simple polygon is covered exactly, with no empty triangle" (seed: u32, wall: Wall) {
  outline = simple_outline(seed)
  for step in steps {
    found = split_on(outline, wall, step)
    expect_exact_cover(outline, step, found)
    if not is_sound(outline, on_grid(outline, step), retraced(outline)) {
      expect is_tiled_by(outline, drawn_on(outline, found))
    }
  }
}

// An outline only touches itself if moving its corners by a hair would make it simple. So each one
// here is grown as a simple outline whose corners are a hair off a tiny lattice.
test "any face that only touches itself is covered exactly, and isn't folded" (
  seed: u32,
  wall: Wall,
) {
  var rng = random.new(seed), loose: List<Xy> = [(0, 0), (100_000, 0), (0, 100_000)]
  width = rng.between(3, 5)
  for _ in 0..300 {
    var grown = copy loose
    corner = (rng.below(width) * 100_000 + rng.below(9), rng.below(width) * 100_000 + rng.below(9))
    grown.insert(rng.below(loose.size), corner)
    if loose.size > rng.between(6, 30) { _ = grown.remove(rng.below(grown.size)) }
    if not is_simple(grown) { continue }
    loose = grown
    outline = on_grid(loose, 100_000)
    expect_exact_cover(outline, 1, split_on(outline, wall, 1))
  }
}

// Here it's known without the model which faces are sound, since each was put together from
// triangles, and so never crosses itself.
test "a face that touches itself only at its bridges has no empty triangle" (
  seed: u32,
  wall: Wall,
) {
  var rng = random.new(seed)
  for outline in glued_outlines(edit rng) {
    is_bridge = retraced(outline)
    revisited = outline.filter(point => outline.count(other => other == point) > 1)
    if revisited.any(point => not outlines.is_bridge_end(point, outline, is_bridge))
        or edges(outline).any(((a, b)) => (b.0 - a.0).gcd(b.1 - a.1) > 1) {
      continue
    }

    expect is_sound(outline, outline, is_bridge)
    found = split_on(outline, wall, 1)
    expect is_tiled_by(outline, drawn_on(outline, found))

    // Two visits to one position can have different spots, so they mustn't be mixed up.
    spread_out = List.filled_by(outline.size, at => (at, at * at))
    expect is_tiled_by(spread_out, drawn_on(spread_out, found))
  }
}

fn is_in_circle(a: Xy, b: Xy, c: Xy, point: Xy) -> Bool {
  sum = [(a, b, c), (b, c, a), (c, a, b)].sum(((first, second, third)) => {
    ((first.0 - point.0).pow(2) + (first.1 - point.1).pow(2)) * side(point, second, third)
  })

  sum * side(a, b, c) > 0
}

// This is Delaunay's condition, under which no other diagonals would widen the sharpest angle.
test "no triangle of a sound face has a neighbor's corner in its circle" (seed: u32) {
  outline = simple_outline(seed)
  if outline.size <= 4 { return }
  face = placed(outline, :floor)
  triangles = split(face, face).triangles
  expect is_tiled_by(outline, triangles.map(triangle => triangle.map(corner => outline[corner])))
  for [a, b, c] in triangles {
    for other in triangles.filter(other => other.count(corner => [a, b, c].has(corner)) == 2) {
      expect not other.any(tip => is_in_circle(outline[a], outline[b], outline[c], outline[tip]))
    }
  }
}

fn expect_covered_or_folded(outline: [Xy], wall: Wall, step: Int) {
  found = split_on(outline, wall, step)
  expect found.triangles.size == outline.size - 2
  if found.is_folded and faces_both_ways(outline, found) {
    expect not is_simple(outline)  // Calling every face folded mustn't pass.
  } else {
    expect_exact_cover(outline, step, found)
  }
}

test "any outline at all is covered exactly, or is said to be folded" (
  corners: List<(u8, u8)>,
  wall: Wall,
) {
  outline: List<Xy> = corners.map(((x, y)) => (Int(x) % 5, Int(y) % 5))
  if outline.size < 3 { return }
  for step in steps { expect_covered_or_folded(outline, wall, step) }
}

test "so is every outline of up to five corners on a lattice of 3 by 3" {
  (count, step) = (each(3, 4, 5), each(1, 2))
  for code in 0..9.pow(count) {
    outline = List.filled_by(count, at => (code / 9.pow(at) % 3, code / 9.pow(at) / 3 % 3))
    expect_covered_or_folded(outline, :floor, step)
  }
}

// A flat face looks alike along every axis. These are warped, so the wrong axis gives a wrong
// split.
test "a face that isn't sound is split as it looks along the axis that shows the most" (seed: u32) {
  var rng = random.new(seed)
  for _ in 0..50 {
    scanned: List<Point> =
      List.filled_by(rng.between(4, 7), _ => [rng.below(9), rng.below(9), rng.below(9)])
    rounded: List<Point> = scanned.map(([x, y, z]) => [x / 2, y / 2, z / 2])
    if not sound_axes(scanned, rounded).is_empty() { continue }
    found = split(scanned, rounded)
    axes = fullest_axes(scanned).flat_map(axis => far_fuller_axes(scanned, axis) + [axis])
    expect axes.any(axis => {
      outline = seen(scanned, axis)
      if faces_both_ways(outline, found) { return found.is_folded }
      covers_exactly(outline, found)
        and found.is_folded == is_turned_over(outline, seen(rounded, axis), found)
    })
  }
}

expect split_on([(0, 0), (2, 2), (2, 0), (0, 2)], :floor, 1).is_folded

// The lattice is small, so that the loops of an outline often have just the same area. No axis is
// chosen here: the face is judged from in front of its wall, as a person would.
test "a face with loops that run both ways is folded, whatever its wall's relief" (seed: u32) {
  var rng = random.new(seed)
  for _ in 0..100 {
    outline = List.filled_by(rng.between(4, 8), _ => (4 * rng.below(3), 4 * rng.below(3)))
    windings = List.filled_by(64, at => winding(outline, (at % 8, at / 8)))
    if not (windings.any(turns => turns < 0) and windings.any(turns => turns > 0)) { continue }
    depth_axis = rng.below(3)
    face: List<Point> = outline.map(((x, y)) => {
      var point: Point = [rng.below(9); 3]
      point[(depth_axis + 1) % 3] = 1000 * x
      point[(depth_axis + 2) % 3] = 1000 * y
      point
    })

    expect split(face, face).is_folded
  }
}

test "a quad is split so as to avoid a sliver" {
  found = split_on([(0, 0), (50, -1), (100, 0), (50, 150)], :floor, each(1, 1000))
  expect found.triangles == [[0, 1, 3], [1, 2, 3]]
}

const far = 4_000_000_000_000_000_000

// Splits a face that's too large for the tests' arithmetic, and judges its triangles on a small one
// whose corners all turn the same ways.
fn expect_cover_like(vast: [Xy], small: [Xy]) {
  for step in steps {
    expect_exact_cover(
      small,
      step,
      split(placed(vast, :floor), placed(on_grid(small, step), :floor)),
    )
  }

  expect_exact_cover(small, 1, split_on(vast, :floor, 1))
}

test "a face with the largest coordinates is covered exactly" {
  notched = ways_to_write([(-far, -far), (far, -far), (far, far), (0, 1 - far), (-far, far)])
  small = ways_to_write([(-9, -9), (9, -9), (9, 9), (0, -8), (-9, 9)])
  for at, vast in notched { expect_cover_like(vast, small[at]) }
}

test "awkward faces are covered exactly when they're stretched to the largest coordinates" {
  for small in ways_to_write(shapes[each(0..shapes.size)]) {
    expect_cover_like(
      small.map(((x, y)) => (x * (far / 9 * 2) - far, y * (far / 9 * 2) - far)),
      small,
    )
  }
}

test "an outline that winds round the largest square many times doesn't overflow" {
  square: List<Xy> = [(-far, -far), (-far, far), (far, far), (far, -far)]
  expect split_on(square + square + square, :floor, 1).triangles.size == 10
}
