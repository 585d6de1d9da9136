import random
import ./samples { placed_wall, read_model, wall }

fn surface_of(text: Str) -> Surface { Surface.of(read_model(text), 1, 0.001) }

fn extent(surface: Surface, piece: Piece, axis: Int) -> Int {
  coordinates = piece.vertices.map(vertex => surface.positions[vertex.position][axis]).sorted()
  coordinates[coordinates.size - 1] - coordinates[0]
}

test "each triangle is in exactly one piece" (columns: u8, rows: u8, room: u8) {
  surface = surface_of(
    wall(Int(columns) % 9 + 1, Int(rows) % 9 + 1) + "usemtl b\n" + wall(3, 2) + wall(3, 2, left: 1)
  )
  placed = pieces(surface, Int(room) + 3).flat_map(piece => piece.triangles)
  expect placed.size == surface.triangles.size
  expect Set.of(placed.map(indexed => indexed.source)) == Set.of(surface.triangles)
}

test "a wall becomes a few compact pieces" {
  surface = surface_of(wall(70, 45))
  grown = pieces(surface, 256)  // That's a square of 15 by 15, so 14 pieces would be ideal.
  expect grown.size <= 18
  for piece in grown {
    expect extent(surface, piece, 0) <= 35 and extent(surface, piece, 2) <= 35
  }
}

test "a wall that just fits is one piece" { expect pieces(surface_of(wall(9, 9)), 100).size == 1 }

test "a piece takes in a nearby flake, but not a distant wall" {
  expect pieces(surface_of(wall(5, 5) + wall(1, 1, left: 8)), 60).size == 1
  surface = surface_of(wall(5, 5) + wall(5, 5, left: 500))
  expect pieces(surface, 60).map(piece => extent(surface, piece, 0)) == [5, 5]
}

test "a piece is on one photograph" {
  grown = pieces(surface_of("usemtl a\n{wall(2, 2)}usemtl b\n{wall(2, 2, left: 2)}"), 99)
  expect grown.map(piece => piece.photograph) == [0, 1]
}

test "a piece takes in a triangle that it shares a vertex with, however far that reaches" {
  text = "v 0 0 0\nv 1 0 0\nv 0 1 0\nv 900 0 0\nv 900 900 0\nvt 0 0\nf 1/1 2/1 3/1\nf 2/1 4/1 5/1"
  expect pieces(surface_of(text), 9).size == 1
}

test "crossing one gap doesn't lead a piece across ever wider ones" {
  surface = surface_of([0, 100, 3000, 90_000].map(left => wall(4, 4, left)).join(""))
  expect pieces(surface, 65_535).map(piece => extent(surface, piece, 0)) == [104, 4, 4]
}

// A full piece of unit squares is about `side` wide. The gaps are of every size, in any order.
test "a piece crosses the narrow gaps, and none that's far wider than a full piece" (seed: u32) {
  var rng = random.new(seed), text = "", left = 0, gaps = List<Int>()
  side = 3 + rng.below(2.pow(rng.below(9)))
  for _ in 0..rng.between(2, 8) {
    (columns, gap) = (rng.between(1, 6), 1 + rng.below(4.pow(rng.below(9))))
    text.add(wall(columns, rng.between(1, 6), left))
    left += columns + gap
    gaps.push(gap)
  }

  surface = surface_of(text)
  grown = pieces(surface, side * side)
  for piece in grown {
    xs = piece.vertices.map(vertex => surface.positions[vertex.position][0]).sorted()
    for at in 1..xs.size { expect xs[at] - xs[at - 1] <= 2 * side + 12 }
  }

  if surface.positions.size <= side * side and gaps[..gaps.size - 1].all(gap => gap <= side / 2) {
    expect grown.size == 1
  }
}

type Vector = [F64; 3]

// Returns bands, blocks and flakes of squares, whose widths are among `sizes`. They lie in all
// three planes, so they face each other, meet and form bends. The whole is then turned.
fn scattered_parts(edit rng: random.Rng, spread: Int, sizes: [Int]) -> Surface {
  var text = ""
  angles = List.filled_by(3, _ => if rng.below(3) == 0 { 0.0 } else { rng.float() * 6.3 })
  for _ in 0..rng.between(2, 7) {
    columns = 1 + rng.below(2.pow(rng.below(6)))
    rows = 1 + rng.below(40 / columns).isqrt()
    (size, along, is_upright) = (sizes[rng.below(sizes.size)], rng.below(3), rng.below(2))
    origin = List.filled_by(3, _ => rng.below(spread) * rng.below(2))
    text.add(placed_wall(columns, rows, (column, row) => {
      var point: Vector = [F64(origin[0]), F64(origin[1]), F64(origin[2])]
      point[along] += F64(column * size)
      point[(along + 1 + is_upright) % 3] += F64(row * size)
      turned(point, angles).map(number => number.to_fixed(4)).join(" ")
    }))
  }

  Surface.of(read_model(text), 0.001, 1)
}

fn turned(point: Vector, angles: [F64]) -> Vector {
  var moved = point
  for angle in angles {
    [x, y, z] = moved
    moved = [z, x * angle.cos() - y * angle.sin(), x * angle.sin() + y * angle.cos()]
  }

  moved
}

fn length(a: Vector, b: Vector) -> F64 { [0, 1, 2].sum(axis => (a[axis] - b[axis]).powi(2)).sqrt() }

fn triangles_in(surface: Surface, piece: Piece) -> List<List<Vector>> {
  piece.triangles.map(indexed => indexed.source.corners.map(corner => {
    [x, y, z] = surface.positions[corner.position]
    [F64(x), F64(y), F64(z)]
  }))
}

// Each triangle here is half a square, whose side is its shortest.
fn full_width(triangles: [List<Vector>], limit: Int) -> F64 {
  sides = triangles.sum(t => min(length(t[0], t[1]), min(length(t[1], t[2]), length(t[2], t[0]))))
  sides / F64(triangles.size) * F64(limit).sqrt()
}

fn are_near(a: [Vector], b: [Vector], gap: F64) -> Bool {
  a.any(corner => b.any(other => length(corner, other) <= gap))
}

test "no piece holds parts that are far apart, whatever their shapes and however they're turned" (
  seed: u32,
) {
  var rng = random.new(seed)
  side = rng.between(2, 16)
  surface = scattered_parts(edit rng, 4 * side, if rng.below(2) == 0 { [1] } else { [1, 1, 3, 20] })
  for piece in pieces(surface, side * side) {
    var unreached = triangles_in(surface, piece)
    widest = 1.25 * full_width(unreached, side * side)
    var reached = unreached.split_off(unreached.size - 1)
    while reached.pop() is some(triangle) {
      reached.extend(unreached.filter(other => are_near(triangle, other, widest)))
      unreached.retain(other => not are_near(triangle, other, widest))
    }

    expect unreached.size == 0
  }
}

test "a piece with room to spare leaves nothing near it to a later piece" (seed: u32) {
  var rng = random.new(seed)
  side = rng.between(2, 16)
  surface = scattered_parts(edit rng, 2 * side, [1])
  grown = pieces(surface, side * side)
  for at, piece in grown {
    if piece.vertices.size + 3 > piece.limit { continue }
    held = triangles_in(surface, piece)
    near = 0.95 * full_width(held, side * side)
    for later in grown[at + 1..].flat_map(other => triangles_in(surface, other)) {
      expect not held.any(triangle => are_near(triangle, later, near))
    }
  }
}

test "a square that faces a row from far away gets a piece of its own" {
  surface = surface_of(wall(40, 1) + placed_wall(1, 1, (x, z) => "{x} 39 {z}"))
  expect pieces(surface, 100).map(piece => piece.vertices.size).sorted() == [4, 82]
}

test "a band that bends back toward its start is one piece" {
  text = placed_wall(200, 1, (along, z) => {
    "{min(min(along, 200 - along), 70)} {(along - 70).clamp(0, 60)} {z}"
  })

  expect pieces(surface_of(text), 402).size == 1
}

// By its own triangles, the panel could cross a gap of 400.
test "a coarse panel takes in a fine flake, but no part of a fine wall" {
  panel = "v 0 0 0\nv 20 0 0\nv 20 0 20\nv 0 0 20\nvt 0 0\nf -4/-1 -3/-1 -2/-1 -1/-1\n"
  expect pieces(surface_of(panel + wall(1, 1, left: 100)), 400).size == 1
  expect pieces(surface_of(panel + wall(30, 30, left: 100)), 400)[0].triangles.size == 2
}
