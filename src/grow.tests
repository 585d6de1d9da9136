import random
import ./samples { read_model, wall }

fn surface_of(text: Str) -> Surface { Surface.of(read_model(text), 1, 0.001) }

fn extent(surface: Surface, piece: Piece, axis: Int) -> Int {
  coordinates = piece.vertices.map(vertex => surface.positions[vertex.position][axis]).sorted()
  coordinates[coordinates.size - 1] - coordinates[0]
}

test "each triangle is in exactly one piece" (columns: u8, rows: u8, room: u8) {
  surface = surface_of(
    wall(Int(columns) % 9 + 1, Int(rows) % 9 + 1) + "usemtl b\n" + wall(3, 2) + wall(3, 2, left: 1)
  )
  placed = pieces(surface, Int(room) + 3).flat_map(piece => piece.triangles)
  expect placed.size == surface.triangles.size
  expect Set.of(placed.map(indexed => indexed.source)) == Set.of(surface.triangles)
}

test "a wall becomes a few compact pieces" {
  surface = surface_of(wall(70, 45))
  grown = pieces(surface, 256)  // That's a square of 15 by 15, so 14 pieces would be ideal.
  expect grown.size <= 18
  for piece in grown {
    expect extent(surface, piece, 0) <= 35 and extent(surface, piece, 2) <= 35
  }
}

test "a wall that just fits is one piece" { expect pieces(surface_of(wall(9, 9)), 100).size == 1 }

test "a piece takes in a nearby flake, but not a distant wall" {
  expect pieces(surface_of(wall(5, 5) + wall(1, 1, left: 8)), 60).size == 1
  surface = surface_of(wall(5, 5) + wall(5, 5, left: 500))
  expect pieces(surface, 60).map(piece => extent(surface, piece, 0)) == [5, 5]
}

test "a piece is on one photograph" {
  grown = pieces(surface_of("usemtl a\n{wall(2, 2)}usemtl b\n{wall(2, 2, left: 2)}"), 99)
  expect grown.map(piece => piece.photograph) == [0, 1]
}

test "a piece takes in a triangle that it shares a vertex with, however far that reaches" {
  text = "v 0 0 0\nv 1 0 0\nv 0 1 0\nv 900 0 0\nv 900 900 0\nvt 0 0\nf 1/1 2/1 3/1\nf 2/1 4/1 5/1"
  expect pieces(surface_of(text), 9).size == 1
}

test "crossing one gap doesn't lead a piece across ever wider ones" {
  surface = surface_of([0, 100, 3000, 90_000].map(left => wall(4, 4, left)).join(""))
  expect pieces(surface, 65_535).map(piece => extent(surface, piece, 0)) == [104, 4, 4]
}

// A full piece of unit squares is about `side` wide. The gaps are of every size, in any order.
test "a piece crosses the narrow gaps, and none that's far wider than a full piece" (seed: u32) {
  var rng = random.new(seed), text = "", left = 0, gaps = List<Int>()
  side = 3 + rng.below(2.pow(rng.below(9)))
  for _ in 0..rng.between(2, 8) {
    (columns, gap) = (rng.between(1, 6), 1 + rng.below(4.pow(rng.below(9))))
    text.add(wall(columns, rng.between(1, 6), left))
    left += columns + gap
    gaps.push(gap)
  }

  surface = surface_of(text)
  grown = pieces(surface, side * side)
  for piece in grown {
    xs = piece.vertices.map(vertex => surface.positions[vertex.position][0]).sorted()
    for at in 1..xs.size { expect xs[at] - xs[at - 1] <= 2 * side + 12 }
  }

  if surface.positions.size <= side * side and gaps[..gaps.size - 1].all(gap => gap <= side / 2) {
    expect grown.size == 1
  }
}
