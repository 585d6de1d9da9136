fn triangles(list: List<[u32; 3]>) -> List<Triangle> {
  list.map(([a, b, c]) => Triangle {
    face: 0,
    photograph: 0,
    corners: [corner(a), corner(b), corner(c)],
  })
}

// Corners 10 and up are on the other side of a seam.
fn corner(number: u32) -> Corner { Corner { position: number % 10, spot: number } }

fn fan() -> List<Triangle> { triangles([[0, 1, 2], [0, 2, 3], [0, 3, 4], [0, 4, 1]]) }

test "a border is the same only if nothing is lost, doubled, turned over or merged" {
  expect are_same(fan(), triangles([[1, 2, 3], [3, 4, 1]]))
  expect not are_same(fan(), triangles([[1, 2, 3]]))
  expect not are_same(fan(), triangles([[1, 2, 3], [3, 4, 1], [3, 4, 1]]))
  expect not are_same(fan(), triangles([[1, 3, 2], [3, 1, 4]]))
  expect not are_same(fan(), triangles([[1, 2, 3], [3, 14, 1]]))
}

test "a shared corner has to stay, and so does an edge between two" {
  positions = List<Point>.filled_by(5, at => [at, 0, 0])
  (one_way, other_way) = (triangles([[1, 2, 3], [3, 4, 1]]), triangles([[2, 3, 4], [4, 1, 2]]))
  expect keeps_shared(fan(), one_way, positions, Set.of(positions[1..]))
  expect not keeps_shared(fan(), one_way, positions, Set.of(positions[..1]))
  expect keeps_shared(one_way, other_way, positions, Set.of(positions[..3]))
  expect not keeps_shared(one_way, other_way, positions, Set.of(positions[..4]))
}
