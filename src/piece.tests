fn triangle(corners: [(u32, u32); 3]) -> Triangle {
  made = corners.map(((position, spot)) => Corner { position, spot })
  Triangle { face: 0, photograph: 0, corners: [made[0], made[1], made[2]] }
}

test "neighbors share vertices, up to exactly the limit" {
  var builder = Builder(4, 0)
  expect builder.add(triangle([(0, 0), (1, 1), (2, 2)]))
  expect builder.add(triangle([(0, 0), (2, 2), (3, 3)]))
  expect not builder.add(triangle([(0, 0), (3, 3), (4, 4)]))
  expect builder.add(triangle([(3, 3), (2, 2), (1, 1)]))  // It needs no new vertex.
  expect builder.finish().triangles.map(indexed => indexed.indices)
    == [[0, 1, 2], [0, 2, 3], [3, 2, 1]]
}

test "a position gets a vertex for each side of a seam, and each counts toward the limit" {
  limit: VertexLimit = each(5, 6)
  var builder = Builder(limit, 0)
  expect builder.add(triangle([(0, 0), (1, 1), (2, 2)]))
  across = triangle([(0, 7), (2, 8), (3, 9)])
  expect not builder.touches(across)
  expect builder.add(across) == (limit == 6)
  expect builder.piece.vertices.size == if limit == 6 { 6 } else { 3 }
}
