// The hub is vertex 0. Vertices 1 to 4 go around it, and so do 5 to 8.
const spots: List<Flat> = [
  (0, 0),
  (1, 0),
  (0, 1),
  (-1, 0),
  (0, -1),
  (2, 0),
  (0, 2),
  (-2, 0),
  (0, -2),
  (1, 1),
  (0, 0),
].map(((x, y)) => Flat { x, y })

// Each path gives a wedge for each of its steps. Returns the corners of the star, if there is one.
fn rim(paths: List<List<u32>>) -> List<u32>? {
  var wedges = List<Wedge>()
  for path in paths {
    for at in 1..path.size {
      wedges.push(Wedge.of(u32(wedges.size), [path[at], 0, path[at - 1]], 0))
    }
  }

  arrange(0, wedges, spots).map(star => star.map(wedge => wedge.from))
}

test "a disc is put in order, even on a mirrored photograph" {
  expect rim([[3, 4, 1], [2, 3], [1, 2]]) == [1, 2, 3, 4]
  expect rim([[4, 3, 2, 1, 4]]) == [1, 4, 3, 2]
  expect rim([[9, 3, 4, 9]]) == [3, 4, 9]
}

test "a vertex on an edge of the surface has no star" {
  expect rim([]) is none and rim([[1, 2]]) is none and rim([[1, 2, 3, 4]]) is none
  expect rim([[1, 2, 3, 4, 5]]) is none
}

test "a vertex where the surface branches has no star" {
  expect rim([[1, 2, 3, 4, 1], each([1, 9], [9, 1], [1, 2], [2, 1], [5, 6, 7, 8, 5])]) is none
}

test "a vertex where the photograph is folded or has no area has no star" {
  expect rim([[1, 2, 9, 3, 4, 1]]) is none and rim([[1, 2, 1]]) is none
  expect rim([[1, 2, 3, 4, 5, 6, 7, 8, 1]]) is none
  expect rim([[1, 5, 2, 3, 4, 1]]) is none and rim([[1, 2, 10, 4, 1]]) is none
}
