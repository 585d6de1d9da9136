import ./samples { leaning_ell, one_face, read_model }

// Returns one face with these corners, on a grid of whole units.
fn face_at(positions: [Text]) -> Surface {
  vertices = positions.map(position => "v {position}\n").join("")
  corners = List.filled_by(positions.size, at => "{at + 1}/1").join(" ")
  Surface.of(read_model("{vertices}vt 0.26 0.74\nf {corners}"), 1, 0.1)
}

fn flaw(triangles: Size, surviving: Size, is_folded: Bool = false) -> Flaw {
  Flaw { face: 0, line: triangles + 4, triangles, surviving, is_folded }
}

test "a sound face keeps all its triangles, and positions and spots each have their own grid" {
  surface = face_at(["0.4 0 0", "2.5 0 0", "3 0 3", "0 -0.6 3"])
  expect surface.positions == [[0, 0, 0], [3, 0, 0], [3, 0, 3], [0, -1, 3]]
  expect surface.spots == [[3, 7]]
  expect surface.triangles.size == 2
  expect surface.flaws.is_empty()
}

test "a face collapses if it rounds to a point or onto a line" {
  expect face_at(["0 0 0", "0.4 0 0", "0 0.4 0"]).flaws == [flaw(1, surviving: 0)]
  expect face_at(["0 0 0", "2 2.3 2", "5 5 5"]).flaws == [flaw(1, surviving: 0)]
  expect face_at(["0 0 0", "2 2.3 2", "5 5 5"]).triangles.is_empty()
}

test "a face can lose just some of its triangles" {
  surface = face_at(["0 0 0", "5 0 0", "5 0.3 0", "0 5 0"])
  expect surface.flaws == [flaw(2, surviving: 1)]
  expect surface.triangles.size == 1
}

test "a flat triangle that gains area on the grid is kept, since it fills a crack" {
  expect face_at(["0 0 0", "1 0.5 0", "2 1 0"]).triangles.size == 1
}

test "a face that crosses itself is kept and flagged" {
  expect face_at(["0 0 0", "2 2 0", "2 0 0", "0 2 0"]).flaws
    == [flaw(2, surviving: 2, is_folded: true)]
}

test "no triangle of a leaning panel faces into the wall" {
  surface = Surface.of(read_model(one_face(leaning_ell)), 0.0001, 0.1)
  for triangle in surface.triangles {
    [a, b, c] = triangle.corners.map(corner => surface.positions[corner.position])
      else panic("a triangle has three corners")
    expect (b[0] - a[0]) * (c[2] - a[2]) > (b[2] - a[2]) * (c[0] - a[0])
  }
}
