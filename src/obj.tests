import ./samples { read_model }

const header = "v 0 0 0\nv 1 0 0\nv 0 1 0\nvt 0 0\nvt 1 0.5\n"

fn corner_pairs(model: Model) -> List<(u32, u32)> {
  model.corners.map(corner => (corner.position, corner.spot))
}

test "a corner names its position and its spot separately" {
  model = read_model("{header}f 1/2 2/1/9 -1/-1/\n")
  expect corner_pairs(model) == [(0, 1), (1, 0), (2, 1)]
  expect model.positions[1] == [1_000_000_000, 0, 0]
  expect model.spots[1] == [1_000_000_000, 500_000_000]
  expect model.faces == [Face { start: 0, end: 3, photograph: 0, line: 6 }]
}

test "each face is on the photograph that was named last" {
  face = "f 1/1 2/1 3/1\n"
  model =
    read_model("{header}{face}usemtl Wall #1\n{face}usemtl Wall #2\n{face}usemtl Wall #1\n{face}")
  expect model.faces.map(each_face => model.photographs[each_face.photograph])
    == ["", "Wall #1", "Wall #2", "Wall #1"]
}

test "comments, colors, normals, groups and continued lines are accepted" {
  model = read_model(
    "# from C:\\scans\\\nmtllib a.mtl\n\n\tv 1 2 3 0.5 0.5 0.5 # red\r\nvt 0.5\nvt 0 0 0\nvn 0 0 1\ng east\n"
      + "f 1/1 \\\n 1/2\\\n1/1 1/2"
  )
  expect corner_pairs(model) == [(0, 0), (0, 1), (0, 0), (0, 1)]
  expect model.spots[0] == [500_000_000, 0]
  expect model.faces[0].line == 9
}

const mistakes: List<(Text, Problem)> = [
  ("v 1 2", :bad_position),
  ("v 1 2 nan", :bad_position),
  ("v 1 2 3 v 4 5 6", :bad_position),
  ("vt", :bad_spot),
  ("f 1 2 3", :bad_corner),
  ("f 1//1 2//1 3//1", :bad_corner),
  ("f 1/1/1/1 2/1 3/1", :bad_corner),
  ("f 0/1 2/1 3/1", :no_such_position),
  ("f 1/1 2/1 4/1", :no_such_position),
  ("f 1/1 2/1 -4/1", :no_such_position),
  ("f 1/1 2/1 3/3", :no_such_spot),
  ("f 1/1 2/1", :too_few_corners),
  ("surf 0 1 0 1 1 2 3", :unknown_statement),
  ("f 1/1 2/1 3/1 \\", :unfinished_line),
  ("# nothing more", :no_faces),
]

test "a mistake is refused with its line" {
  for (statement, expected) in mistakes {
    expect read_model(header + statement) fails Invalid { line: 6, .. }
    _ = read_model(header + statement) catch e { expect e.problem == expected }
  }
}
