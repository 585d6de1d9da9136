import random
import ./samples { read_model }

const header = "v 0 0 0\nv 1 0 0\nv 0 1 0\nvt 0 0\nvt 1 0.5\n"

fn corner_pairs(model: Model) -> List<(u32, u32)> {
  model.corners.map(corner => (corner.position, corner.spot))
}

test "a corner names its position and its spot separately" {
  model = read_model("{header}f 1/2 2/1/9 -1/-1/\n")
  expect corner_pairs(model) == [(0, 1), (1, 0), (2, 1)]
  expect model.positions[1] == [1_000_000_000, 0, 0]
  expect model.spots[1] == [1_000_000_000, 500_000_000]
  expect model.faces == [Face { start: 0, end: 3, photograph: 0, line: 6 }]
}

test "each face is on the photograph that was named last" {
  face = "f 1/1 2/1 3/1\n"
  model =
    read_model("{header}{face}usemtl Wall #1\n{face}usemtl Wall #2\n{face}usemtl Wall #1\n{face}")
  expect model.faces.map(each_face => model.photographs[each_face.photograph])
    == ["", "Wall #1", "Wall #2", "Wall #1"]
}

test "comments, colors, normals, groups and continued lines are accepted" {
  model = read_model(
    "# from C:\\scans\\\nmtllib a.mtl\n\n\tv 1 2 3 0.5 0.5 0.5 # red\r\nvt 0.5\nvt 0 0 0\nvn 0 0 1\ng east\n"
      + "f 1/1 \\\n 1/2\\\n1/1 1/2"
  )
  expect corner_pairs(model) == [(0, 0), (0, 1), (0, 0), (0, 1)]
  expect model.spots[0] == [500_000_000, 0]
  expect model.faces[0].line == 9
}

test "objects, smoothing groups, lines and points are dropped" {
  statement = each("o wall", "s off", "mg 1 0.5", "l 1 2", "p 1", "vp 0.5", "maplib a", "usemap a")
  expect read_model("{header}f 1/1 2/1 3/1\n{statement}") == read_model("{header}f 1/1 2/1 3/1")
}

test "a line that ends in a bare CR doesn't swallow the next one" {
  statement = each("# door", "g door", "usemtl door")
  expect read_model("{header}f 1/1 2/1 3/1\n{statement}\rf 3/1 2/1 1/1\n").faces.size == 2
}

test "a photograph's name keeps its # on a continued line" {
  face = "f 1/1 2/1 3/1\n"
  expect read_model("{header}usemtl \\\nWall #1\n{face}usemtl \\\nWall #2\n{face}").photographs
    == ["Wall #1", "Wall #2"]
}

// Returns the corners of a face that count, by the words of NOTES.md.
fn counted_corners(written: [Corner], model: Model) -> List<Corner> {
  numbers = written.map(corner => (model.positions[corner.position], model.spots[corner.spot]))
  var counted: List<Corner> = [written[0]]
  for at in 1..written.size {
    if numbers[at] != numbers[at - 1] and numbers[at..].any(later => later != numbers[0]) {
      counted.push(written[at])
    }
  }

  if counted.size < 3 { written } else { counted }
}

// Returns an index as OBJ writes it, counted from the start or from the end.
fn either_way(index: Int, count: Int, edit rng: random.Rng) -> Int {
  if rng.below(2) == 0 { index + 1 } else { index - count }
}

// The proofs begin with a Model, so this checks all of one. Numbers often repeat, since two lines
// with the same numbers have to stay apart.
test "a model reads back as it was written, however its statements are mixed" (seed: u32) {
  var rng = random.new(seed), model = Model {}, text = "", name: Text = ""
  for line in 1..=60 {
    (x, y, z) = (rng.between(-1, 1), rng.below(2), rng.below(2))
    kind = if line <= 2 { line - 1 } else if line == 60 { 3 } else { rng.below(4) }
    if kind == 0 {
      text.add("v {x}e-9 {y}e-9 {z}e-9\n")
      model.positions.push([x, y, z])
    } else if kind == 1 {
      text.add("vt {x}e-9 {y}e-9\n")
      model.spots.push([x, y])
    } else if kind == 2 {
      name = "wall {x}"
      text.add("usemtl {name}\n")
      model.photographs.push_unique(name)
    } else {
      text.add("f")
      start = model.corners.size
      var written = List<Corner>()
      for _ in 0..rng.between(3, 6) {
        (position, spot) = (rng.below(model.positions.size), rng.below(model.spots.size))
        text.add(" {either_way(position, model.positions.size, edit rng)}")
        text.add("/{either_way(spot, model.spots.size, edit rng)}")
        written.push(Corner { position: u32(position), spot: u32(spot) })
      }

      model.corners.extend(counted_corners(written, model))
      text.add("\n")
      model.photographs.push_unique(name)
      photograph = u32(model.photographs.find(name) else panic("it was just added"))
      model.faces.push(Face { start, end: model.corners.size, photograph, line })
    }
  }

  expect read_model(text) == model
}

// A piece is proved to be on one photograph, so this keeps different names out of one piece.
test "faces are on one photograph just if all their names agree, or else the model is refused" (
  seed: u32,
) {
  var rng = random.new(seed), text: Text = header, line = 6, mixed_at: Int? = none
  keywords: List<Text> = ["usemtl", "mtllib", "usemap"]
  choices: List<Text> = ["", "a", "a #1", "a #2"]
  var names = List.filled(3, choices[0]), face_names = List<List<Text>>()
  for _ in 0..rng.between(1, 6) {
    for _ in 0..rng.below(4) {
      kind = rng.below(3)
      names[kind] = choices[rng.below(choices.size)]
      is_continued = rng.below(4) == 0
      text.add("{keywords[kind]} {if is_continued { "\\\n" } else { "" }}{names[kind]}\n")
      line += 1 + Int(is_continued)
    }

    if face_names.any(earlier => earlier[0] == names[0] and earlier != names) {
      mixed_at = mixed_at else line
    }

    text.add("f 1/1 2/1 3/1\n")
    line += 1
    face_names.push(names)
  }

  model = read_model(text) catch e {
    expect e.line == mixed_at
    return
  }

  for at, face in model.faces {
    for other_at, other in model.faces {
      expect (face.photograph == other.photograph) == (face_names[at] == face_names[other_at])
    }
  }
}

const worded_statements: List<List<Text>> = [
  ["v", "1", "2", "3"],
  ["vt", "0.5", "1"],
  ["f", "-1/-1", "1/1", "2/2"],
  ["g", "door"],
  ["usemtl", "Wall #1"],
  ["usemtl", "Wall #2"],
]

const line_endings: List<Text> = ["\n", "\r\n", "\r", "\r\r\n"]

test "line endings, comments and continued lines don't change a model" (seed: u32) {
  var rng = random.new(seed), plain: Text = header, text: Text = header
  var line = 6, face_lines = List<Int>()
  for left in reverse 0..20 {
    words = worded_statements[if left == 0 { 2 } else { rng.below(worded_statements.size) }]
    plain.add("{words.join(" ")}\n")
    if words[0] == "f" { face_lines.push(line) }
    for word in words {
      if rng.below(4) == 0 {
        text.add(" \\{line_endings[rng.below(4)]}")
        line += 1
      }

      text.add(" {word}")
    }

    if words[0] != "usemtl" and rng.below(2) == 0 { text.add(" # in C:\\scans\\") }
    text.add(line_endings[rng.below(4)])
    line += 1
  }

  var expected = read_model(plain)
  for at, face_line in face_lines { expected.faces[at].line = face_line }
  expect read_model(text) == expected
}

// One of each kind that's read or dropped.
const every_statement: List<Text> = [
  "v 1 2 3", "vt 0.5 1", "f 1/1 2/1 3/1", "usemtl a", "mtllib a", "usemap a", "maplib a", "g",
  "o a", "s off", "mg 1", "vn 0 0 1", "vp 0.5", "l 1 2", "p 1",
]

test "no statement is ever read as part of another" (seed: u32) {
  var rng = random.new(seed)
  earlier = every_statement[rng.below(every_statement.size)]
  gaps: List<Text> = [" ", "\t", "\\\n"]
  for later in every_statement {
    var text = "{header}{earlier}"
    extra_lines = rng.below(3)
    text.add(" \\\n".repeat(extra_lines))
    text.add("{" ".repeat(rng.below(2))}\\{line_endings[rng.below(4)]}{" ".repeat(rng.below(2))}")
    text.add("{later.replace(" ", gaps[rng.below(3)])}\nf 1/1 2/1 3/1")
    expect read_model(text) fails Invalid { .. }
    _ = read_model(text) catch e { expect e.line == 6 + extra_lines }
  }
}

test "a continued line may begin with any word that isn't a keyword" {
  word = each("vault", "f1", "g.1", "F", "usemtls", "surf", "east f")
  model = read_model("{header}g \\\n{word}\nusemtl \\\n{word}\nf 1/1 2/1 3/1")
  expect model.photographs == [word] and model.faces.size == 1
}

const failed_numbers: List<Text> = [
  "nan", "-nan(ind)", "inf", "-1.#IND00", "1.#QNAN0", "1.#SNAN", "1.#INF00e+000", "1.#J", "1.$",
  "20.#",
]

test "a failed number is refused wherever it stands in a position or a spot" (seed: u32) {
  var rng = random.new(seed)
  (keyword, count, problem) = if rng.below(2) == 0 {
    ("v", rng.between(3, 7), Problem.bad_position)
  } else {
    ("vt", rng.between(1, 3), Problem.bad_spot)
  }

  var numbers = List.filled_by(count, _ => "{rng.below(9)}.{"5".repeat(rng.below(2))}")
  numbers[rng.below(count)] = failed_numbers[rng.below(failed_numbers.size)]
  var text = "{header}{keyword}"
  for number in numbers {
    text.add("{if rng.below(4) == 0 { "\\\n" } else { " " }}{number}")
  }

  text.add("{if rng.below(2) == 0 { " # in C:\\scans\\" } else { "" }}\nf 1/1 2/1 3/1")
  expect read_model(text) fails Invalid { line: 6, .. }
  _ = read_model(text) catch e { expect e.problem == problem }
}

test "any other # begins a comment, and a broken normal is dropped" {
  (written, meant) = each(
    ("v 1 2 3#origin", "v 1 2 3"),
    ("v 1 2 3. # 1.#IND00", "v 1 2 3"),
    ("vt 0.5#1.#IND00", "vt 0.5"),
    ("vn -1.#IND00 -1.#IND00 -1.#IND00", ""),
    ("g no.#1\\", ""),
    ("#.#", ""),
  )
  expect read_model("{header}{written}\nf 1/1 2/1 3/1")
    == read_model("{header}{meant}\nf 1/1 2/1 3/1")
}

test "a photograph's name that isn't UTF-8 is refused, since mending it could join two photographs" {
  var reader = Reader.new()
  expect reader.add_lines(concat(["usemtl wall", [0xe9], "\n"])) fails Invalid {
    line: 1,
    problem: :bad_photograph,
  }
}

test "an `mtllib` or `usemap` name needn't be UTF-8, and is compared by its bytes" {
  var reader = Reader.new()
  for line in header.lines() { reader.add_lines("{line}\n") }
  keyword = each("mtllib", "usemap")
  reader.add_lines(concat([keyword, " wall", [0xe9], "\n"]))
  reader.add_lines("f 1/1 2/1 3/1\n")
  reader.add_lines(concat([keyword, " wall", [0xe8], "\n"]))
  expect reader.add_lines("f 1/1 2/1 3/1\n") fails Invalid { line: 9, problem: :mixed_photographs }
}

const mistakes: List<(Text, Problem)> = [
  ("v 1 2", :bad_position),
  ("v 1 2 nan", :bad_position),
  ("v 1 2 3 v 4 5 6", :bad_position),
  ("vt", :bad_spot),
  ("f 1 2 3", :bad_corner),
  ("f 1//1 2//1 3//1", :bad_corner),
  ("f 1/1/1/1 2/1 3/1", :bad_corner),
  ("f 0/1 2/1 3/1", :no_such_position),
  ("f 1/1 2/1 4/1", :no_such_position),
  ("f 1/1 2/1 -4/1", :no_such_position),
  ("f 1/1 2/1 3/3", :no_such_spot),
  ("f 1/1 2/1", :too_few_corners),
  ("surf 0 1 0 1 1 2 3", :unknown_statement),
  ("f 1/1 2/1 3/1 \\", :unfinished_line),
  ("# nothing more", :no_faces),
]

test "a mistake is refused with its line" {
  for (statement, expected) in mistakes {
    expect read_model(header + statement) fails Invalid { line: 6, .. }
    _ = read_model(header + statement) catch e { expect e.problem == expected }
  }
}

test "a keyword can be followed at once by a backslash or a comment, but not by a name's #" {
  face = "f 1/1 2/1 3/1"
  expect read_model("{header}g#door\nusemtl\\ # east\nwall\n{face}").photographs == ["wall"]
  expect read_model("{header}usemtl \\\nf#1\n{face}").photographs == ["f#1"]
  expect read_model("{header}g \\\nf#1\n{face}") fails Invalid { line: 6, problem: :swallows_next }
  expect read_model("{header}usemtl#1\n{face}") fails Invalid {
    line: 6,
    problem: :unknown_statement,
  }
}
