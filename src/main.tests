// These tests run the real main on a simulated machine.
import server/scenarios {
  CommandResult, check_all_or_nothing, check_concurrent, read_file, run_command, write_file,
}
import ./samples {
  faces_on, five_cornered_square, leaning_ell, leaning_u, one_face, one_niche, one_niche_face,
  placed_wall, turned_ell, two_niches, two_niches_face, upright_ell, wall, wall_corners, wall_faces,
}

// Two squares, with a seam along the edge that they share.
const two_squares = """
  v 0 0 0
  v 1.04 0 0
  v 1.04 1 0
  v 0 1 0
  v 2 0 0
  v 2 1 0
  vt 0 0
  vt 0.5 0
  vt 0.5 1
  vt 0 1
  vt 0.501 0
  vt 1 0
  vt 1 1
  vt 0.501 1
  usemtl east
  f 1/1 2/2 3/3 4/4
  f 2/5 5/6 6/7 3/8

  """

// On a grid of 0.1, face 3 collapses and face 4 loses half. Face 5 is a bow tie.
const flawed_faces = """
  v 2.01 0 0
  f 5/6 7/6 6/7
  f 2/5 5/6 7/6 6/7
  f 1/1 3/3 2/2 4/4

  """

const square = "v 0 0 0\nv 1 0 0\nv 1 1 0\nv 0 1 0\nvt 0 0\nvt 1 0\nvt 1 1\nvt 0 1\n"

const lower_half = "f 1/1 2/2 3/3\n"
const upper_half = "f 1/1 3/3 4/4\n"

const one_piece_of_32 = "16 faces became 32 triangles in 1 piece"
const one_piece_of_8 = "4 faces became 8 triangles in 1 piece"

// Places a wall's corners in the plane where z is 0.
fn level(column: Int, row: Int) -> Text { "{column} {row} 0" }

fn with_tool(scene: fn()) {
  scenarios.run(main, autostart: false, files: [("wall.obj", two_squares)], scene)
}

// Converts the model into the folder out, and expects no face to be reported. `coarse` is what the
// second line should say of the copies, if there should be one.
fn expect_unreported(text: Str, options: Str, outcome: Str, coarse: Str? = none) {
  write_file("wall.obj", text)
  var stdout = "{outcome}: 0 collapsed, 0 partly collapsed, 0 folded\n"
  if coarse is some(totals) { stdout.add("coarse triangles: {totals}\n") }
  expect run_command("wall.obj out {options}".trim()) == CommandResult { stdout }
}

// Expects the run to print just this message, and to leave the folder out as it was.
fn expect_refused(arguments: Str, exit_code: Int, message: Str) {
  before = read_file("out/manifest.json")
  expect run_command(arguments) == CommandResult { exit_code, stderr: "scanpieces: {message}\n" }
  expect read_file("out/manifest.json") == before
}

fn read_manifest() -> documents.Manifest {
  json.decode<documents.Manifest>(read_file("out/manifest.json") else "")
}

fn vertex_counts() -> List<Size> { read_manifest().pieces.map(listing => listing.vertices) }

data WrittenNote is json.Json { triangles: List<(Size, Size)> }

// Returns each coarse note's triangles.
fn read_coarse_notes() -> List<List<(Size, Size)>> {
  json.decode<List<WrittenNote>>(read_file("out/coarse-notes.json") else "")
    .map(note => note.triangles)
}

test "a seam stays open even where its two sides round to the same numbers" with scenarios {
  with_tool(() => {
    expect run_command("wall.obj out --grid 0.1 --spot-grid 0.1").exit_code == 0
    expect read_file("out/piece-00000.json")
      == `{"photograph":"east","vertices":[[0,0,0,0,0],[10,0,0,5,0],[10,10,0,5,10],[0,10,0,0,10],`
        + `[10,0,0,5,0],[20,10,0,10,10],[10,10,0,5,10],[20,0,0,10,0]],`
        + `"triangles":[[0,1,2],[0,2,3],[4,5,6],[4,7,5]]}`
        + "\n"
  })
}

// A second face, and how many vertices each piece then has.
const seams: List<(Text, List<Size>)> = [
  ("f 1/1 3/1 4/1", [4]),
  ("f 1/2 3/2 4/2", [6]),
  ("usemtl west\nf 1/1 3/1 4/1", [3, 3]),
]

test "a seam stays open between equal `vt` lines, and between photographs" with scenarios {
  (second_face, counts) = seams[each(0..seams.size)]
  with_tool(() => {
    write_file(
      "seam.obj",
      "v 0 0 0\nv 1 0 0\nv 1 1 0\nv 0 1 0\nvt 0 0\nvt 0 0\nf 1/1 2/1 3/1\n{second_face}\n",
    )
    expect run_command("seam.obj out").exit_code == 0
    expect vertex_counts() == counts
  })
}

test "the settings have the defaults that README.md gives" with scenarios {
  with_tool(() => {
    expect run_command("wall.obj out").exit_code == 0
    expect read_manifest().settings
      == Settings { max_vertices: 65_535, grid: 0.0001, spot_grid: 0.00001 }
  })
}

test "the manifest lists each piece with its box" with scenarios {
  with_tool(() => {
    expect run_command("wall.obj out --max-vertices 4").exit_code == 0
    expect read_file("out/manifest.json")
      == `{"settings":{"max_vertices":4,"grid":0.00010000,"spot_grid":0.00001000},"pieces":[`
        + `{"file":"piece-00000.json","photograph":"east","vertices":4,"triangles":2,`
        + `"low":[0,0,0],"high":[10400,10000,0]},`
        + `{"file":"piece-00001.json","photograph":"east","vertices":4,"triangles":2,`
        + `"low":[10400,0,0],"high":[20000,10000,0]}]}`
        + "\n"
  })
}

test "the report lists each flawed face with its line" with scenarios {
  with_tool(() => {
    write_file("flawed.obj", two_squares + flawed_faces)
    expect run_command("flawed.obj out --grid 0.1") == CommandResult {
      stdout: "5 faces became 7 triangles in 1 piece: 1 collapsed, 1 partly collapsed, 1 folded\n",
    }

    expect read_file("out/report.json")
      == `{"faces":5,"surviving_triangles":7,`
        + `"collapsed":[{"face":3,"line":19,"triangles":1,"surviving":0}],`
        + `"partly_collapsed":[{"face":4,"line":20,"triangles":2,"surviving":1}],`
        + `"folded":[{"face":5,"line":21,"triangles":2,"surviving":2}]}`
        + "\n"
  })
}

test "a concave panel keeps all its triangles" with scenarios {
  (panel, triangles) = each((upright_ell, 4), (leaning_ell, 4), (leaning_u, 8))
  with_tool(() => {
    expect_unreported(one_face(panel), "", "1 face became {triangles} triangles in 1 piece")
  })
}

test "a corner along a side is fine, whichever corner is written first" with scenarios {
  faces = List.filled_by(5, start => List.filled_by(5, at => (start + at) % 5 + 1))
  with_tool(() => {
    text = faces_on(five_cornered_square, faces)
    expect_unreported(text, "", "5 faces became 15 triangles in 1 piece")
  })
}

test "a quad is whole even if rounding changes which diagonal is inside it" with scenarios {
  with_tool(() => {
    text = one_face(["1.4 0 2.6", "4.6 0 1.4", "3.5 0 1.1", "2.7 0 1.3"])
    expect_unreported(text, "--grid 1", "1 face became 2 triangles in 1 piece")
  })
}

test "a note on a sound panel covers all of it, in every piece" with scenarios {
  with_tool(() => {
    write_file("notes.json", `[{"text":"Offering list","faces":[1]}]`)
    options = "--notes notes.json --max-vertices 3"
    expect_unreported(one_face(upright_ell), options, "1 face became 4 triangles in 4 pieces")
    expect read_file("out/notes.json")
      == `[{"note":{"text":"Offering list","faces":[1]},`
        + `"triangles":[[0,0],[1,0],[2,0],[3,0]],"collapsed_faces":[]}]`
        + "\n"
  })
}

test "a panel that ends by repeating its first corner isn't reported" with scenarios {
  with_tool(() => {
    text = faces_on(turned_ell, [[1, 2, 3, 4, 5, 6, 1]])
    expect_unreported(text, "", "1 face became 4 triangles in 1 piece")
  })
}

test "a wall with niches isn't reported" with scenarios {
  (text, triangles) =
    each((faces_on(one_niche, [one_niche_face]), 9), (faces_on(two_niches, [two_niches_face]), 15))
  with_tool(() => expect_unreported(text, "", "1 face became {triangles} triangles in 1 piece"))
}

test "a note covers all of a wall with a niche, whose first corner is repeated" with scenarios {
  with_tool(() => {
    write_file("notes.json", `[{"text":"Around the niche","faces":[1]}]`)
    text =
      faces_on(one_niche, []) + "v 0.000000 0 0\nvt 0 0\n" + faces_on([], [one_niche_face + [10]])
    options = "--notes notes.json --max-vertices 3"
    expect_unreported(text, options, "1 face became 9 triangles in 9 pieces")
    expect read_file("out/notes.json")
      == `[{"note":{"text":"Around the niche","faces":[1]},"triangles":`
        + `[[0,0],[1,0],[2,0],[3,0],[4,0],[5,0],[6,0],[7,0],[8,0]],"collapsed_faces":[]}]`
        + "\n"
  })
}

test "a corner counts once unless its spot differs, or too few would be left" with scenarios {
  with_tool(() => {
    faces = "f 1/1 2/2 2/2 2/2 3/3\nf 1/1 2/2 2/2\nf 1/1 2/2 2/5 3/3 4/4\n"
    write_file("repeats.obj", "{square}vt 0.5 0\n{faces}")
    expect run_command("repeats.obj out") == CommandResult {
      stdout: "3 faces became 3 triangles in 1 piece: 1 collapsed, 1 partly collapsed, 0 folded\n",
    }

    expect read_file("out/report.json")
      == `{"faces":3,"surviving_triangles":3,`
        + `"collapsed":[{"face":2,"line":11,"triangles":1,"surviving":0}],`
        + `"partly_collapsed":[{"face":3,"line":12,"triangles":3,"surviving":2}],"folded":[]}`
        + "\n"
  })
}

test "faces that aren't sound are reported" with scenarios {
  with_tool(() => {
    positions: List<Text> = [
      "0 0 0", "5 0 0", "5 0.3 0", "0 5 0", "2 0.2 0", "2 2 0", "2 0 0", "0 2 0",
    ]
    write_file("flawed.obj", faces_on(positions, [[1, 2, 3, 4], [1, 2, 5], [1, 6, 7, 8]]))
    expect run_command("flawed.obj out --grid 1") == CommandResult {
      stdout: "3 faces became 3 triangles in 1 piece: 1 collapsed, 1 partly collapsed, 1 folded\n",
    }
  })
}

test "a panel with two corners swapped is reported, even if the wall isn't quite flat"
    with scenarios {
  with_tool(() => {
    write_file("tie.obj", one_face(["0 0 0", "1 0.001 0", "0 0.001 1", "1 0 1"]))
    expect run_command("tie.obj out") == CommandResult {
      stdout: "1 face became 2 triangles in 1 piece: 0 collapsed, 0 partly collapsed, 1 folded\n",
    }
  })
}

test "a triangle that rounding turns over is written, and reported" with scenarios {
  with_tool(() => {
    positions: List<Text> = ["0 0.4 0", "10 0.6 0", "2 0.49 0", "5 5 0"]
    write_file("sliver.obj", faces_on(positions, [[1, 2, 3], [3, 2, 4]]))
    expect run_command("sliver.obj out --grid 1") == CommandResult {
      stdout: "2 faces became 2 triangles in 1 piece: 0 collapsed, 0 partly collapsed, 1 folded\n",
    }

    expect read_file("out/report.json")
      == `{"faces":2,"surviving_triangles":2,"collapsed":[],"partly_collapsed":[],`
        + `"folded":[{"face":1,"line":9,"triangles":1,"surviving":1}]}`
        + "\n"
  })
}

test "a grid that's too coarse for anything gives a report and no pieces" with scenarios {
  with_tool(() => {
    expect run_command("wall.obj out --grid 100") == CommandResult {
      stdout: "2 faces became 0 triangles in 0 pieces: 2 collapsed, 0 partly collapsed, 0 folded\n",
    }

    expect read_file("out/piece-00000.json") is none
  })
}

test "notes follow their faces into the pieces, and keep what the scholars wrote" with scenarios {
  with_tool(() => {
    write_file("flawed.obj", two_squares + "v 2.01 0 0\nf 5/6 7/6 6/7\n")
    write_file(
      "notes.json",
      `[{"text":"𓂀","faces":[3,2,1,2],"by":{"n":1.50}},{"faces":[2]},{"faces":[3]},{"faces":[]}]`,
    )
    run = run_command("flawed.obj out --notes notes.json --grid 0.1 --max-vertices 4")
    expect run.exit_code == 0
    expect run.stderr == "scanpieces: note 3 covers nothing, since all its faces collapsed\n"
    expect read_file("out/notes.json")
      == `[{"note":{"text":"𓂀","faces":[3,2,1,2],"by":{"n":1.50}},`
        + `"triangles":[[0,0],[0,1],[1,0],[1,1]],"collapsed_faces":[3]},`
        + `{"note":{"faces":[2]},"triangles":[[1,0],[1,1]],"collapsed_faces":[]},`
        + `{"note":{"faces":[3]},"triangles":[],"collapsed_faces":[3]},`
        + `{"note":{"faces":[]},"triangles":[],"collapsed_faces":[]}]`
        + "\n"
  })
}

test "notes that don't fit the model are refused" with scenarios {
  with_tool(() => {
    command = "wall.obj out --notes notes.json"
    expect_refused(command, 2, "notes.json: no such file or folder")
    for face in [0, 3] {
      write_file("notes.json", `[{"faces":[1]},{"faces":[` + "{face}]\}]")
      expect_refused(
        command,
        1,
        "notes.json: note 2 names face {face}, but the model has faces 1 to 2",
      )
    }

    for text in ["", `[{"face":[1]}]`, `[{"faces":[1.5]}]`, `[{"faces":[1],"faces":[2]}]`] {
      write_file("notes.json", text)
      expect run_command(command).exit_code == 1
    }

    expect read_file("out/manifest.json") is none
  })
}

test "bad input is refused, and nothing is written" with scenarios {
  with_tool(() => {
    write_file("bad.obj", two_squares + "f 1/1 2/2 9/1\n")
    expect_refused(
      "bad.obj out",
      1,
      "bad.obj:18: a corner names a position that no earlier line gives",
    )
    expect_refused("gone.obj out", 2, "gone.obj: no such file or folder")
    for option in ["--max-vertices 2", "--grid 0", "--grid 1e-9", "--spot-grid -1"] {
      expect run_command("wall.obj out {option}").exit_code == 2
    }

    expect read_file("out/manifest.json") is none
  })
}

test "a model that was cut short in its last line is refused, and nothing is written"
    with scenarios {
  with_tool(() => {
    write_file("cut.obj", "{square}f 1/1 2/2 3/3")
    expect_refused(
      "cut.obj out",
      1,
      "cut.obj:9: the last line has no ending, so the file may have been cut short."
        + " If it's whole, end the line",
    )
  })
}

// Each line, and how much of it is only blanks or a comment. A # in a name isn't a comment.
const lines_to_cut: List<(Text, Size)> = [
  ("v 0 0 0", 0),
  ("v 1 0 0 # door", 0),
  (" \tv 0 1 0.25", 2),
  ("vt 0 0", 0),
  ("f 1/1 2/1 3/1 ", 0),
  ("  # f 1/1", 9),
  ("usemtl \\", 0),
  ("#1", 0),
  ("f 3/1 2/1 \\", 0),
  ("-3/1", 0),
]

test "a model that's cut within any statement is refused, whatever its line endings"
    with scenarios {
  (ending, mark) = (each("\n", "\r\n", "\r"), each("", "\u{feff}"))
  with_tool(() => {
    var whole: Text = mark
    for at, (line, harmless) in lines_to_cut {
      for size in 1..=line.size {
        write_file("cut.obj", whole + line[..size])
        run = run_command("cut.obj out-{at}-{size}")
        is_refused =
          run.stderr.starts_with("scanpieces: cut.obj:{at + 1}: the last line has no ending")
        expect is_refused == (size > harmless)
        expect if is_refused { run.exit_code == 1 } else { (run.exit_code == 0) == (at > 4) }
      }

      whole.add("{line}{ending}")
    }

    expect_unreported(whole, "", "2 faces became 2 triangles in 2 pieces")
  })
}

test "a name that ends in a backslash doesn't swallow the next face" with scenarios {
  with_tool(() => {
    write_file("notes.json", `[{"text": "cartouche", "faces": [1]}]`)
    text = "{square}{each("g east", "mtllib C:\\scans")}\\\n{lower_half}{upper_half}"
    write_file("wall.obj", text)
    expect_refused(
      "wall.obj out --notes notes.json",
      1,
      "wall.obj:9: this line ends in a backslash, but the next one begins a statement."
        + " Remove the backslash",
    )
  })
}

test "a number that a Windows exporter failed to work out is refused" with scenarios {
  (depth, spot, refused) = each(
    ("-1.#IND00", "0.5 0.6", "wall.obj:3: a position needs three numbers"),
    ("0", "1.#QNAN0 1.#QNAN0", "wall.obj:6: a spot needs one or two numbers"),
  )
  with_tool(() => {
    text =
      "v 0 0 0\nv 0.001 0 0\nv 0 0.001 {depth}\nvt 0.5 0.5\nvt 0.6 0.5\nvt {spot}\n{lower_half}"
    write_file("wall.obj", text)
    expect_refused("wall.obj out", 1, "{refused}, each between -4e9 and 4e9")
  })
}

test "a second file of notes is refused" with scenarios {
  with_tool(() => {
    write_file("paint.json", `[{"text": "red ochre", "faces": [1]}]`)
    write_file("signs.json", `[{"text": "cartouche", "faces": [2]}]`)
    expect_refused(
      "wall.obj out --notes paint.json --notes signs.json",
      2,
      "--notes can only be given once, so put the notes in one file (see --help)",
    )
  })
}

test "a run that succeeds has the notes of every file that was named" with scenarios {
  (count, separator, is_spread) = (each(0..4), each(" ", "="), each(false, true))
  with_tool(() => {
    var words: List<Text> = ["wall.obj", "out", "--join"]
    for at in 0..count {
      write_file("{at}.json", `[{"faces":[1],"by":"scholar ` + "{at}\"\}]")
      words.insert(if is_spread { 2 * at } else { words.size }, "--notes{separator}{at}.json")
    }

    run = run_command(words.join(" "))
    saved = read_file("out/notes.json")
    if run.exit_code == 0 {
      for at in 0..count { expect (saved else "").contains("scholar {at}") }
    } else {
      expect count > 1 and run.exit_code == 2 and saved is none
      expect run.stderr.contains("--notes") and run.stderr.contains("in one file")
    }
  })
}

test "a folder may be called --notes" with scenarios {
  with_tool(() => {
    write_file("notes.json", "[]")
    expect run_command("--notes notes.json -- wall.obj --notes").exit_code == 0
  })
}

test "any other option takes its last value" with scenarios {
  with_tool(() => {
    earlier = "--max-vertices 3 --grid 1 --spot-grid 1 --coarse 1 --join"
    later = "--max-vertices 9 --grid 0.1 --spot-grid 0.2 --coarse 0.3 --join"
    expect run_command("wall.obj twice {earlier} {later}").exit_code == 0
    expect run_command("wall.obj once {later}").exit_code == 0
    expect read_file("twice/manifest.json") == read_file("once/manifest.json")
  })
}

test "two photographs with one `usemtl` name are refused" with scenarios {
  (first, second, line) = each(
    ("mtllib east.mtl\nusemtl material_0", "mtllib west.mtl\nusemtl material_0", 14),
    ("usemap Map #1", "usemap Map #2", 12),
  )
  with_tool(() => {
    write_file("wall.obj", "{square}{first}\n{lower_half}{second}\n{upper_half}")
    expect_refused(
      "wall.obj out",
      1,
      "wall.obj:{line}: an earlier face has the same usemtl name, but a different mtllib or usemap."
        + " Give each photograph its own usemtl name",
    )
  })
}

test "harmless backslashes, comments and repeated names still convert" with scenarios {
  with_tool(() => {
    text = "# from C:\\scans\\\nv 0 0 0#origin\nv 1. 0 0 # 1.#IND00 before it was mended\n"
      + "v 1 1 0\nv 0 1 0\nv 2 0 0\nv 2 1 0\nvt 0 0\nvt 0.5 0\nvt 0.5 1\nvt 0 1\nvt 1 0\nvt 1 1\n"
      + "vn -1.#IND00 -1.#IND00 -1.#IND00\ng east \\\nvault\n"
      + "mtllib east.mtl\nusemtl east\nf 1/1 2/2 \\\n3/3\n"
      + "mtllib west.mtl\nusemtl west\nf 2/2 5/5 6/6 3/3\n"
      + "usemtl east\nmtllib east.mtl\nf 1/1 3/3 4/4\n"
    expect_unreported(text, "", "3 faces became 4 triangles in 2 pieces")
  })
}

test "two bands that face each other across a wide gap get a piece each" with scenarios {
  with_tool(() => {
    text = placed_wall(49, 1, level) + placed_wall(49, 1, (x, y) => "{x} {y} 40")
    expect_unreported(text, "--max-vertices 200", "98 faces became 196 triangles in 2 pieces")
    expect vertex_counts() == [100, 100]
  })
}

test "a last comment needs no ending" with scenarios {
  with_tool(() => {
    text = "{square}f 1/1 2/2 3/3 4/4\n# End of File"
    expect_unreported(text, "", "1 face became 2 triangles in 1 piece")
  })
}

test "each piece gets a coarse copy, which the manifest lists" with scenarios {
  with_tool(() => {
    expect run_command("wall.obj out --max-vertices 4 --coarse 0.01").stdout
      .ends_with(" 0 folded\ncoarse triangles: 4 of 4\n")
    expect read_file("out/manifest.json")
      == `{"settings":{"max_vertices":4,"grid":0.00010000,"spot_grid":0.00001000,`
        + `"coarse":0.01000000},"pieces":[`
        + `{"file":"piece-00000.json","photograph":"east","vertices":4,"triangles":2,`
        + `"low":[0,0,0],"high":[10400,10000,0],`
        + `"coarse":{"file":"coarse-00000.json","vertices":4,"triangles":2}},`
        + `{"file":"piece-00001.json","photograph":"east","vertices":4,"triangles":2,`
        + `"low":[10400,0,0],"high":[20000,10000,0],`
        + `"coarse":{"file":"coarse-00001.json","vertices":4,"triangles":2}}]}`
        + "\n"

    // A lone square has nothing to spare.
    for number in ["00000", "00001"] {
      expect read_file("out/coarse-{number}.json") == read_file("out/piece-{number}.json")
    }

    expect read_file("out/coarse-notes.json") == "[]\n"
    expect run_command("wall.obj plain").exit_code == 0
    expect read_file("plain/coarse-00000.json") is none
    expect read_file("plain/coarse-notes.json") is none
  })
}

test "the coarse notes keep all that the scholars wrote but the faces" with scenarios {
  with_tool(() => {
    write_file("flawed.obj", two_squares + "v 2.01 0 0\nf 5/6 7/6 6/7\n")
    write_file("notes.json", `[{"text":"𓂀", "faces":[3,2,1,2], "by":{"n":1.50}},{"faces":[3]}]`)
    run = run_command("flawed.obj out --notes notes.json --grid 0.1 --max-vertices 4 --coarse 1")
    expect run.stderr == "scanpieces: note 2 covers nothing, since all its faces collapsed\n"
    expect read_file("out/coarse-notes.json")
      == `[{"note":{"text":"𓂀","by":{"n":1.50}},"triangles":[[0,0],[0,1],[1,0],[1,1]]},`
        + `{"note":{},"triangles":[]}]`
        + "\n"
  })
}

test "`--coarse` takes the same numbers as `--grid`" with scenarios {
  (number, exit_code) = each(
    ("0", 2),
    ("-1", 2),
    ("1e-9", 2),
    ("1000001", 2),
    ("far", 2),
    ("0.00000001", 0),
    ("1000000", 0),
  )
  with_tool(() => {
    run = run_command("wall.obj out --coarse {number}")
    expect run.exit_code == exit_code
    expect exit_code == 0 or (run.stdout == "" and run.stderr.contains("coarse"))
    expect run_command("wall.obj other --grid {number}").exit_code == exit_code
  })
}

test "the coarse totals are given even if nothing is left" with scenarios {
  with_tool(() => {
    expect run_command("wall.obj out --grid 100 --coarse 1").stdout
      .ends_with("\ncoarse triangles: 0 of 0\n")
  })
}

test "a flat wall's copy keeps only its outline" with scenarios {
  text = placed_wall(4, 4, level)
  with_tool(() => expect_unreported(text, "--coarse 0.01", one_piece_of_32, coarse: "14 of 32"))
}

test "a bump goes only if it's within the distance" with scenarios {
  with_tool(() => {
    shallow = placed_wall(2, 2, level).replace("v 1 1 0", "v 1 1 {each("0.009", "0.01")}")
    deep = placed_wall(2, 2, (x, y) => level(3 + x, y))
      .replace("v 4 1 0", "v 4 1 {each("0.011", "0.0101")}")
    text = "usemtl shallow\n{shallow}usemtl deep\n{deep}"
    outcome = "8 faces became 16 triangles in 2 pieces"
    expect_unreported(text, "--coarse 0.01", outcome, coarse: "14 of 16")
  })
}

test "a vertex stays if the paint would slide too far without it" with scenarios {
  with_tool(() => {
    text = placed_wall(2, 2, level).replace("vt 1e-3 1e-3", "vt 1.04e-3 1e-3")
    expect_unreported(text, "--coarse 0.01", one_piece_of_8, coarse: "8 of 8")
  })
}

test "a copy keeps its seams, and what it shares with another piece" with scenarios {
  with_tool(() => {
    var text = wall_corners(4, 4, level)
    for at in 0..25 { text.add("vt {at % 5 + 5}e-3 {at / 5}e-3\n") }
    text.add("usemtl a\n{wall_faces(4, 4, [0, 1, 4, 5, 8, 9, 12, 13], spot_shift: -25)}")
    text.add("{wall_faces(4, 4, [2, 3, 6, 7])}usemtl b\n{wall_faces(4, 4, [10, 11, 14, 15])}")
    outcome = "16 faces became 32 triangles in 2 pieces"
    expect_unreported(text, "--coarse 0.01", outcome, coarse: "22 of 32")
  })
}

test "notes that overlap keep their borders" with scenarios {
  with_tool(() => {
    write_file(
      "notes.json",
      `[{"text": "Offering table", "faces": [1, 2, 5, 6, 9, 10, 13, 14]},`
        + ` {"text": "Flood damage", "faces": [1, 2, 3, 4, 5, 6, 7, 8]}]`,
    )
    expect_unreported(
      placed_wall(4, 4, level),
      "--coarse 0.01 --notes notes.json",
      one_piece_of_32,
      coarse: "24 of 32",
    )
    coarse_notes = read_coarse_notes()
    expect coarse_notes.map(triangles => triangles.size) == [12, 12]
    expect coarse_notes[0].count(location => coarse_notes[1].has(location)) == 6

    expect run_command("wall.obj plain --notes notes.json").exit_code == 0
    for name in ["piece-00000.json", "notes.json", "report.json"] {
      expect read_file("out/{name}") == read_file("plain/{name}")
    }
  })
}

test "the corner of a room stays sharp" with scenarios {
  with_tool(() => {
    text = "v 0 0 0\nv 1 0 0\nv 1 1 0\nv 0 0 1\nv 1 0 0.005\nv 1 1 1\nv 0 0 2\nv 1 0 2\nv 1 1 2\n"
      + "vt 0 0\nvt 0.1 0\nvt 0.2 0\nvt 0 0.1\nvt 0.1 0.0005\nvt 0.2 0.1\n"
      + "vt 0 0.2\nvt 0.1 0.2\nvt 0.2 0.2\n{wall_faces(2, 2, [0, 1, 2, 3])}"
    expect_unreported(text, "--coarse 0.01", one_piece_of_8, coarse: "6 of 8")
    file = json.decode<PieceFile>(read_file("out/coarse-00000.json") else "")
    for triangle in file.triangles {
      corners = triangle.map(index => file.vertices[index])
      expect corners.all(corner => corner[0] == 10_000) or corners.all(corner => corner[1] == 0)
    }
  })
}

test "a hole stays open, however great the distance" with scenarios {
  with_tool(() => {
    text = wall_corners(4, 4, level)
      + wall_faces(4, 4, [0, 1, 2, 3, 4, 6, 7, 8, 9, 10, 11, 12, 13, 14, 15])
    outcome = "15 faces became 30 triangles in 1 piece"
    expect_unreported(text, "--coarse 100", outcome, coarse: "20 of 30")
  })
}

test "the coarse totals have commas" with scenarios {
  with_tool(() => {
    outcome = "600 faces became 1,200 triangles in 1 piece"
    expect_unreported(wall(600, 1), "--coarse 1", outcome, coarse: "1,200 of 1,200")
  })
}

const square_with_repeated_spots = "v 0 0 0\nv 1 0 0\nv 1 1 0\nv 0 1 0\n"
  + "vt 0 0\nvt 1 0\nvt 1 1\nf 1/1 2/2 3/3\nvt 0 0\nvt 1 1\nvt 0 1\nf 1/4 3/5 4/6\n"

test "a joined vertex counts once, and the manifest says that it was joined" with scenarios {
  with_tool(() => {
    outcome = "2 faces became 2 triangles in 1 piece"
    expect_unreported(square_with_repeated_spots, "--join --max-vertices 4", outcome)
    expect read_file("out/manifest.json")
      == `{"settings":{"max_vertices":4,"grid":0.00010000,"spot_grid":0.00001000,"join":true},`
        + `"pieces":[{"file":"piece-00000.json","photograph":"","vertices":4,"triangles":2,`
        + `"low":[0,0,0],"high":[10000,10000,0]}]}`
        + "\n"
  })
}

test "nothing is joined without the option" with scenarios {
  with_tool(() => {
    outcome = "2 faces became 2 triangles in 2 pieces"
    expect_unreported(square_with_repeated_spots, "--max-vertices 4", outcome)
  })
}

test "`--join` takes no value" with scenarios {
  with_tool(() => {
    expect run_command("wall.obj out {each("--join yes", "--join=yes")}").exit_code == 2
    expect run_command("--join wall.obj out").exit_code == 0
  })
}

test "joining ignores spelling, and a last digit that the grid rounds away" with scenarios {
  (x, pieces, counts) = each(("1.000002", "1 piece", "4"), ("1.0001", "2 pieces", "3 3"))
  with_tool(() => {
    text = "v 0 0 0\nv 1 0 0\nv 1 1 0\nvt 0 0\nvt 0.5 0\nvt 0.5 0.5\nf 1/1 2/2 3/3\n"
      + "v -0.000001 0.0 0\nv {x} 1e0 0\nv 0 1 0\n"
      + "vt 0.000 0\nvt 0.50 5e-1\nvt 0 0.5\nf 4/4 5/5 6/6\n"
    expect_unreported(text, "--join --max-vertices 4", "2 faces became 2 triangles in {pieces}")
    expect vertex_counts().map(count => "{count}").join(" ") == counts
  })
}

test "joining leaves a seam open, even where its two sides round to the same numbers"
    with scenarios {
  with_tool(() => {
    expect run_command("wall.obj out --join --spot-grid {each("0.001", "0.1")}").exit_code == 0
    expect vertex_counts() == [8]
  })
}

test "faces that lie on each other are both kept when they're joined" with scenarios {
  with_tool(() => {
    lines = "v 0 0 0\nv 1 0 0\nv 0 1 0\nvt 0 0\nvt 1 0\nvt 0 1\n"
    write_file(
      "twice.obj",
      "{lines}f 1/1 2/2 3/3\n{lines}f 4/4 5/5 6/6\nv 0.00001 0 0\nvt 0 0\nf 1/1 7/7 3/3\n",
    )
    expect run_command("twice.obj out --join --max-vertices 3") == CommandResult {
      stdout: "3 faces became 2 triangles in 1 piece: 1 collapsed, 0 partly collapsed, 0 folded\n",
    }

    expect vertex_counts() == [3]
  })
}

// The second corner rounds onto the first, but isn't a repeat as scanned.
test "joining doesn't change how a face is counted" with scenarios {
  with_tool(() => {
    write_file("close.obj", "{square}v 0.00001 0 0\nf 1/1 5/1 2/2 3/3\n")
    expect run_command("close.obj out --join") == CommandResult {
      stdout: "1 face became 1 triangle in 1 piece: 0 collapsed, 1 partly collapsed, 0 folded\n",
    }

    expect run_command("close.obj plain").exit_code == 0
    expect read_file("out/report.json") == read_file("plain/report.json")
  })
}

// Returns some rows of a wall that's four squares wide. Each face has `vt` lines of its own, and
// either its own `v` lines too, or those of the latest wall of that size.
fn repeating_rows(rows: [Int], repeats_positions: Bool = true) -> Text {
  var text = ""
  for row in rows {
    for column in 0..4 {
      var face = "f"
      for at, (right, up) in [(0, 0), (1, 0), (1, 1), (0, 1)] {
        (x, y) = (column + right, row + up)
        if repeats_positions { text.add("v {x} {y} 0\n") }
        text.add("vt {25 * x}e-2 {25 * y}e-2\n")
        face.add(" {if repeats_positions { at - 4 } else { 5 * y + x - 25 }}/{at - 4}")
      }

      text.add("{face}\n")
    }
  }

  text
}

test "a joined wall's copy keeps only its outline" with scenarios {
  with_tool(() => {
    text =
      wall_corners(4, 4, level) + repeating_rows([0, 1, 2, 3], repeats_positions: each(false, true))
    expect_unreported(
      text,
      "--join --max-vertices 25 --coarse 0.001",
      one_piece_of_32,
      coarse: "14 of 32",
    )
    expect vertex_counts() == [25]
  })
}

test "two photographs aren't joined" with scenarios {
  with_tool(() => {
    text = "usemtl lower\n{repeating_rows([0, 1])}usemtl upper\n{repeating_rows([2, 3])}"
    outcome = "16 faces became 32 triangles in 2 pieces"
    expect_unreported(text, "--join --coarse 0.001", outcome, coarse: "20 of 32")
  })
}

test "a note on a joined wall keeps its border" with scenarios {
  with_tool(() => {
    write_file("notes.json", `[{"text": "cartouche", "faces": [6, 7, 10, 11]}]`)
    options = "--join --coarse 0.001 --notes notes.json"
    expect_unreported(repeating_rows([0, 1, 2, 3]), options, one_piece_of_32, coarse: "30 of 32")
    coarse_notes = read_coarse_notes()
    expect coarse_notes.map(triangles => triangles.size) == [6]
  })
}

test "a note whose faces all collapsed gets a warning, and the run succeeds" with scenarios {
  with_tool(() => {
    write_file("wall.obj", "{square}v 0.00004 0 0\nf 1/1 2/2 3/3 4/4\nf 1/1 5/2 4/4\n")
    write_file(
      "notes.json",
      `[{"text": "Offering table", "faces": [1, 2]}, {"text": "Chisel mark", "faces": [2]}]`,
    )
    expect run_command("wall.obj out --notes notes.json") == CommandResult {
      stdout: "2 faces became 2 triangles in 1 piece: 1 collapsed, 0 partly collapsed, 0 folded\n",
      stderr: "scanpieces: note 2 covers nothing, since all its faces collapsed\n",
    }

    expect_refused("wall.obj out", 2, "out already exists, so name a new folder")
  })
}

test "a note is refused if any of its faces is missing" with scenarios {
  with_tool(() => {
    write_file("notes.json", `[{"text": "Cartouche", "faces": [2, 3]}]`)
    write_file("wall.obj", square + lower_half + upper_half)
    expect_refused(
      "wall.obj out --notes notes.json",
      1,
      "notes.json: note 1 names face 3, but the model has faces 1 to 2",
    )
  })
}

test "a model may mix its line endings, and begin with a byte-order mark" with scenarios {
  with_tool(() => {
    text = "\u{feff}v 0 0 0\r\nv 1 0 0\rv 1 1 0 0.8 0.6 0.4\nv 0 1 0\rvt 0\rvt 1 0 0\r\nvt 1 1\n"
      + "vt 0 1\r# lower half\rf -4/-4 -3/-3 \\\r\n-2/-2\rf 1/1 3/3 4/4\r"
    expect_unreported(text, "--max-vertices 4", "2 faces became 2 triangles in 1 piece")
  })
}

test "a mistake in a continued face is refused with the face's first line" with scenarios {
  with_tool(() => {
    write_file("wall.obj", "{square}vn 0 0 1\nf 1/1/1 2/2/1 3/3/1\nf 1//1 \\\n3//1 4//1\n")
    expect_refused(
      "wall.obj out",
      1,
      "wall.obj:11: a corner has to name a position and a spot, as in 12/7",
    )
  })
}

test "both sides of a seam count toward the limit, even if they round alike" with scenarios {
  with_tool(() => {
    text = "v 0 0 0\nv 1 0 0\nv 1 1 0\nv 0 1 0\nv 2 0 0\nv 2 1 0\n"
      + "vt 0 0\nvt 0.5 0\nvt 0.5 1\nvt 0 1\nvt 0.51 0\nvt 1 0\nvt 1 1\nvt 0.51 1\n"
      + "f 1/1 2/2 3/3 4/4\nf 2/5 5/6 6/7 3/8\n"
    options = "--spot-grid 0.1 --max-vertices 6"
    expect_unreported(text, options, "2 faces became 4 triangles in 2 pieces")
  })
}

test "a tie rounds up on the last grid that was given, even below zero" with scenarios {
  with_tool(() => {
    write_file(
      "wall.obj",
      "v 0 0 0\nv 0 5 0\nv -0.5 0 0\nv 0.5 0 0\nv 0.5 5 0\nvt 0 0\n"
        + "f 1/1 2/1 3/1\nf 1/1 4/1 2/1\nf 4/1 5/1 2/1\n",
    )
    expect run_command("wall.obj out --grid 100 --grid 1") == CommandResult {
      stdout: "3 faces became 2 triangles in 1 piece: 1 collapsed, 0 partly collapsed, 0 folded\n",
    }
  })
}

// A full piece is 10 wide, and the gaps are 8, 8 and 13.
test "a piece gathers a row of flakes, up to a gap that's too wide" with scenarios {
  with_tool(() => {
    text = [0, 9, 18, 32].map(left => placed_wall(1, 1, (x, y) => level(left + x, y))).join("")
    expect_unreported(text, "--max-vertices 100", "4 faces became 8 triangles in 2 pieces")
    expect vertex_counts() == [12, 4]
  })
}

test "nothing is ever replaced" with scenarios {
  with_tool(() => {
    expect_refused("wall.obj wall.obj", 2, "wall.obj already exists, so name a new folder")
    expect read_file("wall.obj") == two_squares
    expect run_command("wall.obj out").exit_code == 0
    expect_refused("wall.obj out --grid 1", 2, "out already exists, so name a new folder")
  })
}

test "whatever fails, the output is whole or absent" with scenarios {
  with_tool(() => check_all_or_nothing("wall.obj out --max-vertices 4"))
}

test "whatever fails, the coarse copies are saved with the rest or not at all" with scenarios {
  with_tool(() => check_all_or_nothing("wall.obj out --coarse 0.01"))
}

test "two runs into the same folder don't mix their files" with scenarios {
  with_tool(() => {
    check_concurrent("wall.obj out --max-vertices 4", "wall.obj out --grid 0.5", busy: [
      "couldn't save out",
    ])
  })
}
