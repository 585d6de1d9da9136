// Reading a model: what's accepted, and what's refused.
import server/scenarios { read_file, run_command, write_file }
import /src/main {
  expect_refused, expect_unreported, lower_half, square, two_squares, upper_half, with_tool,
}

// Each line, and how much of it is only blanks or a comment. A # in a name isn't a comment.
const lines_to_cut: List<(Text, Size)> = [
  ("v 0 0 0", 0),
  ("v 1 0 0 # door", 0),
  (" \tv 0 1 0.25", 2),
  ("vt 0 0", 0),
  ("f 1/1 2/1 3/1 ", 0),
  ("  # f 1/1", 9),
  ("usemtl \\", 0),
  ("#1", 0),
  ("f 3/1 2/1 \\", 0),
  ("-3/1", 0),
]

test "a model may mix its line endings, and begin with a byte-order mark" with scenarios {
  with_tool(() => {
    text = "\u{feff}v 0 0 0\r\nv 1 0 0\rv 1 1 0 0.8 0.6 0.4\nv 0 1 0\rvt 0\rvt 1 0 0\r\nvt 1 1\n"
      + "vt 0 1\r# lower half\rf -4/-4 -3/-3 \\\r\n-2/-2\rf 1/1 3/3 4/4\r"
    expect_unreported(text, "--max-vertices 4", "2 faces became 2 triangles in 1 piece")
  })
}

test "harmless backslashes, comments and repeated names still convert" with scenarios {
  with_tool(() => {
    text = "# from C:\\scans\\\nv 0 0 0#origin\nv 1. 0 0 # 1.#IND00 before it was mended\n"
      + "v 1 1 0\nv 0 1 0\nv 2 0 0\nv 2 1 0\nvt 0 0\nvt 0.5 0\nvt 0.5 1\nvt 0 1\nvt 1 0\nvt 1 1\n"
      + "vn -1.#IND00 -1.#IND00 -1.#IND00\ng east \\\nvault\n"
      + "mtllib east.mtl\nusemtl east\nf 1/1 2/2 \\\n3/3\n"
      + "mtllib west.mtl\nusemtl west\nf 2/2 5/5 6/6 3/3\n"
      + "usemtl east\nmtllib east.mtl\nf 1/1 3/3 4/4\n"
    expect_unreported(text, "", "3 faces became 4 triangles in 2 pieces")
  })
}

test "a last comment needs no ending" with scenarios {
  with_tool(() => {
    text = "{square}f 1/1 2/2 3/3 4/4\n# End of File"
    expect_unreported(text, "", "1 face became 2 triangles in 1 piece")
  })
}

test "bad input is refused, and nothing is written" with scenarios {
  with_tool(() => {
    write_file("bad.obj", two_squares + "f 1/1 2/2 9/1\n")
    expect_refused(
      "bad.obj out",
      1,
      "bad.obj:18: a corner names a position that no earlier line gives",
    )
    expect_refused("gone.obj out", 2, "gone.obj: no such file or folder")
    for option in ["--max-vertices 2", "--grid 0", "--grid 1e-9", "--spot-grid -1"] {
      expect run_command("wall.obj out {option}").exit_code == 2
    }

    expect read_file("out/manifest.json") is none
  })
}

test "a mistake in a continued face is refused with the face's first line" with scenarios {
  with_tool(() => {
    write_file("wall.obj", "{square}vn 0 0 1\nf 1/1/1 2/2/1 3/3/1\nf 1//1 \\\n3//1 4//1\n")
    expect_refused(
      "wall.obj out",
      1,
      "wall.obj:11: a corner has to name a position and a spot, as in 12/7",
    )
  })
}

test "a model that was cut short in its last line is refused, and nothing is written"
    with scenarios {
  with_tool(() => {
    write_file("cut.obj", "{square}f 1/1 2/2 3/3")
    expect_refused(
      "cut.obj out",
      1,
      "cut.obj:9: the last line has no ending, so the file may have been cut short."
        + " If it's whole, end the line",
    )
  })
}

test "a model that's cut within any statement is refused, whatever its line endings"
    with scenarios {
  (ending, mark) = (each("\n", "\r\n", "\r"), each("", "\u{feff}"))
  with_tool(() => {
    var whole: Text = mark
    for at, (line, harmless) in lines_to_cut {
      for size in 1..=line.size {
        write_file("cut.obj", whole + line[..size])
        run = run_command("cut.obj out-{at}-{size}")
        is_refused =
          run.stderr.starts_with("scanpieces: cut.obj:{at + 1}: the last line has no ending")
        expect is_refused == (size > harmless)
        expect if is_refused { run.exit_code == 1 } else { (run.exit_code == 0) == (at > 4) }
      }

      whole.add("{line}{ending}")
    }

    expect_unreported(whole, "", "2 faces became 2 triangles in 2 pieces")
  })
}

test "a name that ends in a backslash doesn't swallow the next face" with scenarios {
  with_tool(() => {
    write_file("notes.json", `[{"text": "cartouche", "faces": [1]}]`)
    text = "{square}{each("g east", "mtllib C:\\scans")}\\\n{lower_half}{upper_half}"
    write_file("wall.obj", text)
    expect_refused(
      "wall.obj out --notes notes.json",
      1,
      "wall.obj:9: this line ends in a backslash, but the next one begins a statement."
        + " Remove the backslash",
    )
  })
}

test "a number that a Windows exporter failed to work out is refused" with scenarios {
  (depth, spot, refused) = each(
    ("-1.#IND00", "0.5 0.6", "wall.obj:3: a position needs three numbers"),
    ("0", "1.#QNAN0 1.#QNAN0", "wall.obj:6: a spot needs one or two numbers"),
  )
  with_tool(() => {
    text =
      "v 0 0 0\nv 0.001 0 0\nv 0 0.001 {depth}\nvt 0.5 0.5\nvt 0.6 0.5\nvt {spot}\n{lower_half}"
    write_file("wall.obj", text)
    expect_refused("wall.obj out", 1, "{refused}, each between -4e9 and 4e9")
  })
}

test "two photographs with one `usemtl` name are refused" with scenarios {
  (first, second, line) = each(
    ("mtllib east.mtl\nusemtl material_0", "mtllib west.mtl\nusemtl material_0", 14),
    ("usemap Map #1", "usemap Map #2", 12),
  )
  with_tool(() => {
    write_file("wall.obj", "{square}{first}\n{lower_half}{second}\n{upper_half}")
    expect_refused(
      "wall.obj out",
      1,
      "wall.obj:{line}: an earlier face has the same usemtl name, but a different mtllib or usemap."
        + " Give each photograph its own usemtl name",
    )
  })
}
