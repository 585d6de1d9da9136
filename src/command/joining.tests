// Joining repeated lines with `--join`.
import server/scenarios { CommandResult, read_file, run_command, write_file }
import /src/main {
  expect_unreported, level, one_piece_of_32, read_coarse_notes, square, vertex_counts, with_tool,
}
import /src/samples { wall_corners }

const square_with_repeated_spots = "v 0 0 0\nv 1 0 0\nv 1 1 0\nv 0 1 0\n"
  + "vt 0 0\nvt 1 0\nvt 1 1\nf 1/1 2/2 3/3\nvt 0 0\nvt 1 1\nvt 0 1\nf 1/4 3/5 4/6\n"

// Returns some rows of a wall that's four squares wide. Each face has `vt` lines of its own, and
// either its own `v` lines too, or those of the latest wall of that size.
fn repeating_rows(rows: [Int], repeats_positions: Bool = true) -> Text {
  var text = ""
  for row in rows {
    for column in 0..4 {
      var face = "f"
      for at, (right, up) in [(0, 0), (1, 0), (1, 1), (0, 1)] {
        (x, y) = (column + right, row + up)
        if repeats_positions { text.add("v {x} {y} 0\n") }
        text.add("vt {25 * x}e-2 {25 * y}e-2\n")
        face.add(" {if repeats_positions { at - 4 } else { 5 * y + x - 25 }}/{at - 4}")
      }

      text.add("{face}\n")
    }
  }

  text
}

test "a joined vertex counts once, and the manifest says that it was joined" with scenarios {
  with_tool(() => {
    outcome = "2 faces became 2 triangles in 1 piece"
    expect_unreported(square_with_repeated_spots, "--join --max-vertices 4", outcome)
    expect read_file("out/manifest.json")
      == `{"settings":{"max_vertices":4,"grid":0.00010000,"spot_grid":0.00001000,"join":true},`
        + `"pieces":[{"file":"piece-00000.json","photograph":"","vertices":4,"triangles":2,`
        + `"low":[0,0,0],"high":[10000,10000,0]}]}`
        + "\n"
  })
}

test "nothing is joined without the option" with scenarios {
  with_tool(() => {
    outcome = "2 faces became 2 triangles in 2 pieces"
    expect_unreported(square_with_repeated_spots, "--max-vertices 4", outcome)
  })
}

test "joining ignores spelling, and a last digit that the grid rounds away" with scenarios {
  (x, pieces, counts) = each(("1.000002", "1 piece", "4"), ("1.0001", "2 pieces", "3 3"))
  with_tool(() => {
    text = "v 0 0 0\nv 1 0 0\nv 1 1 0\nvt 0 0\nvt 0.5 0\nvt 0.5 0.5\nf 1/1 2/2 3/3\n"
      + "v -0.000001 0.0 0\nv {x} 1e0 0\nv 0 1 0\n"
      + "vt 0.000 0\nvt 0.50 5e-1\nvt 0 0.5\nf 4/4 5/5 6/6\n"
    expect_unreported(text, "--join --max-vertices 4", "2 faces became 2 triangles in {pieces}")
    expect vertex_counts().map(count => "{count}").join(" ") == counts
  })
}

test "joining leaves a seam open, even where its two sides round to the same numbers"
    with scenarios {
  with_tool(() => {
    expect run_command("wall.obj out --join --spot-grid {each("0.001", "0.1")}").exit_code == 0
    expect vertex_counts() == [8]
  })
}

test "faces that lie on each other are both kept when they're joined" with scenarios {
  with_tool(() => {
    lines = "v 0 0 0\nv 1 0 0\nv 0 1 0\nvt 0 0\nvt 1 0\nvt 0 1\n"
    write_file(
      "twice.obj",
      "{lines}f 1/1 2/2 3/3\n{lines}f 4/4 5/5 6/6\nv 0.00001 0 0\nvt 0 0\nf 1/1 7/7 3/3\n",
    )
    expect run_command("twice.obj out --join --max-vertices 3") == CommandResult {
      stdout: "3 faces became 2 triangles in 1 piece: 1 collapsed, 0 partly collapsed, 0 folded\n",
    }

    expect vertex_counts() == [3]
  })
}

// The second corner rounds onto the first, but isn't a repeat as scanned.
test "joining doesn't change how a face is counted" with scenarios {
  with_tool(() => {
    write_file("close.obj", "{square}v 0.00001 0 0\nf 1/1 5/1 2/2 3/3\n")
    expect run_command("close.obj out --join") == CommandResult {
      stdout: "1 face became 1 triangle in 1 piece: 0 collapsed, 1 partly collapsed, 0 folded\n",
    }

    expect run_command("close.obj plain").exit_code == 0
    expect read_file("out/report.json") == read_file("plain/report.json")
  })
}

test "a joined wall's copy keeps only its outline" with scenarios {
  with_tool(() => {
    text =
      wall_corners(4, 4, level) + repeating_rows([0, 1, 2, 3], repeats_positions: each(false, true))
    expect_unreported(
      text,
      "--join --max-vertices 25 --coarse 0.001",
      one_piece_of_32,
      coarse: "14 of 32",
    )
    expect vertex_counts() == [25]
  })
}

test "two photographs aren't joined" with scenarios {
  with_tool(() => {
    text = "usemtl lower\n{repeating_rows([0, 1])}usemtl upper\n{repeating_rows([2, 3])}"
    outcome = "16 faces became 32 triangles in 2 pieces"
    expect_unreported(text, "--join --coarse 0.001", outcome, coarse: "20 of 32")
  })
}

test "a note on a joined wall keeps its border" with scenarios {
  with_tool(() => {
    write_file("notes.json", `[{"text": "cartouche", "faces": [6, 7, 10, 11]}]`)
    options = "--join --coarse 0.001 --notes notes.json"
    expect_unreported(repeating_rows([0, 1, 2, 3]), options, one_piece_of_32, coarse: "30 of 32")
    coarse_notes = read_coarse_notes()
    expect coarse_notes.map(triangles => triangles.size) == [6]
  })
}
