// The coarse copies that `--coarse` adds, and their notes.
import json
import server/scenarios { read_file, run_command, write_file }
import /src/documents { PieceFile }
import /src/main {
  expect_unreported, level, one_piece_of_32, read_coarse_notes, two_squares, with_tool,
}
import /src/samples { placed_wall, wall, wall_corners, wall_faces }

const one_piece_of_8 = "4 faces became 8 triangles in 1 piece"

test "each piece gets a coarse copy, which the manifest lists" with scenarios {
  with_tool(() => {
    expect run_command("wall.obj out --max-vertices 4 --coarse 0.01").stdout
      .ends_with(" 0 folded\ncoarse triangles: 4 of 4\n")
    expect read_file("out/manifest.json")
      == `{"settings":{"max_vertices":4,"grid":0.00010000,"spot_grid":0.00001000,`
        + `"coarse":0.01000000},"pieces":[`
        + `{"file":"piece-00000.json","photograph":"east","vertices":4,"triangles":2,`
        + `"low":[0,0,0],"high":[10400,10000,0],`
        + `"coarse":{"file":"coarse-00000.json","vertices":4,"triangles":2}},`
        + `{"file":"piece-00001.json","photograph":"east","vertices":4,"triangles":2,`
        + `"low":[10400,0,0],"high":[20000,10000,0],`
        + `"coarse":{"file":"coarse-00001.json","vertices":4,"triangles":2}}]}`
        + "\n"

    // A lone square has nothing to spare.
    for number in ["00000", "00001"] {
      expect read_file("out/coarse-{number}.json") == read_file("out/piece-{number}.json")
    }

    expect read_file("out/coarse-notes.json") == "[]\n"
    expect run_command("wall.obj plain").exit_code == 0
    expect read_file("plain/coarse-00000.json") is none
    expect read_file("plain/coarse-notes.json") is none
  })
}

test "the coarse totals have commas" with scenarios {
  with_tool(() => {
    outcome = "600 faces became 1,200 triangles in 1 piece"
    expect_unreported(wall(600, 1), "--coarse 1", outcome, coarse: "1,200 of 1,200")
  })
}

test "the coarse totals are given even if nothing is left" with scenarios {
  with_tool(() => {
    expect run_command("wall.obj out --grid 100 --coarse 1").stdout
      .ends_with("\ncoarse triangles: 0 of 0\n")
  })
}

test "a flat wall's copy keeps only its outline" with scenarios {
  text = placed_wall(4, 4, level)
  with_tool(() => expect_unreported(text, "--coarse 0.01", one_piece_of_32, coarse: "14 of 32"))
}

test "a bump goes only if it's within the distance" with scenarios {
  with_tool(() => {
    shallow = placed_wall(2, 2, level).replace("v 1 1 0", "v 1 1 {each("0.009", "0.01")}")
    deep = placed_wall(2, 2, (x, y) => level(3 + x, y))
      .replace("v 4 1 0", "v 4 1 {each("0.011", "0.0101")}")
    text = "usemtl shallow\n{shallow}usemtl deep\n{deep}"
    outcome = "8 faces became 16 triangles in 2 pieces"
    expect_unreported(text, "--coarse 0.01", outcome, coarse: "14 of 16")
  })
}

test "a vertex stays if the paint would slide too far without it" with scenarios {
  with_tool(() => {
    text = placed_wall(2, 2, level).replace("vt 1e-3 1e-3", "vt 1.04e-3 1e-3")
    expect_unreported(text, "--coarse 0.01", one_piece_of_8, coarse: "8 of 8")
  })
}

test "a copy keeps its seams, and what it shares with another piece" with scenarios {
  with_tool(() => {
    var text = wall_corners(4, 4, level)
    for at in 0..25 { text.add("vt {at % 5 + 5}e-3 {at / 5}e-3\n") }
    text.add("usemtl a\n{wall_faces(4, 4, [0, 1, 4, 5, 8, 9, 12, 13], spot_shift: -25)}")
    text.add("{wall_faces(4, 4, [2, 3, 6, 7])}usemtl b\n{wall_faces(4, 4, [10, 11, 14, 15])}")
    outcome = "16 faces became 32 triangles in 2 pieces"
    expect_unreported(text, "--coarse 0.01", outcome, coarse: "22 of 32")
  })
}

test "the corner of a room stays sharp" with scenarios {
  with_tool(() => {
    text = "v 0 0 0\nv 1 0 0\nv 1 1 0\nv 0 0 1\nv 1 0 0.005\nv 1 1 1\nv 0 0 2\nv 1 0 2\nv 1 1 2\n"
      + "vt 0 0\nvt 0.1 0\nvt 0.2 0\nvt 0 0.1\nvt 0.1 0.0005\nvt 0.2 0.1\n"
      + "vt 0 0.2\nvt 0.1 0.2\nvt 0.2 0.2\n{wall_faces(2, 2, [0, 1, 2, 3])}"
    expect_unreported(text, "--coarse 0.01", one_piece_of_8, coarse: "6 of 8")
    file = json.decode<PieceFile>(read_file("out/coarse-00000.json") else "")
    for triangle in file.triangles {
      corners = triangle.map(index => file.vertices[index])
      expect corners.all(corner => corner[0] == 10_000) or corners.all(corner => corner[1] == 0)
    }
  })
}

test "a hole stays open, however great the distance" with scenarios {
  with_tool(() => {
    text = wall_corners(4, 4, level)
      + wall_faces(4, 4, [0, 1, 2, 3, 4, 6, 7, 8, 9, 10, 11, 12, 13, 14, 15])
    outcome = "15 faces became 30 triangles in 1 piece"
    expect_unreported(text, "--coarse 100", outcome, coarse: "20 of 30")
  })
}

test "the coarse notes keep all that the scholars wrote but the faces" with scenarios {
  with_tool(() => {
    write_file("flawed.obj", two_squares + "v 2.01 0 0\nf 5/6 7/6 6/7\n")
    write_file("notes.json", `[{"text":"𓂀", "faces":[3,2,1,2], "by":{"n":1.50}},{"faces":[3]}]`)
    run = run_command("flawed.obj out --notes notes.json --grid 0.1 --max-vertices 4 --coarse 1")
    expect run.stderr == "scanpieces: note 2 covers nothing, since all its faces collapsed\n"
    expect read_file("out/coarse-notes.json")
      == `[{"note":{"text":"𓂀","by":{"n":1.50}},"triangles":[[0,0],[0,1],[1,0],[1,1]]},`
        + `{"note":{},"triangles":[]}]`
        + "\n"
  })
}

test "notes that overlap keep their borders" with scenarios {
  with_tool(() => {
    write_file(
      "notes.json",
      `[{"text": "Offering table", "faces": [1, 2, 5, 6, 9, 10, 13, 14]},`
        + ` {"text": "Flood damage", "faces": [1, 2, 3, 4, 5, 6, 7, 8]}]`,
    )
    expect_unreported(
      placed_wall(4, 4, level),
      "--coarse 0.01 --notes notes.json",
      one_piece_of_32,
      coarse: "24 of 32",
    )
    coarse_notes = read_coarse_notes()
    expect coarse_notes.map(triangles => triangles.size) == [12, 12]
    expect coarse_notes[0].count(location => coarse_notes[1].has(location)) == 6

    expect run_command("wall.obj plain --notes notes.json").exit_code == 0
    for name in ["piece-00000.json", "notes.json", "report.json"] {
      expect read_file("out/{name}") == read_file("plain/{name}")
    }
  })
}
