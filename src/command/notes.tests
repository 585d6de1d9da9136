// Moving notes onto the full pieces.
import server/scenarios { CommandResult, read_file, run_command, write_file }
import /src/main {
  expect_refused, expect_unreported, lower_half, square, two_squares, upper_half, with_tool,
}
import /src/samples { faces_on, one_face, one_niche, one_niche_face, upright_ell }

test "notes follow their faces into the pieces, and keep what the scholars wrote" with scenarios {
  with_tool(() => {
    write_file("flawed.obj", two_squares + "v 2.01 0 0\nf 5/6 7/6 6/7\n")
    write_file(
      "notes.json",
      `[{"text":"𓂀","faces":[3,2,1,2],"by":{"n":1.50}},{"faces":[2]},{"faces":[3]},{"faces":[]}]`,
    )
    run = run_command("flawed.obj out --notes notes.json --grid 0.1 --max-vertices 4")
    expect run.exit_code == 0
    expect run.stderr == "scanpieces: note 3 covers nothing, since all its faces collapsed\n"
    expect read_file("out/notes.json")
      == `[{"note":{"text":"𓂀","faces":[3,2,1,2],"by":{"n":1.50}},`
        + `"triangles":[[0,0],[0,1],[1,0],[1,1]],"collapsed_faces":[3]},`
        + `{"note":{"faces":[2]},"triangles":[[1,0],[1,1]],"collapsed_faces":[]},`
        + `{"note":{"faces":[3]},"triangles":[],"collapsed_faces":[3]},`
        + `{"note":{"faces":[]},"triangles":[],"collapsed_faces":[]}]`
        + "\n"
  })
}

test "a note on a sound panel covers all of it, in every piece" with scenarios {
  with_tool(() => {
    write_file("notes.json", `[{"text":"Offering list","faces":[1]}]`)
    options = "--notes notes.json --max-vertices 3"
    expect_unreported(one_face(upright_ell), options, "1 face became 4 triangles in 4 pieces")
    expect read_file("out/notes.json")
      == `[{"note":{"text":"Offering list","faces":[1]},`
        + `"triangles":[[0,0],[1,0],[2,0],[3,0]],"collapsed_faces":[]}]`
        + "\n"
  })
}

test "a note covers all of a wall with a niche, whose first corner is repeated" with scenarios {
  with_tool(() => {
    write_file("notes.json", `[{"text":"Around the niche","faces":[1]}]`)
    text =
      faces_on(one_niche, []) + "v 0.000000 0 0\nvt 0 0\n" + faces_on([], [one_niche_face + [10]])
    options = "--notes notes.json --max-vertices 3"
    expect_unreported(text, options, "1 face became 9 triangles in 9 pieces")
    expect read_file("out/notes.json")
      == `[{"note":{"text":"Around the niche","faces":[1]},"triangles":`
        + `[[0,0],[1,0],[2,0],[3,0],[4,0],[5,0],[6,0],[7,0],[8,0]],"collapsed_faces":[]}]`
        + "\n"
  })
}

test "a note whose faces all collapsed gets a warning, and the run succeeds" with scenarios {
  with_tool(() => {
    write_file("wall.obj", "{square}v 0.00004 0 0\nf 1/1 2/2 3/3 4/4\nf 1/1 5/2 4/4\n")
    write_file(
      "notes.json",
      `[{"text": "Offering table", "faces": [1, 2]}, {"text": "Chisel mark", "faces": [2]}]`,
    )
    expect run_command("wall.obj out --notes notes.json") == CommandResult {
      stdout: "2 faces became 2 triangles in 1 piece: 1 collapsed, 0 partly collapsed, 0 folded\n",
      stderr: "scanpieces: note 2 covers nothing, since all its faces collapsed\n",
    }

    expect_refused("wall.obj out", 2, "out already exists, so name a new folder")
  })
}

test "notes that don't fit the model are refused" with scenarios {
  with_tool(() => {
    command = "wall.obj out --notes notes.json"
    expect_refused(command, 2, "notes.json: no such file or folder")
    for face in [0, 3] {
      write_file("notes.json", `[{"faces":[1]},{"faces":[` + "{face}]\}]")
      expect_refused(
        command,
        1,
        "notes.json: note 2 names face {face}, but the model has faces 1 to 2",
      )
    }

    for text in ["", `[{"face":[1]}]`, `[{"faces":[1.5]}]`, `[{"faces":[1],"faces":[2]}]`] {
      write_file("notes.json", text)
      expect run_command(command).exit_code == 1
    }

    expect read_file("out/manifest.json") is none
  })
}

test "a note is refused if any of its faces is missing" with scenarios {
  with_tool(() => {
    write_file("notes.json", `[{"text": "Cartouche", "faces": [2, 3]}]`)
    write_file("wall.obj", square + lower_half + upper_half)
    expect_refused(
      "wall.obj out --notes notes.json",
      1,
      "notes.json: note 1 names face 3, but the model has faces 1 to 2",
    )
  })
}
