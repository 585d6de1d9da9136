// The command line.
import server/scenarios { read_file, run_command, write_file }
import /src/documents { Settings }
import /src/main { expect_refused, read_manifest, with_tool }

test "the settings have the defaults that README.md gives" with scenarios {
  with_tool(() => {
    expect run_command("wall.obj out").exit_code == 0
    expect read_manifest().settings
      == Settings { max_vertices: 65_535, grid: 0.0001, spot_grid: 0.00001 }
  })
}

test "any other option takes its last value" with scenarios {
  with_tool(() => {
    earlier = "--max-vertices 3 --grid 1 --spot-grid 1 --coarse 1 --join"
    later = "--max-vertices 9 --grid 0.1 --spot-grid 0.2 --coarse 0.3 --join"
    expect run_command("wall.obj twice {earlier} {later}").exit_code == 0
    expect run_command("wall.obj once {later}").exit_code == 0
    expect read_file("twice/manifest.json") == read_file("once/manifest.json")
  })
}

test "`--coarse` takes the same numbers as `--grid`" with scenarios {
  (number, exit_code) = each(
    ("0", 2),
    ("-1", 2),
    ("1e-9", 2),
    ("1000001", 2),
    ("far", 2),
    ("0.00000001", 0),
    ("1000000", 0),
  )
  with_tool(() => {
    run = run_command("wall.obj out --coarse {number}")
    expect run.exit_code == exit_code
    expect exit_code == 0 or (run.stdout == "" and run.stderr.contains("coarse"))
    expect run_command("wall.obj other --grid {number}").exit_code == exit_code
  })
}

test "`--join` takes no value" with scenarios {
  with_tool(() => {
    expect run_command("wall.obj out {each("--join yes", "--join=yes")}").exit_code == 2
    expect run_command("--join wall.obj out").exit_code == 0
  })
}

test "a second file of notes is refused" with scenarios {
  with_tool(() => {
    write_file("paint.json", `[{"text": "red ochre", "faces": [1]}]`)
    write_file("signs.json", `[{"text": "cartouche", "faces": [2]}]`)
    expect_refused(
      "wall.obj out --notes paint.json --notes signs.json",
      2,
      "--notes can only be given once, so put the notes in one file (see --help)",
    )
  })
}

test "a run that succeeds has the notes of every file that was named" with scenarios {
  (count, separator, is_spread) = (each(0..4), each(" ", "="), each(false, true))
  with_tool(() => {
    var words: List<Text> = ["wall.obj", "out", "--join"]
    for at in 0..count {
      write_file("{at}.json", `[{"faces":[1],"by":"scholar ` + "{at}\"\}]")
      words.insert(if is_spread { 2 * at } else { words.size }, "--notes{separator}{at}.json")
    }

    run = run_command(words.join(" "))
    saved = read_file("out/notes.json")
    if run.exit_code == 0 {
      for at in 0..count { expect (saved else "").contains("scholar {at}") }
    } else {
      expect count > 1 and run.exit_code == 2 and saved is none
      expect run.stderr.contains("--notes") and run.stderr.contains("in one file")
    }
  })
}

test "a folder may be called --notes" with scenarios {
  with_tool(() => {
    write_file("notes.json", "[]")
    expect run_command("--notes notes.json -- wall.obj --notes").exit_code == 0
  })
}
