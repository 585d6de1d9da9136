// Saving the output whole or not at all, and replacing nothing.
import server/scenarios { check_all_or_nothing, check_concurrent, read_file, run_command }
import /src/main { expect_refused, two_squares, with_tool }

test "nothing is ever replaced" with scenarios {
  with_tool(() => {
    expect_refused("wall.obj wall.obj", 2, "wall.obj already exists, so name a new folder")
    expect read_file("wall.obj") == two_squares
    expect run_command("wall.obj out").exit_code == 0
    expect_refused("wall.obj out --grid 1", 2, "out already exists, so name a new folder")
  })
}

test "whatever fails, the output is whole or absent" with scenarios {
  with_tool(() => check_all_or_nothing("wall.obj out --max-vertices 4"))
}

test "whatever fails, the coarse copies are saved with the rest or not at all" with scenarios {
  with_tool(() => check_all_or_nothing("wall.obj out --coarse 0.01"))
}

test "two runs into the same folder don't mix their files" with scenarios {
  with_tool(() => {
    check_concurrent("wall.obj out --max-vertices 4", "wall.obj out --grid 0.5", busy: [
      "couldn't save out",
    ])
  })
}
