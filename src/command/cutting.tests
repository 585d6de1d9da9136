// Cutting faces into triangles, and reporting those that don't come through whole.
import server/scenarios { CommandResult, read_file, run_command, write_file }
import /src/main { expect_unreported, square, two_squares, with_tool }
import /src/samples {
  faces_on, five_cornered_square, leaning_ell, leaning_u, one_face, one_niche, one_niche_face,
  turned_ell, two_niches, two_niches_face, upright_ell,
}

// On a grid of 0.1, face 3 collapses and face 4 loses half. Face 5 is a bow tie.
const flawed_faces = """
  v 2.01 0 0
  f 5/6 7/6 6/7
  f 2/5 5/6 7/6 6/7
  f 1/1 3/3 2/2 4/4

  """

test "a concave panel keeps all its triangles" with scenarios {
  (panel, triangles) = each((upright_ell, 4), (leaning_ell, 4), (leaning_u, 8))
  with_tool(() => {
    expect_unreported(one_face(panel), "", "1 face became {triangles} triangles in 1 piece")
  })
}

test "a corner along a side is fine, whichever corner is written first" with scenarios {
  faces = List.filled_by(5, start => List.filled_by(5, at => (start + at) % 5 + 1))
  with_tool(() => {
    text = faces_on(five_cornered_square, faces)
    expect_unreported(text, "", "5 faces became 15 triangles in 1 piece")
  })
}

test "a quad is whole even if rounding changes which diagonal is inside it" with scenarios {
  with_tool(() => {
    text = one_face(["1.4 0 2.6", "4.6 0 1.4", "3.5 0 1.1", "2.7 0 1.3"])
    expect_unreported(text, "--grid 1", "1 face became 2 triangles in 1 piece")
  })
}

test "a panel that ends by repeating its first corner isn't reported" with scenarios {
  with_tool(() => {
    text = faces_on(turned_ell, [[1, 2, 3, 4, 5, 6, 1]])
    expect_unreported(text, "", "1 face became 4 triangles in 1 piece")
  })
}

test "a wall with niches isn't reported" with scenarios {
  (text, triangles) =
    each((faces_on(one_niche, [one_niche_face]), 9), (faces_on(two_niches, [two_niches_face]), 15))
  with_tool(() => expect_unreported(text, "", "1 face became {triangles} triangles in 1 piece"))
}

test "a corner counts once unless its spot differs, or too few would be left" with scenarios {
  with_tool(() => {
    faces = "f 1/1 2/2 2/2 2/2 3/3\nf 1/1 2/2 2/2\nf 1/1 2/2 2/5 3/3 4/4\n"
    write_file("repeats.obj", "{square}vt 0.5 0\n{faces}")
    expect run_command("repeats.obj out") == CommandResult {
      stdout: "3 faces became 3 triangles in 1 piece: 1 collapsed, 1 partly collapsed, 0 folded\n",
    }

    expect read_file("out/report.json")
      == `{"faces":3,"surviving_triangles":3,`
        + `"collapsed":[{"face":2,"line":11,"triangles":1,"surviving":0}],`
        + `"partly_collapsed":[{"face":3,"line":12,"triangles":3,"surviving":2}],"folded":[]}`
        + "\n"
  })
}

test "the report lists each flawed face with its line" with scenarios {
  with_tool(() => {
    write_file("flawed.obj", two_squares + flawed_faces)
    expect run_command("flawed.obj out --grid 0.1") == CommandResult {
      stdout: "5 faces became 7 triangles in 1 piece: 1 collapsed, 1 partly collapsed, 1 folded\n",
    }

    expect read_file("out/report.json")
      == `{"faces":5,"surviving_triangles":7,`
        + `"collapsed":[{"face":3,"line":19,"triangles":1,"surviving":0}],`
        + `"partly_collapsed":[{"face":4,"line":20,"triangles":2,"surviving":1}],`
        + `"folded":[{"face":5,"line":21,"triangles":2,"surviving":2}]}`
        + "\n"
  })
}

test "faces that aren't sound are reported" with scenarios {
  with_tool(() => {
    positions: List<Text> = [
      "0 0 0", "5 0 0", "5 0.3 0", "0 5 0", "2 0.2 0", "2 2 0", "2 0 0", "0 2 0",
    ]
    write_file("flawed.obj", faces_on(positions, [[1, 2, 3, 4], [1, 2, 5], [1, 6, 7, 8]]))
    expect run_command("flawed.obj out --grid 1") == CommandResult {
      stdout: "3 faces became 3 triangles in 1 piece: 1 collapsed, 1 partly collapsed, 1 folded\n",
    }
  })
}

test "a panel with two corners swapped is reported, even if the wall isn't quite flat"
    with scenarios {
  with_tool(() => {
    write_file("tie.obj", one_face(["0 0 0", "1 0.001 0", "0 0.001 1", "1 0 1"]))
    expect run_command("tie.obj out") == CommandResult {
      stdout: "1 face became 2 triangles in 1 piece: 0 collapsed, 0 partly collapsed, 1 folded\n",
    }
  })
}

test "a triangle that rounding turns over is written, and reported" with scenarios {
  with_tool(() => {
    positions: List<Text> = ["0 0.4 0", "10 0.6 0", "2 0.49 0", "5 5 0"]
    write_file("sliver.obj", faces_on(positions, [[1, 2, 3], [3, 2, 4]]))
    expect run_command("sliver.obj out --grid 1") == CommandResult {
      stdout: "2 faces became 2 triangles in 1 piece: 0 collapsed, 0 partly collapsed, 1 folded\n",
    }

    expect read_file("out/report.json")
      == `{"faces":2,"surviving_triangles":2,"collapsed":[],"partly_collapsed":[],`
        + `"folded":[{"face":1,"line":9,"triangles":1,"surviving":1}]}`
        + "\n"
  })
}

test "a tie rounds up on the last grid that was given, even below zero" with scenarios {
  with_tool(() => {
    write_file(
      "wall.obj",
      "v 0 0 0\nv 0 5 0\nv -0.5 0 0\nv 0.5 0 0\nv 0.5 5 0\nvt 0 0\n"
        + "f 1/1 2/1 3/1\nf 1/1 4/1 2/1\nf 4/1 5/1 2/1\n",
    )
    expect run_command("wall.obj out --grid 100 --grid 1") == CommandResult {
      stdout: "3 faces became 2 triangles in 1 piece: 1 collapsed, 0 partly collapsed, 0 folded\n",
    }
  })
}

test "a grid that's too coarse for anything gives a report and no pieces" with scenarios {
  with_tool(() => {
    expect run_command("wall.obj out --grid 100") == CommandResult {
      stdout: "2 faces became 0 triangles in 0 pieces: 2 collapsed, 0 partly collapsed, 0 folded\n",
    }

    expect read_file("out/piece-00000.json") is none
  })
}
