// Sharing triangles out among pieces, with their seams and gaps.
import server/scenarios { read_file, run_command, write_file }
import /src/main { expect_unreported, level, vertex_counts, with_tool }
import /src/samples { placed_wall }

// A second face, and how many vertices each piece then has.
const seams: List<(Text, List<Size>)> = [
  ("f 1/1 3/1 4/1", [4]),
  ("f 1/2 3/2 4/2", [6]),
  ("usemtl west\nf 1/1 3/1 4/1", [3, 3]),
]

test "the manifest lists each piece with its box" with scenarios {
  with_tool(() => {
    expect run_command("wall.obj out --max-vertices 4").exit_code == 0
    expect read_file("out/manifest.json")
      == `{"settings":{"max_vertices":4,"grid":0.00010000,"spot_grid":0.00001000},"pieces":[`
        + `{"file":"piece-00000.json","photograph":"east","vertices":4,"triangles":2,`
        + `"low":[0,0,0],"high":[10400,10000,0]},`
        + `{"file":"piece-00001.json","photograph":"east","vertices":4,"triangles":2,`
        + `"low":[10400,0,0],"high":[20000,10000,0]}]}`
        + "\n"
  })
}

test "a seam stays open even where its two sides round to the same numbers" with scenarios {
  with_tool(() => {
    expect run_command("wall.obj out --grid 0.1 --spot-grid 0.1").exit_code == 0
    expect read_file("out/piece-00000.json")
      == `{"photograph":"east","vertices":[[0,0,0,0,0],[10,0,0,5,0],[10,10,0,5,10],[0,10,0,0,10],`
        + `[10,0,0,5,0],[20,10,0,10,10],[10,10,0,5,10],[20,0,0,10,0]],`
        + `"triangles":[[0,1,2],[0,2,3],[4,5,6],[4,7,5]]}`
        + "\n"
  })
}

test "a seam stays open between equal `vt` lines, and between photographs" with scenarios {
  (second_face, counts) = seams[each(0..seams.size)]
  with_tool(() => {
    write_file(
      "seam.obj",
      "v 0 0 0\nv 1 0 0\nv 1 1 0\nv 0 1 0\nvt 0 0\nvt 0 0\nf 1/1 2/1 3/1\n{second_face}\n",
    )
    expect run_command("seam.obj out").exit_code == 0
    expect vertex_counts() == counts
  })
}

test "both sides of a seam count toward the limit, even if they round alike" with scenarios {
  with_tool(() => {
    text = "v 0 0 0\nv 1 0 0\nv 1 1 0\nv 0 1 0\nv 2 0 0\nv 2 1 0\n"
      + "vt 0 0\nvt 0.5 0\nvt 0.5 1\nvt 0 1\nvt 0.51 0\nvt 1 0\nvt 1 1\nvt 0.51 1\n"
      + "f 1/1 2/2 3/3 4/4\nf 2/5 5/6 6/7 3/8\n"
    options = "--spot-grid 0.1 --max-vertices 6"
    expect_unreported(text, options, "2 faces became 4 triangles in 2 pieces")
  })
}

test "two bands that face each other across a wide gap get a piece each" with scenarios {
  with_tool(() => {
    text = placed_wall(49, 1, level) + placed_wall(49, 1, (x, y) => "{x} {y} 40")
    expect_unreported(text, "--max-vertices 200", "98 faces became 196 triangles in 2 pieces")
    expect vertex_counts() == [100, 100]
  })
}

// A full piece is 10 wide, and the gaps are 8, 8 and 13.
test "a piece gathers a row of flakes, up to a gap that's too wide" with scenarios {
  with_tool(() => {
    text = [0, 9, 18, 32].map(left => placed_wall(1, 1, (x, y) => level(left + x, y))).join("")
    expect_unreported(text, "--max-vertices 100", "4 faces became 8 triangles in 2 pieces")
    expect vertex_counts() == [12, 4]
  })
}
