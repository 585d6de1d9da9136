// What the tests in src/command/ share. They run the real main on a simulated machine.
import server/scenarios { CommandResult, read_file, run_command, write_file }

// Two squares, with a seam along the edge that they share.
pub const two_squares = """
  v 0 0 0
  v 1.04 0 0
  v 1.04 1 0
  v 0 1 0
  v 2 0 0
  v 2 1 0
  vt 0 0
  vt 0.5 0
  vt 0.5 1
  vt 0 1
  vt 0.501 0
  vt 1 0
  vt 1 1
  vt 0.501 1
  usemtl east
  f 1/1 2/2 3/3 4/4
  f 2/5 5/6 6/7 3/8

  """

pub const square = "v 0 0 0\nv 1 0 0\nv 1 1 0\nv 0 1 0\nvt 0 0\nvt 1 0\nvt 1 1\nvt 0 1\n"

pub const lower_half = "f 1/1 2/2 3/3\n"
pub const upper_half = "f 1/1 3/3 4/4\n"

pub const one_piece_of_32 = "16 faces became 32 triangles in 1 piece"

// Places a wall's corners in the plane where z is 0.
pub fn level(column: Int, row: Int) -> Text { "{column} {row} 0" }

pub fn with_tool(scene: fn()) {
  scenarios.run(main, autostart: false, files: [("wall.obj", two_squares)], scene)
}

// Converts the model into the folder out, and expects no face to be reported. `coarse` is what the
// second line should say of the copies, if there should be one.
pub fn expect_unreported(text: Str, options: Str, outcome: Str, coarse: Str? = none) {
  write_file("wall.obj", text)
  var stdout = "{outcome}: 0 collapsed, 0 partly collapsed, 0 folded\n"
  if coarse is some(totals) { stdout.add("coarse triangles: {totals}\n") }
  expect run_command("wall.obj out {options}".trim()) == CommandResult { stdout }
}

// Expects the run to print just this message, and to leave the folder out as it was.
pub fn expect_refused(arguments: Str, exit_code: Int, message: Str) {
  before = read_file("out/manifest.json")
  expect run_command(arguments) == CommandResult { exit_code, stderr: "scanpieces: {message}\n" }
  expect read_file("out/manifest.json") == before
}

pub fn read_manifest() -> documents.Manifest {
  json.decode<documents.Manifest>(read_file("out/manifest.json") else "")
}

pub fn vertex_counts() -> List<Size> { read_manifest().pieces.map(listing => listing.vertices) }

data WrittenNote is json.Json { triangles: List<(Size, Size)> }

// Returns each coarse note's triangles.
pub fn read_coarse_notes() -> List<List<(Size, Size)>> {
  json.decode<List<WrittenNote>>(read_file("out/coarse-notes.json") else "")
    .map(note => note.triangles)
}
