import ./samples { read_model }

expect first_equals([7, 8, 7, 9, 8, 7]) == [0, 1, 0, 3, 1, 0]

// Returns what the corner becomes, as the numbers of its `v` and `vt` lines. Both grids are 0.1.
fn joined_lines(position: Str, spot: Str) -> (Int, Int) {
  scan = read_model(
    "v 0 0 0\nv 1 0 0\nv 0 1 0\nv {position}\nvt 0.5 0\nvt {spot}\nf 1/1 2/1 3/1\nf 4/2 2/1 3/1"
  )
  var rounded = Surface.of(scan, 0.1, 0.1)
  corners(edit rounded, scan.spots)
  corner = rounded.triangles[1].corners[0]
  (corner.position + 1, corner.spot + 1)
}

test "a repeated line is replaced by the first, however it's spelled" {
  expect joined_lines(each("0 0 0", "-0 0.0 0e3"), each("0.5 0", "5e-1", "+.50 -0.0 1")) == (1, 1)
}

test "positions are joined just if they round alike" {
  expect joined_lines("-0.05 0.049 0.01", "0.5 0") == (1, 1)
  expect joined_lines(each("0.05 0 0", "0 -0.051 0", "0 0 0.05"), "0.5 0") == (4, 1)
}

test "spots that differ as scanned stay apart, even if they round alike" {
  expect joined_lines("0 0 0", each("0.6 0", "0.501 0", "0.5 1e-9")) == (1, 2)
}
