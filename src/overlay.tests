import ./grid { Step }

// A square of 3 by 3 cells, each 100 wide. Its vertices are numbered by rows, so its corners are 0,
// 3, 15 and 12, and its inner vertices are 5, 6, 10 and 9. Every diagonal has an inner end.
fn square(moved: [(u32, [Int; 3])], is_mirrored: Bool = false, hole: Int = -1) -> Overlay {
  var points = List<Point>.filled_by(16, at => [at % 4 * 100, at / 4 * 100, 0])
  for (vertex, by) in moved {
    for axis in 0..3 { points[vertex][axis] += by[axis] }
  }

  var triangles = List<Indices>()
  for low in [u32(0), 1, 2, 4, 5, 6, 8, 9, 10] {
    if low == hole { continue }
    (a, b, c, d) = (low, low + 1, low + 5, low + 4)
    triangles.extend(if low is 2 | 8 { [[a, b, d], [b, c, d]] } else { [[a, b, c], [a, c, d]] })
  }

  spots = List.filled_by(16, at => Flat { x: at % 4 * if is_mirrored { -7 } else { 7 }, y: at / 4 })
  Overlay(points, spots, triangles)
}

fn expect_gap(take overlay: Overlay, proposed: Indices, gap: Step) {
  [a, b, c] = proposed
  for turned in [[a, b, c], [b, c, a], [c, a, b]] {
    expect overlay.accepts(turned, Tolerance(gap, 1))
    expect not overlay.accepts(turned, Tolerance(gap - 0.00000001, 1))
  }
}

test "a vertex's gap counts whether it's carving or paint that moves" {
  (by, is_mirrored) = (each([0, 0, 5], [3, -4, 0]), each(false, true))
  expect_gap(square([(6, by)], is_mirrored), [0, 3, 15], 5)
  expect_gap(square([(5, by)], is_mirrored), [0, 3, 15], 5)
  expect square([(9, by)], is_mirrored).accepts([0, 3, 15], Tolerance(0.00000001, 1))
}

test "the gap counts where edges cross, though no vertex is there" {
  is_mirrored = each(false, true)
  expect_gap(square([(5, [0, 0, 10])], is_mirrored), [1, 4, 0], 5)
  expect_gap(square([(5, [0, 0, 12])], is_mirrored), [0, 3, 4], 9)
}

test "a proposal may not cover a hole, or leave the piece" {
  far = Tolerance(1000, 1)
  expect not square([], hole: 5).accepts([0, 3, 15], far)
  expect not square([], hole: 0).accepts([0, 3, 15], far)
  expect square([], hole: 10).accepts([0, 3, 12], far)
}

test "a proposal has area, and faces as the piece does at each of its corners" {
  far = Tolerance(1000, 1)
  expect not square([]).accepts([0, 15, 3], far) and not square([]).accepts([0, 1, 3], far)
  expect not square([(15, [-300, -300, 0])]).accepts([0, 3, 15], far)

  // The two triangles at vertex 3 are turned up by a right angle, and then by a little less.
  expect not square([(6, [100, -100, 100])]).accepts([0, 3, 15], far)
  expect square([(6, [99, -100, 100])]).accepts([0, 3, 15], far)
}
