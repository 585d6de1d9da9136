import ./geometry { normal }
import ./grid { Length }

// The offset (3, 4, 12) is 13 long. The scales take the numbers past each size that's kept small.
test "a gap of just the distance is allowed, and one a hair longer isn't" {
  (scale, weight) = (2.pow(each(0, 20, 40)), i128(1) << each(0, 20, 40, 58, 62, 63, 120))
  tolerance = Tolerance(Length.units(39 * scale), 0.00000003)
  gap: Offset = [3 * scale, -4 * scale, 12 * scale]
  expect tolerance.allows([gap, gap, [0, 0, 1]], [3 * weight, -weight, 0], 2 * weight)
  expect tolerance.allows([gap, gap, [0, 0, 1]], [3 * weight, -weight, -1], 2 * weight)
  expect not tolerance.allows([gap, gap, [0, 0, 1]], [3 * weight, -weight, 1], 2 * weight)
}

test "a distance needn't be a whole number of steps" {
  up: [Offset; 3] = [[0, 0, 1], [0, 0, 0], [0, 0, 0]]
  expect Tolerance(0.25, 1).allows(up, [1, 1, 2], 4)
  expect not Tolerance(0.24999999, 1).allows(up, [1, 1, 2], 4)
  expect Tolerance(0.00000001, 1_000_000).allows(up, [0, 1, 2], 3)
  expect Tolerance(1_000_000, 0.00000001).allows(up, [1 << 40, 0, 0], 1 << 40)
}

test "triangles agree only if they're less than a right angle apart" {
  side = each(1, 1_000_000, 4_000_000_000_000_000_000)
  floor = normal([0, 0, 0], [side, 0, 0], [0, side, 0])
  expect agree(floor, normal([0, 0, 0], [side, 0, 0], [0, 1, side]))
  expect not agree(floor, normal([0, 0, 0], [side, 0, 0], [0, 0, side]))
  expect not agree(floor, normal([0, 0, 0], [0, side, 0], [side, 0, 0]))
  expect not agree(floor, normal([0, 0, 0], [side, 0, 0], [-side, 0, 0]))
}
