// The two limits on a coarse triangle: how far it may be from the wall, and which way it may face.
// Both are exact, on any grid. The numbers nearly always fit in an i128, and are big ones
// otherwise.
import big { Integer }
import ./geometry { Normal, Offset }
import ./grid { Step }

// A distance of `length / step` grid steps.
pub type Tolerance { length: Int, step: Int } where length > 0 and step > 0

pub fn Tolerance.new(distance: Step, step: Step) -> Tolerance {
  claim result.length * step.units == result.step * distance.units

  common = distance.units.gcd(step.units)
  Tolerance { length: distance.units / common, step: step.units / common }
}

// True if the offsets, each times its weight and divided by `total`, add up to one that's no longer
// than the tolerance.
pub fn Tolerance.allows(self, offsets: [Offset; 3], weights: [i128; 3], total: i128) -> Bool {
  require total > 0
  claim result == is_no_longer(
    blend(offsets, weights, 0) * @step,
    blend(offsets, weights, 1) * @step,
    blend(offsets, weights, 2) * @step,
    total * @length,
  )

  if @small_gap(offsets, weights) is some(gap) and Small.of(total) is some(divisor) {
    return is_small_gap_within(gap, i128(divisor) * @length)
  }

  is_big_gap_within(
    @big_gap(offsets, weights, 0),
    @big_gap(offsets, weights, 1),
    @big_gap(offsets, weights, 2),
    product(total, @length),
  )
}

spec fn blend(offsets: [Offset; 3], weights: [i128; 3], axis: Int) -> Int {
  require 0 <= axis < 3

  weights[0] * offsets[0][axis] + weights[1] * offsets[1][axis] + weights[2] * offsets[2][axis]
}

spec fn is_no_longer(x: Int, y: Int, z: Int, limit: Int) -> Bool {
  opaque
  x * x + y * y + z * z <= limit * limit
}

// Three products of such numbers add up to less than an i128's limit.
type Small = Int where -(1 << 62) <= it <= 1 << 62

fn small(numbers: [i128; 3]) -> [Small; 3]? {
  [try Small.of(numbers[0]), try Small.of(numbers[1]), try Small.of(numbers[2])]
}

fn dot(a: [Small; 3], b: [Int; 3]) -> i128 {
  i128(a[0]) * b[0] + i128(a[1]) * b[1] + i128(a[2]) * b[2]
}

fn Tolerance.small_gap(self, offsets: [Offset; 3], weights: [i128; 3]) -> [Small; 3]? {
  factors = try small(weights)
  [a, b, c] = offsets
  sum = try small([
    dot(factors, [a[0], b[0], c[0]]),
    dot(factors, [a[1], b[1], c[1]]),
    dot(factors, [a[2], b[2], c[2]]),
  ])
  small([i128(sum[0]) * @step, i128(sum[1]) * @step, i128(sum[2]) * @step])
}

fn is_small_gap_within(gap: [Small; 3], limit: i128) -> Bool {
  claim result == is_no_longer(gap[0], gap[1], gap[2], limit)

  limit >= 1 << 63 or dot(gap, [gap[0], gap[1], gap[2]]) <= limit * limit
}

fn product(a: i128, b: i128) -> Integer { Integer.from_i128(a).mul(Integer.from_i128(b)) }

fn big_dot(a: [i128; 3], b: [i128; 3]) -> Integer {
  claim result.value() == a[0] * b[0] + a[1] * b[1] + a[2] * b[2]

  product(a[0], b[0]).add(product(a[1], b[1])).add(product(a[2], b[2]))
}

fn Tolerance.big_gap(self, offsets: [Offset; 3], weights: [i128; 3], axis: Int) -> Integer {
  require 0 <= axis < 3
  claim result.value() == blend(offsets, weights, axis) * @step

  big_dot(weights, [offsets[0][axis], offsets[1][axis], offsets[2][axis]]).mul_int(@step)
}

fn is_big_gap_within(x: Integer, y: Integer, z: Integer, limit: Integer) -> Bool {
  claim result == is_no_longer(x.value(), y.value(), z.value(), limit.value())

  x.mul(x).add(y.mul(y)).add(z.mul(z)).compare(limit.mul(limit)) <= 0
}

// True if the two are less than a right angle apart, and neither is zero.
pub fn agree(one: Normal, other: Normal) -> Bool {
  claim result == (one[0] * other[0] + one[1] * other[1] + one[2] * other[2] > 0)

  if small(one) is some(a) and small(other) is some(b) { return dot(a, [b[0], b[1], b[2]]) > 0 }
  big_dot(one, other).sign() > 0
}
