// The two limits on a coarse triangle: how far it may be from the wall, and which way it may face.
// Both are exact, on any grid. The numbers nearly always fit in an i128, and are big ones
// otherwise.
import big { Integer }
import ./grid { Point, Step }

// From one point to another, in grid steps.
pub type Offset = [Int; 3]

pub fn offset(from: Point, to: Point) -> Offset {
  [to[0] - from[0], to[1] - from[1], to[2] - from[2]]
}

// A distance of `length / step` grid steps.
pub type Tolerance { length: Int, step: Int } where length > 0 and step > 0

pub fn Tolerance.new(distance: Step, step: Step) -> Tolerance {
  common = distance.units.gcd(step.units)
  Tolerance { length: distance.units / common, step: step.units / common }
}

// True if the offsets, each times its weight and divided by `total`, add up to one that's no longer
// than the tolerance.
pub fn Tolerance.allows(self, offsets: [Offset; 3], weights: [i128; 3], total: i128) -> Bool {
  require total > 0

  @allows_if_small(offsets, weights, total) else @allows_any(offsets, weights, total)
}

// Three products of such numbers add up to less than an i128's limit.
type Small = Int where -(1 << 62) <= it <= 1 << 62

fn small(numbers: [i128; 3]) -> [Small; 3]? {
  [try Small.of(numbers[0]), try Small.of(numbers[1]), try Small.of(numbers[2])]
}

fn dot(a: [Small; 3], b: [Int; 3]) -> i128 {
  i128(a[0]) * b[0] + i128(a[1]) * b[1] + i128(a[2]) * b[2]
}

fn Tolerance.allows_if_small(self, offsets: [Offset; 3], weights: [i128; 3], total: i128) -> Bool? {
  factors = try small(weights)
  [a, b, c] = offsets
  sum = try small([
    dot(factors, [a[0], b[0], c[0]]),
    dot(factors, [a[1], b[1], c[1]]),
    dot(factors, [a[2], b[2], c[2]]),
  ])
  gap = try small([i128(sum[0]) * @step, i128(sum[1]) * @step, i128(sum[2]) * @step])
  limit = i128(try Small.of(total)) * @length
  if limit >= 1 << 63 { return true }
  dot(gap, [gap[0], gap[1], gap[2]]) <= limit * limit
}

fn big_dot(a: [i128; 3], b: [i128; 3]) -> Integer {
  product(a[0], b[0]).add(product(a[1], b[1])).add(product(a[2], b[2]))
}

fn product(a: i128, b: i128) -> Integer { Integer.from_i128(a).mul(Integer.from_i128(b)) }

fn Tolerance.allows_any(self, offsets: [Offset; 3], weights: [i128; 3], total: i128) -> Bool {
  [a, b, c] = offsets
  x = big_dot(weights, [a[0], b[0], c[0]]).mul_int(@step)
  y = big_dot(weights, [a[1], b[1], c[1]]).mul_int(@step)
  z = big_dot(weights, [a[2], b[2], c[2]]).mul_int(@step)
  limit = product(total, @length)
  x.mul(x).add(y.mul(y)).add(z.mul(z)).compare(limit.mul(limit)) <= 0
}

// Points the way that a triangle faces, and is zero if it has no area.
pub type Normal = [i128; 3]

pub fn normal(a: Point, b: Point, c: Point) -> Normal {
  (u, v) = (offset(a, b), offset(a, c))
  [
    i128(u[1]) * v[2] - i128(u[2]) * v[1],
    i128(u[2]) * v[0] - i128(u[0]) * v[2],
    i128(u[0]) * v[1] - i128(u[1]) * v[0],
  ]
}

// True if the two are less than a right angle apart, and neither is zero.
pub fn agree(one: Normal, other: Normal) -> Bool {
  if small(one) is some(a) and small(other) is some(b) { return dot(a, [b[0], b[1], b[2]]) > 0 }
  big_dot(one, other).sign() > 0
}
