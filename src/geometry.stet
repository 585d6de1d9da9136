// Exact tests and measures of points, in a plane and in space. The only floats here rank choices.
import ./grid { Coordinate, Point }

pub data Flat is Ordered { x: Coordinate, y: Coordinate }

// Returns twice the area of the triangle, which is positive if the path a, b, c turns left.
pub fn turn(a: Flat, b: Flat, c: Flat) -> i128 {
  claim never panics

  i128(b.x - a.x) * (c.y - a.y) - i128(b.y - a.y) * (c.x - a.x)
}

// True if one turn is to the left, and the other to the right.
pub fn are_opposite(a: i128, b: i128) -> Bool { (a < 0 and b > 0) or (a > 0 and b < 0) }

// True if each triangle names three of the points, and turns left.
pub spec fn all_turn_left(triangles: [[Size; 3]], points: [Flat]) -> Bool {
  every triangle in triangles { turns_left(triangle[0], triangle[1], triangle[2], points) }
}

pub spec fn turns_left(a: Int, b: Int, c: Int, points: [Flat]) -> Bool {
  points.get(a) is some(p)
    and points.get(b) is some(q)
    and points.get(c) is some(r)
    and (q.x - p.x) * (r.y - p.y) > (q.y - p.y) * (r.x - p.x)
}

// True if the quad runs counterclockwise, and has the diagonal from a to c inside it.
pub fn holds_diagonal(a: Flat, b: Flat, c: Flat, d: Flat) -> Bool {
  turn(a, b, c) > 0 and turn(a, c, d) > 0
}

// Is positive if the angle at b is less than a right angle, and 0 if it is one.
fn dot(a: Flat, b: Flat, c: Flat) -> i128 {
  i128(a.x - b.x) * (c.x - b.x) + i128(a.y - b.y) * (c.y - b.y)
}

// True if the path a, b, c stands still or doubles straight back at b.
pub fn is_spike(a: Flat, b: Flat, c: Flat) -> Bool { turn(a, b, c) == 0 and dot(a, b, c) >= 0 }

// Returns the cotangent of the angle at b, where the path a, b, c turns left.
pub fn cotangent(a: Flat, b: Flat, c: Flat) -> F64 { F64(dot(a, b, c)) / F64(turn(a, b, c)) }

// Is largest for a triangle with equal sides, 0 for one with no area, and negative for a right
// turn.
pub fn roundness(a: Flat, b: Flat, c: Flat) -> F64 {
  area = turn(a, b, c)
  if area == 0 { return 0.0 }
  F64(area) / (squared_distance(a, b) + squared_distance(b, c) + squared_distance(c, a))
}

pub fn squared_distance(a: Flat, b: Flat) -> F64 { F64(a.x - b.x).powi(2) + F64(a.y - b.y).powi(2) }

pub fn box_around(points: [Flat]) -> (Flat, Flat) {
  var low = points[0], high = points[0]
  for point in points {
    low = Flat { x: min(low.x, point.x), y: min(low.y, point.y) }
    high = Flat { x: max(high.x, point.x), y: max(high.y, point.y) }
  }

  (low, high)
}

// From one point to another.
pub type Offset = [Int; 3]

pub fn offset(from: Point, to: Point) -> Offset {
  [to[0] - from[0], to[1] - from[1], to[2] - from[2]]
}

// Points the way that a triangle faces, and is zero if it has no area.
pub type Normal = [i128; 3]

pub fn normal(a: Point, b: Point, c: Point) -> Normal {
  (u, v) = (offset(a, b), offset(a, c))
  [
    i128(u[1]) * v[2] - i128(u[2]) * v[1],
    i128(u[2]) * v[0] - i128(u[0]) * v[2],
    i128(u[0]) * v[1] - i128(u[1]) * v[0],
  ]
}

// False if the three points are on one line, as they are when two are the same.
pub fn has_area(a: Point, b: Point, c: Point) -> Bool {
  claim result
    == ((b[0] - a[0]) * (c[1] - a[1]) != (b[1] - a[1]) * (c[0] - a[0])
      or (b[1] - a[1]) * (c[2] - a[2]) != (b[2] - a[2]) * (c[1] - a[1])
      or (b[2] - a[2]) * (c[0] - a[0]) != (b[0] - a[0]) * (c[2] - a[2]))
  claim if result { a != b and b != c and c != a }

  [x, y, z] = normal(a, b, c)
  x != 0 or y != 0 or z != 0
}
