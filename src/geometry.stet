// Exact tests on points. The only floats here rank choices, or leave a margin for their errors.
import ./grid { Coordinate, Point }
import ./silhouette

pub data Flat is Ordered { x: Coordinate, y: Coordinate }

// Returns twice the area of the triangle, which is positive if the path a, b, c turns left.
pub fn turn(a: Flat, b: Flat, c: Flat) -> i128 {
  claim never panics

  i128(b.x - a.x) * (c.y - a.y) - i128(b.y - a.y) * (c.x - a.x)
}

// True if one turn is to the left, and the other to the right.
pub fn are_opposite(a: i128, b: i128) -> Bool { (a < 0 and b > 0) or (a > 0 and b < 0) }

// True if each triangle names three of the points, and turns left.
pub spec fn all_turn_left(triangles: [[Size; 3]], points: [Flat]) -> Bool {
  every triangle in triangles { turns_left(triangle[0], triangle[1], triangle[2], points) }
}

pub spec fn turns_left(a: Int, b: Int, c: Int, points: [Flat]) -> Bool {
  points.get(a) is some(p)
    and points.get(b) is some(q)
    and points.get(c) is some(r)
    and (q.x - p.x) * (r.y - p.y) > (q.y - p.y) * (r.x - p.x)
}

// True if the quad runs counterclockwise, and has the diagonal from a to c inside it.
pub fn holds_diagonal(a: Flat, b: Flat, c: Flat, d: Flat) -> Bool {
  turn(a, b, c) > 0 and turn(a, c, d) > 0
}

// Is positive if the angle at b is less than a right angle, and 0 if it is one.
fn dot(a: Flat, b: Flat, c: Flat) -> i128 {
  i128(a.x - b.x) * (c.x - b.x) + i128(a.y - b.y) * (c.y - b.y)
}

// True if the path a, b, c stands still or doubles straight back at b.
pub fn is_spike(a: Flat, b: Flat, c: Flat) -> Bool { turn(a, b, c) == 0 and dot(a, b, c) >= 0 }

// Returns the cotangent of the angle at b, where the path a, b, c turns left.
pub fn cotangent(a: Flat, b: Flat, c: Flat) -> F64 { F64(dot(a, b, c)) / F64(turn(a, b, c)) }

// Is largest for a triangle with equal sides, 0 for one with no area, and negative for a right
// turn.
pub fn roundness(a: Flat, b: Flat, c: Flat) -> F64 {
  area = turn(a, b, c)
  if area == 0 { return 0.0 }
  F64(area) / (squared_distance(a, b) + squared_distance(b, c) + squared_distance(c, a))
}

pub fn squared_distance(a: Flat, b: Flat) -> F64 { F64(a.x - b.x).powi(2) + F64(a.y - b.y).powi(2) }

pub fn box_around(points: [Flat]) -> (Flat, Flat) {
  var low = points[0], high = points[0]
  for point in points {
    low = Flat { x: min(low.x, point.x), y: min(low.y, point.y) }
    high = Flat { x: max(high.x, point.x), y: max(high.y, point.y) }
  }

  (low, high)
}

// From one point to another.
pub type Offset = [Int; 3]

pub fn offset(from: Point, to: Point) -> Offset {
  [to[0] - from[0], to[1] - from[1], to[2] - from[2]]
}

// Points the way that a triangle faces, and is zero if it has no area.
pub type Normal = [i128; 3]

pub fn normal(a: Point, b: Point, c: Point) -> Normal {
  (u, v) = (offset(a, b), offset(a, c))
  [
    i128(u[1]) * v[2] - i128(u[2]) * v[1],
    i128(u[2]) * v[0] - i128(u[0]) * v[2],
    i128(u[0]) * v[1] - i128(u[1]) * v[0],
  ]
}

type Axis = Int where 0 <= it < 3

fn seen_along(axis: Axis, point: Point) -> Flat {
  Flat { x: point[(axis + 1) % 3], y: point[(axis + 2) % 3] }
}

fn turn_along(axis: Axis, a: Point, b: Point, c: Point) -> i128 {
  turn(seen_along(axis, a), seen_along(axis, b), seen_along(axis, c))
}

// False if the three points are on one line, as they are when two are the same.
pub fn has_area(a: Point, b: Point, c: Point) -> Bool {
  claim result
    == ((b[0] - a[0]) * (c[1] - a[1]) != (b[1] - a[1]) * (c[0] - a[0])
      or (b[1] - a[1]) * (c[2] - a[2]) != (b[2] - a[2]) * (c[1] - a[1])
      or (b[2] - a[2]) * (c[0] - a[0]) != (b[0] - a[0]) * (c[2] - a[2]))
  claim if result { a != b and b != c and c != a }

  turn_along(0, a, b, c) != 0 or turn_along(1, a, b, c) != 0 or turn_along(2, a, b, c) != 0
}

// A number as its high part and its low 64 bits, which compare as the number does.
type Wide = (i128, i128)

fn carried(high: i128, low: i128) -> Wide { (high + (low >> 64), low & 0xffff_ffff_ffff_ffff) }

// Twice a polygon's area. It's exact, since a thin face's is a tiny difference between large sums,
// and it's wide, since an outline can wind round many times.
data Area { amount: Wide, is_clockwise: Bool }

fn area_along(axis: Axis, polygon: [Point]) -> Area {
  var sum: Wide = (0, 0)
  for at in 2..polygon.size {
    sum = carried(sum.0, sum.1 + turn_along(axis, polygon[0], polygon[at - 1], polygon[at]))
  }

  is_clockwise = sum.0 < 0
  Area { amount: if is_clockwise { carried(-sum.0, -sum.1) } else { sum }, is_clockwise }
}

// Is at least twice the area that the polygon covers.
fn fan_along(axis: Axis, polygon: [Point]) -> F64 {
  var fan = 0.0
  for at in 2..polygon.size {
    fan += F64(turn_along(axis, polygon[0], polygon[at - 1], polygon[at])).abs()
  }

  fan
}

// Is 0 only if the corners all look as if they're on one line.
fn spread_along(axis: Axis, polygon: [Point]) -> F64 {
  second = polygon.first_where(point => point != polygon[0]) else return 0.0
  var spread = 0.0
  for point in polygon {
    spread += F64(turn_along(axis, polygon[0], second, point)).abs()
  }

  spread
}

// A way to look at a polygon: along an axis, from one side or the other.
pub type View { axis: Axis, is_from_behind: Bool }

// Returns a view along each axis that shows the most of a polygon, from the side where it runs
// counterclockwise. There's just one, unless axes tie.
pub fn fullest_views(polygon: [Point]) -> List<View> {
  areas = [area_along(0, polygon), area_along(1, polygon), area_along(2, polygon)]
  var views = List<View>()
  for axis in 0..3 {
    if areas.all(area => area.amount <= areas[axis].amount) {
      chosen = far_fuller_axis(axis, areas[axis], polygon) else axis
      views.push(View { axis: chosen, is_from_behind: areas[chosen].is_clockwise })
    }
  }

  views
}

// A bow tie's loops cancel, so its wall's relief can have more `area`, though that's seen edge on.
// Returns another axis only where there's no doubt, since the face can't be sound along it: it has
// to show over twice as much as a string around the corners would hold along this one.
fn far_fuller_axis(axis: Axis, area: Area, polygon: [Point]) -> Axis? {
  if polygon.size == 3 { return none }  // A triangle has no loops.
  var fullest: Axis? = none
  var most = 2.0 * (F64(area.amount.0) * F64(2).powi(64) + F64(area.amount.1))
  for other in 0..3 {
    if other == axis or fan_along(other, polygon) <= most { continue }  // Most faces stop here.
    shown = silhouette.covered_at_least(polygon.map(point => seen_along(other, point)))
    if shown > most
        and shown > 2.0 * silhouette.hull(polygon.map(point => seen_along(axis, point))) {
      fullest = other
      most = shown
    }
  }

  fullest
}

// A bent spike has no area along any axis, and still mustn't be seen edge on.
pub fn best_view(polygon: [Point]) -> View {
  fullest_views(polygon).max_by(view => spread_along(view.axis, polygon))
    else panic("some axis shows the most")
}

// Returns the view in which to judge a face once it's rounded. That's the one that was chosen for
// it as scanned, unless it has no area there. Then it has no front or back until it's rounded.
pub fn View.on_grid(self, scanned: [Point], rounded: [Point]) -> View {
  if area_along(@axis, scanned).amount == (0, 0) { best_view(rounded) } else { self }
}

pub fn View.flatten(self, polygon: [Point]) -> List<Flat> {
  claim result.size == polygon.size

  polygon.map(point => {
    flat = seen_along(@axis, point)
    if @is_from_behind { Flat { x: flat.y, y: flat.x } } else { flat }
  })
}
