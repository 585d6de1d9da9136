// Exact tests on points. The only floats here rank choices that are all valid.
import ./grid { Coordinate, Point }

pub data Flat is Ordered { x: Coordinate, y: Coordinate }

// Returns twice the area of the triangle, which is positive if the path a, b, c turns left.
pub fn turn(a: Flat, b: Flat, c: Flat) -> i128 {
  claim never panics

  i128(b.x - a.x) * (c.y - a.y) - i128(b.y - a.y) * (c.x - a.x)
}

// Is positive if the angle at b is less than a right angle, and 0 if it is one.
fn dot(a: Flat, b: Flat, c: Flat) -> i128 {
  i128(a.x - b.x) * (c.x - b.x) + i128(a.y - b.y) * (c.y - b.y)
}

// True if the path a, b, c stands still or doubles straight back at b.
pub fn is_spike(a: Flat, b: Flat, c: Flat) -> Bool { turn(a, b, c) == 0 and dot(a, b, c) >= 0 }

// Returns the cotangent of the angle at b, where the path a, b, c turns left.
pub fn cotangent(a: Flat, b: Flat, c: Flat) -> F64 { F64(dot(a, b, c)) / F64(turn(a, b, c)) }

// Is largest for a triangle with equal sides, 0 for one with no area, and negative for a right
// turn.
pub fn roundness(a: Flat, b: Flat, c: Flat) -> F64 {
  area = turn(a, b, c)
  if area == 0 { return 0.0 }
  F64(area) / (squared_distance(a, b) + squared_distance(b, c) + squared_distance(c, a))
}

pub fn squared_distance(a: Flat, b: Flat) -> F64 { F64(a.x - b.x).powi(2) + F64(a.y - b.y).powi(2) }

type Axis = Int where 0 <= it < 3

fn seen_along(axis: Axis, point: Point) -> Flat {
  Flat { x: point[(axis + 1) % 3], y: point[(axis + 2) % 3] }
}

fn turn_along(axis: Axis, a: Point, b: Point, c: Point) -> i128 {
  turn(seen_along(axis, a), seen_along(axis, b), seen_along(axis, c))
}

// False if the three points are on one line, as they are when two are the same.
pub fn has_area(a: Point, b: Point, c: Point) -> Bool {
  claim result
    == ((b[0] - a[0]) * (c[1] - a[1]) != (b[1] - a[1]) * (c[0] - a[0])
      or (b[1] - a[1]) * (c[2] - a[2]) != (b[2] - a[2]) * (c[1] - a[1])
      or (b[2] - a[2]) * (c[0] - a[0]) != (b[0] - a[0]) * (c[2] - a[2]))
  claim if result { a != b and b != c and c != a }

  turn_along(0, a, b, c) != 0 or turn_along(1, a, b, c) != 0 or turn_along(2, a, b, c) != 0
}

// A number as its high part and its low 64 bits, which compare as the number does.
type Wide = (i128, i128)

fn carried(high: i128, low: i128) -> Wide { (high + (low >> 64), low & 0xffff_ffff_ffff_ffff) }

// Twice a polygon's area. It's exact, since a thin face's is a tiny difference between large sums,
// and it's wide, since an outline can wind round many times.
data Area { amount: Wide, is_clockwise: Bool }

fn area_along(axis: Axis, polygon: [Point]) -> Area {
  var sum: Wide = (0, 0)
  for at in 2..polygon.size {
    sum = carried(sum.0, sum.1 + turn_along(axis, polygon[0], polygon[at - 1], polygon[at]))
  }

  is_clockwise = sum.0 < 0
  Area { amount: if is_clockwise { carried(-sum.0, -sum.1) } else { sum }, is_clockwise }
}

// Is 0 only if the corners all look as if they're on one line.
fn spread_along(axis: Axis, polygon: [Point]) -> F64 {
  second = polygon.first_where(point => point != polygon[0]) else return 0.0
  var spread = 0.0
  for point in polygon {
    spread += F64(turn_along(axis, polygon[0], second, point)).abs()
  }

  spread
}

// A way to look at a polygon: along an axis, from one side or the other.
pub type View { axis: Axis, is_from_behind: Bool }

// Returns a view along each axis that shows the most of a polygon, from the side where it runs
// counterclockwise. There's just one, unless axes tie.
pub fn fullest_views(polygon: [Point]) -> List<View> {
  areas = [area_along(0, polygon), area_along(1, polygon), area_along(2, polygon)]
  var views = List<View>()
  for axis in 0..3 {
    if areas.all(area => area.amount <= areas[axis].amount) {
      views.push(View { axis, is_from_behind: areas[axis].is_clockwise })
    }
  }

  views
}

// A bow tie or a bent spike can have no net area along any axis, and still mustn't be seen edge on.
pub fn best_view(polygon: [Point]) -> View {
  fullest_views(polygon).max_by(view => spread_along(view.axis, polygon))
    else panic("some axis shows the most")
}

pub fn View.flatten(self, polygon: [Point]) -> List<Flat> {
  claim result.size == polygon.size

  polygon.map(point => {
    flat = seen_along(@axis, point)
    if @is_from_behind { Flat { x: flat.y, y: flat.x } } else { flat }
  })
}
