// Chooses the axis that a face is seen along, and flattens it. That's by exact areas, except where
// a bow tie's loops cancel, and there the floats leave a margin for their errors.
import ./geometry { Flat, turn }
import ./grid { Point }
import ./silhouette

// A way to look at a polygon: along an axis, from one side or the other.
pub type View { axis: Axis, is_from_behind: Bool }

// Returns the views in which a polygon may be judged, from the side where it runs counterclockwise.
// There's one for each axis that has the most net area, so just one unless axes tie. It's along
// that axis, or along a far fuller one if that would show a bow tie edge on.
pub fn candidate_views(polygon: [Point]) -> List<View> {
  areas = [area_along(0, polygon), area_along(1, polygon), area_along(2, polygon)]
  var views = List<View>()
  for axis in 0..3 {
    if areas.all(area => area.amount <= areas[axis].amount) {
      chosen = far_fuller_axis(axis, areas[axis], polygon) else axis
      views.push(View { axis: chosen, is_from_behind: areas[chosen].is_clockwise })
    }
  }

  views
}

// A bow tie's loops cancel, so its wall's relief can have more `area`, though that's seen edge on.
// Returns another axis only where there's no doubt, since the face can't be sound along it: it has
// to show over twice as much as a string around the corners would hold along this one.
fn far_fuller_axis(axis: Axis, area: Area, polygon: [Point]) -> Axis? {
  if polygon.size == 3 { return none }  // A triangle has no loops.
  var fullest: Axis? = none
  var most = 2.0 * (F64(area.amount.0) * F64(2).powi(64) + F64(area.amount.1))
  for other in 0..3 {
    if other == axis or fan_along(other, polygon) <= most { continue }  // Most faces stop here.
    shown = silhouette.covered_at_least(polygon.map(point => seen_along(other, point)))
    if shown > most
        and shown > 2.0 * silhouette.hull(polygon.map(point => seen_along(axis, point))) {
      fullest = other
      most = shown
    }
  }

  fullest
}

// Chooses among the candidates. A bent spike has no area along any axis, and still mustn't be seen
// edge on.
pub fn best_view(polygon: [Point]) -> View {
  candidate_views(polygon).max_by(view => spread_along(view.axis, polygon))
    else panic("some axis shows the most")
}

// Returns the view in which to judge a face once it's rounded. That's the one that was chosen for
// it as scanned, unless it has no area there. Then it has no front or back until it's rounded.
pub fn View.on_grid(self, scanned: [Point], rounded: [Point]) -> View {
  if area_along(@axis, scanned).amount == (0, 0) { best_view(rounded) } else { self }
}

pub fn View.flatten(self, polygon: [Point]) -> List<Flat> {
  claim result.size == polygon.size

  polygon.map(point => {
    flat = seen_along(@axis, point)
    if @is_from_behind { Flat { x: flat.y, y: flat.x } } else { flat }
  })
}

type Axis = Int where 0 <= it < 3

fn seen_along(axis: Axis, point: Point) -> Flat {
  Flat { x: point[(axis + 1) % 3], y: point[(axis + 2) % 3] }
}

fn turn_along(axis: Axis, a: Point, b: Point, c: Point) -> i128 {
  turn(seen_along(axis, a), seen_along(axis, b), seen_along(axis, c))
}

// A number as its high part and its low 64 bits, which compare as the number does.
type Wide = (i128, i128)

fn carried(high: i128, low: i128) -> Wide { (high + (low >> 64), low & 0xffff_ffff_ffff_ffff) }

// Twice a polygon's area. It's exact, since a thin face's is a tiny difference between large sums,
// and it's wide, since an outline can wind round many times.
data Area { amount: Wide, is_clockwise: Bool }

fn area_along(axis: Axis, polygon: [Point]) -> Area {
  var sum: Wide = (0, 0)
  for at in 2..polygon.size {
    sum = carried(sum.0, sum.1 + turn_along(axis, polygon[0], polygon[at - 1], polygon[at]))
  }

  is_clockwise = sum.0 < 0
  Area { amount: if is_clockwise { carried(-sum.0, -sum.1) } else { sum }, is_clockwise }
}

// Is at least twice the area that the polygon covers.
fn fan_along(axis: Axis, polygon: [Point]) -> F64 {
  var fan = 0.0
  for at in 2..polygon.size {
    fan += F64(turn_along(axis, polygon[0], polygon[at - 1], polygon[at])).abs()
  }

  fan
}

// Is 0 only if the corners all look as if they're on one line.
fn spread_along(axis: Axis, polygon: [Point]) -> F64 {
  second = polygon.first_where(point => point != polygon[0]) else return 0.0
  var spread = 0.0
  for point in polygon {
    spread += F64(turn_along(axis, polygon[0], second, point)).abs()
  }

  spread
}
