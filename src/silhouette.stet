// Bounds on how much of an outline can be seen, even if it crosses itself. Like `turn`, they give
// twice an area.
import ./geometry { Flat, turn }

// Returns twice the area of the convex hull.
pub fn hull(points: [Flat]) -> F64 {
  sorted = points.sorted()
  half_hull(sorted) + half_hull(sorted.reversed())
}

// Measures the part of the hull that's to the right of the line from the first point to the last.
fn half_hull(sorted: [Flat]) -> F64 {
  var chain = List<Flat>(), area = 0.0
  for point in sorted {
    while chain.last_items(2) is [a, b] and turn(a, b, point) <= 0 { _ = chain.pop() }
    chain.push(point)
  }

  for at in 2..chain.size { area += F64(turn(chain[0], chain[at - 1], chain[at])) }
  area
}

// A place in the outline's box, from 0 to 1 each way.
type Place = (F64, F64)

const strips = 8

// Estimates twice the area inside the outline, where loops count whichever way they run. The box is
// cut into cells, so that loops can only cancel within one. That never overstates the area, and it
// needn't find the crossings, of which there can be very many.
pub fn covered_at_least(points: [Flat]) -> F64 {
  (low, high) = geometry.box_around(points)
  if low.x == high.x or low.y == high.y { return 0.0 }
  (width, height) = (F64(high.x - low.x), F64(high.y - low.y))
  outline = points.map(point => (F64(point.x - low.x) / width, F64(point.y - low.y) / height))
  var share = 0.0
  for column in 0..strips {
    strip = cut_and_mirror(outline, column)
    for row in 0..strips { share += doubled_area(cut_and_mirror(strip, row)).abs() }
  }

  // A vast, thin face's whole area can be less than the floats' error, so that's taken off.
  (share - 1e-12 * F64(points.size)) * width * height
}

// Returns what's in an upright strip, with x and y swapped, so that a second cut goes across it.
fn cut_and_mirror(outline: [Place], strip: Int) -> List<Place> {
  (left, right) = (F64(strip) / F64(strips), F64(strip + 1) / F64(strips))
  var inside = List<Place>()
  for at, (x, y) in outline {
    (next_x, next_y) = outline[(at + 1) % outline.size]
    (from, to) = (x.clamp(left, right), next_x.clamp(left, right))
    if from == to { continue }
    for end in [from, to] {
      inside.push((y + (next_y - y) * (end - x) / (next_x - x), end))
    }
  }

  inside
}

fn doubled_area(outline: [Place]) -> F64 {
  var area = 0.0
  for at, (x, y) in outline {
    (next_x, next_y) = outline[(at + 1) % outline.size]
    area += (x - next_x) * (y + next_y)
  }

  area
}
