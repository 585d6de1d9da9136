import random
import ./outlines { Xy, side }

fn flat(point: Xy) -> Flat { Flat { x: point.0, y: point.1 } }

test "every corner in or on a triangle is tried" (seed: u32, count: u8) {
  var rng = random.new(seed)
  (width, height) = (rng.between(1, 30), rng.between(1, 30))
  points = List.filled_by(Int(count) + 3, _ => (rng.below(width), rng.below(height)))
  boxes = Boxes(points.map(flat))
  for at in 2..points.size {
    (a, b, c) = (points[at - 2], points[at - 1], points[at])
    if side(a, b, c) <= 0 { continue }
    for corner, point in points {
      if side(a, b, point) >= 0 and side(b, c, point) >= 0 and side(c, a, point) >= 0 {
        expect boxes.any_near([flat(a), flat(b), flat(c)], tried => tried == corner)
      }
    }
  }
}
