import random
import ./outlines { doubled_cover, doubled_hull }

test "the hull is exact, and the cover lies between the net area and the true one" (seed: u32) {
  var rng = random.new(seed)
  width = rng.between(1, 30)
  outline = List.filled_by(rng.between(3, 12), _ => (rng.below(width) - 5, rng.below(width)))
  points = outline.map(((x, y)) => Flat { x, y })
  expect hull(points) == F64(doubled_hull(outline))
  expect F64(outlines.doubled_area(outline).abs()) - 1e-6
    <= covered_at_least(points)
    <= doubled_cover(outline)
}
