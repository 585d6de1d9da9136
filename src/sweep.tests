import random
import ./outlines { Xy, doubled_area, is_simple }

fn expect_agreement(outline: [Xy]) {
  expect is_simple_counterclockwise(outline.map(((x, y)) => Flat { x, y }))
    == (is_simple(outline) and doubled_area(outline) > 0)
}

test "the sweep is right about every outline of up to five corners on a lattice of 3 by 3" {
  count = each(3, 4, 5)
  for code in 0..9.pow(count) {
    expect_agreement(List.filled_by(count, at => (code / 9.pow(at) % 3, code / 9.pow(at) / 3 % 3)))
  }
}

// Each outline is one corner away from a simple one, so it has few faults to be found by.
test "the sweep agrees with comparing every pair of edges" (seed: u32) {
  var rng = random.new(seed), outline: List<Xy> = [(2, 2), (5, 2), (3, 5)]
  width = rng.between(6, 12)
  for _ in 0..150 {
    var grown = copy outline
    grown.insert(rng.below(outline.size), (rng.below(width), rng.below(width)))
    expect_agreement(grown)
    expect_agreement(grown.reversed())
    if is_simple(grown) { outline = grown }
  }
}
