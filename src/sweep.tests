import random
import ./outlines { Xy, doubled_area, glued_outlines, is_simple, is_simple_but_for, retraced }

fn expect_agreement_on(scanned: [Point]) {
  outline = outlines.seen(scanned, 2)
  expect is_sound_counterclockwise(outline.map(((x, y)) => Flat { x, y }), scanned)
    == (is_simple_but_for(outline, retraced(scanned)) and doubled_area(outline) > 0)
}

fn expect_agreement(outline: [Xy]) { expect_agreement_on(outline.map(((x, y)) => [x, y, 0])) }

test "the sweep is right about every outline of up to five corners on a lattice of 3 by 3" {
  count = each(3, 4, 5)
  for code in 0..9.pow(count) {
    expect_agreement(List.filled_by(count, at => (code / 9.pow(at) % 3, code / 9.pow(at) / 3 % 3)))
  }
}

// Each outline is one corner away from a simple one, so it has few faults to be found by.
test "the sweep agrees with comparing every pair of edges" (seed: u32) {
  var rng = random.new(seed), outline: List<Xy> = [(2, 2), (5, 2), (3, 5)]
  width = rng.between(6, 12)
  for _ in 0..150 {
    var grown = copy outline
    grown.insert(rng.below(outline.size), (rng.below(width), rng.below(width)))
    expect_agreement(grown)
    expect_agreement(grown.reversed())
    if is_simple(grown) { outline = grown }
  }
}

test "the sweep agrees on outlines with bridges, and on those that are one slip from them" (
  seed: u32,
) {
  var rng = random.new(seed)
  for outline in glued_outlines(edit rng) {
    face: List<Point> = outline.map(((x, y)) => [x, y, 0])
    (at, other) = (rng.below(face.size), rng.below(face.size))
    (start, end) = (min(at, other), max(at, other))
    stray: Point = [rng.below(5), rng.below(5), 0]
    deeper: Point = [face[at][0], face[at][1], 1]
    slips: List<List<Point>> = [
      face.reversed(),
      face[..at] + face[at + 1..],
      face[..at] + [stray] + face[at + 1..],
      face[..at] + [deeper] + face[at + 1..],
      face[..at] + [face[at], stray] + face[at..],
      face[..start] + face[start..end].reversed() + face[end..],
    ]
    expect_agreement_on(face)
    for slipped in slips { expect_agreement_on(slipped) }
  }
}

const verdicts: List<(List<Xy>, Bool)> = [
  // A slit into the face, a spike out of it, and a slit that's walked back in two steps.
  ([(0, 0), (2, 2), (0, 0), (6, 0), (0, 6)], true),
  ([(0, 0), (-2, -2), (0, 0), (6, 0), (0, 6)], false),
  ([(0, 0), (2, 2), (1, 1), (0, 0), (6, 0), (0, 6)], false),
  // Two slits from one corner. In the other order, the outline crosses itself there.
  ([(0, 0), (1, 2), (0, 0), (2, 1), (0, 0), (6, 0), (0, 6)], true),
  ([(0, 0), (2, 1), (0, 0), (1, 2), (0, 0), (6, 0), (0, 6)], false),
  // Slits that cut the face in two, at the far side and at a corner.
  ([(0, 0), (3, 3), (0, 0), (6, 0), (0, 6)], false),
  ([(0, 0), (3, 3), (0, 0), (6, 0), (3, 3), (0, 6)], false),
  // A niche that touches the outline at a corner, with and without a bridge that ends there.
  ([(0, 0), (1, 3), (2, 2), (0, 0), (2, 1), (0, 0), (6, 0), (0, 6)], true),
  ([(0, 0), (1, 3), (2, 2), (0, 0), (6, 0), (0, 6)], false),
  // A hook whose tip touches the face from outside, with and without a bridge that ends there.
  ([(0, 0), (8, 0), (8, 2), (2, 2), (2, 6), (4, 6), (6, 2), (6, 6), (6, 2), (8, 8), (0, 8)], true),
  ([(0, 0), (8, 0), (8, 2), (2, 2), (2, 6), (4, 6), (6, 2), (8, 8), (0, 8)], false),
]

test "the sweep knows a bridge from other ways of touching" {
  (outline, is_sound) = verdicts[each(0..verdicts.size)]
  expect is_simple_but_for(outline, retraced(outline)) == is_sound
  for start in 0..outline.size { expect_agreement(outline[start..] + outline[..start]) }
}
