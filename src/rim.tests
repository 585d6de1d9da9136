import random

fn flat_rim(spots: [Flat]) -> Rim {
  Rim { points: spots.map(spot => [spot.x, spot.y, 0]), spots }
}

// Returns one of the 16 points around the edge of a square, counterclockwise.
fn direction(number: Int) -> Flat {
  var point = Flat { x: 2, y: number % 4 - 2 }
  for _ in 0..number / 4 { point = Flat { x: -point.y, y: point.x } }
  point
}

// The numbers are small, so that corners are often in line. It has at least every fourth direction.
fn any_star(edit rng: random.Rng) -> List<Flat> {
  var spots = List<Flat>()
  for at in 0..16 {
    Flat { x, y } = direction(at)
    length = rng.between(1, 4)
    if at % 4 == 0 or rng.below(2) == 0 { spots.push(Flat { x: x * length, y: y * length }) }
  }

  spots
}

// Ears that all turn left, and that leave just two corners, tile the rim.
fn expect_tiling(ears: [Ear], spots: [Flat]) {
  var left = List<Size>.filled_by(spots.size, corner => corner)
  for [before, tip, after] in ears {
    at = left.find(tip) else panic("the tip is gone")
    expect left[(at + left.size - 1) % left.size] == before and left[(at + 1) % left.size] == after
    expect turn(spots[before], spots[tip], spots[after]) > 0
    left.remove(at)
  }

  expect left.size == 2
}

test "any star is filled if every ear is accepted" (seed: u32) {
  var rng = random.new(seed)
  spots = any_star(edit rng)
  expect_tiling(flat_rim(spots).fill(_ => true) else [], spots)
  expect flat_rim(spots).fill(_ => false) is none
}

fn can_fill(from: Size, to: Size, allowed: Set<Ear>) -> Bool {
  from + 1 == to or allowed.any(([a, b, c]) => {
    a == from and c == to and can_fill(a, b, allowed) and can_fill(b, c, allowed)
  })
}

test "a small rim is filled if there's any way to" (seed: u32) {
  var rng = random.new(seed), allowed = Set<Ear>()
  spots = any_star(edit rng)
  if spots.size > 12 { return }
  for c in 0..spots.size {
    for b in 0..c {
      for a in 0..b {
        if turn(spots[a], spots[b], spots[c]) > 0 and rng.below(3) > 0 { allowed.add([a, b, c]) }
      }
    }
  }

  found = flat_rim(spots).fill(ear => allowed.has(ear))
  expect (found is not none) == can_fill(0, spots.size - 1, allowed)
  if found is some(ears) {
    expect ears.all(ear => allowed.has(ear))
    expect_tiling(ears, spots)
  }
}

test "the short diagonal is chosen, unless it's refused" {
  rim = flat_rim([(9, 0), (0, 1), (-9, 0), (0, -1)].map(((x, y)) => Flat { x, y }))
  expect rim.fill(_ => true) == [[1, 2, 3], [0, 1, 3]]
  expect rim.fill(ear => ear != [1, 2, 3]) == [[0, 1, 2], [0, 2, 3]]
}
