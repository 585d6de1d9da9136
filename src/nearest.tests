import random

test "items come out nearest first, and each just once" (seed: u32, count: u8, spread: u8) {
  var rng = random.new(seed)
  width = Int(spread) % 20 + 1
  var left = List.filled_by(count, id => {
    Item { id, place: [rng.below(width) - 9, rng.below(width), rng.below(width) / 4] }
  })

  var tree = Tree(left, id => Extent.at(left[id].place))
  while tree.first() is some(seed_item) {
    expect left.has(seed_item)
    var wanted = 1 + rng.below(40)
    outcome = tree.take_nearest(seed_item.place, (_, offer) => {
      :item(id) = offer else return :accept
      distances = left.map(item => {
        [0, 1, 2].map(axis => (item.place[axis] - seed_item.place[axis]).abs()).max() else 0
      })

      at = left.find_where(item => item.id == id)
        else panic("an item was offered after it was taken")
      expect distances[at] == distances.min()
      if wanted == 0 { return :stop }
      wanted -= 1
      _ = left.remove(at)
      :accept
    })

    expect wanted == 0 or left.is_empty()
    expect outcome == if left.is_empty() { Outcome.took_some } else { :stopped }
  }

  expect left.is_empty()
}

test "the tree finds what was taken lately, and counts what's left" (seed: u32, count: u8) {
  var rng = random.new(seed)
  items =
    List.filled_by(count, id => Item { id, place: [rng.below(30), rng.below(30), rng.below(9)] })
  extents = items.map(item => {
    Extent.around([item.place, item.place, [item.place[0] + rng.below(9), item.place[1], 0]])
  })

  var tree = Tree(items, id => extents[id]), taken = List<Size>(), round_starts = List<Size>()
  for round in 1..=rng.between(1, 6) {
    round_starts.push(taken.size)
    outcome = tree.take_nearest([0, 0, 0], (_, offer) => {
      :item(id) = offer else return :accept
      if rng.below(4) > 0 { return :pass }
      taken.push(id)
      :accept
    })

    expect outcome
      == if taken.size > round_starts[round - 1] { Outcome.took_some } else { :took_none }
    expect tree.round == round
  }

  place: Place = [rng.below(30), rng.below(30), rng.below(9)]
  (range, since) = (rng.below(20), rng.between(1, tree.round + 1))
  recent = taken[(round_starts.get(since - 1) else taken.size)..]
  for id in 0..items.size {
    is_found = tree.any_taken_in_range(Extent.at(place), F64(range), since, other => other == id)
    is_recent = recent.has(id)
    expect is_found == is_recent
      or (is_recent and not extents[id].has_gap_within(Extent.at(place), F64(range)))
  }

  expect tree.count_left_in_cube(place, F64(2 * range)) == items.count(item => {
    not taken.has(item.id)
      and [0, 1, 2].all(axis => (item.place[axis] - place[axis]).abs() <= range)
  })
}
