import random

test "items come out nearest first, and each just once" (seed: u32, count: u8, spread: u8) {
  var rng = random.new(seed)
  width = Int(spread) % 20 + 1
  var left = List.filled_by(count, id => {
    Item { id, place: [rng.below(width) - 9, rng.below(width), rng.below(width) / 4] }
  })

  var tree = Tree(left)
  while tree.first() is some(seed_item) {
    expect left.has(seed_item)
    var wanted = 1 + rng.below(40)
    tree.take_nearest(seed_item.place, (id, away) => {
      distances = left.map(item => {
        [0, 1, 2].map(axis => (item.place[axis] - seed_item.place[axis]).abs()).max() else 0
      })

      at = left.find_where(item => item.id == id)
        else panic("an item was offered after it was taken")
      expect away == distances[at] and away == distances.min()
      if wanted == 0 { return false }
      wanted -= 1
      _ = left.remove(at)
      true
    })

    expect wanted == 0 or left.is_empty()
  }

  expect left.is_empty()
}
