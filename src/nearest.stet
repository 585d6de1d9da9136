// A k-d tree that gives out its points, nearest first, and forgets each one that's taken.

pub type Place = [Int; 3]
pub data Item { id: Size, place: Place }

const leaf_size = 16

// A node has the items from `start` up to `end`, which are all in the box from `low` to `high`.
data Node { low: Place, high: Place, start: Size, end: Size, untaken: Size, halves: (Size, Size)? }

pub type Tree { items: List<Item>, is_taken: List<Bool>, nodes: List<Node> = [] }

pub fn Tree.new(take items: List<Item>) -> Tree {
  count = items.size
  var tree = Tree { items, is_taken: List.filled(count, false) }
  if count > 0 { _ = tree.add_node(0, count) }
  tree
}

// Each level halves the box's longest side, or else the items, so the recursion stays shallow.
fn Tree.add_node(edit self, start: Size, end: Size) -> Size {
  (low, high) = bounds(@items[start..end])
  node = @nodes.size
  @nodes.push(Node { low, high, start, end, untaken: end - start, halves: none })
  if end - start > leaf_size {
    middle = start + divide(edit @items[start..end], low, high)
    halves = (@add_node(start, middle), @add_node(middle, end))
    @nodes[node].halves = halves
  }

  node
}

fn bounds(items: [Item]) -> (Place, Place) {
  var low = items[0].place, high = items[0].place
  for item in items {
    for axis in 0..3 {
      low[axis] = min(low[axis], item.place[axis])
      high[axis] = max(high[axis], item.place[axis])
    }
  }

  (low, high)
}

// Moves the items in the lower half of their box to the front, and returns how many they are.
fn divide(edit items: [Item], low: Place, high: Place) -> Size {
  if low == high { return items.size / 2 }
  var longest = 0, lower: Size = 0
  for axis in 1..3 {
    if high[axis] - low[axis] > high[longest] - low[longest] { longest = axis }
  }

  middle = low[longest] + (high[longest] - low[longest]) / 2
  for at in 0..items.size {
    if items[at].place[longest] <= middle {
      items.swap(at, lower)
      lower += 1
    }
  }

  lower
}

// Returns the first item that's left in the tree's order, which is near a corner of what's left.
pub fn Tree.first(self) -> Item? {
  if @nodes.is_empty() or @nodes[0].untaken == 0 { return none }
  var node: Size = 0
  while @nodes[node].halves is some((lower, upper)) {
    node = if @nodes[lower].untaken > 0 { lower } else { upper }
  }

  var slot = @nodes[node].start
  while @is_taken[slot] { slot += 1 }
  @items[slot]
}

// Distance is measured along the axis where it's greatest. What's within a distance is then a
// square of wall, and squares leave fewer scraps between them than discs do.
pub fn distance(a: Place, b: Place) -> Int { distance_to_box(a, b, b) }

fn distance_to_box(place: Place, low: Place, high: Place) -> Int {
  var farthest = 0
  for axis in 0..3 {
    farthest = max(farthest, max(low[axis] - place[axis], place[axis] - high[axis]))
  }

  farthest
}

// Either a node, or the item in a slot.
data Candidate { distance: Int, slot: Size, node: Size? }

// Ties go by the tree's order, so that items which are taken together are next to each other.
fn is_nearer(a: Candidate, b: Candidate) -> Bool {
  a.distance < b.distance or (a.distance == b.distance and a.slot < b.slot)
}

// Offers each item's id and distance to `accept`, nearest first, and stops at the first refusal.
// The items that it accepted are taken out.
pub fn Tree.take_nearest(edit self, from: Place, accept: fn(Size, Int) -> Bool) {
  if @nodes.is_empty() { return }
  var queue = Heap.of<Candidate>([Candidate { distance: 0, slot: 0, node: 0 }], is_nearer)
  while queue.pop(is_nearer) is some(next) {
    if next.node is some(node) {
      @open(@nodes[node], from, edit queue)
    } else if accept(@items[next.slot].id, next.distance) {
      @remove(next.slot)
    } else {
      return
    }
  }
}

fn Tree.open(self, node: Node, from: Place, edit queue: Heap<Candidate>) {
  if node.halves is some((lower, upper)) {
    for half in [lower, upper] {
      inner = @nodes[half]
      if inner.untaken == 0 { continue }
      away = distance_to_box(from, inner.low, inner.high)
      queue.push(Candidate { distance: away, slot: inner.start, node: half }, is_nearer)
    }
  } else {
    for slot in node.start..node.end {
      if @is_taken[slot] { continue }
      away = distance(from, @items[slot].place)
      queue.push(Candidate { distance: away, slot, node: none }, is_nearer)
    }
  }
}

fn Tree.remove(edit self, slot: Size) {
  @is_taken[slot] = true
  var node: Size = 0
  loop {
    @nodes[node].untaken -= 1
    (lower, upper) = @nodes[node].halves else return
    node = if slot < @nodes[lower].end { lower } else { upper }
  }
}
