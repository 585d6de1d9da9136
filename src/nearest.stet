// A k-d tree that gives out its points, nearest first, and forgets each one that's taken.
part proofs/nearest

pub type Place = [Int; 3]
pub data Item { id: Size, place: Place }

const leaf_size = 16

// A node has the items from `start` up to `end`, which are all in the box from `low` to `high`.
data Node { low: Place, high: Place, start: Size, end: Size, untaken: Size, halves: (Size, Size)? }

pub type Tree { items: List<Item>, is_taken: List<Bool>, nodes: List<Node> }
  claim @is_taken.size == @items.size
  claim if @nodes.is_empty() {
    @items.is_empty()
  } else {
    @nodes[0].start == 0
      and @nodes[0].end == @items.size
      and @nodes[0].untaken == @is_taken.count(is_taken => not is_taken)
  }
  claim every node in 0..@nodes.size { is_divided(@nodes, node) }

// Returns the items that haven't been taken.
pub spec fn Tree.left(self) -> [Item] { not_taken(@items, @is_taken) }

spec fn not_taken(items: [Item], is_taken: [Bool]) -> [Item] {
  require items.size == is_taken.size

  if items.is_empty() { return [] }
  last = items.size - 1
  not_taken(items[..last], is_taken[..last]) + if is_taken[last] { [] } else { [items[last]] }
}

pub fn Tree.new(take items: List<Item>) -> Tree {
  claim is_permutation(result.left(), old items)

  count = items.size
  var nodes = List<Node>()
  if count > 0 { _ = add_node(edit nodes, edit items, 0) }
  is_taken = List.filled(count, false)
  proof all_or_none_left(items, is_taken)
  Tree { items, is_taken, nodes }
}

// Adds the nodes for `items`, which begin at slot `start`, and returns the top one.
//
// Each level halves the box's longest side, or else the items, so the recursion stays shallow.
fn add_node(edit nodes: List<Node>, edit items: [Item], start: Size) -> Size {
  claim is_permutation(items, old items)
  claim result == old nodes.size and result < nodes.size
  claim every node in 0..result { nodes[node] == (old nodes)[node] }
  claim nodes[result].start == start
    and nodes[result].end == start + items.size
    and nodes[result].untaken == items.size
  claim every node in result..nodes.size { is_divided(nodes, node) }

  (low, high) = bounds(items)
  node = nodes.size
  nodes.push(Node { low, high, start, end: start + items.size, untaken: items.size, halves: none })
  if items.size > leaf_size {
    middle = divide(edit items, low, high)
    lower = add_node(edit nodes, edit items[..middle], start)
    upper = add_node(edit nodes, edit items[middle..], start + middle)
    nodes[node].halves = (lower, upper)
  }

  node
}

fn bounds(items: [Item]) -> (Place, Place) {
  var low = items[0].place, high = items[0].place
  for item in items {
    for axis in 0..3 {
      low[axis] = min(low[axis], item.place[axis])
      high[axis] = max(high[axis], item.place[axis])
    }
  }

  (low, high)
}

// Moves the items in the lower half of their box to the front, and returns how many they are.
fn divide(edit items: [Item], low: Place, high: Place) -> Size {
  claim is_permutation(items, old items)

  if low == high { return items.size / 2 }
  var longest = 0, lower: Size = 0
  for axis in 1..3 {
    if high[axis] - low[axis] > high[longest] - low[longest] { longest = axis }
  }

  middle = low[longest] + (high[longest] - low[longest]) / 2
  for at in 0..items.size {
    if items[at].place[longest] <= middle {
      items.swap(at, lower)
      lower += 1
    }
  }

  lower
}

// Returns the first item that's left in the tree's order, which is near a corner of what's left.
pub fn Tree.first(self) -> Item? {
  claim if result is none { @left().is_empty() }

  proof all_or_none_left(@items, @is_taken)
  if @nodes.is_empty() or @nodes[0].untaken == 0 { return none }
  var node: Size = 0
  while @nodes[node].halves is some((lower, upper)) {
    node = if @nodes[lower].untaken > 0 { lower } else { upper }
  }

  var slot = @nodes[node].start
  while @is_taken[slot] { slot += 1 }
  @items[slot]
}

// Distance is measured along the axis where it's greatest. What's within a distance is then a
// square of wall, and squares leave fewer scraps between them than discs do.
pub fn distance(a: Place, b: Place) -> Int { distance_to_box(a, b, b) }

fn distance_to_box(place: Place, low: Place, high: Place) -> Int {
  var farthest = 0
  for axis in 0..3 {
    farthest = max(farthest, max(low[axis] - place[axis], place[axis] - high[axis]))
  }

  farthest
}

// Either a node, or the item in a slot.
data Candidate { distance: Int, slot: Size, node: Size? }

// Ties go by the tree's order, so that items which are taken together are next to each other.
fn is_nearer(a: Candidate, b: Candidate) -> Bool {
  a.distance < b.distance or (a.distance == b.distance and a.slot < b.slot)
}

// Offers each item's id and distance to `accept`, nearest first, and stops at the first refusal.
// The items that it accepted are taken out.
pub fn Tree.take_nearest(edit self, from: Place, accept: fn(Size, Int) -> Bool) {
  if @nodes.is_empty() { return }
  var queue = Heap.of<Candidate>([Candidate { distance: 0, slot: 0, node: 0 }], is_nearer)
  while queue.pop(is_nearer) is some(next) {
    invariant every candidate in queue.items() { @is_valid(candidate) }
    invariant every slot: Size { holders(queue.items(), @nodes, slot) <= 1 }

    if next.node is some(node) {
      @open(node, from, edit queue)
    } else if accept(@items[next.slot].id, next.distance) {
      prove holders(queue.items(), @nodes, next.slot) == 0
      prove every other in queue.items() { not holds(@nodes, other, next.slot) }
      @remove(next.slot)
    } else {
      return
    }
  }
}

fn Tree.open(self, at: Size, from: Place, edit queue: Heap<Candidate>) {
  proved require at < @nodes.size and @nodes[at].end <= @items.size
  proved require every candidate in queue.items() { @is_valid(candidate) }
  claim every candidate in queue.items() { @is_valid(candidate) }
  claim every slot: Size {
    holders(queue.items(), @nodes, slot)
      <= holders((old queue).items(), @nodes, slot) + Int(@nodes[at].start <= slot < @nodes[at].end)
  }

  node = @nodes[at]
  if node.halves is some((lower, upper)) {
    for half in [lower, upper] {
      inner = @nodes[half]
      if inner.untaken == 0 { continue }
      away = distance_to_box(from, inner.low, inner.high)
      queue.push(Candidate { distance: away, slot: inner.start, node: half }, is_nearer)
    }
  } else {
    for slot in node.start..node.end {
      invariant every other: Size {
        holders(queue.items(), @nodes, other)
          <= holders((old queue).items(), @nodes, other) + Int(node.start <= other < slot)
      }

      if @is_taken[slot] { continue }
      away = distance(from, @items[slot].place)
      queue.push(Candidate { distance: away, slot, node: none }, is_nearer)
    }
  }
}

fn Tree.remove(edit self, slot: Size) {
  proved require slot < @items.size and not @is_taken[slot]
  claim @items == old @items and @is_taken == (old @is_taken).with_item_at(slot, true)
  claim is_permutation(@left() + [@items[slot]], (old self).left())
  claim has_same_shape(@nodes, old @nodes)

  proof one_fewer_left(@items, @is_taken, slot)
  @is_taken[slot] = true
  var node: Size = 0
  loop {
    invariant has_same_shape(@nodes, old @nodes)
    invariant @nodes[0].untaken == (old @nodes)[0].untaken - Int(node > 0)

    @nodes[node].untaken -= 1
    (lower, upper) = @nodes[node].halves else return
    node = if slot < @nodes[lower].end { lower } else { upper }
  }
}
