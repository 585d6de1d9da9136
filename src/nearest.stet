// A k-d tree that gives out its items, nearest first, and each just once. It remembers when each
// was taken, so it can also say what's near those that were taken lately.
part proofs/nearest

import ./extent { Extent, Place, cube_distance }

pub data Item { id: Size, place: Place }

const leaf_size = 16

// A node has the items from `start` up to `end`.
data Node {
  places: Extent,  // This is around their places, which decide the order that they're offered in.
  extent: Extent,  // This is around the whole of each, which decides what it has a gap to.
  start: Size,
  end: Size,
  untaken: Size,
  last_turn: Size = 0,
  halves: (Size, Size)? = none,
}

// The first item is taken on turn 1, the next on turn 2, and so on. One that's left has turn 0.
pub type Tree { items: List<Item>, turns: List<Size>, nodes: List<Node> }
  claim @turns.size == @items.size
  claim if @nodes.is_empty() {
    @items.is_empty()
  } else {
    @nodes[0].start == 0
      and @nodes[0].end == @items.size
      and @nodes[0].untaken == @turns.count(turn => turn == 0)
  }
  claim every node in 0..@nodes.size { is_divided(@nodes, node) }

// Returns the items that haven't been taken.
pub spec fn Tree.left(self) -> [Item] { not_taken(@items, @turns) }

spec fn not_taken(items: [Item], turns: [Size]) -> [Item] {
  require items.size == turns.size

  if items.is_empty() { return [] }
  last = items.size - 1
  not_taken(items[..last], turns[..last]) + if turns[last] > 0 { [] } else { [items[last]] }
}

pub fn Tree.new(take items: List<Item>, extent_of: fn(Size) -> Extent) -> Tree {
  claim is_permutation(result.left(), old items)

  count = items.size
  var nodes = List<Node>()
  if count > 0 { _ = add_node(edit nodes, edit items, 0, extent_of) }
  turns = List.filled(count, Size(0))
  proof all_or_none_left(items, turns)
  Tree { items, turns, nodes }
}

// Adds the nodes for `items`, which begin at slot `start`, and returns the top one.
//
// Each level halves the box's longest side, or else the items, so the recursion stays shallow.
fn add_node(
  edit nodes: List<Node>,
  edit items: [Item],
  start: Size,
  extent_of: fn(Size) -> Extent,
) -> Size {
  claim is_permutation(items, old items)
  claim result == old nodes.size and result < nodes.size
  claim every node in 0..result { nodes[node] == (old nodes)[node] }
  claim nodes[result].start == start
    and nodes[result].end == start + items.size
    and nodes[result].untaken == items.size
  claim every node in result..nodes.size { is_divided(nodes, node) }

  var places = Extent.at(items[0].place)
  for item in items { places = places.union(Extent.at(item.place)) }
  node = nodes.size
  nodes.push(Node { places, extent: places, start, end: start + items.size, untaken: items.size })
  if items.size > leaf_size {
    middle = divide(edit items, places)
    lower = add_node(edit nodes, edit items[..middle], start, extent_of)
    upper = add_node(edit nodes, edit items[middle..], start + middle, extent_of)
    nodes[node].halves = (lower, upper)
    nodes[node].extent = nodes[lower].extent.union(nodes[upper].extent)
  } else {
    for item in items {
      nodes[node].extent = nodes[node].extent.union(extent_of(item.id))
    }
  }

  node
}

// Moves the items in the lower half of their box to the front, and returns how many they are.
fn divide(edit items: [Item], places: Extent) -> Size {
  claim is_permutation(items, old items)

  Extent { low, high } = places
  if low == high { return items.size / 2 }
  var longest = 0, lower: Size = 0
  for axis in 1..3 {
    if high[axis] - low[axis] > high[longest] - low[longest] { longest = axis }
  }

  middle = low[longest] + (high[longest] - low[longest]) / 2
  for at in 0..items.size {
    if items[at].place[longest] <= middle {
      items.swap(at, lower)
      lower += 1
    }
  }

  lower
}

// Returns the first item that's left in the tree's order, which is near a corner of what's left.
pub fn Tree.first(self) -> Item? {
  claim if result is none { @left().is_empty() }

  proof all_or_none_left(@items, @turns)
  if @nodes.is_empty() or @nodes[0].untaken == 0 { return none }
  var node: Size = 0
  while @nodes[node].halves is some((lower, upper)) {
    node = if @nodes[lower].untaken > 0 { lower } else { upper }
  }

  var slot = @nodes[node].start
  while @turns[slot] > 0 { slot += 1 }
  @items[slot]
}

// Either a node, or the item in a slot.
data Candidate { distance: Int, slot: Size, node: Size? }

// Ties go by the tree's order, so that items which are taken together are next to each other.
fn is_nearer(a: Candidate, b: Candidate) -> Bool {
  a.distance < b.distance or (a.distance == b.distance and a.slot < b.slot)
}

pub type Offer = item(id: Size) | region(Extent)
pub type Answer = accept | pass | stop

// Offers the items to `decide`, nearest first, and takes out those that it accepts. Each region is
// offered before the items in it, so that they can all be passed over at once.
//
// Nearest is by cube distance. What's taken is then a square of wall, and squares leave fewer
// scraps between them than discs do.
pub fn Tree.take_nearest(edit self, from: Place, decide: fn(Tree, Offer) -> Answer) {
  if @nodes.is_empty() { return }
  var queue = Heap.of<Candidate>([Candidate { distance: 0, slot: 0, node: 0 }], is_nearer)
  while queue.pop(is_nearer) is some(next) {
    invariant every candidate in queue.items() { @is_valid(candidate) }
    invariant every slot: Size { holders(queue.items(), @nodes, slot) <= 1 }

    offer: Offer = if next.node is some(node) {
      :region(@nodes[node].extent)
    } else {
      :item(@items[next.slot].id)
    }

    match decide(self, offer) {
      :accept => {}
      :pass => continue
      :stop => return
    }

    if next.node is some(node) {
      @open(node, from, edit queue)
    } else {
      prove holders(queue.items(), @nodes, next.slot) == 0
      prove every other in queue.items() { not holds(@nodes, other, next.slot) }
      @remove(next.slot)
    }
  }
}

fn Tree.open(self, at: Size, from: Place, edit queue: Heap<Candidate>) {
  proved require at < @nodes.size and @nodes[at].end <= @items.size
  proved require every candidate in queue.items() { @is_valid(candidate) }
  claim every candidate in queue.items() { @is_valid(candidate) }
  claim every slot: Size {
    holders(queue.items(), @nodes, slot)
      <= holders((old queue).items(), @nodes, slot) + Int(@nodes[at].start <= slot < @nodes[at].end)
  }

  node = @nodes[at]
  if node.halves is some((lower, upper)) {
    for half in [lower, upper] {
      inner = @nodes[half]
      if inner.untaken == 0 { continue }
      away = inner.places.cube_distance(from)
      queue.push(Candidate { distance: away, slot: inner.start, node: half }, is_nearer)
    }
  } else {
    for slot in node.start..node.end {
      invariant every other: Size {
        holders(queue.items(), @nodes, other)
          <= holders((old queue).items(), @nodes, other) + Int(node.start <= other < slot)
      }

      if @turns[slot] > 0 { continue }
      away = cube_distance(from, @items[slot].place)
      queue.push(Candidate { distance: away, slot, node: none }, is_nearer)
    }
  }
}

fn Tree.remove(edit self, slot: Size) {
  proved require slot < @items.size and @turns[slot] == 0
  claim @items == old @items and @turns == (old @turns).with_item_at(slot, @turns[slot])
  claim is_permutation(@left() + [@items[slot]], (old self).left())
  claim has_same_shape(@nodes, old @nodes)

  turn = @next_turn()
  proof one_fewer_left(@items, @turns, slot, turn)
  @turns[slot] = turn
  var node: Size = 0
  loop {
    @nodes[node].untaken -= 1
    @nodes[node].last_turn = turn
    (lower, upper) = @nodes[node].halves else return
    node = if slot < @nodes[lower].end { lower } else { upper }
  }
}

pub fn Tree.next_turn(self) -> Size {
  if @nodes is [top, ..] { top.last_turn + 1 } else { 1 }
}

// Tries `accept` on each item that was taken on turn `since` or later and whose gap to the region
// is in range, and on some that are a little further. Stops at the first that's accepted.
pub fn Tree.any_taken_in_range(
  self,
  region: Extent,
  range: F64,
  since: Size,
  accept: fn(Size) -> Bool,
) -> Bool {
  require since > 0

  not @nodes.is_empty() and @any_taken_under(0, region, range, since, accept)
}

fn Tree.any_taken_under(
  self,
  at: Size,
  region: Extent,
  range: F64,
  since: Size,
  accept: fn(Size) -> Bool,
) -> Bool {
  node = @nodes[at]
  if node.last_turn < since or not node.extent.has_gap_within(region, range) { return false }
  if node.halves is some((lower, upper)) {
    is_lower_nearer =
      @nodes[lower].extent.squared_gap(region) <= @nodes[upper].extent.squared_gap(region)
    halves = if is_lower_nearer { [lower, upper] } else { [upper, lower] }
    return halves.any(half => @any_taken_under(half, region, range, since, accept))
  }

  for slot in node.start..node.end {
    if @turns[slot] >= since and accept(@items[slot].id) { return true }
  }

  false
}

// Counts the items that are left, and whose places are in the cube.
pub fn Tree.count_left_in_cube(self, center: Place, width: F64) -> Size {
  half = width / 2
  var count: Size = 0, waiting: List<Size> = if @nodes.is_empty() { [] } else { [0] }
  while waiting.pop() is some(at) {
    node = @nodes[at]
    if node.untaken == 0 or F64(node.places.cube_distance(center)) > half { continue }
    farthest = max(cube_distance(center, node.places.low), cube_distance(center, node.places.high))
    if F64(farthest) <= half {
      count += node.untaken
    } else if node.halves is some((lower, upper)) {
      waiting.extend([lower, upper])
    } else {
      for slot in node.start..node.end {
        count += Int(@turns[slot] == 0 and F64(cube_distance(center, @items[slot].place)) <= half)
      }
    }
  }

  count
}
