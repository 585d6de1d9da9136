// A k-d tree that gives out its items, nearest first, and each just once. It remembers the round
// in which each was taken, so it can also say what's near those that were taken lately.
part proofs/nearest

import ./extent { Extent, Place, cube_distance }

pub data Item { id: Size, place: Place }

const leaf_size = 16

// A node has the items from `start` up to `end`.
data Node {
  places: Extent,  // This is around their places, which decide the order that they're offered in.
  extent: Extent,  // This is around the whole of each, which decides what it has a gap to.
  start: Size,
  end: Size,
  untaken: Size,
  last_round: Size = 0,
  halves: (Size, Size)? = none,
}

// Each call of `take_nearest` is a round, and they count from 1.
pub type Tree {
  items: List<Item>,
  taken_in: List<Size>,  // This has each item's round, or 0 if it's left.
  nodes: List<Node>,
  pub readonly round: Size = 0,  // This is the one that's under way, or else the last.
}
  claim @taken_in.size == @items.size
  claim if @nodes.is_empty() {
    @items.is_empty()
  } else {
    @nodes[0].start == 0
      and @nodes[0].end == @items.size
      and @nodes[0].untaken == @taken_in.count(round => round == 0)
  }
  claim every node in 0..@nodes.size { is_divided(@nodes, node) }

// Returns the items that haven't been taken.
pub spec fn Tree.left(self) -> [Item] { not_taken(@items, @taken_in) }

spec fn not_taken(items: [Item], taken_in: [Size]) -> [Item] {
  require items.size == taken_in.size

  if items.is_empty() { return [] }
  last = items.size - 1
  not_taken(items[..last], taken_in[..last]) + if taken_in[last] > 0 { [] } else { [items[last]] }
}

pub fn Tree.new(take items: List<Item>, extent_of: fn(Size) -> Extent) -> Tree {
  claim is_permutation(result.left(), old items)

  count = items.size
  var nodes = List<Node>()
  if count > 0 { _ = add_node(edit nodes, edit items, 0, extent_of) }
  taken_in = List.filled(count, Size(0))
  proof all_or_none_left(items, taken_in)
  Tree { items, taken_in, nodes }
}

// Adds the nodes for `items`, which begin at slot `start`, and returns the top one.
//
// Each level halves the box's longest side, or else the items, so the recursion stays shallow.
fn add_node(
  edit nodes: List<Node>,
  edit items: [Item],
  start: Size,
  extent_of: fn(Size) -> Extent,
) -> Size {
  claim is_permutation(items, old items)
  claim result == old nodes.size and result < nodes.size
  claim every node in 0..result { nodes[node] == (old nodes)[node] }
  claim nodes[result].start == start
    and nodes[result].end == start + items.size
    and nodes[result].untaken == items.size
  claim every node in result..nodes.size { is_divided(nodes, node) }

  places = around_places(items)
  node = nodes.size
  nodes.push(Node { places, extent: places, start, end: start + items.size, untaken: items.size })
  if items.size > leaf_size {
    middle = divide(edit items, places)
    lower = add_node(edit nodes, edit items[..middle], start, extent_of)
    upper = add_node(edit nodes, edit items[middle..], start + middle, extent_of)
    nodes[node].halves = (lower, upper)
    nodes[node].extent = nodes[lower].extent.union(nodes[upper].extent)
  } else {
    var extent = places
    for item in items { extent = extent.union(extent_of(item.id)) }
    nodes[node].extent = extent
  }

  node
}

fn around_places(items: [Item]) -> Extent {
  var places = Extent.at(items[0].place)
  for item in items { places = places.union(Extent.at(item.place)) }
  places
}

// Moves the items in the lower half of their box to the front, and returns how many they are.
fn divide(edit items: [Item], places: Extent) -> Size {
  claim is_permutation(items, old items)

  Extent { low, high } = places
  if low == high { return items.size / 2 }
  var longest = 0, lower: Size = 0
  for axis in 1..3 {
    if high[axis] - low[axis] > high[longest] - low[longest] { longest = axis }
  }

  middle = low[longest] + (high[longest] - low[longest]) / 2
  for at in 0..items.size {
    if items[at].place[longest] <= middle {
      items.swap(at, lower)
      lower += 1
    }
  }

  lower
}

// Returns the first item that's left in the tree's order, which is near a corner of what's left.
pub fn Tree.first(self) -> Item? {
  claim if result is none { @left().is_empty() }

  proof all_or_none_left(@items, @taken_in)
  if @nodes.is_empty() or @nodes[0].untaken == 0 { return none }
  var node: Size = 0
  while @nodes[node].halves is some((lower, upper)) {
    node = if @nodes[lower].untaken > 0 { lower } else { upper }
  }

  var slot = @nodes[node].start
  while @taken_in[slot] > 0 { slot += 1 }
  @items[slot]
}

// Either a node, or the item in a slot.
data Candidate { distance: Int, slot: Size, node: Size? }

// Ties go by the tree's order, so that items which are taken together are next to each other.
fn is_nearer(a: Candidate, b: Candidate) -> Bool {
  a.distance < b.distance or (a.distance == b.distance and a.slot < b.slot)
}

pub type Offer = item(id: Size) | region(Extent)
pub type Answer = accept | pass | stop
pub type Outcome = took_some | took_none | stopped

// Offers the items to `decide`, nearest first, and takes out those that it accepts. Each region is
// offered before the items in it, so that they can all be passed over at once.
//
// Nearest is by cube distance. What's taken is then a square of wall, and squares leave fewer
// scraps between them than discs do.
pub fn Tree.take_nearest(edit self, from: Place, decide: fn(Tree, Offer) -> Answer) -> Outcome {
  @round += 1
  if @nodes.is_empty() { return :took_none }
  var queue = Heap.of<Candidate>([Candidate { distance: 0, slot: 0, node: 0 }], is_nearer)
  while queue.pop(is_nearer) is some(next) {
    invariant every candidate in queue.items() { @is_valid(candidate) }
    invariant every slot: Size { holders(queue.items(), @nodes, slot) <= 1 }

    offer: Offer = if next.node is some(node) {
      :region(@nodes[node].extent)
    } else {
      :item(@items[next.slot].id)
    }

    match decide(self, offer) {
      :accept => {}
      :pass => continue
      :stop => return :stopped
    }

    if next.node is some(node) {
      @open(node, from, edit queue)
    } else {
      prove holders(queue.items(), @nodes, next.slot) == 0
      prove every other in queue.items() { not holds(@nodes, other, next.slot) }
      @remove(next.slot)
    }
  }

  if @nodes[0].last_round == @round { :took_some } else { :took_none }
}

fn Tree.open(self, at: Size, from: Place, edit queue: Heap<Candidate>) {
  proved require at < @nodes.size and @nodes[at].end <= @items.size
  proved require every candidate in queue.items() { @is_valid(candidate) }
  claim every candidate in queue.items() { @is_valid(candidate) }
  claim every slot: Size {
    holders(queue.items(), @nodes, slot)
      <= holders((old queue).items(), @nodes, slot) + Int(@nodes[at].start <= slot < @nodes[at].end)
  }

  node = @nodes[at]
  if node.halves is some((lower, upper)) {
    for half in [lower, upper] {
      inner = @nodes[half]
      if inner.untaken == 0 { continue }
      away = inner.places.cube_distance(from)
      queue.push(Candidate { distance: away, slot: inner.start, node: half }, is_nearer)
    }
  } else {
    for slot in node.start..node.end {
      invariant every other: Size {
        holders(queue.items(), @nodes, other)
          <= holders((old queue).items(), @nodes, other) + Int(node.start <= other < slot)
      }

      if @taken_in[slot] > 0 { continue }
      away = cube_distance(from, @items[slot].place)
      queue.push(Candidate { distance: away, slot, node: none }, is_nearer)
    }
  }
}

fn Tree.remove(edit self, slot: Size) {
  proved require slot < @items.size and @taken_in[slot] == 0 and @round > 0
  claim @items == old @items and @round == old @round
  claim @taken_in == (old @taken_in).with_item_at(slot, @taken_in[slot])
  claim is_permutation(@left() + [@items[slot]], (old self).left())
  claim has_same_shape(@nodes, old @nodes)

  proof one_fewer_left(@items, @taken_in, slot, @round)
  @taken_in[slot] = @round
  var node: Size = 0
  loop {
    @nodes[node].untaken -= 1
    @nodes[node].last_round = @round
    (lower, upper) = @nodes[node].halves else return
    node = if slot < @nodes[lower].end { lower } else { upper }
  }
}

// Tries `accept` on each item that was taken in round `since` or later and whose gap to the region
// is in range, and on some that are a little further. Stops at the first that's accepted.
pub fn Tree.any_taken_in_range(
  self,
  region: Extent,
  range: F64,
  since: Size,
  accept: fn(Size) -> Bool,
) -> Bool {
  require since > 0

  not @nodes.is_empty() and @any_taken_under(0, region, range, since, accept)
}

fn Tree.any_taken_under(
  self,
  at: Size,
  region: Extent,
  range: F64,
  since: Size,
  accept: fn(Size) -> Bool,
) -> Bool {
  node = @nodes[at]
  if node.last_round < since or not node.extent.has_gap_within(region, range) { return false }
  if node.halves is some((lower, upper)) {
    is_lower_nearer =
      @nodes[lower].extent.squared_gap(region) <= @nodes[upper].extent.squared_gap(region)
    halves = if is_lower_nearer { [lower, upper] } else { [upper, lower] }
    return halves.any(half => @any_taken_under(half, region, range, since, accept))
  }

  for slot in node.start..node.end {
    if @taken_in[slot] >= since and accept(@items[slot].id) { return true }
  }

  false
}

// Counts the items that are left, and whose places are in the cube.
pub fn Tree.count_left_in_cube(self, center: Place, width: F64) -> Size {
  half = width / 2
  var count: Size = 0, waiting: List<Size> = if @nodes.is_empty() { [] } else { [0] }
  while waiting.pop() is some(at) {
    node = @nodes[at]
    if node.untaken == 0 or F64(node.places.cube_distance(center)) > half { continue }
    farthest = max(cube_distance(center, node.places.low), cube_distance(center, node.places.high))
    if F64(farthest) <= half {
      count += node.untaken
    } else if node.halves is some((lower, upper)) {
      waiting.extend([lower, upper])
    } else {
      for slot in node.start..node.end {
        if @taken_in[slot] > 0 { continue }
        count += Int(F64(cube_distance(center, @items[slot].place)) <= half)
      }
    }
  }

  count
}
