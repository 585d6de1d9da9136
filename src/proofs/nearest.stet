// Terms and lemmas for the proof that the tree gives out each item just once.
part of nearest

// True if the node is a leaf, or shares its items between two later nodes.
spec fn is_divided(nodes: [Node], node: Int) -> Bool {
  require 0 <= node < nodes.size

  nodes[node].start <= nodes[node].end
    and if nodes[node].halves is some((lower, upper)) {
      node < lower < nodes.size
        and node < upper < nodes.size
        and nodes[lower].start == nodes[node].start
        and nodes[lower].end == nodes[upper].start
        and nodes[upper].end == nodes[node].end
    }
}

spec fn has_same_shape(a: [Node], b: [Node]) -> Bool {
  a.size == b.size and every at in 0..a.size {
    a[at].start == b[at].start and a[at].end == b[at].end and a[at].halves == b[at].halves
  }
}

// True if the candidate is a node of this tree, or an item that hasn't been taken.
spec fn Tree.is_valid(self, candidate: Candidate) -> Bool {
  if candidate.node is some(node) {
    node < @nodes.size and @nodes[node].end <= @items.size
  } else {
    @taken_in.get(candidate.slot) == 0
  }
}

spec fn holds(nodes: [Node], candidate: Candidate, slot: Int) -> Bool {
  if candidate.node is some(node) {
    nodes.get(node) is some(found) and found.start <= slot < found.end
  } else {
    candidate.slot == slot
  }
}

// Counts the candidates that are or contain this slot. It's never above 1, so no item is offered
// twice.
spec fn holders(queue: [Candidate], nodes: [Node], slot: Int) -> Int {
  queue.count(candidate => holds(nodes, candidate, slot))
}

proof fn all_or_none_left(items: [Item], taken_in: [Size]) {
  require items.size == taken_in.size
  claim if taken_in.all(round => round == 0) { not_taken(items, taken_in) == items }
  claim if not taken_in.has(0) { not_taken(items, taken_in).is_empty() }

  if items.size > 0 {
    all_or_none_left(items[..items.size - 1], taken_in[..items.size - 1])
  }
}

proof fn one_fewer_left(items: [Item], taken_in: [Size], slot: Int, round: Size) {
  require items.size == taken_in.size, 0 <= slot < items.size, taken_in[slot] == 0, round > 0
  claim is_permutation(
    not_taken(items, taken_in.with_item_at(slot, round)) + [items[slot]],
    not_taken(items, taken_in),
  )

  last = items.size - 1
  if slot < last { one_fewer_left(items[..last], taken_in[..last], slot, round) }
}
