// A tree of boxes around an outline's corners, which finds those in a triangle without trying all.
import ./geometry { Flat, turn }

const leaf_size = 16

// A node has the corners from `start` up to `end` in the tree's order.
data Node { low: Flat, high: Flat, start: Size, end: Size, halves: (Size, Size)? }

pub type Boxes { corners: List<Size>, nodes: List<Node> }

pub fn Boxes.new(points: [Flat]) -> Boxes {
  var boxes = Boxes { corners: List.filled_by(points.size, corner => corner), nodes: [] }
  _ = boxes.add_node(points, 0, points.size)
  boxes
}

fn Boxes.add_node(edit self, points: [Flat], start: Size, end: Size) -> Size {
  (low, high) = geometry.box_around(@corners[start..end].map(corner => points[corner]))
  node = @nodes.size
  @nodes.push(Node { low, high, start, end, halves: none })
  if end - start > leaf_size {
    is_wide = high.x - low.x >= high.y - low.y
    @corners[start..end].sort_by_int(corner => if is_wide {
      points[corner].x
    } else {
      points[corner].y
    })

    middle = (start + end) / 2
    halves = (@add_node(points, start, middle), @add_node(points, middle, end))
    @nodes[node].halves = halves
  }

  node
}

// Tries `accept` on each corner that's in or on the triangle, which turns left, and on some that
// are near it. Stops at the first that's accepted.
pub fn Boxes.any_near(self, triangle: [Flat; 3], accept: fn(Size) -> Bool) -> Bool {
  (low, high) = geometry.box_around(triangle)
  var waiting: List<Size> = [0]
  while waiting.pop() is some(at) {
    node = @nodes[at]
    if node.high.x < low.x or high.x < node.low.x or node.high.y < low.y or high.y < node.low.y {
      continue
    }

    [a, b, c] = triangle
    if node.is_right_of(a, b) or node.is_right_of(b, c) or node.is_right_of(c, a) { continue }
    if node.halves is some((lower, upper)) {
      waiting.extend([lower, upper])
    } else if @corners[node.start..node.end].any(corner => accept(corner)) {
      return true
    }
  }

  false
}

fn Node.is_right_of(self, from: Flat, to: Flat) -> Bool {
  leftmost = Flat {
    x: if from.y < to.y { @low.x } else { @high.x },
    y: if from.x < to.x { @high.y } else { @low.y },
  }

  turn(from, to, leftmost) < 0
}
