// The part of a polygon that's left as its ears are cut off. An *ear* is the triangle that a corner
// makes with its two neighbors. Which ones may be cut is for src/ears.stet to say.
part proofs/ring

import ./boxes { Boxes }
import ./geometry { Flat, squared_distance, turn }

// The corners are a doubly linked list.
pub type Ring {
  pub readonly points: [Flat],
  pub readonly before: List<Size>,
  pub readonly after: List<Size>,
  pub readonly is_cut: List<Bool>,
  pub readonly triangles: List<[Size; 3]> = [],
  boxes: Boxes,  // This has every corner, even once it's cut.
}
  claim @before.size == @points.size
    and @after.size == @points.size
    and @is_cut.size == @points.size
  claim @is_cut.count(is_cut => is_cut) == @triangles.size <= @points.size - 2
  claim @triangles.all(([a, b, c]) => max(a, max(b, c)) < @points.size)
  claim every corner in 0..@points.size {
    @is_cut[corner] or is_linked(corner, @before, @after, @is_cut)
  }

  // The triangles and what's left add up to the outline.
  claim every from in 0..@points.size {
    every to in 0..@points.size {
      drawn(@triangles, from, to)
          + Int(not @is_cut[from] and @after[from] == to)
          - Int(not @is_cut[to] and @after[to] == from)
        == Int(to == next_corner(from, @points.size)) - Int(from == next_corner(to, @points.size))
    }
  }

pub fn Ring.new(points: [Flat]) -> Ring {
  proved require points.size >= 3

  count = points.size
  Ring {
    points,
    before: List.filled_by(count, corner => (corner + count - 1) % count),
    after: List.filled_by(count, corner => (corner + 1) % count),
    is_cut: List.filled(count, false),
    boxes: Boxes(points),
  }
}

pub fn Ring.is_done(self) -> Bool { @triangles.size == @points.size - 2 }

pub fn Ring.corners_left(self) -> List<Size> {
  claim every corner in result { @is_cut.get(corner) == false }
  claim result.all_distinct(corner => corner)

  var corners = List<Size>()
  for corner, is_cut in @is_cut {
    if not is_cut { corners.push(corner) }
  }

  corners
}

pub fn Ring.ear_at(self, corner: Size) -> [Flat; 3] {
  [@points[@before[corner]], @points[corner], @points[@after[corner]]]
}

pub fn Ring.cut(edit self, corner: Size) {
  proved require @is_cut.get(corner) == false and not @is_done()
  claim @is_cut == (old @is_cut).with_item_at(corner, true)
  claim @triangles == old @triangles + [[(old @before)[corner], corner, (old @after)[corner]]]

  (before, after) = (@before[corner], @after[corner])
  @triangles.push([before, corner, after])
  @after[before] = after
  @before[after] = before
  @is_cut[corner] = true
}

pub fn Ring.finish(take self) -> List<[Size; 3]> {
  proved require @is_done()
  claim result == old @triangles and add_up_to_outline(result, old @points.size)

  proof last_two_cancel(@before, @after, @is_cut)
  take @triangles
}

// Tries `accept` on each corner that's left in the ear, and on some that are just outside it. Stops
// at the first that's accepted.
pub fn Ring.any_near(self, ear: [Flat; 3], accept: fn(Size) -> Bool) -> Bool {
  @boxes.any_near(ear, corner => not @is_cut[corner] and accept(corner))
}

// True if the outline at `corner` reaches into the ear, or touches the side that cuts it off.
// Touching the other two sides from outside is harmless, and the bridge to a hole does that.
pub fn Ring.intrudes(self, corner: Size, ear: [Flat; 3]) -> Bool {
  [a, b, c] = ear
  point = @points[corner]
  sides = [(a, b), (b, c), (c, a)]
  if sides.any(((from, to)) => turn(from, to, point) < 0) { return false }
  if turn(a, b, point) > 0 and turn(b, c, point) > 0 { return true }

  [@before[corner], @after[corner]].any(neighbor => {
    sides.all(((from, to)) => turn(from, to, point) > 0 or turn(from, to, @points[neighbor]) > 0)
  })
}

// The order in which to try a ring's corners. The first round has them all. Each later one has
// those whose neighbor was cut in the round before.
pub type Rounds { corners: List<Size>, tried: Size = 0, put_off: Set<Size> = Set() }

pub fn Rounds.new(ring: Ring) -> Rounds { Rounds { corners: ring.corners_left() } }

// Returns none once the ring is done, or a whole round has cut nothing.
pub fn Rounds.next(edit self, ring: Ring) -> Size? {
  claim if result is some(corner) { ring.is_cut.get(corner) == false and not ring.is_done() }

  while not ring.is_done() {
    if @tried == @corners.size { @begin_next(ring) }
    corner = try @corners.get(@tried)
    @tried += 1
    if not ring.is_cut[corner] and not @put_off.has(corner) { return corner }
  }

  none
}

// Call this before cutting a corner. Its neighbors wait for the next round, or each ear would lead
// to the one beside it and make a fan of slivers.
pub fn Rounds.put_off_neighbors(edit self, ring: Ring, corner: Size) {
  @put_off.add(ring.before[corner])
  @put_off.add(ring.after[corner])
}

// Making the shorter cuts first goes down a strip in a zigzag. A fan's long triangles would each be
// near most of the corners, and need a flip for every pair of them on its two sides.
fn Rounds.begin_next(edit self, ring: Ring) {
  @corners = replace(edit @put_off, Set()).keys()
  @corners.sort_by(corner => {
    [a, _, c] = ring.ear_at(corner)
    squared_distance(a, c)
  })

  @tried = 0
}
