// Splits a polygon into triangles, by cutting off ears.
part proofs/triangulate

import ./boxes { Boxes }
import ./delaunay
import ./geometry {
  Flat, all_turn_left, holds_diagonal, is_spike, roundness, squared_distance, turn,
}
import ./grid { Point }
import ./sweep { is_sound_counterclockwise }
import ./viewpoint

// The triangles name the polygon's corners by index, and keep its direction of travel.
//
// Their edges always add up to the polygon's outline. So unless one of them faces backward, which
// is what `is_folded` says, they cover the polygon exactly. That goes for the rounded polygon too.
pub data Split { triangles: List<[Size; 3]>, is_folded: Bool }

// Is 1 if the edge from `a` to `b` goes from `from` to `to`, and -1 if it goes the other way.
spec fn along(a: Int, b: Int, from: Int, to: Int) -> Int {
  Int(a == from and b == to) - Int(a == to and b == from)
}

spec fn drawn(triangles: [[Size; 3]], from: Int, to: Int) -> Int {
  triangles.sum(
    ([a, b, c]) => along(a, b, from, to) + along(b, c, from, to) + along(c, a, from, to)
  )
}

spec fn next_corner(corner: Int, count: Int) -> Int {
  if corner == count - 1 { 0 } else { corner + 1 }
}

// True if there are two triangles fewer than corners, and their edges add up to the outline, where
// two that go opposite ways cancel.
spec fn add_up_to_outline(triangles: [[Size; 3]], count: Int) -> Bool {
  triangles.size == count - 2
    and triangles.all(([a, b, c]) => max(a, max(b, c)) < count)
    and every from in 0..count {
      every to in 0..count {
        drawn(triangles, from, to)
          == Int(to == next_corner(from, count)) - Int(from == next_corner(to, count))
      }
    }
}

spec fn has_backward(triangles: [[Size; 3]], points: [Flat]) -> Bool {
  any triangle in triangles {
    points.get(triangle[0]) is some(p)
      and points.get(triangle[1]) is some(q)
      and points.get(triangle[2]) is some(r)
      and (q.x - p.x) * (r.y - p.y) < (q.y - p.y) * (r.x - p.x)
  }
}

// Splits a face, given its corners as they were scanned and as they're rounded. A sound face is
// split by its rounded outline, since that's where its triangles have to fit.
pub fn split(scanned: [Point], rounded: [Point]) -> Split {
  require scanned.size >= 3 and rounded.size == scanned.size
  claim if scanned.size == 3 { result.triangles == [[0, 1, 2]] }
  claim if sound_outline(scanned, rounded) is some(points) {
    all_turn_left(result.triangles, points) and not result.is_folded
  } else {
    view = viewpoint.best_view(scanned)
    add_up_to_outline(result.triangles, scanned.size)
      and result.is_folded
        == (has_backward(result.triangles, view.flatten(scanned))
          or has_backward(result.triangles, view.on_grid(scanned, rounded).flatten(rounded)))
  }

  points = sound_outline(scanned, rounded) else return split_as_scanned(scanned, rounded)
  triangles = if points.size <= 4 {
    split_small(points)
  } else {
    delaunay.improve(points, cut_sound(points))
  }

  Split { triangles, is_folded: false }
}

// Returns a face's rounded outline, or none if the face isn't sound, as NOTES.md defines that.
fn sound_outline(scanned: [Point], rounded: [Point]) -> List<Flat>? {
  claim if result is some(points) {
    points.size == rounded.size and (points.size > 4 or has_left_turning_split(points))
  }

  claim if result is some(points) {
    any view in viewpoint.candidate_views(scanned) { points == view.flatten(rounded) }
  }

  for view in viewpoint.candidate_views(scanned) {
    points = view.flatten(rounded)
    if is_sound_counterclockwise(points, scanned)
        and is_sound_counterclockwise(view.flatten(scanned), scanned) {
      return points
    }
  }

  none
}

// Triangles with no area are returned too. Rounding may give one some area, and then it fills what
// would be a crack beside the next face.
fn split_as_scanned(scanned: [Point], rounded: [Point]) -> Split {
  proved require scanned.size >= 3 and rounded.size == scanned.size

  view = viewpoint.best_view(scanned)
  points = view.flatten(scanned)
  triangles = if points.size <= 4 { split_small(points) } else { cut_ears(points) }
  is_folded = any_backward(triangles, points)
    or any_backward(triangles, view.on_grid(scanned, rounded).flatten(rounded))
  Split { triangles, is_folded }
}

fn any_backward(triangles: [[Size; 3]], points: [Flat]) -> Bool {
  triangles.any(([a, b, c]) => turn(points[a], points[b], points[c]) < 0)
}

// Splits a triangle or a quad. Unless just one diagonal is inside, it chooses the one whose worse
// triangle is rounder, since slivers are the first to collapse.
fn split_small(points: [Flat]) -> List<[Size; 3]> {
  proved require 3 <= points.size <= 4
  claim add_up_to_outline(result, points.size)
  claim if has_left_turning_split(points) { all_turn_left(result, points) }

  [a, b, c, d] = points else return [[0, 1, 2]]
  is_from_a = if holds_diagonal(a, b, c, d) != holds_diagonal(b, c, d, a) {
    holds_diagonal(a, b, c, d)
  } else {
    min(roundness(a, b, c), roundness(a, c, d)) >= min(roundness(a, b, d), roundness(b, c, d))
  }

  if is_from_a { [[0, 1, 2], [0, 2, 3]] } else { [[0, 1, 3], [1, 2, 3]] }
}

// The part of a polygon that's left, as a doubly linked list of its corners.
type Ring {
  points: [Flat],
  is_sound: Bool,  // If so, the face is to the left of every edge, even where one doubles back.
  before: List<Size>,
  after: List<Size>,
  is_cut: List<Bool>,
  boxes: Boxes,  // This has every corner, even once it's cut.
  triangles: List<[Size; 3]> = [],
}
  claim @before.size == @points.size
    and @after.size == @points.size
    and @is_cut.size == @points.size
  claim @is_cut.count(is_cut => is_cut) == @triangles.size <= @points.size - 2
  claim @triangles.all(([a, b, c]) => max(a, max(b, c)) < @points.size)
  claim if @is_sound { all_turn_left(@triangles, @points) }
  claim every corner in 0..@points.size {
    @is_cut[corner] or is_linked(corner, @before, @after, @is_cut)
  }

  // The triangles and what's left add up to the outline.
  claim every from in 0..@points.size {
    every to in 0..@points.size {
      drawn(@triangles, from, to)
          + Int(not @is_cut[from] and @after[from] == to)
          - Int(not @is_cut[to] and @after[to] == from)
        == Int(to == next_corner(from, @points.size)) - Int(from == next_corner(to, @points.size))
    }
  }

fn Ring.new(points: [Flat], is_sound: Bool) -> Ring {
  proved require points.size >= 3

  count = points.size
  Ring {
    points,
    is_sound,
    before: List.filled_by(count, corner => (corner + count - 1) % count),
    after: List.filled_by(count, corner => (corner + 1) % count),
    is_cut: List.filled(count, false),
    boxes: Boxes(points),
  }
}

fn cut_ears(points: [Flat]) -> List<[Size; 3]> {
  proved require points.size >= 3
  claim add_up_to_outline(result, points.size)

  var ring = Ring(points, is_sound: false)
  ring.cut_spikes(ring.corners_left())
  while not ring.is_done() {
    cut_before = ring.triangles.size
    ring.cut_rounds()

    // An outline that crosses itself can run out of ears. The rest of it becomes a fan.
    if ring.triangles.size == cut_before {
      left = ring.corners_left()
      for at, corner in left {
        invariant every later in left[at..] { not ring.is_cut[later] }

        if not ring.is_done() { ring.cut(corner) }
      }
    }
  }

  proof last_two_cancel(ring.before, ring.after, ring.is_cut)
  take ring.triangles
}

fn cut_sound(points: [Flat]) -> List<[Size; 3]> {
  proved require points.size >= 3
  claim all_turn_left(result, points)

  var ring = Ring(points, is_sound: true)
  ring.cut_rounds()
  if not ring.is_done() { panic("a sound outline has an ear") }
  take ring.triangles
}

fn Ring.is_done(self) -> Bool { @triangles.size == @points.size - 2 }

fn Ring.corners_left(self) -> List<Size> {
  claim every corner in result { @is_cut.get(corner) == false }
  claim result.all_distinct(corner => corner)

  var corners = List<Size>()
  for corner, is_cut in @is_cut {
    if not is_cut { corners.push(corner) }
  }

  corners
}

// Making the shorter cuts first goes down a strip in a zigzag. A fan's long triangles would each be
// near most of the corners, and need a flip for every pair of them on its two sides.
fn Ring.cut_rounds(edit self) {
  var candidates = @corners_left()
  while not candidates.is_empty() {
    candidates = @cut_round(candidates)
    candidates.sort_by(
      corner => squared_distance(@points[@before[corner]], @points[@after[corner]])
    )
  }
}

// Cuts the ears among `candidates`, and returns the corners whose neighbors changed. Those wait for
// the next round, or each ear would lead to the one beside it and make a fan of slivers.
fn Ring.cut_round(edit self, candidates: [Size]) -> List<Size> {
  var changed = Set<Size>()
  for corner in candidates {
    if @is_done() { return [] }
    if @is_cut[corner] or changed.has(corner) or not @is_ear(corner) { continue }
    neighbors: List<Size> = [@before[corner], @after[corner]]
    @cut(corner)
    changed.extend(neighbors)
    if not @is_sound { @cut_spikes(neighbors) }
  }

  changed.keys()
}

// A spike has no inside, so the corners along it could pass for ears. It has to go at once.
fn Ring.cut_spikes(edit self, take suspects: List<Size>) {
  proved require not @is_sound

  while not @is_done() and suspects.pop() is some(corner) {
    (before, after) = (@before[corner], @after[corner])
    if not @is_cut[corner] and is_spike(@points[before], @points[corner], @points[after]) {
      @cut(corner)
      suspects.extend([before, after])
    }
  }
}

fn Ring.cut(edit self, corner: Size) {
  proved require @is_cut.get(corner) == false and not @is_done()
  proved require not @is_sound
    or geometry.turns_left(@before[corner], corner, @after[corner], @points)
  claim @is_cut == (old @is_cut).with_item_at(corner, true)

  (before, after) = (@before[corner], @after[corner])
  @triangles.push([before, corner, after])
  @after[before] = after
  @before[after] = before
  @is_cut[corner] = true
}

fn Ring.is_ear(self, corner: Size) -> Bool {
  (a, b, c) = (@points[@before[corner]], @points[corner], @points[@after[corner]])
  if turn(a, b, c) <= 0 { return false }

  var is_retraced = false
  is_blocked = @boxes.any_near([a, b, c], other => {
    if @is_cut[other] { return false }
    if @retraces(other, a, b, c) { is_retraced = true }
    @intrudes(other, a, b, c)
  })

  not is_blocked and (@is_sound or not is_retraced or @winding_beside(corner) > 0)
}

// True if the outline at `corner` runs back along both sides of the ear a, b, c. That's the bend of
// a bridge, and nothing nearby tells whether it runs through the face or through empty space.
fn Ring.retraces(self, corner: Size, a: Flat, b: Flat, c: Flat) -> Bool {
  @points[corner] == b
    and is_spike(@points[@before[corner]], b, c)
    and is_spike(a, b, @points[@after[corner]])
}

// Counts how often what's left winds around a point just left of the edge that leaves `corner`.
fn Ring.winding_beside(self, corner: Size) -> Int {
  (start, end) = (@points[corner], @points[@after[corner]])
  @corners_left().sum(other => {
    (from, to) = (@points[other], @points[@after[other]])
    crossing = Int(turn(start, end, to) > 0) - Int(turn(start, end, from) > 0)
    if turn(from, to, start).sign() == crossing { crossing } else { 0 }
  })
}

// True if the outline at `corner` reaches into the ear a, b, c, or touches the cut from c to a.
// Touching the other two sides from outside is harmless, and the bridge to a hole does that.
fn Ring.intrudes(self, corner: Size, a: Flat, b: Flat, c: Flat) -> Bool {
  point = @points[corner]
  sides = [(a, b), (b, c), (c, a)]
  if sides.any(((from, to)) => turn(from, to, point) < 0) { return false }
  if turn(a, b, point) > 0 and turn(b, c, point) > 0 { return true }

  [@before[corner], @after[corner]].any(neighbor => {
    sides.all(((from, to)) => turn(from, to, point) > 0 or turn(from, to, @points[neighbor]) > 0)
  })
}
