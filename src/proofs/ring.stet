// Terms and lemmas for the proof that the ears add up to the outline.
part of ring

// Is 1 if the edge from `a` to `b` goes from `from` to `to`, and -1 if it goes the other way.
spec fn along(a: Int, b: Int, from: Int, to: Int) -> Int {
  Int(a == from and b == to) - Int(a == to and b == from)
}

spec fn drawn(triangles: [[Size; 3]], from: Int, to: Int) -> Int {
  triangles.sum(
    ([a, b, c]) => along(a, b, from, to) + along(b, c, from, to) + along(c, a, from, to)
  )
}

spec fn next_corner(corner: Int, count: Int) -> Int {
  if corner == count - 1 { 0 } else { corner + 1 }
}

// True if there are two triangles fewer than corners, and their edges add up to the outline, where
// two that go opposite ways cancel.
pub spec fn add_up_to_outline(triangles: [[Size; 3]], count: Int) -> Bool {
  triangles.size == count - 2
    and triangles.all(([a, b, c]) => max(a, max(b, c)) < count)
    and every from in 0..count {
      every to in 0..count {
        drawn(triangles, from, to)
          == Int(to == next_corner(from, count)) - Int(from == next_corner(to, count))
      }
    }
}

// True if the corner's two neighbors are uncut, and lead back to it.
spec fn is_linked(corner: Int, before: [Size], after: [Size], is_cut: [Bool]) -> Bool {
  before.get(corner) is some(previous)
    and after.get(corner) is some(next)
    and is_cut.get(previous) == false
    and is_cut.get(next) == false
    and after.get(previous) == corner
    and before.get(next) == corner
}

// When two corners are left, each edge between them has one that goes back.
proof fn last_two_cancel(before: [Size], after: [Size], is_cut: [Bool]) {
  require before.size == is_cut.size, after.size == is_cut.size
  require is_cut.count(is_gone => is_gone) == is_cut.size - 2
  require every corner in 0..is_cut.size {
    is_cut[corner] or is_linked(corner, before, after, is_cut)
  }

  claim every corner in 0..is_cut.size { is_cut[corner] or after[after[corner]] == corner }

  prove every corner in 0..is_cut.size { is_cut[corner] or after[after[corner]] == corner } by {
    if not is_cut[corner] {
      no_three_left(is_cut, corner, after[corner], after[after[corner]])
    }
  }
}

proof fn no_three_left(is_cut: [Bool], a: Int, b: Int, c: Int) {
  require is_cut.count(is_gone => is_gone) == is_cut.size - 2
  require is_cut.get(a) == false, is_cut.get(b) == false, is_cut.get(c) == false
  claim a == b or b == c or c == a
}
