// Terms and lemmas for the proof that the ears add up to the outline.
part of triangulate

// True if the corner's two neighbors are uncut, and lead back to it.
spec fn is_linked(corner: Int, before: [Size], after: [Size], is_cut: [Bool]) -> Bool {
  before.get(corner) is some(previous)
    and after.get(corner) is some(next)
    and is_cut.get(previous) == false
    and is_cut.get(next) == false
    and after.get(previous) == corner
    and before.get(next) == corner
}

// When two corners are left, each edge between them has one that goes back.
proof fn last_two_cancel(before: [Size], after: [Size], is_cut: [Bool]) {
  require before.size == is_cut.size, after.size == is_cut.size
  require is_cut.count(is_gone => is_gone) == is_cut.size - 2
  require every corner in 0..is_cut.size {
    is_cut[corner] or is_linked(corner, before, after, is_cut)
  }

  claim every corner in 0..is_cut.size { is_cut[corner] or after[after[corner]] == corner }

  prove every corner in 0..is_cut.size { is_cut[corner] or after[after[corner]] == corner } by {
    if not is_cut[corner] {
      no_three_left(is_cut, corner, after[corner], after[after[corner]])
    }
  }
}

proof fn no_three_left(is_cut: [Bool], a: Int, b: Int, c: Int) {
  require is_cut.count(is_gone => is_gone) == is_cut.size - 2
  require is_cut.get(a) == false, is_cut.get(b) == false, is_cut.get(c) == false
  claim a == b or b == c or c == a
}

// True of a triangle that turns left, and of a quad that has a diagonal between two such triangles.
spec fn has_left_turning_split(points: [Flat]) -> Bool {
  if points.size == 3 {
    all_turn_left([[0, 1, 2]], points)
  } else {
    all_turn_left([[0, 1, 2], [0, 2, 3]], points) or all_turn_left([[0, 1, 3], [1, 2, 3]], points)
  }
}
