// Splits an outline into triangles by cutting off its ears. `cut_sound` serves a sound face, and
// all the rest of this module serves the others.
import ./geometry { Flat, all_turn_left, is_spike, turn }
import ./ring { Ring, Rounds, add_up_to_outline }

// A sound face is to the left of every edge, even where one doubles back. So any ear that turns
// left and is empty is part of the face.
pub fn cut_sound(points: [Flat]) -> List<[Size; 3]> {
  proved require points.size >= 3
  claim all_turn_left(result, points)

  var outline = Ring(points), rounds = Rounds(outline)
  while rounds.next(outline) is some(corner) {
    invariant all_turn_left(outline.triangles, points)

    ear = outline.ear_at(corner)
    if turn(ear[0], ear[1], ear[2]) > 0
        and not outline.any_near(ear, other => outline.intrudes(other, ear)) {
      rounds.put_off_neighbors(outline, corner)
      outline.cut(corner)
    }
  }

  if not outline.is_done() { panic("a sound outline has an ear") }
  outline.finish()
}

// This outline may have spikes, bridges through empty space, and places where it crosses itself.
pub fn cut_unsound(points: [Flat]) -> List<[Size; 3]> {
  proved require points.size >= 3
  claim add_up_to_outline(result, points.size)

  var outline = Ring(points)
  cut_spikes(edit outline, outline.corners_left())
  while not outline.is_done() {
    cut_before = outline.triangles.size
    cut_inner_ears(edit outline)
    if outline.triangles.size == cut_before { cut_fan(edit outline) }
  }

  outline.finish()
}

fn cut_inner_ears(edit outline: Ring) {
  var rounds = Rounds(outline)
  while rounds.next(outline) is some(corner) {
    if not is_inner_ear(outline, corner) { continue }
    neighbors: List<Size> = [outline.before[corner], outline.after[corner]]
    rounds.put_off_neighbors(outline, corner)
    outline.cut(corner)
    cut_spikes(edit outline, neighbors)
  }
}

// A spike has no inside, so the corners along it could pass for ears. It has to go at once.
fn cut_spikes(edit outline: Ring, take suspects: List<Size>) {
  while not outline.is_done() and suspects.pop() is some(corner) {
    [a, b, c] = outline.ear_at(corner)
    if not outline.is_cut[corner] and is_spike(a, b, c) {
      suspects.extend([outline.before[corner], outline.after[corner]])
      outline.cut(corner)
    }
  }
}

// An outline that crosses itself can run out of ears. The rest of it becomes a fan.
fn cut_fan(edit outline: Ring) {
  corners = outline.corners_left()
  for at, corner in corners {
    invariant every later in corners[at..] { not outline.is_cut[later] }

    if not outline.is_done() { outline.cut(corner) }
  }
}

// True if the ear turns left, is empty, and is inside the outline.
fn is_inner_ear(outline: Ring, corner: Size) -> Bool {
  ear = outline.ear_at(corner)
  if turn(ear[0], ear[1], ear[2]) <= 0 { return false }

  var is_retraced = false
  is_blocked = outline.any_near(ear, other => {
    if retraces(outline, other, ear) { is_retraced = true }
    outline.intrudes(other, ear)
  })

  not is_blocked and (not is_retraced or winding_beside(outline, corner) > 0)
}

// True if the outline at `corner` runs back along both sides of the ear. That's the bend of a
// bridge, and nothing nearby tells whether it runs through the face or through empty space.
fn retraces(outline: Ring, corner: Size, ear: [Flat; 3]) -> Bool {
  [a, b, c] = ear
  outline.points[corner] == b
    and is_spike(outline.points[outline.before[corner]], b, c)
    and is_spike(a, b, outline.points[outline.after[corner]])
}

// Counts how often what's left winds around a point just left of the edge that leaves `corner`.
fn winding_beside(outline: Ring, corner: Size) -> Int {
  (start, end) = (outline.points[corner], outline.points[outline.after[corner]])
  outline.corners_left().sum(other => {
    (from, to) = (outline.points[other], outline.points[outline.after[other]])
    crossing = Int(turn(start, end, to) > 0) - Int(turn(start, end, from) > 0)
    if turn(from, to, start).sign() == crossing { crossing } else { 0 }
  })
}
