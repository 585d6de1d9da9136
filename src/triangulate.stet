// Splits a face into triangles, in one way if it's sound and in another if it isn't.
import ./delaunay
import ./ears
import ./geometry { Flat, all_turn_left, holds_diagonal, roundness, turn }
import ./grid { Point }
import ./ring { add_up_to_outline }
import ./sweep { is_sound_counterclockwise }
import ./viewpoint

// The triangles name the polygon's corners by index, and keep its direction of travel.
//
// Their edges always add up to the polygon's outline. So unless one of them faces backward, which
// is what `is_folded` says, they cover the polygon exactly. That goes for the rounded polygon too.
pub data Split { triangles: List<[Size; 3]>, is_folded: Bool }

spec fn has_backward(triangles: [[Size; 3]], points: [Flat]) -> Bool {
  any triangle in triangles {
    points.get(triangle[0]) is some(p)
      and points.get(triangle[1]) is some(q)
      and points.get(triangle[2]) is some(r)
      and (q.x - p.x) * (r.y - p.y) < (q.y - p.y) * (r.x - p.x)
  }
}

// Splits a face, given its corners as they were scanned and as they're rounded. A sound face is
// split by its rounded outline, since that's where its triangles have to fit.
pub fn split(scanned: [Point], rounded: [Point]) -> Split {
  require scanned.size >= 3 and rounded.size == scanned.size
  claim if scanned.size == 3 { result.triangles == [[0, 1, 2]] }
  claim if sound_outline(scanned, rounded) is some(points) {
    all_turn_left(result.triangles, points) and not result.is_folded
  } else {
    view = viewpoint.best_view(scanned)
    add_up_to_outline(result.triangles, scanned.size)
      and result.is_folded
        == (has_backward(result.triangles, view.flatten(scanned))
          or has_backward(result.triangles, view.on_grid(scanned, rounded).flatten(rounded)))
  }

  points = sound_outline(scanned, rounded) else return split_as_scanned(scanned, rounded)
  triangles = if points.size <= 4 {
    split_small(points)
  } else {
    delaunay.improve(points, ears.cut_sound(points))
  }

  Split { triangles, is_folded: false }
}

// Returns a face's rounded outline, or none if the face isn't sound, as NOTES.md defines that.
fn sound_outline(scanned: [Point], rounded: [Point]) -> List<Flat>? {
  claim if result is some(points) {
    points.size == rounded.size and (points.size > 4 or has_left_turning_split(points))
  }

  claim if result is some(points) {
    any view in viewpoint.candidate_views(scanned) { points == view.flatten(rounded) }
  }

  for view in viewpoint.candidate_views(scanned) {
    points = view.flatten(rounded)
    if is_sound_counterclockwise(points, scanned)
        and is_sound_counterclockwise(view.flatten(scanned), scanned) {
      return points
    }
  }

  none
}

// Triangles with no area are returned too. Rounding may give one some area, and then it fills what
// would be a crack beside the next face.
fn split_as_scanned(scanned: [Point], rounded: [Point]) -> Split {
  proved require scanned.size >= 3 and rounded.size == scanned.size

  view = viewpoint.best_view(scanned)
  points = view.flatten(scanned)
  triangles = if points.size <= 4 { split_small(points) } else { ears.cut_unsound(points) }
  is_folded = any_backward(triangles, points)
    or any_backward(triangles, view.on_grid(scanned, rounded).flatten(rounded))
  Split { triangles, is_folded }
}

fn any_backward(triangles: [[Size; 3]], points: [Flat]) -> Bool {
  triangles.any(([a, b, c]) => turn(points[a], points[b], points[c]) < 0)
}

// Splits a triangle or a quad. Unless just one diagonal is inside, it chooses the one whose worse
// triangle is rounder, since slivers are the first to collapse.
fn split_small(points: [Flat]) -> List<[Size; 3]> {
  proved require 3 <= points.size <= 4
  claim add_up_to_outline(result, points.size)
  claim if has_left_turning_split(points) { all_turn_left(result, points) }

  [a, b, c, d] = points else return [[0, 1, 2]]
  is_from_a = if holds_diagonal(a, b, c, d) != holds_diagonal(b, c, d, a) {
    holds_diagonal(a, b, c, d)
  } else {
    min(roundness(a, b, c), roundness(a, c, d)) >= min(roundness(a, b, d), roundness(b, c, d))
  }

  if is_from_a { [[0, 1, 2], [0, 2, 3]] } else { [[0, 1, 3], [1, 2, 3]] }
}

// True of a triangle that turns left, and of a quad that has a diagonal between two such triangles.
spec fn has_left_turning_split(points: [Flat]) -> Bool {
  if points.size == 3 {
    all_turn_left([[0, 1, 2]], points)
  } else {
    all_turn_left([[0, 1, 2], [0, 2, 3]], points) or all_turn_left([[0, 1, 3], [1, 2, 3]], points)
  }
}
