// Searches for a way to fill the rim of a star, without its hub, with triangles that the caller
// accepts.
import ./geometry { Flat, are_opposite, turn }
import ./grid { Point }

// Three corners of the rim, in ascending order.
pub type Ear = [Size; 3]

// The corners of a simple polygon, which runs counterclockwise on the photograph.
pub data Rim { points: List<Point>, spots: List<Flat> }

// The part of the rim from one corner up to a later one, closed by a straight line.
type Span = (Size, Size)

// A corner that could make a triangle with the two ends of a span. The widest angle is tried first,
// which gives a Delaunay triangulation if nothing is refused, and so avoids slivers.
data Apex { cosine: F64, corner: Size }

data Attempt { span: Span, apex: Apex? = none, is_accepted: Bool = false }

// The search tries every way to fill a rim of up to 12 corners. A larger one has too many, so it
// gets just this many more tries than it needs at best.
const spare_tries = 300

// Returns triangles that tile the rim, in an order in which each is an ear of what's left. Returns
// none if the search finds none.
pub fn Rim.fill(self, accepts: fn(Ear) -> Bool) -> List<Ear>? {
  whole: Span = (0, @spots.size - 1)
  var apexes = Map<Span, Size?>()  // A span that can't be filled has none.
  var attempts: List<Attempt> = [Attempt { span: whole }], tries = 0
  while attempts.pop() is some(attempt) {
    (from, to) = attempt.span
    if attempt.is_accepted and attempt.apex is some(apex) {
      sides: [Span; 2] = [(from, apex.corner), (apex.corner, to)]
      if not sides.any(side => is_dead_end(side, apexes)) {
        if sides.first_where(side => side.0 + 1 < side.1 and not apexes.has(side)) is some(span) {
          attempts.extend([attempt, Attempt { span }])
        } else {
          apexes[attempt.span] = apex.corner
        }

        continue
      }
    }

    tries += 1
    if tries > @spots.size + spare_tries { return none }
    apex = @next_apex(attempt.span, after: attempt.apex) else {
      apexes[attempt.span] = none
      continue
    }

    ear: Ear = [from, apex.corner, to]
    is_accepted = not is_dead_end((from, apex.corner), apexes)
      and not is_dead_end((apex.corner, to), apexes)
      and @holds(ear)
      and accepts(ear)
    attempts.push(Attempt { span: attempt.span, apex, is_accepted })
  }

  if is_dead_end(whole, apexes) { none } else { ears_of(whole, apexes) }
}

fn is_dead_end(span: Span, apexes: Map<Span, Size?>) -> Bool { apexes.get(span) is some(none) }

fn ears_of(whole: Span, apexes: Map<Span, Size?>) -> List<Ear> {
  var ears = List<Ear>(), spans: List<Span> = [whole]
  while spans.pop() is some((from, to)) {
    some(some(apex)) = apexes.get((from, to)) else continue  // It's one side of the rim.
    ears.push([from, apex, to])
    spans.extend([(from, apex), (apex, to)])
  }

  ears.reverse()
  ears
}

fn Apex.is_before(self, other: Apex) -> Bool {
  @cosine < other.cosine or (@cosine == other.cosine and @corner < other.corner)
}

fn Rim.next_apex(self, span: Span, after: Apex?) -> Apex? {
  (from, to) = span
  var best: Apex? = none
  for corner in from + 1..to {
    if turn(@spots[from], @spots[corner], @spots[to]) <= 0 { continue }
    apex = Apex {
      cosine: cosine(@points[from], @points[corner], @points[to]) else continue,
      corner,
    }

    if after is some(tried) and not tried.is_before(apex) { continue }
    if best is some(found) and found.is_before(apex) { continue }
    best = apex
  }

  best
}

// Returns the cosine of the angle at b, or none if b is at a or c.
fn cosine(a: Point, b: Point, c: Point) -> F64? {
  var dot = 0.0, to_a = 0.0, to_c = 0.0
  for axis in 0..3 {
    (u, v) = (F64(a[axis] - b[axis]), F64(c[axis] - b[axis]))
    dot += u * v
    to_a += u * u
    to_c += v * v
  }

  if to_a * to_c == 0.0 { none } else { dot / (to_a * to_c).sqrt() }
}

// True if the rest of the ear's span neither touches it nor cuts across it.
fn Rim.holds(self, ear: Ear) -> Bool {
  (a, b, c) = (@spots[ear[0]], @spots[ear[1]], @spots[ear[2]])
  for corner in ear[0]..ear[2] {
    (from, to) = (@spots[corner], @spots[corner + 1])
    if crosses(from, to, a, b) or crosses(from, to, b, c) { return false }
    if ear.has(corner) { continue }
    if turn(a, b, from) >= 0 and turn(b, c, from) >= 0 and turn(c, a, from) >= 0 { return false }
  }

  true
}

fn crosses(a: Flat, b: Flat, c: Flat, d: Flat) -> Bool {
  are_opposite(turn(c, d, a), turn(c, d, b)) and are_opposite(turn(a, b, c), turn(a, b, d))
}
