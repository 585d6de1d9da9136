// Makes each piece's coarse copy. A copy is a Piece too, whose triangles are each marked with a
// face that has the same notes as all that the triangle covers.
import parallel
import ./borders { has_corner, has_edge, have_same_border }
import ./geometry { Flat }
import ./grid { Point }
import ./model { Corner }
import ./notes { CoarseNote, Note, Remapped }
import ./overlay { Overlay }
import ./piece { Builder, Piece }
import ./surface { Surface, Triangle }
import ./thinning
import ./tolerance { Tolerance }

// All that `--coarse` adds. Each list is in the order of the full one.
pub data Copies { pieces: List<Piece>, notes: List<CoarseNote> }

pub fn Copies.of(
  surface: Surface,
  pieces: [Piece],
  attached: [Note],
  remapped: [Remapped],
  tolerance: Tolerance,
) -> Copies {
  claim result.pieces.size == pieces.size and result.notes.size == attached.size
  claim result.stand_for(pieces, remapped, surface.positions)

  copies = copy_pieces(surface, pieces, attached, tolerance)
  Copies { notes: notes.remap_onto_copies(attached, remapped, pieces, copies), pieces: copies }
}

// True if each copy can be shown in place of its piece, and each coarse note in place of the full
// one.
pub spec fn Copies.stand_for(
  self,
  pieces: [Piece],
  remapped: [Remapped],
  positions: [Point],
) -> Bool {
  (every number, thinned in @pieces { is_copy(thinned, pieces, number, positions) })
    and every at, coarse_note in @notes {
      remapped.get(at) is some(full) and notes.agrees_with(coarse_note, full, pieces, @pieces)
    }
}

fn copy_pieces(
  surface: Surface,
  pieces: [Piece],
  attached: [Note],
  tolerance: Tolerance,
) -> List<Piece> {
  claim result.size == pieces.size
  claim every number, thinned in result { is_copy(thinned, pieces, number, surface.positions) }

  shared_points = find_shared_points(surface, pieces)
  notes_on = notes_by_face(attached)
  parallel.filled_by(pieces.size, number => {
    thinned = copy_of(pieces[number], surface, shared_points, notes_on, tolerance)
    check(thinned, pieces, number, surface.positions, shared_points)
    thinned
  })
}

// True if the copy is made of its piece's vertices, has the same outline, holes and seams, and
// keeps whatever another piece shares. So no crack opens, whichever pieces are shown coarse.
spec fn is_copy(thinned: Piece, pieces: [Piece], number: Int, positions: [Point]) -> Bool {
  opaque
  pieces.get(number) is some(piece)
    and is_made_from(thinned, piece)
    and have_same_border(piece.sources(), thinned.sources())
    and every other_number, other in pieces {
      other_number == number or still_meets(thinned, piece, other, positions)
    }
}

spec fn is_made_from(thinned: Piece, piece: Piece) -> Bool {
  thinned.photograph == piece.photograph and every triangle in thinned.sources() {
    every at in 0..3 { piece.vertices.has(triangle.corners[at]) }
  }
}

spec fn still_meets(thinned: Piece, piece: Piece, other: Piece, positions: [Point]) -> Bool {
  every from: Corner {
    if positions.get(from.position) is some(start) and is_at(start, other, positions) {
      (not has_corner(piece.sources(), from) or has_corner(thinned.sources(), from))
        and every to: Corner {
          if positions.get(to.position) is some(end) and is_at(end, other, positions) {
            not has_edge(piece.sources(), from, to) or has_edge(thinned.sources(), from, to)
          }
        }
    }
  }
}

spec fn is_at(point: Point, piece: Piece, positions: [Point]) -> Bool {
  any corner in piece.vertices { positions.get(corner.position) == point }
}

fn check(
  thinned: Piece,
  pieces: [Piece],
  number: Size,
  positions: [Point],
  shared_points: Set<Point>,
) {
  proved require number < pieces.size and is_made_from(thinned, pieces[number])
  proved require has_overlaps(shared_points, pieces, positions)
  claim is_copy(thinned, pieces, number, positions)

  piece = pieces[number]
  full = piece.triangles.map(triangle => triangle.source)
  coarse = thinned.triangles.map(triangle => triangle.source)
  if not borders.are_same(full, coarse) { panic("a copy has its piece's border") }
  if not borders.keeps_shared(full, coarse, positions, shared_points) {
    panic("a copy keeps what another piece shares")
  }

  prove every corner: Corner { not has_corner(full, corner) or piece.vertices.has(corner) }
  prove every from: Corner {
    every to: Corner {
      not has_edge(full, from, to) or (piece.vertices.has(from) and piece.vertices.has(to))
    }
  }
}

// Returns the points that more than one vertex is at. A viewer sees only the numbers, so it doesn't
// matter whether they came from the same line of the model.
fn find_shared_points(surface: Surface, pieces: [Piece]) -> Set<Point> {
  claim has_overlaps(result, pieces, surface.positions)

  var seen = Set<Point>(), repeated = Set<Point>()
  for number, piece in pieces {
    invariant has_all(seen, pieces[..number], surface.positions)

    for done, corner in piece.vertices {
      invariant has_all(seen, pieces[..number], surface.positions)
      invariant has_overlaps(repeated, pieces[..number], surface.positions)
      invariant every earlier in piece.vertices[..done] {
        surface.positions.get(earlier.position) is some(point)
          and seen.has(point)
          and every other in pieces[..number] {
            repeated.has(point) or not is_at(point, other, surface.positions)
          }
      }

      point = surface.positions[corner.position]
      if not seen.add(point) { repeated.add(point) }
    }
  }

  repeated
}

spec fn has_all(points: Set<Point>, pieces: [Piece], positions: [Point]) -> Bool {
  every point: Point {
    every piece in pieces { points.has(point) or not is_at(point, piece, positions) }
  }
}

spec fn has_overlaps(points: Set<Point>, pieces: [Piece], positions: [Point]) -> Bool {
  every point: Point {
    every i, one in pieces {
      every j, other in pieces {
        if i < j and is_at(point, one, positions) and is_at(point, other, positions) {
          points.has(point)
        }
      }
    }
  }
}

// Returns the notes that are on each face, in order. Faces count from 1 here, as they do in a note.
fn notes_by_face(attached: [Note]) -> Map<Int, List<Size>> {
  var notes_on = Map<Int, List<Size>>()
  for number, note in attached {
    for face in note.faces {
      edit numbers = notes_on.get_or_insert(face, [])
      if numbers.last() != number { numbers.push(number) }
    }
  }

  notes_on
}

fn copy_of(
  piece: Piece,
  surface: Surface,
  shared_points: Set<Point>,
  notes_on: Map<Int, List<Size>>,
  tolerance: Tolerance,
) -> Piece {
  claim is_made_from(result, piece)

  full = Overlay(
    piece.vertices.map(corner => surface.positions[corner.position]),
    piece.vertices.map(corner => {
      [x, y] = surface.spots[corner.spot]
      Flat { x, y }
    }),
    piece.triangles.map(triangle => triangle.indices),
  )

  marks = piece.triangles.map(triangle => notes_on.get(Int(triangle.source.face) + 1))
  may_go = List.filled_by(piece.vertices.size, vertex => {
    fan = full.fans[vertex]
    not shared_points.has(full.points[vertex]) and fan.all(at => marks[at] == marks[fan[0]])
  })

  var builder = Builder(piece.limit, piece.photograph)
  for at, left in thinning.thin(full, may_go, tolerance) {
    indices = left else continue
    corners = [piece.vertices[indices[0]], piece.vertices[indices[1]], piece.vertices[indices[2]]]
    if not builder.add(Triangle { ..piece.triangles[at].source, corners }) {
      panic("a copy has no more vertices than its piece")
    }
  }

  builder.finish()
}
