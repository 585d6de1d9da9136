// Makes each piece's coarse copy. A copy is a Piece too, whose triangles are each marked with a
// face that has the same notes as all that the triangle covers.
import arrays
import parallel
import ./geometry { Flat }
import ./grid { Point }
import ./notes { Note }
import ./overlay { Overlay }
import ./piece { Builder, Piece }
import ./surface { Surface, Triangle }
import ./thinning
import ./tolerance { Tolerance }

pub fn copies(
  surface: Surface,
  pieces: [Piece],
  attached: [Note],
  tolerance: Tolerance,
) -> List<Piece> {
  shared_points = find_shared_points(surface, pieces)
  notes_on = notes_by_face(attached)
  parallel.map(pieces, piece => copy_of(piece, surface, shared_points, notes_on, tolerance))
}

// Returns the points that more than one vertex is at. A viewer sees only the numbers, so it doesn't
// matter whether they came from the same line of the model.
fn find_shared_points(surface: Surface, pieces: [Piece]) -> Set<Point> {
  var seen = Set<Point>(), repeated = Set<Point>()
  for piece in pieces {
    for corner in piece.vertices {
      point = surface.positions[corner.position]
      if not seen.add(point) { repeated.add(point) }
    }
  }

  repeated
}

// Returns the notes that are on each face, in order. Faces count from 1 here, as they do in a note.
fn notes_by_face(attached: [Note]) -> Map<Int, List<Size>> {
  var notes_on = Map<Int, List<Size>>()
  for number, note in attached {
    for face in note.faces {
      edit numbers = notes_on.get_or_insert(face, [])
      if numbers.last() != number { numbers.push(number) }
    }
  }

  notes_on
}

fn copy_of(
  piece: Piece,
  surface: Surface,
  shared_points: Set<Point>,
  notes_on: Map<Int, List<Size>>,
  tolerance: Tolerance,
) -> Piece {
  full = Overlay(
    piece.vertices.map(corner => surface.positions[corner.position]),
    piece.vertices.map(corner => {
      [x, y] = surface.spots[corner.spot]
      Flat { x, y }
    }),
    piece.triangles.map(triangle => triangle.indices),
  )

  marks = piece.triangles.map(triangle => notes_on.get(Int(triangle.source.face) + 1))
  may_go = List.filled_by(piece.vertices.size, vertex => {
    fan = full.fans[vertex]
    not shared_points.has(full.points[vertex]) and fan.all(at => marks[at] == marks[fan[0]])
  })

  var builder = Builder(piece.limit, piece.photograph)
  for at, left in thinning.thin(full, may_go, tolerance) {
    indices = left else continue
    corners = arrays.map(indices, vertex => piece.vertices[vertex])
    if not builder.add(Triangle { ..piece.triangles[at].source, corners }) {
      panic("a copy has no more vertices than its piece")
    }
  }

  builder.finish()
}
