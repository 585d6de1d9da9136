// The JSON files that the command writes. README.md describes them.
import json { Json }
import ./grid { Step }
import ./model { Corner }
import ./piece { Piece, VertexLimit }
import ./surface { Surface }

pub type Vertex = [Int; 5]  // x, y, z, u and v

pub data PieceFile is Json { photograph: Text, vertices: List<Vertex>, triangles: List<[u32; 3]> }

pub fn PieceFile.of(surface: Surface, piece: Piece) -> PieceFile {
  claim result.vertices.size <= piece.limit
  claim result.photograph == surface.photographs[piece.photograph]
  claim result.triangles.size == piece.triangles.size

  // Following an index leads to the surface's own numbers for that corner's position and spot,
  // whichever piece it's in.
  claim every number, triangle in piece.triangles {
    every at in 0..3 {
      is_vertex_for(
        result.vertices[result.triangles[number][at]],
        surface,
        triangle.source.corners[at],
      )
    }
  }

  // Two corners have the same index only if they name the same position and the same spot.
  claim every i, one in piece.triangles {
    every j, other in piece.triangles {
      every a in 0..3 {
        every b in 0..3 {
          result.triangles[i][a] != result.triangles[j][b]
            or one.source.corners[a] == other.source.corners[b]
        }
      }
    }
  }

  PieceFile {
    photograph: surface.photographs[piece.photograph],
    vertices: piece.vertices.map(corner => vertex(surface, corner)),
    triangles: piece.triangles.map(triangle => triangle.indices),
  }
}

spec fn is_vertex_for(vertex: Vertex, surface: Surface, corner: Corner) -> Bool {
  (every axis in 0..3 { vertex[axis] == surface.positions[corner.position][axis] })
    and (every axis in 0..2 { vertex[3 + axis] == surface.spots[corner.spot][axis] })
}

fn vertex(surface: Surface, corner: Corner) -> Vertex {
  [x, y, z] = surface.positions[corner.position]
  [u, v] = surface.spots[corner.spot]
  [x, y, z, u, v]
}

pub fn piece_name(number: Size) -> Text { "piece-{number.zero_pad(5)}.json" }

pub data Settings { max_vertices: VertexLimit, grid: Step, spot_grid: Step }

pub data Manifest is Json { settings: Settings, pieces: List<Listing> }

// `low` and `high` are the corners of the piece's box, so that a viewer can load only what's in
// view.
pub data Listing {
  file: Text,
  photograph: Text,
  vertices: Size,
  triangles: Size,
  low: [Int; 3],
  high: [Int; 3],
}

pub fn Manifest.of(surface: Surface, pieces: [Piece], settings: Settings) -> Manifest {
  Manifest {
    settings,
    pieces: List.filled_by(pieces.size, number => listing(surface, pieces[number], number)),
  }
}

fn listing(surface: Surface, piece: Piece, number: Size) -> Listing {
  var low = [Int.max_value(); 3], high = [Int.min_value(); 3]
  for corner in piece.vertices {
    for axis, coordinate in surface.positions[corner.position] {
      low[axis] = min(low[axis], coordinate)
      high[axis] = max(high[axis], coordinate)
    }
  }

  Listing {
    file: piece_name(number),
    photograph: surface.photographs[piece.photograph],
    vertices: piece.vertices.size,
    triangles: piece.triangles.size,
    low,
    high,
  }
}
