// The JSON files that the command writes. README.md describes them.
import json { Json }
import ./coarse { Copies }
import ./grid { Point, Step }
import ./model { Corner }
import ./piece { Piece, VertexLimit }
import ./surface { Surface }

pub type Vertex = [Int; 5]  // x, y, z, u and v

pub data PieceFile is Json { photograph: Text, vertices: List<Vertex>, triangles: List<[u32; 3]> }

pub fn PieceFile.of(surface: Surface, piece: Piece) -> PieceFile {
  claim result.vertices.size <= piece.limit
  claim result.photograph == surface.photographs[piece.photograph]
  claim result.triangles.size == piece.triangles.size

  // Following an index leads to the surface's own numbers for that corner's position and spot,
  // whichever piece it's in.
  claim every number, triangle in piece.triangles {
    every at in 0..3 {
      is_vertex_for(
        result.vertices[result.triangles[number][at]],
        surface,
        triangle.source.corners[at],
      )
    }
  }

  // Two corners have the same index just if they name the same position and the same spot.
  claim every i, one in piece.triangles {
    every j, other in piece.triangles {
      every a in 0..3 {
        every b in 0..3 {
          (result.triangles[i][a] == result.triangles[j][b])
            == (one.source.corners[a] == other.source.corners[b])
        }
      }
    }
  }

  PieceFile {
    photograph: surface.photographs[piece.photograph],
    vertices: piece.vertices.map(corner => vertex(surface, corner)),
    triangles: piece.triangles.map(triangle => triangle.indices),
  }
}

spec fn is_vertex_for(vertex: Vertex, surface: Surface, corner: Corner) -> Bool {
  (every axis in 0..3 { vertex[axis] == surface.positions[corner.position][axis] })
    and (every axis in 0..2 { vertex[3 + axis] == surface.spots[corner.spot][axis] })
}

fn vertex(surface: Surface, corner: Corner) -> Vertex {
  [x, y, z] = surface.positions[corner.position]
  [u, v] = surface.spots[corner.spot]
  [x, y, z, u, v]
}

pub fn piece_name(number: Size) -> Text { "piece-{number.zero_pad(5)}.json" }

pub fn copy_name(number: Size) -> Text { "coarse-{number.zero_pad(5)}.json" }

pub data Settings {
  max_vertices: VertexLimit,
  grid: Step,
  spot_grid: Step,
  coarse: Step? = none,
  join: Bool? = none,  // This is none without the option, so that the manifest leaves it out.
}

pub fn Settings.is_joined(self) -> Bool { @join == true }

pub data Manifest is Json { settings: Settings, pieces: List<Listing> }

// `low` and `high` are the corners of the piece's box, so that a viewer can load only what's in
// view.
pub data Listing {
  file: Text,
  photograph: Text,
  vertices: Size,
  triangles: Size,
  low: [Int; 3],
  high: [Int; 3],
  coarse: CopyListing?,
}

pub data CopyListing { file: Text, vertices: Size, triangles: Size }

pub fn Manifest.of(
  surface: Surface,
  pieces: [Piece],
  copies: Copies?,
  settings: Settings,
) -> Manifest {
  claim result.settings == settings and result.pieces.size == pieces.size
  claim every number, piece in pieces {
    result.pieces[number].file == piece_name(number)
      and if PieceFile.of(surface, piece) returns file { describes(result.pieces[number], file) }
  }

  claim every number, listed in result.pieces {
    if copies is some(made) {
      made.pieces.get(number) is some(thinned) and lists_copy(listed, thinned, number)
    } else {
      listed.coarse is none
    }
  }

  Manifest {
    settings,
    pieces: List.filled_by(pieces.size, number => {
      listed_copy = copies.map(made => copy_listing(made.pieces[number], number))
      listing(surface, pieces[number], number, listed_copy)
    }),
  }
}

pub fn Manifest.coarse_summary(self) -> Text {
  left = @pieces.filter_map(listed => listed.coarse).sum(listed => listed.triangles)
  full = @pieces.sum(listed => listed.triangles)
  "coarse triangles: {left.with_commas()} of {full.with_commas()}"
}

pub spec fn lists_copy(listed: Listing, thinned: Piece, number: Size) -> Bool {
  listed.coarse is some(listed_copy)
    and listed_copy.file == copy_name(number)
    and listed_copy.vertices == thinned.vertices.size
    and listed_copy.triangles == thinned.triangles.size
}

fn copy_listing(piece: Piece, number: Size) -> CopyListing {
  CopyListing {
    file: copy_name(number),
    vertices: piece.vertices.size,
    triangles: piece.triangles.size,
  }
}

// True if the listing has the file's photograph and counts, and the smallest box around its
// vertices.
pub spec fn describes(listed: Listing, file: PieceFile) -> Bool {
  listed.photograph == file.photograph
    and listed.vertices == file.vertices.size
    and listed.triangles == file.triangles.size
    and every axis in 0..3 {
      (every vertex in file.vertices { listed.low[axis] <= vertex[axis] <= listed.high[axis] })
        and (file.vertices.is_empty()
          or ((any vertex in file.vertices { vertex[axis] == listed.low[axis] })
            and (any vertex in file.vertices { vertex[axis] == listed.high[axis] })))
    }
}

fn listing(
  surface: Surface,
  piece: Piece,
  number: Size,
  take listed_copy: CopyListing?,
) -> Listing {
  claim result.file == piece_name(number) and result.coarse == old listed_copy
  claim if PieceFile.of(surface, piece) returns file { describes(result, file) }

  (low, high) = box_around(piece.vertices.map(corner => surface.positions[corner.position]))
  Listing {
    file: piece_name(number),
    photograph: surface.photographs[piece.photograph],
    vertices: piece.vertices.size,
    triangles: piece.triangles.size,
    low,
    high,
    coarse: listed_copy,
  }
}

// True if the points all lie from `low` to `high` along the axis, and some point is at each end.
spec fn spans(points: [Point], axis: Int, low: Int, high: Int) -> Bool {
  if points.is_empty() { return low == Int.max_value() and high == Int.min_value() }
  (every point in points { low <= point[axis] <= high })
    and (any point in points { point[axis] == low })
    and (any point in points { point[axis] == high })
}

fn box_around(points: [Point]) -> ([Int; 3], [Int; 3]) {
  claim every axis in 0..3 { spans(points, axis, result.0[axis], result.1[axis]) }

  var low = [Int.max_value(); 3], high = [Int.min_value(); 3]
  for at, [x, y, z] in points {
    // The box so far is right along each axis.
    invariant spans(points[..at], 0, low[0], high[0])
      and spans(points[..at], 1, low[1], high[1])
      and spans(points[..at], 2, low[2], high[2])

    low = [min(low[0], x), min(low[1], y), min(low[2], z)]
    high = [max(high[0], x), max(high[1], y), max(high[2], z)]
  }

  (low, high)
}
