// One piece for the viewer: indexed triangles on a single photograph.
import ./model { Corner }
import ./surface { Triangle }

// One triangle has to fit, and an index has to fit in 32 bits.
pub type VertexLimit = Int where 3 <= it <= 0xffff_ffff

pub data Indexed { source: Triangle, indices: [u32; 3] }

pub type Piece {
  pub readonly limit: VertexLimit,
  pub readonly photograph: u32,
  pub readonly vertices: List<Corner> = [],
  pub readonly triangles: List<Indexed> = [],
}
  claim @vertices.size <= @limit
  claim @vertices.all_distinct(corner => corner)  // So a corner counts once toward the limit.

  // Each corner's vertex has that corner's own position, spot and photograph. So two corners share
  // a vertex only if no seam runs between them.
  claim every triangle in @triangles {
    triangle.source.photograph == @photograph and every at in 0..3 {
      @vertices.get(triangle.indices[at]) == triangle.source.corners[at]
    }
  }

pub spec fn Piece.sources(self) -> [Triangle] { @triangles.map(indexed => indexed.source) }

pub spec fn all_sources(pieces: [Piece]) -> [Triangle] { pieces.flat_map(piece => piece.sources()) }

pub type Builder { pub readonly piece: Piece, indices: Map<Corner, u32> = Map() }
  claim every corner, index in @indices { @piece.vertices.get(index) == corner }
  claim every corner in @piece.vertices { @indices.has(corner) }

pub fn Builder.new(limit: VertexLimit, photograph: u32) -> Builder {
  Builder { piece: Piece { limit, photograph } }
}

pub fn Builder.finish(take self) -> Piece { take @piece }

// True if the triangle shares a vertex with the piece.
pub fn Builder.touches(self, triangle: Triangle) -> Bool {
  triangle.corners.any(corner => @indices.has(corner))
}

// Adds the triangle, or returns false if it doesn't fit.
pub fn Builder.add(edit self, triangle: Triangle) -> Bool {
  require triangle.photograph == @piece.photograph
  claim result or identical(self, old self)
  claim if (old @piece.vertices.size) + 3 <= @piece.limit { result }
  claim if result { @piece.sources() == (old @piece).sources() + [triangle] }

  [a, b, c] = triangle.corners
  needed = Int(not @indices.has(a)) + Int(not @indices.has(b)) + Int(not @indices.has(c))
  if @piece.vertices.size + needed > @piece.limit { return false }
  indices = [@index_of(a), @index_of(b), @index_of(c)]
  @piece.triangles.push(Indexed { source: triangle, indices })
  true
}

fn Builder.index_of(edit self, corner: Corner) -> u32 {
  proved require @indices.has(corner) or @piece.vertices.size < @piece.limit

  if @indices.get(corner) is some(index) { return index }
  index = u32(@piece.vertices.size)
  @piece.vertices.push(corner)
  @indices[corner] = index
  index
}
