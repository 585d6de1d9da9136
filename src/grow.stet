// Shares a surface's triangles out among compact pieces.
//
// A piece grows outward from a seed by distance, and not along edges. Scans are full of holes,
// loose flakes and seams, and each of those would otherwise end a piece early.
import ./model { Corner }
import ./nearest { Item, Place, Tree }
import ./piece { Builder, Piece, VertexLimit, all_sources }
import ./surface { Surface, Triangle }

pub fn pieces(surface: Surface, limit: VertexLimit) -> List<Piece> {
  claim every piece in result { piece.limit == limit and piece.vertices.size <= limit }

  // Each triangle is in exactly one piece, and the pieces have nothing else.
  claim is_permutation(all_sources(result), surface.triangles)

  groups = items_by_photograph(surface)
  spec all = groups
  var grown = List<Piece>()
  for done, items in take groups {
    invariant every triangle: Triangle {
      all_sources(grown).count_of(triangle) == copies_in_groups(triangle, all[..done], surface)
    }

    var unplaced = Tree(items)
    while unplaced.first() is some(seed) {
      invariant every triangle: Triangle {
        all_sources(grown).count_of(triangle) + copies(triangle, unplaced.left(), surface)
          == copies_in_groups(triangle, all[..done + 1], surface)
      }

      grown.push(grow(surface, limit, seed, edit unplaced))
    }
  }

  grown
}

fn items_by_photograph(surface: Surface) -> List<List<Item>> {
  claim every triangle: Triangle {
    copies_in_groups(triangle, result, surface) == surface.triangles.count_of(triangle)
  }

  var groups = List.filled(surface.photographs.size, List<Item>())
  for id, triangle in surface.triangles {
    invariant every other: Triangle {
      copies_in_groups(other, groups, surface) == surface.triangles[..id].count_of(other)
    }

    groups[triangle.photograph].push(Item { id, place: center(surface, triangle) })
  }

  groups
}

fn corner_places(surface: Surface, triangle: Triangle) -> [Place; 3] {
  [a, b, c] = triangle.corners
  [place(surface, a), place(surface, b), place(surface, c)]
}

fn place(surface: Surface, corner: Corner) -> Place {
  [x, y, z] = surface.positions[corner.position]
  [x, y, z]
}

// Centers and widths are in thirds of a grid step, which makes a center exact.
fn center(surface: Surface, triangle: Triangle) -> Place {
  [a, b, c] = corner_places(surface, triangle)
  [a[0] + b[0] + c[0], a[1] + b[1] + c[1], a[2] + b[2] + c[2]]
}

fn width(surface: Surface, triangle: Triangle) -> Int {
  [a, b, c] = corner_places(surface, triangle)
  3 * max(nearest.distance(a, b), max(nearest.distance(b, c), nearest.distance(c, a)))
}

fn grow(surface: Surface, limit: VertexLimit, seed: Item, edit unplaced: Tree) -> Piece {
  claim result.limit == limit
  claim every triangle: Triangle {
    result.sources().count_of(triangle) + copies(triangle, unplaced.left(), surface)
      == copies(triangle, (old unplaced).left(), surface)
  }

  first = surface.triangles[seed.id]
  var builder = Builder(limit, first.photograph), radius = 0, total_width = 0.0
  unplaced.take_nearest(seed.place, (id, distance) => {
    invariant every triangle: Triangle {
      builder.piece.sources().count_of(triangle) + copies(triangle, unplaced.left(), surface)
        == copies(triangle, (old unplaced).left(), surface)
    }

    triangle = surface.triangles[id]
    if is_too_wide(distance - radius, builder.piece, total_width)
        and not builder.touches(triangle) {
      return false
    }

    radius = distance
    total_width += F64(width(surface, triangle))
    builder.add(triangle)
  })

  builder.finish()
}

// A piece may cross a gap as wide as a full piece of its triangles would be. That gathers flakes
// and scraps, and leaves a distant wall alone. The piece's own size won't do as the measure, since
// each gap would then allow a wider one.
fn is_too_wide(gap: Int, piece: Piece, total_width: F64) -> Bool {
  F64(gap) * F64(piece.triangles.size) > total_width * F64(piece.limit).sqrt()
}

// Counts the items that stand for this triangle. A face that doubles back can have one twice.
spec fn copies(triangle: Triangle, items: [Item], surface: Surface) -> Int {
  items.count(item => surface.triangles.get(item.id) == triangle)
}

spec fn copies_in_groups(triangle: Triangle, groups: [List<Item>], surface: Surface) -> Int {
  groups.sum(items => copies(triangle, items, surface))
}
