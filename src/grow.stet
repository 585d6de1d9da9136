// Shares a surface's triangles out among compact pieces.
//
// A piece grows outward from a seed by distance, and not along edges. Scans are full of holes,
// loose flakes and seams, and each of those would otherwise end a piece early.
import ./extent { Extent }
import ./nearest { Answer, Item, Tree }
import ./piece { Builder, Piece, VertexLimit, all_sources }
import ./reach { Reach, Shape, center_of, corners_of }
import ./surface { Surface, Triangle }

pub fn pieces(surface: Surface, limit: VertexLimit) -> List<Piece> {
  claim every piece in result { piece.limit == limit and piece.vertices.size <= limit }

  // Each triangle is in exactly one piece, and the pieces have nothing else.
  claim is_permutation(all_sources(result), surface.triangles)

  groups = items_by_photograph(surface)
  spec all = groups
  var grown = List<Piece>()
  for done, items in take groups {
    invariant every triangle: Triangle {
      all_sources(grown).count_of(triangle) == times_in_groups(triangle, all[..done], surface)
    }

    var unplaced = Tree(items, id => Extent.around(corners_of(surface, surface.triangles[id])))
    while unplaced.first() is some(seed) {
      invariant every triangle: Triangle {
        all_sources(grown).count_of(triangle) + times_in(triangle, unplaced.left(), surface)
          == times_in_groups(triangle, all[..done + 1], surface)
      }

      grown.push(grow(surface, limit, seed, edit unplaced))
    }
  }

  grown
}

fn items_by_photograph(surface: Surface) -> List<List<Item>> {
  claim every triangle: Triangle {
    times_in_groups(triangle, result, surface) == surface.triangles.count_of(triangle)
  }

  var groups = List.filled(surface.photographs.size, List<Item>())
  for id, triangle in surface.triangles {
    invariant every other: Triangle {
      times_in_groups(other, groups, surface) == surface.triangles[..id].count_of(other)
    }

    groups[triangle.photograph].push(Item { id, place: center_of(surface, triangle) })
  }

  groups
}

fn grow(surface: Surface, limit: VertexLimit, seed: Item, edit unplaced: Tree) -> Piece {
  claim result.limit == limit
  claim every triangle: Triangle {
    result.sources().count_of(triangle) + times_in(triangle, unplaced.left(), surface)
      == times_in(triangle, (old unplaced).left(), surface)
  }

  first = surface.triangles[seed.id]
  var builder = Builder(limit, first.photograph), reach = Reach(surface, first, unplaced)

  // A triangle that was passed over can come into reach, as where a wall bends back toward the
  // seed. So each round looks again around what the last one added.
  loop {
    invariant every triangle: Triangle {
      builder.piece.sources().count_of(triangle) + times_in(triangle, unplaced.left(), surface)
        == times_in(triangle, (old unplaced).left(), surface)
    }

    outcome = unplaced.take_nearest(seed.place, (tree, offer) => {
      invariant every triangle: Triangle {
        builder.piece.sources().count_of(triangle) + times_in(triangle, unplaced.left(), surface)
          == times_in(triangle, (old unplaced).left(), surface)
      }

      match offer {
        :region(region) => if reach.extends_to(tree, region) { :accept } else { :pass }
        :item(id) => consider(surface, surface.triangles[id], tree, edit builder, edit reach)
      }
    })

    if outcome is not :took_some { return builder.finish() }
  }
}

// Adds the triangle to the piece, if the rule on gaps allows it and there's room.
fn consider(
  surface: Surface,
  triangle: Triangle,
  tree: Tree,
  edit builder: Builder,
  edit reach: Reach,
) -> Answer {
  shape = Shape.of(surface, triangle, builder.piece.limit)
  match reach.judge(tree, shape, builder.touches(triangle)) {
    :fits(widest) => {
      if not builder.add(triangle) { return :stop }
      reach.add(shape, widest)
      :accept
    }
    :too_far => :pass
    :fine_wall(gap) => {
      reach.stay_short_of(gap)
      :pass
    }
    :too_fine => :stop
  }
}

// Counts the items that stand for this triangle. A face that doubles back can have one twice.
spec fn times_in(triangle: Triangle, items: [Item], surface: Surface) -> Int {
  items.count(item => surface.triangles.get(item.id) == triangle)
}

spec fn times_in_groups(triangle: Triangle, groups: [List<Item>], surface: Surface) -> Int {
  groups.sum(items => times_in(triangle, items, surface))
}
