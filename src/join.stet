// Makes corners that differ only in the lines that they name into the same Corner, so that they
// share a vertex. It comes after the faces are cut, which needs each position as it was scanned.
import ./grid { Point, Spot }
import ./model { Corner }
import ./surface { Surface, Triangle, triangles_of }

// Positions are compared as rounded, but spots as scanned. Spots that only round alike are the two
// sides of a seam, which is never merged.
pub fn corners(edit surface: Surface, scanned_spots: [Spot]) {
  claim identical(surface, Surface { ..old surface, triangles: surface.triangles })
  claim surface.triangles == joined((old surface).triangles, surface.positions, scanned_spots)

  positions = first_equals(surface.positions)
  spots = first_equals(scanned_spots)
  for edit triangle in surface.triangles {
    [a, b, c] = triangle.corners
    triangle.corners = [
      renamed(a, positions, spots),
      renamed(b, positions, spots),
      renamed(c, positions, spots),
    ]
  }
}

fn renamed(corner: Corner, positions: [u32], spots: [u32]) -> Corner {
  Corner { position: positions[corner.position], spot: spots[corner.spot] }
}

// Returns, for each item, the index of the first one that equals it.
fn first_equals<T: Key + Plain>(items: [T]) -> List<u32> {
  claim result.size == items.size and every at, first in result { items.find(items[at]) == first }

  var indices = Map<T, u32>(), firsts = List<u32>()
  firsts.reserve(items.size)
  for at, item in items {
    invariant firsts.size == at and every done, first in firsts { items.find(items[done]) == first }
    invariant every seen, first in indices { items.find(seen) == first }
    invariant every seen in items[..at] { indices.has(seen) }

    firsts.push(indices.get_or_insert(item, u32(at)))
  }

  firsts
}

// Returns the same triangles, with each corner naming the first lines that have its numbers.
pub spec fn joined(triangles: [Triangle], rounded: [Point], scanned_spots: [Spot]) -> [Triangle] {
  triangles.map(triangle => joined_triangle(triangle, rounded, scanned_spots))
}

spec fn joined_triangle(triangle: Triangle, rounded: [Point], scanned_spots: [Spot]) -> Triangle {
  [a, b, c] = triangle.corners
  Triangle {
    ..triangle,
    corners: [
      joined_corner(a, rounded, scanned_spots),
      joined_corner(b, rounded, scanned_spots),
      joined_corner(c, rounded, scanned_spots),
    ],
  }
}

spec fn joined_corner(corner: Corner, rounded: [Point], scanned_spots: [Spot]) -> Corner {
  Corner {
    position: first_equal(rounded, corner.position),
    spot: first_equal(scanned_spots, corner.spot),
  }
}

spec fn first_equal<T: Exact>(items: [T], at: u32) -> u32 {
  if items.get(at) is some(item) and items.find(item) is some(first) { u32(first) } else { at }
}

// Joining loses no triangle, and changes neither its face nor any of the numbers at its corners.
pub proof fn keeps_numbers(triangles: [Triangle], rounded: [Point], scanned_spots: [Spot]) {
  spec after = joined(triangles, rounded, scanned_spots)
  claim after.size == triangles.size
  claim every number, triangle in triangles {
    after[number].face == triangle.face
      and after[number].photograph == triangle.photograph
      and every at, corner in after[number].corners {
        rounded.get(corner.position) == rounded.get(triangle.corners[at].position)
          and scanned_spots.get(corner.spot) == scanned_spots.get(triangle.corners[at].spot)
      }
  }
}

// Two corners become one just if they're at the same point of the grid, and no seam parts them.
pub proof fn joins_just_equals(a: Corner, b: Corner, rounded: [Point], scanned_spots: [Spot]) {
  require max(a.position, b.position) < rounded.size, max(a.spot, b.spot) < scanned_spots.size
  claim (joined_corner(a, rounded, scanned_spots) == joined_corner(b, rounded, scanned_spots))
    == (rounded[a.position] == rounded[b.position]
      and scanned_spots[a.spot] == scanned_spots[b.spot])
}

pub proof fn keeps_faces(face: Int, triangles: [Triangle], rounded: [Point], spots: [Spot]) {
  claim triangles_of(face, joined(triangles, rounded, spots))
    == joined(triangles_of(face, triangles), rounded, spots)

  if not triangles.is_empty() {
    keeps_faces(face, triangles[..triangles.size - 1], rounded, spots)
  }
}
