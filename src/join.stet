// Makes corners that differ only in the lines that they name into the same Corner, so that they
// share a vertex. It comes after the faces are cut, which needs each position as it was scanned.
import ./grid { Spot }
import ./model { Corner }
import ./surface { Surface, Triangle }

// Positions are compared as rounded, but spots as scanned. Spots that only round alike are the two
// sides of a seam, which is never merged.
pub fn corners(edit surface: Surface, scanned_spots: [Spot]) {
  positions = first_equals(surface.positions)
  spots = first_equals(scanned_spots)
  for edit triangle in surface.triangles {
    for edit corner in triangle.corners {
      corner = Corner { position: positions[corner.position], spot: spots[corner.spot] }
    }
  }
}

// Returns, for each item, the index of the first one that equals it.
fn first_equals<T: Key + Plain>(items: [T]) -> List<u32> {
  var firsts = Map<T, u32>()
  List.filled_by(items.size, at => firsts.get_or_insert(items[at], u32(at)))
}
