// Turns a model into triangles on the grid, and records what didn't survive.
import ./geometry
import ./grid { Point, Spot, Step }
import ./model { Corner, Model }
import ./triangulate

pub data Triangle { face: u32, photograph: u32, corners: [Corner; 3] }

// A face that lost some or all of its triangles, or that has one facing backward.
pub data Flaw { face: u32, line: Int, triangles: Size, surviving: Size, is_folded: Bool }

// Each position and spot is rounded here, once, and every piece takes its numbers from these lists.
pub data Surface {
  positions: List<Point>,
  spots: List<Spot>,
  photographs: List<Text>,
  face_count: Size,
  triangles: List<Triangle>,
  flaws: List<Flaw>,
}

pub fn Surface.of(model: Model, step: Step, spot_step: Step) -> Surface {
  claim result.positions == model.positions.map(point => grid.snap_point(point, step))
  claim result.spots == model.spots.map(spot => grid.snap_spot(spot, spot_step))
  claim every triangle in result.triangles { survives(triangle, result.positions) }

  positions = model.positions.map(point => grid.snap_point(point, step))
  spots = model.spots.map(spot => grid.snap_spot(spot, spot_step))
  var triangles = List<Triangle>(), flaws = List<Flaw>()
  for face in 0..model.faces.size {
    if add_face(edit triangles, model, u32(face), positions) is some(flaw) { flaws.push(flaw) }
  }

  Surface {
    positions,
    spots,
    photographs: model.photographs,
    face_count: model.faces.size,
    triangles,
    flaws,
  }
}

fn survives(triangle: Triangle, rounded: [Point]) -> Bool {
  [a, b, c] = triangle.corners
  geometry.has_area(rounded[a.position], rounded[b.position], rounded[c.position])
}

fn add_face(edit triangles: List<Triangle>, model: Model, face: u32, rounded: [Point]) -> Flaw? {
  // A face either adds all its triangles, or its flaw says how many it added.
  claim triangles.size - (old triangles.size)
    == if result is some(flaw) {
      flaw.surviving
    } else {
      model.corners_of(model.faces[face]).size - 2
    }

  polygon = model.faces[face]
  outline = model.corners_of(polygon)
  split = triangulate.split(
    outline.map(corner => model.positions[corner.position]),
    outline.map(corner => rounded[corner.position]),
  )
  var surviving: Size = 0
  for [first, second, third] in split.triangles {
    corners = [outline[first], outline[second], outline[third]]
    triangle = Triangle { face, photograph: polygon.photograph, corners }
    if survives(triangle, rounded) {
      triangles.push(triangle)
      surviving += 1
    }
  }

  if surviving == outline.size - 2 and not split.is_folded { return none }
  Flaw {
    face,
    line: polygon.line,
    triangles: outline.size - 2,
    surviving,
    is_folded: split.is_folded,
  }
}
