// Turns a model into triangles on the grid, and records what didn't survive.
import ./geometry
import ./grid { Point, Spot, Step }
import ./model { Corner, Face, Model }
import ./triangulate { Split }

pub data Triangle { face: u32, photograph: u32, corners: [Corner; 3] }

// A face that lost some or all of its triangles, or that has one facing backward.
pub data Flaw { face: u32, line: Int, triangles: Size, surviving: Size, is_folded: Bool }

// Each position and spot is rounded here, once, and every piece takes its numbers from these lists.
pub data Surface {
  positions: List<Point>,
  spots: List<Spot>,
  photographs: List<Text>,
  face_count: Size,
  triangles: List<Triangle>,
  flaws: List<Flaw>,
}

pub spec fn has_area(triangle: Triangle, rounded: [Point]) -> Bool {
  rounded.get(triangle.corners[0].position) is some(a)
    and rounded.get(triangle.corners[1].position) is some(b)
    and rounded.get(triangle.corners[2].position) is some(c)
    and geometry.has_area(a, b, c)
}

// True if the face exists, and the cuts name only corners that it has.
pub spec fn are_within(cuts: [[Size; 3]], model: Model, face: u32) -> Bool {
  model.faces.get(face) is some(polygon)
    and polygon.end <= model.corners.size
    and every cut in cuts {
      every at in 0..3 { polygon.start + cut[at] < polygon.end }
    }
}

// Returns the triangles that are cut from a face and have area on the grid. Each has that face's
// number, photograph and corners.
pub spec fn survivors(cuts: [[Size; 3]], model: Model, face: u32, rounded: [Point]) -> [Triangle] {
  require are_within(cuts, model, face)

  polygon = model.faces[face]
  cuts
    .map(cut => Triangle {
      face,
      photograph: polygon.photograph,
      corners: [
        model.corners[polygon.start + cut[0]],
        model.corners[polygon.start + cut[1]],
        model.corners[polygon.start + cut[2]],
      ],
    })
    .filter(triangle => has_area(triangle, rounded))
}

// True if there's no flaw for a face that's whole, and otherwise one, which tells the truth.
pub spec fn are_flaws_of(flaws: [Flaw], polygon: Face, surviving: Int, is_folded: Bool) -> Bool {
  triangles = polygon.end - polygon.start - 2
  flaws.size == Int(surviving != triangles or is_folded) and every flaw in flaws {
    flaw.line == polygon.line
      and flaw.triangles == triangles
      and flaw.surviving == surviving
      and flaw.is_folded == is_folded
  }
}

// True if these are all the triangles and flaws that a face should give, when it's split this way.
pub spec fn is_outcome(
  triangles: [Triangle],
  flaws: [Flaw],
  split: Split,
  model: Model,
  face: u32,
  rounded: [Point],
) -> Bool {
  opaque
  are_within(split.triangles, model, face)
    and triangles == survivors(split.triangles, model, face, rounded)
    and are_flaws_of(flaws, model.faces[face], triangles.size, split.is_folded)
}

pub spec fn triangles_of(face: Int, triangles: [Triangle]) -> [Triangle] {
  triangles.filter(triangle => triangle.face == face)
}

pub spec fn flaws_of(face: Int, flaws: [Flaw]) -> [Flaw] { flaws.filter(flaw => flaw.face == face) }

pub fn Surface.of(model: Model, step: Step, spot_step: Step) -> Surface {
  claim result.positions == model.positions.map(point => grid.snap_point(point, step))
  claim result.spots == model.spots.map(spot => grid.snap_spot(spot, spot_step))
  claim result.photographs == model.photographs and result.face_count == model.faces.size
  claim every triangle in result.triangles {
    triangle.face < model.faces.size and has_area(triangle, result.positions)
  }

  claim every flaw in result.flaws { flaw.face < model.faces.size }
  claim every face: u32 {
    if face < model.faces.size {
      is_outcome(
        triangles_of(face, result.triangles),
        flaws_of(face, result.flaws),
        split_face(model, face, result.positions),
        model,
        face,
        result.positions,
      )
    }
  }

  positions = model.positions.map(point => grid.snap_point(point, step))
  spots = model.spots.map(spot => grid.snap_spot(spot, spot_step))
  var triangles = List<Triangle>(), flaws = List<Flaw>()
  for face in 0..model.faces.size {
    invariant every triangle in triangles { triangle.face < face and has_area(triangle, positions) }
    invariant every flaw in flaws { flaw.face < face }
    invariant every done: u32 {
      if done < face {
        is_outcome(
          triangles_of(done, triangles),
          flaws_of(done, flaws),
          split_face(model, done, positions),
          model,
          done,
          positions,
        )
      }
    }

    if add_face(edit triangles, model, u32(face), positions) is some(flaw) { flaws.push(flaw) }
  }

  Surface {
    positions,
    spots,
    photographs: model.photographs,
    face_count: model.faces.size,
    triangles,
    flaws,
  }
}

fn survives(triangle: Triangle, rounded: [Point]) -> Bool {
  claim result == has_area(triangle, rounded)

  [a, b, c] = triangle.corners
  geometry.has_area(rounded[a.position], rounded[b.position], rounded[c.position])
}

pub fn split_face(model: Model, face: u32, rounded: [Point]) -> Split {
  outline = model.corners_of(model.faces[face])
  triangulate.split(
    outline.map(corner => model.positions[corner.position]),
    outline.map(corner => rounded[corner.position]),
  )
}

fn add_face(edit triangles: List<Triangle>, model: Model, face: u32, rounded: [Point]) -> Flaw? {
  spec start = old triangles.size
  claim (old triangles).is_prefix_of(triangles)
  claim every triangle in triangles[start..] {
    triangle.face == face and has_area(triangle, rounded)
  }

  claim if result is some(flaw) { flaw.face == face }
  claim is_outcome(
    triangles[start..],
    if result is some(flaw) { [flaw] } else { [] },
    split_face(model, face, rounded),
    model,
    face,
    rounded,
  )

  polygon = model.faces[face]
  outline = model.corners_of(polygon)
  split = split_face(model, face, rounded)
  var surviving: Size = 0
  for done, [first, second, third] in split.triangles {
    invariant are_within(split.triangles[..done], model, face)
    invariant triangles == old triangles + survivors(split.triangles[..done], model, face, rounded)
    invariant triangles.size == old triangles.size + surviving

    corners = [outline[first], outline[second], outline[third]]
    triangle = Triangle { face, photograph: polygon.photograph, corners }
    if survives(triangle, rounded) {
      triangles.push(triangle)
      surviving += 1
    }
  }

  if surviving == outline.size - 2 and not split.is_folded { return none }
  Flaw {
    face,
    line: polygon.line,
    triangles: outline.size - 2,
    surviving,
    is_folded: split.is_folded,
  }
}
