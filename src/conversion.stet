// The whole conversion, from a model and its notes to the records that are saved. The claims here
// join those of the stages, so that the rules hold from one end to the other.
import ./coarse { Copies }
import ./documents { Manifest, PieceFile, Settings }
import ./grid { Point }
import ./grow
import ./join
import ./model { Model }
import ./notes { Note, Remapped }
import ./piece { Piece, all_sources }
import ./report { Report }
import ./surface { Surface, Triangle, split_face, triangles_of }
import ./tolerance { Tolerance }
import ./triangulate { Split }

pub type Conversion {
  pub readonly surface: Surface,
  pub readonly pieces: List<Piece>,
  pub readonly manifest: Manifest,
  pub readonly notes: List<Remapped>,
  pub readonly copies: Copies?,
  pub readonly report: Report,
}

pub fn Conversion.of(take model: Model, attached: [Note], settings: Settings) -> Conversion {
  spec scan = old model

  // The grids are the ones that were asked for.
  claim result.surface.positions
    == scan.positions.map(point => grid.snap_point(point, settings.grid))
  claim result.surface.spots == scan.spots.map(spot => grid.snap_spot(spot, settings.spot_grid))
  claim result.surface.photographs == scan.photographs

  // The manifest lists each piece's file, and none is over the limit.
  claim result.manifest.settings == settings and result.manifest.pieces.size == result.pieces.size
  claim every number, piece in result.pieces {
    if PieceFile.of(result.surface, piece) returns file {
      file.vertices.size <= settings.max_vertices
        and documents.describes(result.manifest.pieces[number], file)
    }
  }

  // Every face is accounted for, and the pieces and the report have nothing besides.
  claim every face: u32 {
    if face < scan.faces.size {
      accounts_for(
        result.pieces,
        result.report,
        split_face(scan, face, result.surface.positions),
        scan,
        face,
        result.surface.positions,
        settings.is_joined(),
      )
    }
  }

  claim every triangle in all_sources(result.pieces) {
    triangle.face < scan.faces.size and surface.has_area(triangle, result.surface.positions)
  }

  claim report.names_only(result.report, scan.faces.size)
  claim result.report.faces == scan.faces.size
    and result.report.surviving_triangles == all_sources(result.pieces).size

  // Each note lists the triangles that are marked with its faces, which `accounts_for` says are the
  // ones that survived.
  claim result.notes.size == attached.size
  claim every at, note in attached { notes.is_remapped(result.notes[at], note, result.pieces) }

  // There are coarse copies just if they were asked for.
  claim (result.copies is none) == (settings.coarse is none)
  claim if result.copies is some(copies) {
    copies.pieces.size == result.pieces.size
      and copies.notes.size == attached.size
      and copies.stand_for(result.pieces, result.notes, result.surface.positions)
      and every number, thinned in copies.pieces {
        documents.lists_copy(result.manifest.pieces[number], thinned, number)
      }
  }

  var rounded = Surface.of(model, settings.grid, settings.spot_grid)
  spec as_cut = rounded.triangles
  if settings.is_joined() { join.corners(edit rounded, model.spots) }
  drop(model)  // The pieces need its memory.
  pieces = grow.pieces(rounded, settings.max_vertices)
  remapped = notes.remap(attached, pieces)
  copies = settings.coarse.map(distance => {
    Copies.of(rounded, pieces, attached, remapped, Tolerance(distance, settings.grid))
  })

  findings = Report.of(rounded)
  manifest = Manifest.of(rounded, pieces, copies, settings)
  prove every face: u32 {
    if face < scan.faces.size {
      accounts_for(
        pieces,
        findings,
        split_face(scan, face, rounded.positions),
        scan,
        face,
        rounded.positions,
        settings.is_joined(),
      )
    }
  } by {
    follow_face(
      as_cut,
      rounded,
      pieces,
      findings,
      split_face(scan, face, rounded.positions),
      scan,
      face,
      settings.is_joined(),
    )
  }

  Conversion { surface: rounded, pieces, copies, manifest, notes: remapped, report: findings }
}

// True if the triangles that are marked with this face are the ones that were cut from it and have
// area, each once and joined if that was asked for, and the report says what became of it.
spec fn accounts_for(
  pieces: [Piece],
  findings: Report,
  split: Split,
  model: Model,
  face: u32,
  rounded: [Point],
  is_joined: Bool,
) -> Bool {
  opaque
  placed = triangles_of(face, all_sources(pieces))
  if not surface.are_within(split.triangles, model, face) { return false }
  kept = surface.survivors(split.triangles, model, face, rounded)
  is_permutation(placed, if is_joined { join.joined(kept, rounded, model.spots) } else { kept })
    and report.tells_of(findings, face, model.faces[face], placed.size, split.is_folded)
}

proof fn follow_face(
  as_cut: [Triangle],
  rounded: Surface,
  pieces: [Piece],
  findings: Report,
  split: Split,
  model: Model,
  face: u32,
  is_joined: Bool,
) {
  require surface.is_outcome(
    triangles_of(face, as_cut),
    surface.flaws_of(face, rounded.flaws),
    split,
    model,
    face,
    rounded.positions,
  )
  require rounded.triangles
    == if is_joined { join.joined(as_cut, rounded.positions, model.spots) } else { as_cut }
  require is_permutation(all_sources(pieces), rounded.triangles)
  require report.lists_flaws(findings, rounded.flaws)
  claim accounts_for(pieces, findings, split, model, face, rounded.positions, is_joined)

  join.keeps_faces(face, as_cut, rounded.positions, model.spots)
  report.tells_of_each(
    findings,
    rounded.flaws,
    face,
    model.faces[face],
    triangles_of(face, rounded.triangles).size,
    split.is_folded,
  )
}
