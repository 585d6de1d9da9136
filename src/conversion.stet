// The whole conversion, from a model and its notes to the records that are saved. The claims here
// join those of the stages, so that the rules hold from one end to the other.
part proofs/conversion

import ./coarse { Copies }
import ./documents { Manifest, PieceFile, Settings }
import ./grid
import ./grow
import ./join
import ./model { Model }
import ./notes { Note, Remapped }
import ./piece { Piece, all_sources }
import ./report { Report }
import ./surface { Surface, Triangle, split_face, triangles_of }
import ./tolerance { Tolerance }
import ./triangulate { Split }

pub type Conversion {
  pub readonly surface: Surface,
  pub readonly pieces: List<Piece>,
  pub readonly manifest: Manifest,
  pub readonly notes: List<Remapped>,
  pub readonly copies: Copies?,
  pub readonly report: Report,
}

pub fn Conversion.of(take model: Model, attached: [Note], settings: Settings) -> Conversion {
  spec scan = old model
  claim result.is_rounded_from(scan, settings)
  claim result.lists_pieces(settings)
  claim result.accounts_for_faces(scan, settings)
  claim result.has_nothing_besides(scan)
  claim result.has_notes(attached)
  claim result.has_copies(settings)

  var rounded = Surface.of(model, settings.grid, settings.spot_grid)
  spec as_cut = rounded.triangles
  if settings.is_joined() { join.corners(edit rounded, model.spots) }
  drop(model)  // The pieces need its memory.
  pieces = grow.pieces(rounded, settings.max_vertices)
  remapped = notes.remap(attached, pieces)
  copies = settings.coarse.map(distance => {
    Copies.of(rounded, pieces, attached, remapped, Tolerance(distance, settings.grid))
  })

  manifest = Manifest.of(rounded, pieces, copies, settings)
  findings = Report.of(rounded)
  converted = Conversion {
    surface: rounded,
    pieces,
    manifest,
    notes: remapped,
    copies,
    report: findings,
  }

  proof follow_faces(converted, as_cut, scan, settings)
  converted
}

// The grids are the ones that were asked for.
spec fn Conversion.is_rounded_from(self, scan: Model, settings: Settings) -> Bool {
  @surface.positions == scan.positions.map(point => grid.snap_point(point, settings.grid))
    and @surface.spots == scan.spots.map(spot => grid.snap_spot(spot, settings.spot_grid))
    and @surface.photographs == scan.photographs
}

// The manifest lists each piece's file, and none is over the limit.
spec fn Conversion.lists_pieces(self, settings: Settings) -> Bool {
  @manifest.settings == settings
    and @manifest.pieces.size == @pieces.size
    and every number, piece in @pieces {
      if PieceFile.of(@surface, piece) returns file {
        file.vertices.size <= settings.max_vertices
          and documents.describes(@manifest.pieces[number], file)
      }
    }
}

// Every face of the model is accounted for.
spec fn Conversion.accounts_for_faces(self, scan: Model, settings: Settings) -> Bool {
  every face: u32 {
    if face < scan.faces.size and split_face(scan, face, @surface.positions) returns split {
      @accounts_for(face, split, scan, settings)
    }
  }
}

// True if the triangles that are marked with this face are the ones that were cut from it and have
// area, each once and joined if that was asked for, and the report says what became of it.
spec fn Conversion.accounts_for(
  self,
  face: u32,
  split: Split,
  scan: Model,
  settings: Settings,
) -> Bool {
  opaque
  placed = triangles_of(face, all_sources(@pieces))
  if not surface.are_within(split.triangles, scan, face) { return false }
  kept = surface.survivors(split.triangles, scan, face, @surface.positions)
  is_permutation(
    placed,
    if settings.is_joined() { join.joined(kept, @surface.positions, scan.spots) } else { kept },
  ) and report.tells_of(@report, face, scan.faces[face], placed.size, split.is_folded)
}

// The pieces and the report have only the model's faces, and the totals are right.
spec fn Conversion.has_nothing_besides(self, scan: Model) -> Bool {
  report.names_only(@report, scan.faces.size)
    and @report.faces == scan.faces.size
    and @report.surviving_triangles == all_sources(@pieces).size
    and every triangle in all_sources(@pieces) {
      triangle.face < scan.faces.size and surface.has_area(triangle, @surface.positions)
    }
}

// Each note lists the triangles that are marked with its faces, which `accounts_for` says are the
// ones that survived.
spec fn Conversion.has_notes(self, attached: [Note]) -> Bool {
  @notes.size == attached.size
    and every at, note in attached { notes.is_remapped(@notes[at], note, @pieces) }
}

// There are coarse copies just if they were asked for, and the manifest lists them.
spec fn Conversion.has_copies(self, settings: Settings) -> Bool {
  (@copies is none) == (settings.coarse is none)
    and if @copies is some(copies) {
      copies.pieces.size == @pieces.size
        and copies.notes.size == @notes.size
        and copies.stand_for(@pieces, @notes, @surface.positions)
        and every number, thinned in copies.pieces {
          @manifest.pieces.get(number) is some(listed)
            and documents.lists_copy(listed, thinned, number)
        }
    }
}
