// Lemmas that follow each face from its cutting to the pieces and the report. In them, `as_cut` is
// the surface's triangles before any joining.
part of conversion

// True if the later stages have each done what they claim with the triangles and the flaws.
spec fn Conversion.is_built_on(self, as_cut: [Triangle], scan: Model, settings: Settings) -> Bool {
  @surface.triangles
      == (if settings.is_joined() {
        join.joined(as_cut, @surface.positions, scan.spots)
      } else {
        as_cut
      })
    and is_permutation(all_sources(@pieces), @surface.triangles)
    and report.lists_flaws(@report, @surface.flaws)
}

spec fn Conversion.has_outcome(
  self,
  face: u32,
  split: Split,
  as_cut: [Triangle],
  scan: Model,
) -> Bool {
  flaws = surface.flaws_of(face, @surface.flaws)
  surface.is_outcome(triangles_of(face, as_cut), flaws, split, scan, face, @surface.positions)
}

proof fn follow_faces(converted: Conversion, as_cut: [Triangle], scan: Model, settings: Settings) {
  spec rounded = converted.surface.positions

  require converted.is_built_on(as_cut, scan, settings)
  require every face: u32 {
    if face < scan.faces.size and split_face(scan, face, rounded) returns split {
      converted.has_outcome(face, split, as_cut, scan)
    }
  }

  claim converted.accounts_for_faces(scan, settings)

  prove every face: u32 {
    if face < scan.faces.size and split_face(scan, face, rounded) returns split {
      converted.accounts_for(face, split, scan, settings)
    }
  } by {
    follow_face(converted, face, split_face(scan, face, rounded), as_cut, scan, settings)
  }
}

proof fn follow_face(
  converted: Conversion,
  face: u32,
  split: Split,
  as_cut: [Triangle],
  scan: Model,
  settings: Settings,
) {
  require converted.is_built_on(as_cut, scan, settings)
  require converted.has_outcome(face, split, as_cut, scan)
  claim converted.accounts_for(face, split, scan, settings)

  join.keeps_faces(face, as_cut, converted.surface.positions, scan.spots)
  report.tells_of_each(
    converted.report,
    converted.surface.flaws,
    face,
    scan.faces[face],
    triangles_of(face, converted.surface.triangles).size,
    split.is_folded,
  )
}
