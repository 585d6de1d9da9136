// The report of the faces that didn't come through whole.
part proofs/report

import json { Json }
import ./model { Face }
import ./surface { Flaw, Surface, are_flaws_of, flaws_of }

pub data Report is Json {
  faces: Size,
  surviving_triangles: Size,
  collapsed: List<Entry>,  // No triangle of these faces is left.
  partly_collapsed: List<Entry>,
  folded: List<Entry>,  // These have a triangle that faces backward, as scanned or on the grid.
}

// People count faces from 1, as OBJ counts everything else.
pub data Entry { face: Int, line: Int, triangles: Size, surviving: Size }

pub fn Report.of(surface: Surface) -> Report {
  claim result.faces == surface.face_count and result.surviving_triangles == surface.triangles.size
  claim lists_flaws(result, surface.flaws)

  flaws = surface.flaws
  Report {
    faces: surface.face_count,
    surviving_triangles: surface.triangles.size,
    collapsed: flaws.filter(flaw => flaw.surviving == 0).map(entry),
    partly_collapsed: flaws.filter(flaw => 0 < flaw.surviving < flaw.triangles).map(entry),
    folded: flaws.filter(flaw => flaw.is_folded).map(entry),
  }
}

pub spec fn lists_flaws(report: Report, flaws: [Flaw]) -> Bool {
  lists(report.collapsed, flaws.filter(flaw => flaw.surviving == 0))
    and lists(
      report.partly_collapsed,
      flaws.filter(flaw => flaw.surviving != 0 and flaw.surviving < flaw.triangles),
    )
    and lists(report.folded, flaws.filter(flaw => flaw.is_folded))
}

// True if there's an entry for each of the flaws, in order, and no other.
spec fn lists(entries: [Entry], flaws: [Flaw]) -> Bool {
  entries.size == flaws.size and every at, flaw in flaws {
    entries[at].face == flaw.face + 1
      and entries[at].line == flaw.line
      and entries[at].triangles == flaw.triangles
      and entries[at].surviving == flaw.surviving
  }
}

fn entry(flaw: Flaw) -> Entry {
  Entry {
    face: Int(flaw.face) + 1,
    line: flaw.line,
    triangles: flaw.triangles,
    surviving: flaw.surviving,
  }
}

pub fn Report.summary(self, piece_count: Size) -> Text {
  "{@faces.with_noun("face", "faces")} became {@surviving_triangles.with_noun("triangle", "triangles")}"
    + " in {piece_count.with_noun("piece", "pieces")}: {@collapsed.size} collapsed,"
    + " {@partly_collapsed.size} partly collapsed, {@folded.size} folded"
}

// True if the report has this face once in each list where it belongs, and in no other. The face
// counts from 0.
pub spec fn tells_of(
  report: Report,
  face: Int,
  polygon: Face,
  surviving: Int,
  is_folded: Bool,
) -> Bool {
  triangles = polygon.end - polygon.start - 2
  times_listed(face, report.collapsed) == Int(surviving == 0)
    and times_listed(face, report.partly_collapsed) == Int(0 < surviving < triangles)
    and times_listed(face, report.folded) == Int(is_folded)
    and every listed in report.collapsed + report.partly_collapsed + report.folded {
      if listed.face == face + 1 {
        listed.line == polygon.line
          and listed.triangles == triangles
          and listed.surviving == surviving
      }
    }
}

spec fn times_listed(face: Int, entries: [Entry]) -> Int {
  entries.count(listed => listed.face == face + 1)
}

pub spec fn names_only(report: Report, face_count: Int) -> Bool {
  every listed in report.collapsed + report.partly_collapsed + report.folded {
    1 <= listed.face <= face_count
  }
}
