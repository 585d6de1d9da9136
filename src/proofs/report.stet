// Lemmas that lead from the report's lists to what it says of each face.
part of report

pub proof fn tells_of_each(
  report: Report,
  flaws: [Flaw],
  face: Int,
  polygon: Face,
  surviving: Int,
  is_folded: Bool,
) {
  require lists_flaws(report, flaws),
    are_flaws_of(flaws_of(face, flaws), polygon, surviving, is_folded)
  claim tells_of(report, face, polygon, surviving, is_folded)

  listed_as_often(report.collapsed, flaws, flaw => flaw.surviving == 0, face)
  listed_as_often(
    report.partly_collapsed,
    flaws,
    flaw => flaw.surviving != 0 and flaw.surviving < flaw.triangles,
    face,
  )
  listed_as_often(report.folded, flaws, flaw => flaw.is_folded, face)
}

proof fn listed_as_often(entries: [Entry], flaws: [Flaw], belongs: fn(Flaw) -> Bool, face: Int) {
  require lists(entries, flaws.filter(belongs)), flaws_of(face, flaws).size <= 1
  claim times_listed(face, entries)
    == Int(flaws_of(face, flaws).size == 1 and belongs(flaws_of(face, flaws)[0]))

  if flaws.last() is some(last) {
    listed_as_often(
      entries[..entries.size - Int(belongs(last))],
      flaws[..flaws.size - 1],
      belongs,
      face,
    )
  }
}
