// Moves scholars' notes from the model's faces to the pieces' triangles.
import json { Json, RawJson }
import ./borders
import ./members
import ./piece { Piece }
import ./surface { Triangle }

// A note is passed on as it was written, so it may have any fields besides `faces`. Face numbers in
// this module count from 1, as they do in a note.
pub data Note { original: RawJson, faces: List<Int> }

data Attachment is Json { faces: List<Int> }

pub fn read(text: [u8]) -> List<Note> {
  attachments = json.decode_strict<List<Attachment>>(text, ignores_unknown_names: true)
  originals = json.decode_strict<List<RawJson>>(text)
  List.filled_by(originals.size, at => Note {
    original: originals[at],
    faces: attachments[at].faces,
  })
}

pub data NoSuchFace { note_number: Int, face: Int }

// A face that doesn't exist suggests that the notes were made on another version of the model.
pub fn check_faces(notes: [Note], face_count: Size) {
  claim succeeds == notes.all(note => note.faces.all(face => 1 <= face <= face_count))

  for at, note in notes {
    if note.faces.first_where(face => not (1 <= face <= face_count)) is some(face) {
      fail NoSuchFace { note_number: at + 1, face }
    }
  }
}

// A piece's number, and a triangle's index in that piece.
pub type Location = (Size, Size)

pub data Remapped is Json { note: RawJson, triangles: List<Location>, collapsed_faces: List<Int> }

// True if there's a triangle at the location, and it was cut from this face.
spec fn is_from(pieces: [Piece], location: Location, face: Int) -> Bool {
  location.0 < pieces.size
    and location.1 < pieces[location.0].triangles.size
    and pieces[location.0].triangles[location.1].source.face + 1 == face
}

spec fn covers_exactly(triangles: [Location], pieces: [Piece], faces: [Int]) -> Bool {
  every location: Location {
    triangles.has(location) == any face in faces { is_from(pieces, location, face) }
  }
}

// True if the list is in order, and has nothing twice.
spec fn ascends<T: Exact + Ordered>(items: [T]) -> Bool {
  every at in 1..items.size { items[at - 1] < items[at] }
}

spec fn lists_collapsed(collapsed: [Int], pieces: [Piece], faces: [Int]) -> Bool {
  every face: Int {
    collapsed.has(face)
      == (faces.has(face) and not any location: Location { is_from(pieces, location, face) })
  }
}

pub spec fn is_remapped(remapped: Remapped, note: Note, pieces: [Piece]) -> Bool {
  opaque
  remapped.note == note.original
    and covers_exactly(remapped.triangles, pieces, note.faces)
    and ascends(remapped.triangles)
    and lists_collapsed(remapped.collapsed_faces, pieces, note.faces)
    and ascends(remapped.collapsed_faces)
}

pub fn remap(notes: [Note], pieces: [Piece]) -> List<Remapped> {
  claim result.size == notes.size
  claim every at, note in notes { is_remapped(result[at], note, pieces) }

  locations = locate(Set.of(notes.flat_map(note => note.faces)), pieces)
  searched: ProofOnly<List<Piece>> = proof_only(pieces)
  notes.map(note => remap_note(note, locations, searched))
}

// A note without its `faces`, which would be most of a viewer's first download.
pub data CoarseNote is Json { note: RawJson, triangles: List<Location> }

// Each triangle of a coarse copy is marked with a face that has the same notes as all that it
// covers, so notes move onto copies just as they do onto pieces.
pub fn remap_onto_copies(
  notes: [Note],
  full: [Remapped],
  pieces: [Piece],
  copies: [Piece],
) -> List<CoarseNote> {
  claim result.size == notes.size
  claim every at, coarse_note in result {
    full.get(at) is some(whole) and agrees_with(coarse_note, whole, pieces, copies)
  }

  on_copies = remap(notes, copies)
  List.filled_by(notes.size, at => {
    triangles = on_copies[at].triangles
    if not borders.are_same(
      triangles_at(full[at].triangles, pieces),
      triangles_at(triangles, copies),
    ) {
      panic("a note has the same border in the copies")
    }

    CoarseNote { note: members.without(full[at].note, "faces"), triangles }
  })
}

// True if the coarse note lists triangles of the copies in order, which have the full note's
// border.
pub spec fn agrees_with(
  coarse_note: CoarseNote,
  full: Remapped,
  pieces: [Piece],
  copies: [Piece],
) -> Bool {
  opaque
  ascends(coarse_note.triangles)
    and are_in(coarse_note.triangles, copies)
    and are_in(full.triangles, pieces)
    and borders.have_same_border(
      full.triangles.map(location => pieces[location.0].triangles[location.1].source),
      coarse_note.triangles.map(location => copies[location.0].triangles[location.1].source),
    )
}

spec fn are_in(locations: [Location], pieces: [Piece]) -> Bool {
  every location in locations {
    location.0 < pieces.size and location.1 < pieces[location.0].triangles.size
  }
}

fn triangles_at(locations: [Location], pieces: [Piece]) -> List<Triangle> {
  locations.map(location => pieces[location.0].triangles[location.1].source)
}

// Finds the triangles of each wanted face. A face that has none gets no entry.
fn locate(wanted: Set<Int>, pieces: [Piece]) -> Map<Int, List<Location>> {
  claim every face: Int {
    every location: Location {
      is_listed(result, face, location) == (wanted.has(face) and is_from(pieces, location, face))
    }
  }

  claim has_no_repeats(result)

  var locations = Map<Int, List<Location>>()
  for number, piece in pieces {
    invariant lists_all_before(locations, wanted, pieces, number, 0) and has_no_repeats(locations)

    for index, triangle in piece.triangles {
      invariant lists_all_before(locations, wanted, pieces, number, index)
        and has_no_repeats(locations)

      face = Int(triangle.source.face) + 1
      if wanted.has(face) { locations.get_or_insert(face, []).push((number, index)) }
    }
  }

  locations
}

spec fn lists_all_before(
  locations: Map<Int, List<Location>>,
  wanted: Set<Int>,
  pieces: [Piece],
  number: Int,
  index: Int,
) -> Bool {
  every face: Int {
    every location: Location {
      is_listed(locations, face, location)
        == (wanted.has(face)
          and is_from(pieces, location, face)
          and (location.0 < number or (location.0 == number and location.1 < index)))
    }
  }
}

spec fn is_listed(locations: Map<Int, List<Location>>, face: Int, location: Location) -> Bool {
  locations.get(face) is some(listed) and listed.has(location)
}

spec fn has_no_repeats(locations: Map<Int, List<Location>>) -> Bool {
  every _, listed in locations {
    listed.size > 0 and listed.all_distinct(location => location)
  }
}

fn remap_note(
  note: Note,
  locations: Map<Int, List<Location>>,
  pieces: ProofOnly<List<Piece>>,
) -> Remapped {
  proved require has_no_repeats(locations)
  proved require every face in note.faces {
    every location: Location {
      is_listed(locations, face, location) == is_from(pieces, location, face)
    }
  }

  claim is_remapped(result, note, pieces)

  faces = Set.of(note.faces).keys()
  var triangles = List<Location>()
  for at, face in faces {
    invariant covers_exactly(triangles, pieces, faces[..at])
    invariant triangles.all_distinct(location => location)

    if locations.get(face) is some(listed) { triangles.extend(listed) }
  }

  triangles.sort()
  collapsed_faces = faces.filter(face => not locations.has(face)).sorted()
  prove every face in note.faces {
    if locations.get(face) is some(listed) { is_from(pieces, listed[0], face) }
  }

  prove lists_collapsed(collapsed_faces, pieces, note.faces)
  prove covers_exactly(triangles, pieces, note.faces)
  prove ascends(triangles) and ascends(collapsed_faces)
  Remapped { note: note.original, triangles, collapsed_faces }
}
