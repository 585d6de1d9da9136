// Follows a model's `usemtl`, `mtllib` and `usemap` names, to say which photograph each face is on.
import ./problems { Problem }

// The names in an `mtllib` and a `usemap`. They're only compared, so they needn't be UTF-8.
data Source { library: List<u8> = [], map: List<u8> = [] }

pub type Photographs {
  // This has each `usemtl` name so far, with the source of its first face once there is one. A
  // photograph's number is its position here.
  known: Map<Text, Source?> = Map(),

  // These are from the latest statement of each kind.
  current: Size? = none,
  source: Source = Source {},
}

pub fn Photographs.new() -> Photographs { Photographs {} }

pub fn Photographs.choose(edit self, name: Str) { @current = @known.position_or_insert(name, none) }

pub fn Photographs.set_library(edit self, name: [u8]) { @source.library = name }

pub fn Photographs.set_map(edit self, name: [u8]) { @source.map = name }

// Returns the number of the photograph that a face here is on.
pub fn Photographs.place_face(edit self) -> Size {
  number = @current else @known.position_or_insert("", none)
  @current = number
  edit first = @known.value_at(number)
  if first is none { first = copy @source }
  if first is some(source) and source != @source { fail Problem.mixed_photographs }
  number
}

pub fn Photographs.names(self) -> List<Text> { @known.keys() }
