// Reads a Wavefront OBJ file, a line at a time.
import ./grid { Coordinate }
import ./model { Corner, Face, Model }

pub table Problem   | message: Str {
  bad_position      | "a position needs three numbers, each between -4e9 and 4e9"
  bad_spot          | "a spot needs one or two numbers, each between -4e9 and 4e9"
  bad_corner        | "a corner has to name a position and a spot, as in 12/7"
  no_such_position  | "a corner names a position that no earlier line gives"
  no_such_spot      | "a corner names a spot that no earlier line gives"
  too_few_corners   | "a face needs at least three corners"
  bad_photograph    | "the photograph's name isn't UTF-8"
  mixed_photographs | "an earlier face has the same usemtl name, but a different mtllib or usemap. Give each photograph its own usemtl name"
  unknown_statement | "this isn't a statement of a polygon model in OBJ format"
  unfinished_line   | "the file ends in the middle of a continued line"
  swallows_next     | "this line ends in a backslash, but the next one begins a statement. Remove the backslash"
  cut_short         | "the last line has no ending, so the file may have been cut short. If it's whole, end the line"
  too_many          | "the model has over 2^32 positions, spots or faces"
  no_faces          | "the model has no faces"
}

pub data Invalid { line: Int, problem: Problem }

type Kind = position | spot | face | photograph | library | map | dropped

fn kind_of(keyword: [u8]) -> Kind? {
  match keyword {
    "v" => :position
    "vt" => :spot
    "f" => :face
    "usemtl" => :photograph
    "mtllib" => :library
    "usemap" => :map
    // These say nothing about the shape of a face or its place on a photograph.
    "vn" | "vp" | "g" | "o" | "s" | "mg" | "l" | "p" | "maplib" => :dropped
    else => none
  }
}

const byte_order_mark = "\u{feff}"

// The names in the latest `mtllib` and `usemap`. They're only compared, so they needn't be UTF-8.
data Source { library: List<u8> = [], map: List<u8> = [] }

pub type Reader {
  model: Model = Model {},
  photograph_ids: Map<Text, u32> = Map(),
  photograph: u32? = none,
  source: Source = Source {},
  photograph_sources: Map<u32, Source> = Map(),  // Each is from the photograph's first face.
  lines_read: Int = 0,
  statement_line: Int = 1,
  continued: List<u8> = [],  // These are the earlier lines of a statement that isn't finished.
}

pub fn Reader.new() -> Reader { Reader {} }

// Takes the text up to and including an LF, or else the rest of the file. A bare CR ends a line
// too, or a comment could swallow a face.
pub fn Reader.add_line(edit self, text: [u8]) {
  var rest = text.trim_end()
  is_ended = text[rest.size..].any(byte => byte is '\n' | '\r')
  if @lines_read == 0 { rest = rest.strip_prefix(byte_order_mark) else rest }
  while rest.cut('\r') is (line, some(later)) {
    @add_one_line(line, is_ended: true)
    rest = later
  }

  @add_one_line(rest, is_ended)
}

fn Reader.add_one_line(edit self, line: [u8], is_ended: Bool) {
  @lines_read += 1
  if @continued.is_empty() { @statement_line = @lines_read }
  text = without_comment(line.trim(), @continued)
  if not is_ended and not text.is_empty() {
    fail Invalid { line: @lines_read, problem: :cut_short }
  }

  start = text.strip_suffix("\\")
  if not @continued.trim_start().is_empty() and begins_statement(start else text) {
    fail Invalid { line: @lines_read - 1, problem: :swallows_next }
  }

  if start is some(begun) {
    @continued.extend(begun)
    @continued.push(' ')
    return
  }

  if @continued.is_empty() { return @add_statement(text) }
  @continued.extend(text)
  statement = replace(edit @continued, [])
  @add_statement(statement.trim())
}

pub fn Reader.finish(take self) -> Model {
  if not @continued.is_empty() { fail @invalid(:unfinished_line) }
  if @model.faces.is_empty() { fail @invalid(:no_faces) }
  take @model
}

fn begins_statement(text: [u8]) -> Bool {
  text.words().first() is some(word) and kind_of(word) is not none
}

// `earlier` is the part of the statement that came before this line.
fn without_comment(line: [u8], earlier: [u8]) -> [u8] {
  from line

  at = line.find('#') else return line
  before = line[..at]
  match kind_of(earlier.words().first() else before.words().first() else "") {
    // Exporters write names such as "Material #25", so a name can't be followed by a comment.
    some(:photograph | :library | :map) => line
    // Some write a failed number as -1.#IND00. Its # is kept, so that it isn't taken for -1.
    some(:position | :spot) if before.ends_with(".") => line[..at + 1]
    else => before.trim_end()
  }
}

fn Reader.invalid(self, problem: Problem) -> Invalid { Invalid { line: @statement_line, problem } }

fn Reader.add_statement(edit self, statement: [u8]) {
  keyword = statement.words().first() else return
  rest = statement[keyword.size..]
  kind = kind_of(keyword) else fail @invalid(:unknown_statement)
  match kind {
    :position => @model.positions.push(
      read_coordinates(rest, required: 3, kept: 3) else fail @invalid(:bad_position)
    )
    :spot => {
      [u, v, _] = read_coordinates(rest, required: 1, kept: 2) else fail @invalid(:bad_spot)
      @model.spots.push([u, v])
    }
    :face => @add_face(rest)
    :photograph => {
      @photograph = @photograph_id(rest.trim().utf8() else fail @invalid(:bad_photograph))
    }
    :library => @source.library = rest.trim()
    :map => @source.map = rest.trim()
    :dropped => {}
  }
}

// Any numbers after the first `kept`, such as a position's color, are checked and dropped.
fn read_coordinates(text: [u8], required: Int, kept: Int) -> [Coordinate; 3]? {
  require kept <= 3

  var coordinates: [Coordinate; 3] = [0; 3], count = 0
  for word in text.words() {
    if count < kept {
      coordinates[count] = try grid.read_coordinate(word)
    } else if word.to_float() is none {
      return none
    }

    count += 1
  }

  if count >= required { coordinates } else { none }
}

fn Reader.photograph_id(edit self, name: Str) -> u32 {
  if @photograph_ids.get(name) is some(known) { return known }
  id = @id(@model.photographs.size)
  @photograph_ids[name] = id
  @model.photographs.push(name)
  id
}

fn Reader.id(self, index: Size) -> u32 { u32.of(index) else fail @invalid(:too_many) }

fn Reader.add_face(edit self, text: [u8]) {
  _ = @id(@model.faces.size)
  written = text.words().map(word => @read_corner(word))
  if written.size < 3 { fail @invalid(:too_few_corners) }
  kept = @model.without_repeats(written)
  start = @model.corners.size

  // With fewer than three left, the face will collapse, and is reported as it was written.
  @model.corners.extend(if kept.size < 3 { written } else { kept })
  end = @model.corners.size
  photograph = @photograph else @photograph_id("")
  if @photograph_sources.get_or_insert_by(photograph, () => @source) != @source {
    fail @invalid(:mixed_photographs)
  }

  @model.faces.push(Face { start, end, photograph, line: @statement_line })
}

// Reads position/spot or position/spot/normal.
fn Reader.read_corner(self, word: [u8]) -> Corner {
  (position_digits, some(rest)) = word.cut('/') else fail @invalid(:bad_corner)
  (spot_digits, normal) = rest.cut('/')
  if normal is some(digits) and not digits.is_empty() and digits.to_int() is none {
    fail @invalid(:bad_corner)
  }

  position = position_digits.to_int() else fail @invalid(:bad_corner)
  spot = spot_digits.to_int() else fail @invalid(:bad_corner)
  Corner {
    position: @id(resolve(position, @model.positions.size) else fail @invalid(:no_such_position)),
    spot: @id(resolve(spot, @model.spots.size) else fail @invalid(:no_such_spot)),
  }
}

// OBJ counts from 1, or backward from -1 for the latest.
fn resolve(number: Int, count: Size) -> Size? {
  claim if result is some(index) { index < count }

  if 1 <= number <= count {
    number - 1
  } else if -count <= number <= -1 {
    count + number
  } else {
    none
  }
}
