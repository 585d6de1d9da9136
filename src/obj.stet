// Builds a model from the statements of a Wavefront OBJ file.
import ./grid { Coordinate }
import ./model { Corner, Face, Model }
import ./photographs { Photographs }
import ./problems { Invalid, Problem }
import ./statements { Splitter, Statement }

pub type Reader { splitter: Splitter, builder: ModelBuilder = ModelBuilder {} }

pub fn Reader.new() -> Reader { Reader { splitter: Splitter() } }

// Takes the text up to and including an LF, or else the rest of the file.
pub fn Reader.add_lines(edit self, text: [u8]) {
  @splitter.add_lines(text, statement => {
    @builder.add(statement) catch problem { fail Invalid { line: statement.line, problem } }
  })
}

pub fn Reader.finish(take self) -> Model {
  @splitter.finish()
  if @builder.model.faces.is_empty() {
    fail Invalid { line: @splitter.first_line, problem: :no_faces }
  }

  @builder.model.photographs = @builder.photographs.names()
  take @builder.model
}

type ModelBuilder { model: Model = Model {}, photographs: Photographs = Photographs() }

fn ModelBuilder.add(edit self, statement: Statement) {
  rest = statement.rest
  match statement.kind {
    :position => @model.positions.push(
      read_coordinates(rest, required: 3, kept: 3) else fail Problem.bad_position
    )
    :spot => {
      [u, v, _] = read_coordinates(rest, required: 1, kept: 2) else fail Problem.bad_spot
      @model.spots.push([u, v])
    }
    :face => @add_face(rest, statement.line)
    :photograph => @photographs.choose(rest.trim().utf8() else fail Problem.bad_photograph)
    :library => @photographs.set_library(rest.trim())
    :map => @photographs.set_map(rest.trim())
    :dropped | :blank => {}
    :unknown => fail Problem.unknown_statement
  }
}

// Any numbers after the first `kept`, such as a position's color, are checked and dropped.
fn read_coordinates(text: [u8], required: Int, kept: Int) -> [Coordinate; 3]? {
  require kept <= 3

  var coordinates: [Coordinate; 3] = [0; 3], count = 0
  for word in text.words() {
    if count < kept {
      coordinates[count] = try grid.read_coordinate(word)
    } else if word.to_float() is none {
      return none
    }

    count += 1
  }

  if count >= required { coordinates } else { none }
}

fn to_id(index: Size) -> u32 { u32.of(index) else fail Problem.too_many }

fn ModelBuilder.add_face(edit self, text: [u8], line: Int) {
  _ = to_id(@model.faces.size)
  written = text.words().map(word => @read_corner(word))
  if written.size < 3 { fail Problem.too_few_corners }
  kept = @model.without_repeats(written)
  start = @model.corners.size

  // With fewer than three left, the face will collapse, and is reported as it was written.
  @model.corners.extend(if kept.size < 3 { written } else { kept })
  end = @model.corners.size
  photograph = to_id(@photographs.place_face())
  @model.faces.push(Face { start, end, photograph, line })
}

// Reads position/spot or position/spot/normal.
fn ModelBuilder.read_corner(self, word: [u8]) -> Corner {
  (position_digits, some(rest)) = word.cut('/') else fail Problem.bad_corner
  (spot_digits, normal) = rest.cut('/')
  if normal is some(digits) and not digits.is_empty() and digits.to_int() is none {
    fail Problem.bad_corner
  }

  position = position_digits.to_int() else fail Problem.bad_corner
  spot = spot_digits.to_int() else fail Problem.bad_corner
  Corner {
    position: to_id(resolve(position, @model.positions.size) else fail Problem.no_such_position),
    spot: to_id(resolve(spot, @model.spots.size) else fail Problem.no_such_spot),
  }
}

// OBJ counts from 1, or backward from -1 for the latest.
fn resolve(number: Int, count: Size) -> Size? {
  claim if result is some(index) { index < count }

  if 1 <= number <= count {
    number - 1
  } else if -count <= number <= -1 {
    count + number
  } else {
    none
  }
}
