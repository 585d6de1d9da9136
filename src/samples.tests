// Models for the tests of several modules.
import ./model { Model }
import ./obj

pub fn read_model(text: Str) -> Model {
  var reader = obj.Reader.new()
  for line in text.lines() { reader.add_line(line) }
  reader.finish()
}

// Returns a wall of unit squares, whose left edge is at x = `left`. Its indices count backward, so
// that walls can be joined into one file.
pub fn wall(columns: Int, rows: Int, left: Int = 0) -> Text {
  var text = ""
  for row in 0..=rows {
    for column in 0..=columns {
      text.add("v {left + column} 0 {row}\nvt {column}e-3 {row}e-3\n")
    }
  }

  for row in 0..rows {
    for column in 0..columns {
      low = (row - rows - 1) * (columns + 1) + column
      high = low + columns + 1
      text.add("f {low}/{low} {low + 1}/{low + 1} {high + 1}/{high + 1} {high}/{high}\n")
    }
  }

  text
}
