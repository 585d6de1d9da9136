// Models for the tests of several modules.
import ./model { Model }
import ./obj

pub fn read_model(text: Str) -> Model {
  var reader = obj.Reader.new()
  for line in text.lines() { reader.add_line(line) }
  reader.finish()
}
