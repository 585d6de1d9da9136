// The reasons why a model is refused.
pub table Problem   | message: Str {
  bad_position      | "a position needs three numbers, each between -4e9 and 4e9"
  bad_spot          | "a spot needs one or two numbers, each between -4e9 and 4e9"
  bad_corner        | "a corner has to name a position and a spot, as in 12/7"
  no_such_position  | "a corner names a position that no earlier line gives"
  no_such_spot      | "a corner names a spot that no earlier line gives"
  too_few_corners   | "a face needs at least three corners"
  bad_photograph    | "the photograph's name isn't UTF-8"
  mixed_photographs | "an earlier face has the same usemtl name, but a different mtllib or usemap. Give each photograph its own usemtl name"
  unknown_statement | "this isn't a statement of a polygon model in OBJ format"
  unfinished_line   | "the file ends in the middle of a continued line"
  swallows_next     | "this line ends in a backslash, but the next one begins a statement. Remove the backslash"
  cut_short         | "the last line has no ending, so the file may have been cut short. If it's whole, end the line"
  too_many          | "the model has over 2^32 positions, spots or faces"
  no_faces          | "the model has no faces"
}

pub data Invalid { line: Int, problem: Problem }
