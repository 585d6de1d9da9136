// Takes a member out of a JSON object, and leaves the others exactly as they were written. Parsing
// the object and writing it again would respell its strings.
import json { RawJson }

pub fn without(object: RawJson, name: Str) -> RawJson {
  compact = object.json()
  kept = split(compact).filter(member => not is_named(member, name))
  RawJson.read_json("\{{kept.join(",")}\}") else panic("an object's members make an object")
}

// Returns the text of each member, such as `"faces":[1,2]`. The object is valid, and has no blanks.
fn split(object: Str) -> List<Str> {
  var members = List<Str>(), start = 1, at = 1, depth = 0
  while at < object.size - 1 {
    match object[at] {
      '"' => at = closing_quote(object, at)
      '[' | '{' => depth += 1
      ']' | '}' => depth -= 1
      ',' if depth == 0 => {
        members.push(object[start..at])
        start = at + 1
      }
      else => {}
    }

    at += 1
  }

  if start < at { members.push(object[start..at]) }
  members
}

fn closing_quote(text: Str, opening: Int) -> Int {
  var at = opening + 1
  while text[at] != '"' {
    at += if text[at] == '\\' { 2 } else { 1 }
  }

  at
}

fn is_named(member: Str, name: Str) -> Bool {
  json.try_decode<Text>(member[..closing_quote(member, 0) + 1]) is some(found) and found == name
}
