fn without_faces(text: Str) -> Text {
  without(RawJson.read_json(text) else panic("the test has JSON"), "faces").json()
}

test without_faces {
  `{}`                                    => `{}`
  `{"faces":[1,2]}`                       => `{}`
  ` { "a" : 1.50, "faces" : [1, 2], "b" : null } ` => `{"a":1.50,"b":null}`
  `{"fa\u0063es":[],"\u00e9\ud800":"\ud800 𓂀"}` => `{"\u00e9\ud800":"\ud800 𓂀"}`
  `{"by":{"n":1,"faces":[1]},"faces":[]}` => `{"by":{"n":1,"faces":[1]}}`
  `{"a":"\",\"faces\":[","b\\":"}\\","faces":[]}` => `{"a":"\",\"faces\":[","b\\":"}\\"}`
}

test "any other member stays" (name: Text, value: json.Sample, is_first: Bool) {
  member = json.encode("_{name}") + ":" + value.tree().json()
  members = if is_first { "{member},\"faces\":[1]" } else { "\"faces\":[1],{member}" }
  expect without_faces("\{{members}\}") == "\{{member}\}"
}
