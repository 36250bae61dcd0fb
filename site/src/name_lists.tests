test names_in {
  " , ;\t\u{a0}, \"\" "                 => []
  "Glue,Sawing; Oil\tWax\r\nStain"      => ["Glue", "Sawing", "Oil", "Wax", "Stain"]
  `2" nails, 3" nails`                  => [`2" nails`, `3" nails`]
  `Nails 2", Nails 3"`                  => [`Nails 2"`, `Nails 3"`]
  ` "Look, listen; feel" , " Cooling "` => ["Look, listen; feel", "Cooling"]
  `"Stop" signal, Say "go"`             => [`"Stop" signal`, `Say "go"`]
  `"Stop" and "Go"`                     => [`"Stop" and "Go"`]
  `Say "stop, go"`                      => [`Say "stop`, `go"`]
  `"Stop, go" signal`                   => [`"Stop`, `go" signal`]
  `"Unclosed, Glue, "Look, listen"`     => [`"Unclosed`, "Glue", "Look, listen"]
  `"2" nails, long", "Nails, 2""`       => [`2" nails, long`, `Nails, 2"`]
  `"Say "stop", then go"`               => [`Say "stop", then go`]
  `""Look, listen""`                    => [`"Look, listen"`]
  `“Look, listen”`                      => ["“Look", "listen”"]
}

table Key | text: Str {
  letter  | "é"
  digit   | "2"
  space   | " "
  comma   | ","
  quote   | `"`
  opening | `, "`
}

test "a list that's typed a key at a time is read as it is when it's pasted" (keys: List<Key>) {
  text = keys.map(key => key.text).join("")
  var names = List<Text>(), left = ""
  for c in text.chars {
    (ended, rest) = ended_names("{left}{c}")
    names.extend(ended)
    left = rest
  }

  expect names + names_in(left) == names_in(text)
}

table Sample | text: Str {
  plain      | "Glue"
  inch       | `2" nails`
  last       | `Nails 2"`
  begun      | `"Stop" signal`
  ended      | `Say "go"`
  comma      | "Look, listen"
  both       | `2" nails; long`
  marked     | `"Look, listen"`
}

test "names come back as they were written, whatever is beside them" (samples: List<Sample>) {
  expect names_in(samples.map(it => as_typed(it.text)).join(", "))
    == samples.map(it => Text(it.text))
}
