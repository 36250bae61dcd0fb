// How typed or pasted text is read as a list of skills' names.
import unicode

pub fn is_separator(c: Char) -> Bool { c is ',' | ';' | '\t' | '\n' | '\r' }

// Gives the names that a separator has ended, and the text that follows them.
pub fn ended_names(text: Str) -> (List<Text>, Text) {
  var names = List<Text>(), start = 0, is_quoted = false
  for (at, c) in unicode.char_indices(text) {
    if c == '"' { is_quoted = not is_quoted }
    if is_quoted or not is_separator(c) { continue }
    names.push(unicode.trim(text[start..at]))
    start = at + 1
  }

  (names.filter(name => not name.is_empty()), text[start..])
}

pub fn names_in(text: Str) -> List<Text> {
  (ended, rest) = ended_names(text)
  last = unicode.trim(rest)
  if last.is_empty() { ended } else { ended + [Text(last)] }
}
