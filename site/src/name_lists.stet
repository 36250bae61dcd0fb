// How typed or pasted text is read as a list of skills' names. README.md gives the rule.
import unicode

pub fn is_separator(c: Char) -> Bool { c is ',' | ';' | '\t' | '\n' | '\r' }

pub fn names_in(text: Str) -> List<Text> { read_names(text, is_finished: true).0 }

// Gives the names that no more typing could change, and the text that follows them.
pub fn ended_names(text: Str) -> (List<Text>, Text) { read_names(text, is_finished: false) }

// Gives text that's read as this name, unless its own quote marks are in the way.
pub fn as_typed(name: Str) -> Text {
  if names_in(name) == [name] { name } else { "\"{name}\"" }
}

// Whether the text begins with a quote mark that's still to be closed.
pub fn is_in_quotes(text: Str) -> Bool {
  after_spaces(text).strip_prefix(`"`) is some(inside) and closing_mark(inside) is none
}

fn read_names(text: Str, is_finished: Bool) -> (List<Text>, Text) {
  var names = List<Text>(), rest = text
  while is_finished or not is_in_quotes(rest) {
    (name, after) =
      quoted_name(rest) else unicode.split_prefix_where(rest, c => not is_separator(c))
    if after.is_empty() and not is_finished { break }
    if not unicode.trim(name).is_empty() { names.push(unicode.trim(name)) }
    if after.is_empty() { return (names, "") }
    rest = after[1..]
  }

  (names, rest)
}

// If quotes go around the whole of the first name, gives that and the text from its separator on.
fn quoted_name(text: Str) -> (Str, Str)? {
  inside = try after_spaces(text).strip_prefix(`"`)
  end = try closing_mark(inside)
  if ends_name(inside[end + 1..]) { (inside[..end], after_spaces(inside[end + 1..])) } else { none }
}

// Finds the mark that closes a quotation, past any inch marks and quotations inside it.
fn closing_mark(inside: Str) -> Int? {
  var depth = 0, previous = ' '
  for (at, c) in unicode.char_indices(inside) {
    if c == '"' {
      if depth == 0 and ends_name(inside[at + 1..]) { return at }
      if is_space(previous) or is_separator(previous) {
        depth += 1
      } else if depth > 0 {
        depth -= 1
      } else if not previous.is_digit() {
        return at
      }
    }

    previous = c
  }

  none
}

fn ends_name(text: Str) -> Bool {
  unicode.split_prefix_where(after_spaces(text), c => not is_separator(c)).0.is_empty()
}

fn after_spaces(text: Str) -> Str { unicode.split_prefix_where(text, is_space).1 }

fn is_space(c: Char) -> Bool { unicode.trim("{c}").is_empty() and not is_separator(c) }
