// How typed or pasted text is read as a list of skills' names. README.md gives the rule.
import unicode

pub fn is_separator(c: Char) -> Bool { c is ',' | ';' | '\t' | '\n' | '\r' }

// Reads the text as a whole list, so its end also ends a name.
pub fn names_in(text: Str) -> List<Text> {
  var names = List<Str>(), rest = text
  loop {
    (name, after) = cut_name(rest)
    names.push(name)
    rest = after else return trimmed(names)
  }
}

// Gives the names that no more typing could change, and the text that follows them.
pub fn ended_names(text: Str) -> (List<Text>, Text) {
  var names = List<Str>(), rest = text
  while not is_in_quotes(rest) {
    (name, some(after)) = cut_name(rest) else break
    names.push(name)
    rest = after
  }

  (trimmed(names), rest)
}

// Gives text that's read as this name, unless its own quote marks are in the way.
pub fn as_typed(name: Str) -> Text {
  if names_in(name) == [name] { name } else { "\"{name}\"" }
}

// Whether the text begins with a quote mark that's still to be closed.
pub fn is_in_quotes(text: Str) -> Bool {
  after_spaces(text).strip_prefix(`"`) is some(inside) and closing_mark(inside) is none
}

// Leaves out the blank ones too.
fn trimmed(names: [Str]) -> List<Text> {
  names.map(name => Text(unicode.trim(name))).filter(name => not name.is_empty())
}

// Gives the first name, and the text after its separator, if it has one.
fn cut_name(text: Str) -> (Str, Str?) {
  (name, rest) = quoted_name(text) else unicode.split_prefix_where(text, c => not is_separator(c))
  (name, if rest.is_empty() { none } else { rest[1..] })
}

// If quotes go around the whole of the first name, gives that and the text from its separator on.
fn quoted_name(text: Str) -> (Str, Str)? {
  inside = try after_spaces(text).strip_prefix(`"`)
  end = try closing_mark(inside)
  if ends_name(inside[end + 1..]) { (inside[..end], after_spaces(inside[end + 1..])) } else { none }
}

// Finds the mark that closes a quotation. One character serves to open a quotation, to close it and
// for inches, so only what's beside a mark can tell which it is.
fn closing_mark(inside: Str) -> Int? {
  var inner_quotations = 0, previous = ' '
  for (at, c) in unicode.char_indices(inside) {
    if c == '"' {
      if inner_quotations == 0 and ends_name(inside[at + 1..]) { return at }

      // A mark that begins a word opens an inner quotation, as in `"Say "stop", then go"`. One that
      // follows a digit is for inches, as in `"2" nails, long"`.
      begins_word = is_space(previous) or is_separator(previous)
      is_inch_mark = previous.is_digit()
      if begins_word {
        inner_quotations += 1
      } else if inner_quotations > 0 {
        inner_quotations -= 1
      } else if not is_inch_mark {
        return at
      }
    }

    previous = c
  }

  none
}

fn ends_name(text: Str) -> Bool {
  unicode.split_prefix_where(after_spaces(text), c => not is_separator(c)).0.is_empty()
}

fn after_spaces(text: Str) -> Str { unicode.split_prefix_where(text, is_space).1 }

fn is_space(c: Char) -> Bool { unicode.trim("{c}").is_empty() and not is_separator(c) }
