// A `split` and a `measure` for a terminal. README.md shows them, for callers to copy.
import unicode

// A colour code is one character, so a cut never ends inside it.
pub fn characters(text: Str) -> List<Str> {
  var found = List<Str>(), rest = text
  while not rest.is_empty() {
    character = leading_colour_code(rest) else unicode.first_graphemes(rest, 1)
    found.push(character)
    rest = rest.trim_prefix(character)
  }

  found
}

// A colour code has no width, so a cut keeps it. A tab counts as the most that it can take.
pub fn columns(character: Str) -> Size {
  if character == "\t" { return 8 }
  if leading_colour_code(character) is not none { return 0 }
  unicode.display_width(character)
}

const colour_parameters = ascii_set("0123456789;:")

fn leading_colour_code(text: Str) -> Str? {
  if not text.starts_with("\u{1b}[") { return none }
  end = text.skip(2, colour_parameters)
  if text.get(end) == 'm' { text.first_bytes(end + 1) } else { none }
}
