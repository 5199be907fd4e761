// Keeps a text on one line.
part proofs/breaks

// Returns the text with one space in place of each line break. CR LF counts as one.
pub fn as_spaces(text: Str) -> Text {
  claim has_spaces_for_breaks(result, text)
  claim is_one_line(result)
  claim if is_one_line(text) { result == text }
  claim result.is_empty() == text.is_empty()

  // Nothing that there is to read is lost, added, changed or moved.
  claim utf8_chars(result).filter(is_content) == utf8_chars(text).filter(is_content) by {
    utf8_chars_replaced(text, "\r\n", " ", is_content)
    spaces_keep_content(utf8_chars(text.bytes.replace("\r\n", " ")))
  }

  prove text.char_list().map(char => Int(u32(char))) == utf8_chars(text)
  proof if is_one_line(text) { one_line_needs_no_spaces(text) }
  if not text.chars.any(is_line_break) { return text }
  chars = text.replace("\r\n", " ").char_list()
  Text.from_chars(chars.map(char => if is_line_break(char) { ' ' } else { char }))
}

fn is_line_break(char: Char) -> Bool { char is '\n'..='\r' | '\u{85}' | '\u{2028}' | '\u{2029}' }

// Whether `spaced` is `text` with one space for each line break, and no other change.
pub spec fn has_spaces_for_breaks(spaced: [u8], text: [u8]) -> Bool {
  opaque

  utf8_chars(spaced) == utf8_chars(text.replace("\r\n", " ")).map(space_if_break)
}

spec fn space_if_break(code: Int) -> Int {
  if spec_is_line_break(code) { 0x20 } else { code }
}

pub spec fn is_one_line(text: [u8]) -> Bool {
  opaque

  every code in utf8_chars(text) { not spec_is_line_break(code) }
}

// Whether the code point is neither a space nor a line break.
spec fn is_content(code: Int) -> Bool { code != 0x20 and not spec_is_line_break(code) }

// Whether Unicode says that the code point always ends a line. This is the claims' own version of
// `is_line_break`, so that a slip there can't change what's claimed.
spec fn spec_is_line_break(code: Int) -> Bool {
  0xa <= code <= 0xd or code == 0x85 or code == 0x2028 or code == 0x2029
}
