// Keeps a text on one line.

// Returns the text with one space in place of each line break. CR LF counts as one.
pub fn as_spaces(text: Str) -> Text {
  claim is_one_line(result)
  claim if is_one_line(text) { result == text }
  claim result.is_empty() == text.is_empty()

  prove text.char_list().map(char => Int(u32(char))) == utf8_chars(text)
  if not text.chars.any(is_line_break) { return text }
  chars = text.replace("\r\n", " ").char_list()
  Text.from_chars(chars.map(char => if is_line_break(char) { ' ' } else { char }))
}

fn is_line_break(char: Char) -> Bool { char is '\n'..='\r' | '\u{85}' | '\u{2028}' | '\u{2029}' }

// Whether `text` has none of the characters that Unicode says always end a line.
pub spec fn is_one_line(text: [u8]) -> Bool {
  opaque

  every code in utf8_chars(text) {
    not (0xa <= code <= 0xd or code == 0x85 or code == 0x2028 or code == 0x2029)
  }
}
