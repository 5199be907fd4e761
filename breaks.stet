// Keeps a text on one line.

// Whether `text` has none of the characters that Unicode says always end a line.
pub spec fn is_one_line(text: [u8]) -> Bool {
  every code in utf8_chars(text) {
    not (0xa <= code <= 0xd or code == 0x85 or code == 0x2028 or code == 0x2029)
  }
}
