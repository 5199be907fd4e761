// Lemmas about replacing line breaks.
part of breaks

proof fn one_line_needs_no_spaces(text: Str) {
  require is_one_line(text)
  claim has_spaces_for_breaks(text, text)

  if text.find_bytes("\r\n") is some(at) {
    prove text[at] == '\r'
    utf8_chars_cut(text, at)
    prove utf8_chars(text.bytes[at..])[0] == 0xd
    prove utf8_chars(text).has(0xd)
  }

  prove text.bytes.replace("\r\n", " ") == text.bytes
}

proof fn spaces_keep_content(codes: [Int]) {
  claim codes.map(space_if_break).filter(is_content) == codes.filter(is_content)

  if codes.size > 0 { spaces_keep_content(codes[..codes.size - 1]) }
}
