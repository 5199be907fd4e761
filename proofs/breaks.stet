// Lemmas about replacing line breaks.
part of breaks

proof fn one_line_needs_no_spaces(text: Str) {
  require is_one_line(text)
  claim has_spaces_for_breaks(text, text)

  // The bytes of a CR LF can't hide inside another character, so there's none to replace.
  if text.find_bytes("\r\n") is some(at) { utf8_chars_cut(text, at) }
}

proof fn spaces_keep_content(codes: [Int]) {
  claim codes.map(space_if_break).filter(is_content) == codes.filter(is_content)

  if codes.size > 0 { spaces_keep_content(codes[..codes.size - 1]) }
}
