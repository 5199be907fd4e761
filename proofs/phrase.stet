// Lemmas about the text that a phrase's characters make up.
part of phrase

// If no part is missing, joining the phrases is the same as joining their texts.
pub proof fn joining_all(parts: [Phrase?], separator: Phrase, texts: [[u8]]) {
  require parts.size == texts.size
  require every at, part in parts { part is some(phrase) and phrase.bytes() == texts[at] }
  claim joined(parts, separator).flat_map(character => character.text.bytes)
    == texts.join(separator.bytes())

  if parts.size > 0 {
    joining_all(parts[..parts.size - 1], separator, texts[..texts.size - 1])
  }
}

// A text has a line break just if one of its characters does.
pub proof fn breaks_are_in_characters(characters: [Character]) {
  claim is_one_line(characters.flat_map(character => character.text.bytes))
    == every character in characters { is_one_line(character.text) }

  if characters.size > 0 { breaks_are_in_characters(characters[1..]) }
}
