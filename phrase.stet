// Text that has been split into displayed characters and measured. The rest of the package only
// handles whole Characters, so it has no way to split one.

// A total of characters' widths. It has 128 bits so that no widths that a caller gives overflow it.
pub type Width = i128

pub data Character { text: Str, width: Size }

pub type Phrase { pub readonly characters: List<Character>, pub readonly width: Width }

pub fn Phrase.new(take characters: List<Character>) -> Phrase {
  width = total_width(characters)
  Phrase { characters, width }
}

pub fn total_width(characters: [Character]) -> Width {
  characters.sum(character => Width(character.width))
}

pub fn Phrase.measured(text: Str, split: fn(Str) -> List<Str>, measure: fn(Str) -> Size) -> Phrase {
  phrase = Phrase.new(split(text).map(piece => Character { text: piece, width: measure(piece) }))

  // The line is built from the pieces, so carrying on would silently change the caller's text.
  if phrase.text() != text { panic("the characters from `split` don't make up the text") }
  phrase
}

pub fn Phrase.text(self) -> Text {
  var text = ""
  for character in @characters { text.add(character.text) }
  text
}

// Joins the phrases that are there, with a separator between each pair.
pub fn join(parts: [Phrase?], separator: Phrase) -> Phrase {
  var characters = List<Character>(), is_first = true
  for part in parts {
    phrase = part else continue
    if not is_first { characters.extend(separator.characters) }
    characters.extend(phrase.characters)
    is_first = false
  }

  Phrase.new(characters)
}
