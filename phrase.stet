// Text that has been split into displayed characters and measured. The rest of the package only
// handles whole Characters, so it has no way to split one.
part proofs/phrase

import ./breaks { is_one_line }

// A total of characters' widths. It has 128 bits so that no widths that a caller gives overflow it.
pub type Width = i128

// The width of one text, which has at most 2^56 characters, each at most 2^56 wide. A Width has
// room to add a few of these together.
pub type TextWidth = Width where 0 <= it <= 1 << 112

pub data Character { text: Str, width: Size }

pub type Phrase { pub readonly characters: List<Character>, pub readonly width: TextWidth }
  claim @width == @characters.sum(character => character.width)

pub fn Phrase.new(take characters: List<Character>) -> Phrase {
  claim identical(result.characters, old characters)

  width = total_width(characters)
  Phrase { characters, width }
}

pub fn total_width(characters: [Character]) -> TextWidth {
  claim result == characters.sum(character => character.width)

  characters.sum(character => Width(character.width))
}

pub fn Phrase.measured(text: Str, split: fn(Str) -> List<Str>, measure: fn(Str) -> Size) -> Phrase {
  claim result.width == split(text).sum(piece => measure(piece))
  claim result.is_measured(text, split, measure)
  claim if is_one_line(text) {
    every character in result.characters { is_one_line(character.text) }
  }

  claim before split_changed_text(changed) {
    split(changed).flat_map(piece => piece.bytes) != changed
  }

  phrase = Phrase.new(split(text).map(piece => Character { text: piece, width: measure(piece) }))
  prove phrase.bytes() == split(text).flat_map(piece => piece.bytes) by {
    flat_map_same(
      split(text),
      piece => piece.bytes,
      phrase.characters,
      character => character.text.bytes,
    )
  }

  proof breaks_are_in_characters(phrase.characters)

  // The line is built from the pieces, so carrying on would silently change the caller's text.
  if phrase.text() != text { split_changed_text(text) }
  phrase
}

// This is a function so that `fit` can claim that it's the only panic, and say when it happens.
pub fn split_changed_text(_text: Str) -> never {
  panic("the characters from `split` don't make up the text")
}

// Whether this is `text`, as the caller's functions split and measure it.
pub spec fn Phrase.is_measured(
  self,
  text: Str,
  split: fn(Str) -> List<Str>,
  measure: fn(Str) -> Size,
) -> Bool {
  @bytes() == text
    and @characters.map(character => character.text) == split(text)
    and every character in @characters { character.width == measure(character.text) }
}

pub fn Phrase.text(self) -> Text {
  claim result == @bytes()

  var text = ""
  for character in @characters { text.add(character.text) }
  text
}

// Whether there's no text, even if `split` found an empty character in that.
pub fn Phrase.is_empty(self) -> Bool {
  claim result == (@bytes().size == 0)

  @characters.all(character => character.text.is_empty())
}

// Joins the phrases that are there, with a separator between each pair.
pub fn join(parts: [Phrase?], separator: Phrase) -> Phrase {
  claim result.characters == joined(parts, separator)
  claim result.width == max(cost_of(parts, separator.width) - separator.width, 0)

  var characters = List<Character>(), is_first = true
  for at, part in parts {
    invariant characters == joined(parts[..at], separator)
    invariant is_first == parts[..at].all(each => each is none)
    invariant if is_first {
      characters.size == 0 and cost_of(parts[..at], separator.width) == 0
    }

    invariant if not is_first {
      characters.sum(character => character.width) + separator.width
        == cost_of(parts[..at], separator.width)
    }

    phrase = part else continue
    if not is_first { characters.extend(separator.characters) }
    characters.extend(phrase.characters)
    is_first = false
  }

  Phrase.new(characters)
}

// The width of the phrases that are there, with a gap after each.
pub spec fn cost_of(parts: [Phrase?], gap: Int) -> Int {
  parts.sum(part => if part is some(phrase) { phrase.width + gap } else { 0 })
}

// The characters of the phrases that are there, in order, with a separator between each pair.
pub spec fn joined(parts: [Phrase?], separator: Phrase) -> [Character] {
  claim every character in result {
    separator.characters.has(character)
      or any part in parts { part is some(phrase) and phrase.characters.has(character) }
  }

  last = parts.last() else return []
  before = parts[..parts.size - 1]
  phrase = last else return joined(before, separator)
  if before.all(part => part is none) { return phrase.characters }
  joined(before, separator) + separator.characters + phrase.characters
}

pub spec fn Phrase.bytes(self) -> [u8] { @characters.flat_map(character => character.text.bytes) }
