// Lemmas that carry the layout's claims from measured phrases back to the caller's texts.
part of fitline

// The measured forms in full are as wide as the segments' texts, and join to make the same line.
proof fn full_forms_match_texts(
  segments: [Segment],
  measured: [Forms],
  between: Phrase,
  mark: Phrase,
  split: fn(Str) -> List<Str>,
  measure: fn(Str) -> Size,
) {
  require measured.size == segments.size
  require every at, segment in segments {
    segment.is_measured_as(measured[at], mark, split, measure)
  }

  claim measured.sum(forms => forms.full.width + between.width)
    == segments.sum(segment => width_of(segment.text, split, measure) + between.width)
  claim phrase.joined(measured.map(forms => some(forms.full)), between)
      .flat_map(character => character.text.bytes)
    == segments.map(segment => segment.text).join(between.bytes())

  prove every at, segment in segments {
    measured[at].full.width == width_of(segment.text, split, measure)
  }

  phrase.joining_all(
    measured.map(forms => some(forms.full)),
    between,
    segments.map(segment => segment.text),
  )
}

// Each measured character is one that `split` found in a segment, and has the width that `measure`
// gave it.
proof fn characters_come_from_texts(
  segments: [Segment],
  measured: [Forms],
  mark: Phrase,
  split: fn(Str) -> List<Str>,
  measure: fn(Str) -> Size,
) {
  require measured.size == segments.size
  require every at, segment in segments {
    segment.is_measured_as(measured[at], mark, split, measure)
  }

  require every segment in segments { segment.is_one_line() }

  claim every forms in measured {
    every character: phrase.Character {
      if forms.has_character(character) and not mark.characters.has(character) {
        character.width == measure(character.text)
          and is_one_line(character.text)
          and any segment in segments { segment.is_source_of(character.text, split) }
      }
    }
  }

  prove every forms in measured {
    every character in forms.full.characters { is_one_line(character.text) }
  } by {
    phrase.breaks_are_in_characters(forms.full.characters)
  }

  prove every forms in measured {
    every wording in forms.shorter {
      every character in wording.characters { is_one_line(character.text) }
    }
  }
}

// A line of the caller's characters is whole characters, and has a line break only if one of them
// does.
proof fn line_is_whole_characters(
  line: Phrase,
  segments: [Segment],
  width: Int,
  split: fn(Str) -> List<Str>,
  measure: fn(Str) -> Size,
  separator: Str,
  ellipsis: Str,
) {
  require line.width <= max(width, 0)
  require every character in line.characters { character.width == measure(character.text) }
  require every character in line.characters {
    split(separator).has(character.text)
      or split(ellipsis).has(character.text)
      or any segment in segments { segment.is_source_of(character.text, split) }
  }

  claim is_whole_characters_within(
    line.bytes(),
    segments,
    width,
    split,
    measure,
    separator,
    ellipsis,
  )
  claim is_one_line(line.bytes())
    == every character in line.characters { is_one_line(character.text) }

  // This is the list that the first claim says exists.
  texts = line.characters.map(character => character.text)
  flat_map_same(
    texts,
    character => character.bytes,
    line.characters,
    character => character.text.bytes,
  )
  phrase.breaks_are_in_characters(line.characters)
}
