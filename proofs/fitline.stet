// What the proof of `fit` carries from the caller's segments to their measured forms.
part of fitline

// Whether `character` is one of this segment's, as the caller's functions split and measure it.
spec fn Segment.gives(
  self,
  character: phrase.Character,
  split: fn(Str) -> List<Str>,
  measure: fn(Str) -> Size,
) -> Bool {
  character.width == measure(character.text)
    and @has_character(character.text, split)
    and if @is_one_line() { is_one_line(character.text) }
}

// All that the proof of `fit` needs to know about a segment's forms.
spec fn Segment.has_forms(
  self,
  forms: Forms,
  ellipsis: Phrase,
  split: fn(Str) -> List<Str>,
  measure: fn(Str) -> Size,
) -> Bool {
  (every text: Str {
    if ellipsis.is_measured(text, split, measure) { @is_measured_as(forms, text, split, measure) }
  })
    and forms.full.bytes() == @text
    and forms.full.width == width_of(@text, split, measure)
    and every character: phrase.Character {
      if forms.has_character(character) {
        ellipsis.characters.has(character) or @gives(character, split, measure)
      }
    }
}
