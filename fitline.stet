// Fits prioritised segments of text into one line of a given width, without splitting a character.

pub module

part proofs/fitline

import ./breaks { is_one_line }
import ./cuts
import ./forms { Forms }
import ./layout
import ./phrase { Phrase }
import ./rules

// The part of a text that an ellipsis may replace: `:start`, `:middle` or `:end`.
pub type Place = cuts.Place

pub data Segment {
  text: Text,
  priority: Int = 0,  // When it shrinks. A higher number is more important, and shrinks later.
  // When it's dropped. If this is missing or below the priority, it equals the priority.
  keep_priority: Int? = none,
  // Other wordings, in any order. If the text doesn't fit, the widest of these that does is used.
  // An empty one is ignored.
  shorter: List<Text> = [],
  // If no wording fits, an ellipsis replaces this part of the narrowest one that it can make fit.
  // A cut keeps every invisible character, and leaves no space beside the ellipsis. With none, the
  // segment is never cut.
  cut: Place? = none,
  // How many characters with some width a cut has to keep, on each side if it's in the middle. Less
  // than 1 counts as 1. It never rules out a whole text or wording.
  minimum: Int = 1,
}

// Joins the segments into a line that's at most `width` wide, and may be empty. The least important
// segments give way first, after any empty ones. Each line break in a text or wording becomes one
// space.
//
// `split` returns a text's displayed characters, which have to make up exactly that text, and
// `measure` returns the width of one, in the same unit as `width`.
pub fn fit(
  segments: [Segment],
  width: Int,
  split: fn(Str) -> List<Str>,
  measure: fn(Str) -> Size,
  separator: Str = " ",
  ellipsis: Str = "…",
) -> Text {
  spec given = segments.map(segment => segment.tidied())

  // The line is whole characters from the texts that were given, and they aren't too wide together.
  claim any characters: List<Str> {
    result == characters.flat_map(character => character.bytes)
      and characters.sum(character => measure(character)) <= max(width, 0)
      and every character in characters {
        split(separator).has(character)
          or split(ellipsis).has(character)
          or any segment in given { segment.has_character(character, split) }
      }
  }

  // Texts and wordings never put a line break in the line.
  claim if is_one_line(separator) and is_one_line(ellipsis) { is_one_line(result) }

  // A line that already fits comes back unchanged, apart from its line breaks.
  spec gap = width_of(separator, split, measure)
  claim if width >= 0
      and given.sum(segment => width_of(segment.text, split, measure) + gap) - gap <= width {
    result == given.map(segment => segment.text).join(separator)
  }

  // What survives is in order and in an allowed form, and what gave way had to.
  claim is_fitted(result, segments, width, split, measure, separator, ellipsis)

  // It returns a line, unless the characters from `split` don't make up their text.
  claim terminates
  claim never panics except [phrase.split_changed_text]
  claim before phrase.split_changed_text(text) {
    split(text).flat_map(character => character.bytes) != text
  }

  between = Phrase.measured(separator, split, measure)
  mark = Phrase.measured(ellipsis, split, measure)
  tidy = segments.map(segment => segment.tidied())
  measured = measure_all(tidy, mark, split, measure)

  // The layout finds that the line fits exactly when the claim does.
  prove measured.sum(forms => forms.full.width + between.width)
    == tidy.sum(segment => width_of(segment.text, split, measure) + gap)
  proof phrase.joining_all(
    measured.map(forms => some(forms.full)),
    between,
    tidy.map(segment => segment.text),
  )

  prove are_measured_as(tidy, measured, ellipsis, split, measure)
  prove every segment in tidy { segment.is_one_line() }
  line = layout.line(measured, width, between)

  // These steps carry the line's claims from measured Characters back to the caller's texts.
  spec pieces = line.characters.map(character => character.text)
  prove every character in line.characters {
    between.characters.has(character)
      or mark.characters.has(character)
      or any segment in tidy { segment.gives(character, split, measure) }
  }

  prove every character in line.characters { character.width == measure(character.text) }
  prove if is_one_line(separator) and is_one_line(ellipsis) {
    every character in line.characters { is_one_line(character.text) }
  }

  proof phrase.breaks_are_in_characters(line.characters)

  // `pieces` is the list that the claim says exists. A proof for a caller's own `split` and
  // `measure` needs each of its three properties spelled out.
  prove pieces.sum(character => measure(character)) == line.width
  prove every character in pieces {
    split(separator).has(character)
      or split(ellipsis).has(character)
      or any segment in tidy { segment.has_character(character, split) }
  }

  proof flat_map_same(
    pieces,
    character => character.bytes,
    line.characters,
    character => character.text.bytes,
  )

  line.text()
}

// Whether `line` shows the segments in their order, each in a form that it allows or not at all,
// and keeps all of the rules in rules.stet about what gives way.
pub spec fn is_fitted(
  line: [u8],
  segments: [Segment],
  width: Int,
  split: fn(Str) -> List<Str>,
  measure: fn(Str) -> Size,
  separator: Str,
  ellipsis: Str,
) -> Bool {
  any between: Phrase {
    between.is_measured(separator, split, measure) and any measured: List<Forms> {
      are_measured_as(segments.map(segment => segment.tidied()), measured, ellipsis, split, measure)
        and any parts: List<Phrase?> {
          rules.are_kept(
            parts,
            rules.contenders(measured, width, between.width),
            width,
            between.width,
          ) and line == phrase.joined(parts, between).flat_map(character => character.text.bytes)
        }
    }
  }
}

spec fn are_measured_as(
  segments: [Segment],
  measured: [Forms],
  ellipsis: Str,
  split: fn(Str) -> List<Str>,
  measure: fn(Str) -> Size,
) -> Bool {
  measured.size == segments.size and every at, segment in segments {
    segment.is_measured_as(measured[at], ellipsis, split, measure)
  }
}

// Whether `forms` has just what the caller said about this segment.
spec fn Segment.is_measured_as(
  self,
  forms: Forms,
  ellipsis: Str,
  split: fn(Str) -> List<Str>,
  measure: fn(Str) -> Size,
) -> Bool {
  forms.priority == @priority
    and forms.keep_priority
      == (if @keep_priority is some(keep) and keep > @priority { keep } else { @priority })
    and forms.cut == @cut
    and forms.minimum == (if @minimum < 1 { 1 } else { @minimum })
    and forms.ellipsis.is_measured(ellipsis, split, measure)
    and forms.full.is_measured(@text, split, measure)
    and forms.shorter.size == @shorter.size
    and every at, wording in @shorter { forms.shorter[at].is_measured(wording, split, measure) }
}

spec fn width_of(text: Str, split: fn(Str) -> List<Str>, measure: fn(Str) -> Size) -> Int {
  split(text).sum(character => measure(character))
}

spec fn Segment.has_character(self, character: Str, split: fn(Str) -> List<Str>) -> Bool {
  split(@text).has(character) or any wording in @shorter { split(wording).has(character) }
}

spec fn Segment.is_one_line(self) -> Bool {
  is_one_line(@text) and every wording in @shorter { is_one_line(wording) }
}

// Returns the segment as it's fitted, with spaces for its line breaks and no empty wordings.
fn Segment.tidied(self) -> Segment {
  // The claims on `fit` call this function, so these have to say exactly what it returns.
  spec wordings = @shorter.filter(wording => not wording.is_empty())
  claim breaks.has_spaces_for_breaks(result.text, @text)
  claim result.shorter.size == wordings.size
    and every at, wording in wordings { breaks.has_spaces_for_breaks(result.shorter[at], wording) }

  claim result.is_one_line()
  claim result.text.is_empty() == @text.is_empty()
  claim every wording in result.shorter { not wording.is_empty() }

  // Nothing else changes.
  claim identical(self, Segment { ..result, text: @text, shorter: @shorter })
  claim if @is_one_line() {
    result.text == @text and result.shorter == @shorter.filter(wording => not wording.is_empty())
  }

  Segment {
    ..self,
    text: breaks.as_spaces(@text),
    shorter: @shorter.filter_map(wording => if wording.is_empty() {
      none
    } else {
      breaks.as_spaces(wording)
    }),
  }
}

fn measure_all(
  segments: [Segment],
  ellipsis: Phrase,
  split: fn(Str) -> List<Str>,
  measure: fn(Str) -> Size,
) -> List<Forms> {
  claim result.size == segments.size
  claim every at, segment in segments { segment.has_forms(result[at], ellipsis, split, measure) }

  // This and the loop in `forms` aren't a `map`, since the proof would then fail for a `split` such
  // as the one in demo/terminal.stet.
  var measured = List<Forms>()
  measured.reserve(segments.size)
  for at, segment in segments {
    invariant measured.size == at
    invariant every done in 0..at {
      segments[done].has_forms(measured[done], ellipsis, split, measure)
    }

    measured.push(segment.forms(ellipsis, split, measure))
  }

  measured
}

fn Segment.forms(
  self,
  ellipsis: Phrase,
  split: fn(Str) -> List<Str>,
  measure: fn(Str) -> Size,
) -> Forms {
  claim @has_forms(result, ellipsis, split, measure)

  var shorter = List<Phrase>()
  for at, wording in @shorter {
    invariant shorter.size == at
    invariant every done in 0..at { shorter[done].is_measured(@shorter[done], split, measure) }
    invariant every done in 0..at {
      every character in shorter[done].characters { @gives(character, split, measure) }
    }

    shorter.push(Phrase.measured(wording, split, measure))
  }

  Forms {
    priority: @priority,
    keep_priority: max(@keep_priority else @priority, @priority),
    full: Phrase.measured(@text, split, measure),
    shorter,
    cut: @cut,
    minimum: max(@minimum, 1),
    ellipsis,
  }
}
