// Fits prioritised segments of text into one line of a given width, without splitting a character.

pub module

part measuring, proofs/fitline

import ./breaks { is_one_line }
import ./cuts
import ./forms { Forms }
import ./layout
import ./phrase { Phrase }
import ./rules

// The part of a text that an ellipsis may replace: `:start`, `:middle` or `:end`.
pub type Place = cuts.Place

pub data Segment {
  text: Text,
  priority: Int = 0,  // When it shrinks. A higher number is more important, and shrinks later.
  // When it's dropped. If this is missing or below the priority, it equals the priority.
  keep_priority: Int? = none,
  // Other wordings, in any order. If the text doesn't fit, the widest of these that does is used.
  // An empty one is ignored.
  shorter: List<Text> = [],
  // If no wording fits, an ellipsis replaces this part of the narrowest one that it can make fit.
  // A cut keeps every invisible character, and leaves no space beside the ellipsis. With none, the
  // segment is never cut.
  cut: Place? = none,
  // How many characters with some width a cut has to keep, on each side if it's in the middle. Less
  // than 1 counts as 1. It never rules out a whole text or wording.
  minimum: Int = 1,
}

// Joins the segments into a line that's at most `width` wide, and may be empty. The least important
// segments give way first, after any empty ones. Each line break in a text or wording becomes one
// space.
//
// `split` returns a text's displayed characters, which have to make up exactly that text, and
// `measure` returns the width of one, in the same unit as `width`.
pub fn fit(
  segments: [Segment],
  width: Int,
  split: fn(Str) -> List<Str>,
  measure: fn(Str) -> Size,
  separator: Str = " ",
  ellipsis: Str = "…",
) -> Text {
  spec given = segments.map(segment => segment.without_breaks_or_empty_wordings())

  // The line is whole characters from the texts that were given, and they aren't too wide together.
  claim is_whole_characters_within(result, given, width, split, measure, separator, ellipsis)

  // Texts and wordings never put a line break in the line.
  claim if is_one_line(separator) and is_one_line(ellipsis) { is_one_line(result) }

  // A line that already fits comes back unchanged, apart from its line breaks.
  spec gap = width_of(separator, split, measure)
  claim if width >= 0
      and given.sum(segment => width_of(segment.text, split, measure) + gap) - gap <= width {
    result == given.map(segment => segment.text).join(separator)
  }

  // What survives is in order and in an allowed form, and what gave way had to.
  claim is_fitted(result, segments, width, split, measure, separator, ellipsis)

  // It returns a line, unless the characters from `split` don't make up their text.
  claim terminates
  claim never panics except [phrase.split_changed_text]
  claim before phrase.split_changed_text(text) {
    split(text).flat_map(character => character.bytes) != text
  }

  between = Phrase.measured(separator, split, measure)
  mark = Phrase.measured(ellipsis, split, measure)
  measured = measure_all(
    segments.map(segment => segment.without_breaks_or_empty_wordings()),
    mark,
    split,
    measure,
  )
  proof full_forms_match_texts(given, measured, between, mark, split, measure)
  proof characters_come_from_texts(given, measured, mark, split, measure)

  line = layout.line(measured, width, between)
  proof line_is_whole_characters(line, given, width, split, measure, separator, ellipsis)
  line.text()
}

// Whether `line` shows the segments in their order, each in a form that it allows or not at all,
// and keeps all of the rules in rules.stet about what gives way.
pub spec fn is_fitted(
  line: [u8],
  segments: [Segment],
  width: Int,
  split: fn(Str) -> List<Str>,
  measure: fn(Str) -> Size,
  separator: Str,
  ellipsis: Str,
) -> Bool {
  given = segments.map(segment => segment.without_breaks_or_empty_wordings())
  any between: Phrase {
    between.is_measured(separator, split, measure) and any mark: Phrase {
      mark.is_measured(ellipsis, split, measure) and any measured: List<Forms> {
        measured.size == given.size
          and (every at, segment in given {
            segment.is_measured_as(measured[at], mark, split, measure)
          })
          and any parts: List<Phrase?> {
            rules.are_kept(
              parts,
              rules.contenders(measured, width, between.width),
              width,
              between.width,
            ) and line == phrase.joined(parts, between).flat_map(character => character.text.bytes)
          }
      }
    }
  }
}

// Whether `line` is made of characters that `split` finds in the segments, the separator or the
// ellipsis, and their widths add up to no more than `width`.
spec fn is_whole_characters_within(
  line: [u8],
  segments: [Segment],
  width: Int,
  split: fn(Str) -> List<Str>,
  measure: fn(Str) -> Size,
  separator: Str,
  ellipsis: Str,
) -> Bool {
  any characters: List<Str> {
    line == characters.flat_map(character => character.bytes)
      and characters.sum(character => measure(character)) <= max(width, 0)
      and every character in characters {
        split(separator).has(character)
          or split(ellipsis).has(character)
          or any segment in segments { segment.is_source_of(character, split) }
      }
  }
}

// Whether `forms` has just what the caller said about this segment.
spec fn Segment.is_measured_as(
  self,
  forms: Forms,
  ellipsis: Phrase,
  split: fn(Str) -> List<Str>,
  measure: fn(Str) -> Size,
) -> Bool {
  forms.priority == @priority
    and forms.keep_priority
      == (if @keep_priority is some(keep) and keep > @priority { keep } else { @priority })
    and forms.cut == @cut
    and forms.minimum == (if @minimum < 1 { 1 } else { @minimum })
    and identical(forms.ellipsis, ellipsis)
    and forms.full.is_measured(@text, split, measure)
    and forms.shorter.size == @shorter.size
    and every at, wording in @shorter { forms.shorter[at].is_measured(wording, split, measure) }
}

spec fn width_of(text: Str, split: fn(Str) -> List<Str>, measure: fn(Str) -> Size) -> Int {
  split(text).sum(character => measure(character))
}

// Whether `split` finds the character in this segment's text, or in one of its wordings.
spec fn Segment.is_source_of(self, character: Str, split: fn(Str) -> List<Str>) -> Bool {
  split(@text).has(character) or any wording in @shorter { split(wording).has(character) }
}

spec fn Segment.is_one_line(self) -> Bool {
  is_one_line(@text) and every wording in @shorter { is_one_line(wording) }
}
