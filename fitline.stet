// Fits prioritised segments of text into one line of a given width, without splitting a character.

pub module

import ./cuts
import ./forms { Forms }
import ./layout
import ./phrase { Phrase }

// The part of a text that an ellipsis may replace: `:start`, `:middle` or `:end`.
pub type Place = cuts.Place

pub data Segment {
  text: Text,
  priority: Int = 0,  // A higher number is more important.
  // Other wordings, in any order. If the text doesn't fit, the widest of these that does is used.
  shorter: List<Text> = [],
  // If no wording fits, an ellipsis replaces this part of the narrowest. With none, it's never cut.
  cut: Place? = none,
}

// Joins the segments into a line that's at most `width` wide, and may be empty. The least important
// segments give way first.
//
// `split` returns a text's displayed characters, which have to make up exactly that text, and
// `measure` returns the width of one, in the same unit as `width`.
pub fn fit(
  segments: [Segment],
  width: Int,
  split: fn(Str) -> List<Str>,
  measure: fn(Str) -> Size,
  separator: Str = " ",
  ellipsis: Str = "…",
) -> Text {
  between = Phrase.measured(separator, split, measure)
  mark = Phrase.measured(ellipsis, split, measure)
  measured = segments.map(segment => segment.forms(mark, split, measure))
  layout.line(measured, width, between).text()
}

fn Segment.forms(
  self,
  ellipsis: Phrase,
  split: fn(Str) -> List<Str>,
  measure: fn(Str) -> Size,
) -> Forms {
  Forms {
    priority: @priority,
    full: Phrase.measured(@text, split, measure),
    shorter: @shorter.map(wording => Phrase.measured(wording, split, measure)),
    cut: @cut,
    ellipsis,
  }
}
