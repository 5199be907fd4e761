// Fits prioritised segments of text into one line of a given width, without splitting a character.

pub module

import ./forms { Forms }
import ./layout
import ./phrase { Phrase }

pub data Segment {
  text: Text,
  priority: Int = 0,  // A higher number is more important.
  // Other wordings, in any order. If the text doesn't fit, the widest of these that does is used.
  shorter: List<Text> = [],
}

// Joins the segments into a line that's at most `width` wide, and may be empty. The least important
// segments give way first.
//
// `split` returns a text's displayed characters, which have to make up exactly that text, and
// `measure` returns the width of one, in the same unit as `width`.
pub fn fit(
  segments: [Segment],
  width: Int,
  split: fn(Str) -> List<Str>,
  measure: fn(Str) -> Size,
  separator: Str = " ",
) -> Text {
  between = Phrase.measured(separator, split, measure)
  measured = segments.map(segment => segment.forms(split, measure))
  phrase.join(layout.arrange(measured, width, between.width), between).text()
}

fn Segment.forms(self, split: fn(Str) -> List<Str>, measure: fn(Str) -> Size) -> Forms {
  Forms {
    priority: @priority,
    full: Phrase.measured(@text, split, measure),
    shorter: @shorter.map(wording => Phrase.measured(wording, split, measure)),
  }
}
