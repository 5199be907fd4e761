// Short ways to write the examples.
import fitline { Place, Segment, fit }
import unicode
import /tests/helpers { graphemes }

// Fits a line for a terminal.
pub fn line(segments: [Segment], width: Int, separator: Str = " ", ellipsis: Str = "…") -> Text {
  fit(segments, width, graphemes, unicode.display_width, separator, ellipsis)
}

// The line at each width from `widest` down to 1.
pub fn shrinking(segment: Segment, widest: Int) -> List<Text> {
  List.filled_by(widest, less => line([segment], widest - less))
}

pub fn plain(text: Str, priority: Int = 0) -> Segment { Segment { text, priority } }
pub fn cuttable(text: Str, cut: Place) -> Segment { Segment { text, cut } }

pub fn weekday(priority: Int = 0) -> Segment {
  Segment { text: "Wednesday", priority, shorter: ["W", "Weds", "Wed"] }
}
