// What a cut does with spaces.
import fitline { Place, Segment, fit }
import /tests/helpers { graphemes }
import ./shorthand { cuttable, line, shrinking }

test "a cut leaves no space beside its ellipsis" {
  expect line([cuttable("ab cd ef", :end)], 4) == "ab…"
  expect line([cuttable("ab cd ef", :start)], 4) == "…ef"
  expect [8, 7, 6].map(width => line([cuttable("Extra Virgin Olive Oil", :end)], width))
    == ["Extra V…", "Extra…", "Extra…"]
  expect [6, 5, 4].map(width => line([cuttable("Extra Virgin Olive Oil", :start)], width))
    == ["…e Oil", "…Oil", "…Oil"]
}

test "if a space and the character beyond it don't fit, the other side gets the room" {
  expect [13, 12, 9].map(width => line([cuttable("Extra Virgin Olive Oil", :middle)], width))
    == ["Extra V…e Oil", "Extra…ve Oil", "Extra…Oil"]
}

test "a run of spaces is kept with the character beyond it, or not at all" {
  expect [10, 9, 7].map(width => line([cuttable("Total   12.50", :end)], width))
    == ["Total   1…", "Total…", "Total…"]
  expect line([cuttable("ab    cd", :middle)], each(5, 6, 7)) == "ab…cd"
}

test "the room that a space would have taken goes to an equal" {
  segments = ["Olive Oil", "Strawberries"].map(text => Segment { text, priority: 1, cut: :end })
  expect line(segments, 15) == "Olive… Strawbe…" and line(segments, 14) == "Olive… Strawb…"
}

test "the room that a space would have taken passes to the next priority" {
  segments = [
    Segment { text: "Olive Oil", priority: 2, keep_priority: 3, cut: :end },
    Segment { text: "Tomatoes", priority: 1, keep_priority: 3, cut: :end },
  ]

  expect [11, 10, 9].map(width => line(segments, width))
    == ["Olive O… T…", "Olive… To…", "Olive… T…"]
}

test "an ellipsis keeps its own spaces" {
  oil = cuttable("Extra Virgin Olive Oil", :middle)
  expect line([oil], 14, ellipsis: " … ") == "Extra … ve Oil"
  expect line([oil], 11, ellipsis: " … ") == "Extra … Oil"
}

test "no space is left beside an empty ellipsis, or in the cut of a wording" {
  expect line([cuttable("Olive Oil", :end)], 6, ellipsis: "") == "Olive"
  expect line([cuttable("Olive Oil", :start)], 4, ellipsis: "") == "Oil"
  expect line([Segment { text: "Extra Virgin Olive Oil", shorter: ["Olive Oil"], cut: :end }], 7)
    == "Olive…"
}

test "a text or wording that's shown whole keeps its spaces" {
  oil = Segment { text: "Olive Oil ", shorter: ["Oil "], cut: :end }
  expect line([oil], 10) == "Olive Oil " and line([oil], 4) == "Oil "
}

test "a cut keeps the spaces at its text's far end, with the character beyond them" {
  expect shrinking(cuttable("  abc", :end), 5) == ["  abc", "  a…", "", "", ""]
  expect shrinking(cuttable("abc  ", :start), 5) == ["abc  ", "…c  ", "", "", ""]
  expect shrinking(cuttable("    ", each(Place.all)), 4) == ["    ", "", "", ""]
}

test "a cut leaves no space beside its ellipsis, even across invisible characters" {
  expect [8, 7, 6].map(width => line([cuttable("Olive \u{200e}Oil", :end)], width))
    == ["Olive \u{200e}O…", "Olive…\u{200e}", "Olive…\u{200e}"]
  expect line([cuttable("\u{2068}Olive\u{2069} Oil", :start)], 5) == "\u{2068}\u{2069}…Oil"
  expect line([cuttable("ab \u{200e} cd \u{200f}ef", :middle)], 6) == "ab…\u{200e}\u{200f}ef"
}

test "a tab with no width may come between a space and the ellipsis" {
  expect line([cuttable("ab \tcd", :end)], 4) == "ab \t…"
}

test "only U+0020 by itself is a space" {
  expect line([cuttable("500\u{a0}ml bottle", :end)], 5) == "500\u{a0}…"
  other = each("\t", "\u{a0}", "\u{3000}", " \u{301}", "\u{200b}")
  expect fit([cuttable("a {other}bcd", :end)], 4, graphemes, _ => 1) == "a {other}…"
  expect fit([cuttable("abc{other} d", :start)], 4, graphemes, _ => 1) == "…{other} d"
}
