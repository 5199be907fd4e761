// Empty texts and wordings.
import fitline { Segment, fit }
import ./shorthand { line, plain }

test "an empty segment keeps its separator in a line that fits" {
  expect line([plain("a"), plain(""), plain("b")], 4, "|") == "a||b"
}

test "an empty segment goes first when the line is too long, whatever its priorities" {
  empty = Segment { text: "", priority: each(2, 1, 0), keep_priority: each(none, some(9)) }
  expect [11, 10, 8, 7].map(width => line([empty, plain("menu.txt", 1)], width, " | "))
    == [" | menu.txt", "menu.txt", "menu.txt", ""]
}

test "the others are fitted as if they were alone, and get the empty segment's room" {
  segments = [
    plain("NORMAL", 3),
    plain("", 2),
    Segment { text: "menu.txt", priority: 1, cut: :end },
  ]
  expect [20, 19, 17, 14].map(width => line(segments, width, " | "))
    == ["NORMAL |  | menu.txt", "NORMAL | menu.txt", "NORMAL | menu.txt", "NORMAL | menu…"]
}

test "the empty segments all go, even if losing one would be enough" {
  expect line([plain(""), plain("a"), plain("")], 2, "|") == "a"
  expect line([plain(""), plain(""), plain("")], 1, "|") == ""
}

test "a text that has no width, or is only a line break, isn't empty" {
  expect line([plain("\u{200e}", 2), plain("ab", 1)], 2, "|") == "\u{200e}"
  expect line([plain("\n", 2), plain("ab", 1)], 2, "|") == " "
}

test "a text is empty even if split finds one empty character in it" {
  expect fit([plain("", 2), plain("ab", 1)], 2, text => [text], text => text.size) == "ab"
}

test "an empty wording leaves no separator behind" {
  expect line([plain("a", 1), Segment { text: "long", shorter: [""] }], 7, " | ") == "a"
  expect line([plain("a", 1), Segment { text: "UTF-8", shorter: [""] }], 8, " | ") == "a"
}

test "an empty wording doesn't take the place of a cut" {
  oil = Segment { text: "Extra Virgin Olive Oil", shorter: [""], cut: :end }
  expect line([oil], 21) == "Extra Virgin Olive O…"
}

test "a wording that has no width, or is only a line break, isn't empty" {
  expect line([Segment { text: "Olive", shorter: ["\u{200e}"], cut: :end }], 4) == "\u{200e}"
  expect line([Segment { text: "Olive", shorter: ["\n"], cut: :end }], 4) == " "
}
