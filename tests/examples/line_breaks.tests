// Line breaks in texts and wordings.
import fitline { Segment, fit }
import ./shorthand { cuttable, line, plain }

test "a line break is a space, at any width and for every rule" {
  line_break = each("\n", "\u{b}", "\u{c}", "\r", "\r\n", "\u{85}", "\u{2028}", "\u{2029}")
  expect [99, 7, 6, 5].map(width => line([cuttable("one{line_break}two", :end)], width))
    == ["one two", "one two", "one t…", "one…"]
}

test "a line break in a wording is a space too" {
  oil = Segment { text: "Extra Virgin Olive Oil", shorter: ["Olive\u{2028}Oil"] }
  expect line([oil], 9) == "Olive Oil" and line([oil], 8) == ""
}

test "only a carriage return and then a line feed count as one line break" {
  expect line([plain("a\n\rb\r\r\n\nc\r\u{85}")], 99) == "a  b   c  "
  expect line([plain("a\r"), plain("\nb")], 99, "") == "a  b"
}

test "split and measure never see a text's line break" {
  expect fit([plain("a\r\nb")], 3, text => [text], text => if text == "a b" { 3 } else { 9 }, "")
    == "a b"
}

test "tabs, the separator and the ellipsis are left as they were given" {
  expect line([plain("a\tb", 1), cuttable("cde", :end)], 4, "\r\n", "\n") == "a\tb\r\ncd\n"
}
