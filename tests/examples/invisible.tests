// What a cut does with invisible characters.
import fitline { Segment, fit }
import /tests/helpers { graphemes }
import ./shorthand { cuttable, line }

test "right-to-left text keeps both of its marks when it's cut" {
  expect line([cuttable("\u{202b}Olive Oil\u{202c}", :end)], 6) == "\u{202b}Olive…\u{202c}"
  expect line([cuttable("\u{2068}Olive\u{2069} Oil", :start)], 6) == "\u{2068}…e\u{2069} Oil"
}

test "the cut of a wording keeps that wording's invisible characters" {
  oil = Segment { text: "\u{202b}Olive Oil\u{202c}", shorter: ["\u{2068}Oil\u{2069}"], cut: :end }
  expect line([oil], 2) == "\u{2068}O…\u{2069}"
}

test "an invisible character that touches a kept letter stays on that side of the ellipsis" {
  expect line([cuttable("Olive\u{200e} Oil", :end)], 7) == "Olive\u{200e}…"
  expect line([cuttable("Olive \u{200e}Oil", :start)], 5) == "…\u{200e}Oil"
}

test "a tab or a space isn't invisible, even if it has no width" {
  expect line([cuttable("ab\tcd\tef", :end)], 2) == "a…"
  expect fit([cuttable("ab cd", :end)], 2, graphemes, c => if c == " " { 0 } else { 1 }) == "a…"
}

test "tabs and escapes that have some width are characters like any other" {
  expect fit([cuttable("a\n\tbcd", :end)], 5, graphemes, _ => 1) == "a \tb…"
  expect fit([cuttable("\u{1b}[1mbold\u{1b}[0m", :end)], 9, graphemes, _ => 1) == "\u{1b}[1mbold…"
}
