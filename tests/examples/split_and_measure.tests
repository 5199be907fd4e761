// The caller's `split` and `measure`, even if they give extreme or wrong answers.
import fitline { Segment, fit }
import sim
import tasks
import /tests/helpers { graphemes }
import ./shorthand { cuttable, line, plain }

test "widths come from the caller, for separators too" {
  segments = [plain("日本"), plain("e\u{301}")]
  expect line(segments, 7, "・") == "日本・e\u{301}"
  expect line(segments, 6, "・") == "日本"
}

test "widths can be in a proportional font's units" {
  expect fit([cuttable("iiiiWWWW", :middle)], 50, graphemes, c => if c == "W" { 20 } else { 5 })
    == "iiii…W"
}

test "a bare accent is measured in its own segment, and not with the separator before it" {
  segments = [plain("a"), plain("\u{301}b")]
  expect fit(segments, 4, graphemes, _ => 1) == "a \u{301}b"
  expect fit(segments, 3, graphemes, _ => 1) == "a"
}

test "widths that need more than 32 bits are compared, cut and shared exactly" {
  unit = 1 << 55
  day = Segment { text: "Wednesday", shorter: ["W", "Weds", "Wed"] }
  pair = [cuttable("abcdefgh", :end), cuttable("stuvwxyz", :middle)]
  expect fit([day], 4 * unit, graphemes, _ => unit) == "Weds"
  expect fit([day], 4 * unit - 1, graphemes, _ => unit) == "Wed"
  expect fit(pair, 10 * unit, graphemes, _ => unit) == "abc… st…yz"
}

test "huge widths don't overflow" {
  segments = [plain("a", 1), plain("b".repeat(1000))]
  expect fit(segments, Int.max_value(), graphemes, _ => 1 << 55) == "a"
}

test "the largest widths are fitted without a panic" {
  segments = [
    Segment { text: "a".repeat(300), cut: :middle },
    Segment { text: "b".repeat(300), cut: :end },
  ]
  expect fit(segments, Int.max_value(), graphemes, _ => 1 << 56, "-".repeat(200))
    == "{"a".repeat(63)}…{"a".repeat(63)}"
}

test "a split that loses text is a panic, and not a wrong line" {
  sim.allow_panics(1)
  expect tasks.isolated(
    () => fit([plain("a b")], 9, text => text.words().list(), _ => 1)
  ) fails tasks.StopReport { .. }
}

test "a split that changes a wording, the separator or the ellipsis is a panic too" {
  sim.allow_panics(1)
  (wording, separator, ellipsis) = each(("x y", "|", "."), ("x", " ", "."), ("x", "|", ". ."))
  segments = [Segment { text: "a", shorter: [wording] }]
  expect tasks.isolated(
    () => fit(segments, 9, text => text.words().list(), _ => 1, separator, ellipsis)
  ) fails tasks.StopReport { .. }
}

test "a negative width from measure is a panic" {
  sim.allow_panics(1)
  expect tasks.isolated(
    () => fit([plain("ab")], 9, graphemes, character => character.size - 2)
  ) fails tasks.StopReport { .. }
}

test "a width over 2^56 from measure is a panic" {
  sim.allow_panics(1)
  expect tasks.isolated(
    () => fit([plain("ab")], 9, graphemes, character => (1 << 56) + character.size)
  ) fails tasks.StopReport { .. }
}
