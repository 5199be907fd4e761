// How little a cut may keep.
import fitline { Segment }
import ./shorthand { cuttable, line, shrinking }

test "a cut in the middle keeps its minimum on each side" {
  branch = Segment { text: "feature/autumn-menu", cut: :middle, minimum: 3 }
  expect [8, 7, 6].map(width => line([branch], width)) == ["feat…enu", "fea…enu", ""]
}

test "a minimum counts characters, and not columns or bytes" {
  expect shrinking(Segment { text: "日本語です", cut: :start, minimum: 2 }, 5)
    == ["…です", "", "", "", ""]
}

test "a minimum below 1 is 1" {
  segment = Segment { text: "abcde", cut: :end, minimum: each(1, 0, -1, Int.min_value()) }
  expect shrinking(segment, 3) == ["ab…", "a…", ""]
}

test "a character with no width doesn't count as something to read" {
  expect shrinking(cuttable("\u{200b}abc", :end), 2) == ["\u{200b}a…", ""]
  expect shrinking(cuttable("abcd\u{200b}", :middle), 3) == ["a…d\u{200b}", "", ""]
}

test "characters with no width don't count towards the minimum, and nor does the ellipsis" {
  segment = Segment { text: "a\u{200b}bcdef", cut: :end, minimum: 3 }
  expect line([segment], 4) == "a\u{200b}bc…" and line([segment], 3) == ""
  mirrored = Segment { text: "fedcb\u{200b}a", cut: :start, minimum: 3 }
  expect line([mirrored], 4) == "…cb\u{200b}a" and line([mirrored], 3) == ""
}

test "a space counts towards the minimum, but a side can't stop on it" {
  oil = Segment { text: "Olive Oil", cut: :end, minimum: each(6, 7) }
  expect line([oil], 8) == "Olive O…" and line([oil], 7) == ""
  mirrored = Segment { text: "Olive Oil", cut: :start, minimum: each(4, 5) }
  expect line([mirrored], 6) == "…e Oil" and line([mirrored], 5) == ""
}

test "a minimum that ends on a space isn't met by an invisible character after it" {
  oil = Segment { text: "Olive \u{200e}Oil", cut: :end, minimum: 6 }
  expect line([oil], 8) == "Olive \u{200e}O…" and line([oil], 7) == ""
  mirrored = Segment { text: "Olive\u{200e} Oil", cut: :start, minimum: 4 }
  expect line([mirrored], 6) == "…e\u{200e} Oil" and line([mirrored], 5) == ""
}

test "a minimum never rules out a whole text or wording" {
  minimum = each(4, 10, Int.max_value())
  day = Segment { text: "Wednesday", shorter: ["Wed"], cut: :end, minimum }
  expect [9, 8, 3, 2].map(width => line([day], width)) == ["Wednesday", "Wed", "Wed", ""]
}

test "a wording that's too short for the minimum is passed over, and the next wider is cut" {
  station = Segment { text: "Tokyo Station", shorter: ["東京駅"], cut: :end, minimum: 3 }
  expect shrinking(station, 6) == ["東京駅", "Toky…", "Tok…", "", "", ""]
}

test "a wording whose minimum ends on a space is passed over if the step doesn't fit" {
  oil = Segment { text: "Olive Oil", shorter: ["O. Oil"], cut: :end, minimum: 3 }
  expect shrinking(oil, 6) == ["O. Oil", "O. O…", "Oli…", "", "", ""]
}

test "an equal is dropped before another goes below its minimum" {
  segments = [Segment { text: "abcdefgh", cut: :end, minimum: 4 }, cuttable("stuvwxyz", :end)]
  expect line(segments, 8) == "abcd… s…" and line(segments, 7) == "abcdef…"
}
