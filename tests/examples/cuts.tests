// Where an ellipsis goes, and how much a cut keeps.
import ./shorthand { cuttable, line, shrinking }

test "an ellipsis replaces the part that the segment names, and never stands alone" {
  expect shrinking(cuttable("abcde", :start), 5) == ["abcde", "…cde", "…de", "…e", ""]
  expect shrinking(cuttable("abcde", :middle), 5) == ["abcde", "ab…e", "a…e", "", ""]
  expect shrinking(cuttable("abcde", :end), 5) == ["abcde", "abc…", "ab…", "a…", ""]
}

test "an accent stays with its letter, and a flag or a family stays whole" {
  expect line([cuttable("re\u{301}sume\u{301}", :end)], 3) == "re\u{301}…"
  expect line([cuttable("re\u{301}sume\u{301}", :start)], 2) == "…e\u{301}"
  expect line([cuttable("🇫🇷🇩🇪🇯🇵", :start)], each(3, 4)) == "…🇯🇵"
  family = "👩\u{200d}👩\u{200d}👧"
  expect line([cuttable(family.repeat(3), :middle)], 5) == "{family}…{family}"
}

test "a wide character that doesn't fit leaves its room to the other side, or unused" {
  expect line([cuttable("日本語です", :end)], each(5, 6)) == "日本…"
  expect line([cuttable("a日本語xyz", :middle)], 4) == "a…yz"
}

test "the ellipsis is measured like any other text, and may be empty" {
  segment = cuttable("abcdef", :end)
  expect line([segment], 5, ellipsis: "...") == "ab..."
  expect line([segment], 3, ellipsis: "...") == ""
  expect line([segment], 3, ellipsis: "") == "abc"
}

test "a text that's no wider than its cut stays whole" {
  expect line([cuttable("ab", :end), cuttable("wxyz", :end)], 7, ellipsis: "...") == "ab wxyz"
  expect line([cuttable("ab", :end), cuttable("wxyz", :end)], 5) == "ab w…"
}
