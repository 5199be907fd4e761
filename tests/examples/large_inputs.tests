// These would run out of time if the work grew with the square of the input.
import fitline { Segment, fit }
import /tests/helpers { graphemes }
import ./shorthand { cuttable, line, plain }

test "a very long text is cut" {
  text = "e\u{301}".repeat(100_000)
  half = "e\u{301}".repeat(25_000)
  expect line([cuttable(text, :middle)], 50_001) == "{half}…{half}"
}

test "a very long run of spaces is cut, while the other side grows a letter at a time" {
  spaces = " ".repeat(300_000)
  letters = "x".repeat(100_000)
  expect line([cuttable("a{spaces}{letters}", :middle)], 100_002) == "a…{letters}"
  expect line([cuttable("{letters}{spaces}a", :middle)], 100_002) == "{letters}…a"
  expect line([cuttable("a{spaces}bcd", :end)], 300_002) == "a…"
  expect line([cuttable("bcd{spaces}a", :start)], 300_003) == "…d{spaces}a"
}

test "a very long run of spaces with no width is cut" {
  letters = "x".repeat(100_000)
  segment = cuttable("a{" ".repeat(300_000)}W{letters}", :middle)
  expect fit([segment], 100_002, graphemes, c => match c {
    " " => 0
    "W" => 1 << 40
    else => 1
  }) == "a…{letters}"
}

test "a very long run of invisible characters is kept by a cut" {
  marks = "\u{200e}".repeat(200_000)
  expect line([cuttable("ab{marks}cd", :end)], 2) == "a…{marks}"
  expect line([cuttable("ab{marks}cd", :start)], 2) == "{marks}…d"
  expect line([cuttable("a{marks}bc{marks}d", :middle)], 3) == "a{marks}…{marks}d"
}

test "a very long run of spaces and invisible characters is cut, while the other side grows" {
  blanks = " \u{200e}".repeat(100_000)
  marks = "\u{200e}".repeat(100_000)
  letters = "x".repeat(50_000)
  expect line([cuttable("a{blanks}{letters}", :middle)], 50_002) == "a…{marks}{letters}"
  expect line([cuttable("{letters}{blanks}a", :middle)], 50_002) == "{letters}…{marks}a"
  expect line([cuttable("a {marks}日{letters}", :end)], 4) == "a…{marks}"
  expect line([cuttable("{letters}日{marks} a", :start)], 4) == "{marks}…a"
}

test "a very long run of line breaks is cut" {
  expect line([cuttable("a{"\r\n".repeat(200_000)}bcd", :end)], 200_003)
    == "a{" ".repeat(200_000)}b…"
}

test "very many segments are fitted, whether their priorities are equal or not" {
  equals = List.filled(20_000, cuttable("abcdef", :end))
  expect line(equals, 20_000 * 4 - 1) == List.filled(20_000, "ab…").join(" ")
  ranked = List.filled_by(20_000, n => plain("{n}", n))
  expect line(ranked, 11) == "19998 19999"
}

test "very many segments are fitted when all their priorities and keep priorities differ" {
  count = 20_000
  segments = List.filled_by(count, n => Segment {
    text: "abcdef",
    priority: n,
    keep_priority: 2 * count - n,
    cut: :end,
  })

  expect line(segments, count * 5 - 1)
    == (List.filled(count / 2, "a…") + List.filled(count / 2, "abcdef")).join(" ")
  expect line(segments, count / 2 * 3 - 1) == List.filled(count / 2, "a…").join(" ")
}
