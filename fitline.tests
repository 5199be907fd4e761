// The basics of fitting a line. tests/examples has a file of examples for each further topic.
import /tests/helpers { graphemes }
import /tests/examples/shorthand { cuttable, line, plain, weekday }

test "a line that fits comes back unchanged" {
  segments = [plain("one", 2), plain("two", 1), plain("three", 3)]
  expect line(segments, each(17, 18, Int.max_value()), " | ") == "one | two | three"
}

test "the least important are dropped first, and the rest keep their order" {
  segments = [plain("one", 2), plain("two", 1), plain("three", 3)]
  expect line(segments, each(11, 16), " | ") == "one | three"
  expect line(segments, each(5, 10), " | ") == "three"
}

test "a less important segment doesn't take the place of one that can't fit" {
  expect line([plain("a", 1), plain("important", 2)], 8) == ""
}

test "among equals, the earlier are kept, and one that can't fit is passed over" {
  expect line([plain("aa"), plain("bb"), plain("cc")], 7) == "aa bb"
  expect line([plain("aa"), plain("much too wide"), plain("cc")], 7) == "aa cc"
}

test "with no room or no segments, the line is empty" {
  expect line([plain("a")], each(0, -1, Int.min_value())) == ""
  expect line([], each(-1, 0, 5)) == ""
}

test "a character with no width fits a width of 0, but not a negative one" {
  expect line([plain("\u{200b}")], 0) == "\u{200b}" and line([plain("\u{200b}")], -1) == ""
}

test "any Int is a priority" {
  segments = [plain("low", Int.min_value()), plain("high", Int.max_value())]
  expect line(segments, 8) == "low high" and line(segments, 7) == "high"
}

test "a less important segment shrinks and is dropped before a more important one shrinks" {
  segments = [weekday(1), Segment { text: "January", priority: 2, shorter: ["Jan"] }]
  expect [17, 16, 9, 8, 6].map(width => line(segments, width))
    == ["Wednesday January", "Weds January", "W January", "January", "Jan"]
}

test "equals all shrink before one of them is dropped" {
  segments = [weekday(), Segment { text: "January", shorter: ["Jan"] }]
  expect line(segments, 5) == "W Jan" and line(segments, 4) == "Weds"
}

test "equals share the room evenly, and the earlier gets an odd column" {
  segments = [cuttable("abcdefgh", :end), cuttable("stuvwxyz", :start)]
  expect line(segments, 11) == "abcd… …wxyz" and line(segments, 12) == "abcde… …wxyz"
}

test "an equal that needs less than its share stays whole, and the others divide the rest" {
  segments = [cuttable("abcdefghij", :end), cuttable("main", :end), cuttable("0123456789", :end)]
  expect line(segments, 18) == "abcde… main 01234…"
}

test "room that no share could use goes to the first equal that can use it" {
  segments = [
    Segment { text: "Wednesday", shorter: ["Wed"] },
    Segment { text: "the sixth of January", shorter: ["6/1"] },
  ]

  expect line(segments, 13) == "Wednesday 6/1" and line(segments, 12) == "Wed 6/1"
}

test "the share that the neediest equal can't use isn't divided, so the others end up uneven" {
  segments = [
    cuttable("abcdefghijklmnopqrst", :end),
    cuttable("ABCDEFGHIJKLMNOPQRST", :end),
    Segment { text: "0".repeat(30), shorter: ["0"] },
  ]

  expect line(segments, 20) == "abcdefghij… ABCDE… 0"
}

test "when an equal is dropped, the others get its room" {
  expect line([cuttable("abcdefgh", :end), plain("12:30")], 7) == "abcdef…"
}

test "a status bar's path is the first to shrink and the last to go" {
  segments = [
    Segment { text: "NORMAL", priority: 4, shorter: ["N"] },
    Segment {
      text: "~/projects/cafe/docs/menu.txt",
      priority: 1,
      keep_priority: 5,
      cut: :start,
      minimum: 8,
    },
    plain("UTF-8", 2),
    Segment { text: "line 120, column 14", priority: 3, shorter: ["120:14"] },
  ]

  expect [68, 48, 47, 39, 26, 13, 9, 8].map(width => line(segments, width, " | ")) == [
    "NORMAL | ~/projects/cafe/docs/menu.txt | UTF-8 | line 120, column 14",
    "NORMAL | …menu.txt | UTF-8 | line 120, column 14",
    "NORMAL | …e/docs/menu.txt | line 120, column 14",
    "NORMAL | …s/cafe/docs/menu.txt | 120:14",
    "NORMAL | …fe/docs/menu.txt",
    "N | …menu.txt",
    "…menu.txt",
    "",
  ]
}

test "a label's name shrinks early, outlasts one segment and is dropped before another" {
  segments = [
    plain("Organic", 2),
    Segment {
      text: "Extra Virgin Olive Oil",
      priority: 1,
      keep_priority: 3,
      shorter: ["Olive Oil"],
      cut: :end,
      minimum: 5,
    },
    plain("500 ml", 4),
  ]

  expect [36, 21, 20, 13, 12].map(width => line(segments, width)) == [
    "Organic Olive Oil 500 ml",
    "Organic Olive… 500 ml",
    "Olive Oil 500 ml",
    "Olive… 500 ml",
    "500 ml",
  ]
}

test "with one keep priority, the earlier is kept, but the higher priority gets the room" {
  segments = [
    Segment { text: "abcdefgh", priority: 1, keep_priority: 9, cut: :end, minimum: 2 },
    Segment { text: "ABCDEFGH", priority: 2, keep_priority: 9, cut: :end, minimum: 2 },
  ]

  expect [12, 10, 7, 6].map(width => line(segments, width))
    == ["ab… ABCDEFGH", "ab… ABCDE…", "ab… AB…", "abcde…"]
}

test "equals share the room whatever their keep priorities, and the higher of those is kept" {
  segments = [
    Segment { text: "abcdefgh", priority: 1, cut: :end },
    Segment { text: "ABCDEFGH", priority: 1, keep_priority: 9, cut: :end },
  ]

  expect [11, 5, 4].map(width => line(segments, width)) == ["abcd… ABCD…", "a… A…", "ABC…"]
}

test "a keep priority below the priority equals the priority" {
  first = Segment { text: "aaa", priority: 3, keep_priority: each(0, Int.min_value()) }
  expect line([first, plain("bbb", 2)], 6) == "aaa"
}

test "a missing keep priority equals a negative priority, and isn't 0" {
  expect line([plain("aaa", -2), plain("bbb", -1)], 6) == "bbb"
}

test "any Int is a keep priority" {
  segments = [
    Segment { text: "abcd", priority: Int.min_value(), keep_priority: Int.max_value(), cut: :end },
    plain("high", Int.max_value() - 1),
  ]

  expect [9, 8, 6, 1].map(width => line(segments, width)) == ["abcd high", "ab… high", "abcd", ""]
}

test "room that a higher priority can't use passes to the next" {
  segments = [
    Segment { text: "abcdefgh", priority: 1, keep_priority: 9, cut: :end },
    Segment { text: "Wednesday", priority: 2, keep_priority: 9, shorter: ["Wed", "W"] },
  ]

  expect [12, 11, 6, 5].map(width => line(segments, width))
    == ["a… Wednesday", "abcdef… Wed", "a… Wed", "ab… W"]
}

test "a very long text is cut" {
  text = "e\u{301}".repeat(100_000)
  half = "e\u{301}".repeat(25_000)
  expect line([cuttable(text, :middle)], 50_001) == "{half}…{half}"
}

test "a very long run of spaces is cut, while the other side grows a letter at a time" {
  spaces = " ".repeat(300_000)
  letters = "x".repeat(100_000)
  expect line([cuttable("a{spaces}{letters}", :middle)], 100_002) == "a…{letters}"
  expect line([cuttable("{letters}{spaces}a", :middle)], 100_002) == "{letters}…a"
  expect line([cuttable("a{spaces}bcd", :end)], 300_002) == "a…"
  expect line([cuttable("bcd{spaces}a", :start)], 300_003) == "…d{spaces}a"
}

test "a very long run of spaces with no width is cut" {
  letters = "x".repeat(100_000)
  segment = cuttable("a{" ".repeat(300_000)}W{letters}", :middle)
  expect fit([segment], 100_002, graphemes, c => match c {
    " " => 0
    "W" => 1 << 40
    else => 1
  }) == "a…{letters}"
}

test "a very long run of invisible characters is kept by a cut" {
  marks = "\u{200e}".repeat(200_000)
  expect line([cuttable("ab{marks}cd", :end)], 2) == "a…{marks}"
  expect line([cuttable("ab{marks}cd", :start)], 2) == "{marks}…d"
  expect line([cuttable("a{marks}bc{marks}d", :middle)], 3) == "a{marks}…{marks}d"
}

test "a very long run of spaces and invisible characters is cut, while the other side grows" {
  gap = " \u{200e}".repeat(100_000)
  marks = "\u{200e}".repeat(100_000)
  letters = "x".repeat(50_000)
  expect line([cuttable("a{gap}{letters}", :middle)], 50_002) == "a…{marks}{letters}"
  expect line([cuttable("{letters}{gap}a", :middle)], 50_002) == "{letters}…{marks}a"
  expect line([cuttable("a {marks}日{letters}", :end)], 4) == "a…{marks}"
  expect line([cuttable("{letters}日{marks} a", :start)], 4) == "{marks}…a"
}

test "a very long run of line breaks is cut" {
  expect line([cuttable("a{"\r\n".repeat(200_000)}bcd", :end)], 200_003)
    == "a{" ".repeat(200_000)}b…"
}

test "very many segments are fitted, whether their priorities are equal or not" {
  equals = List.filled(20_000, cuttable("abcdef", :end))
  expect line(equals, 20_000 * 4 - 1) == List.filled(20_000, "ab…").join(" ")
  ranked = List.filled_by(20_000, n => plain("{n}", n))
  expect line(ranked, 11) == "19998 19999"
}

test "very many segments are fitted when all their priorities and keep priorities differ" {
  count = 20_000
  segments = List.filled_by(count, n => Segment {
    text: "abcdef",
    priority: n,
    keep_priority: 2 * count - n,
    cut: :end,
  })

  expect line(segments, count * 5 - 1)
    == (List.filled(count / 2, "a…") + List.filled(count / 2, "abcdef")).join(" ")
  expect line(segments, count / 2 * 3 - 1) == List.filled(count / 2, "a…").join(" ")
}
