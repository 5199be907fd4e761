// The basics of fitting a line. tests/examples has a file of examples for each further topic.
import sim
import tasks
import /tests/helpers { graphemes }
import /tests/examples/shorthand { cuttable, line, plain, shrinking, weekday }

test "a line that fits comes back unchanged" {
  segments = [plain("one", 2), plain("two", 1), plain("three", 3)]
  expect line(segments, each(17, 18, Int.max_value()), " | ") == "one | two | three"
}

test "the least important are dropped first, and the rest keep their order" {
  segments = [plain("one", 2), plain("two", 1), plain("three", 3)]
  expect line(segments, each(11, 16), " | ") == "one | three"
  expect line(segments, each(5, 10), " | ") == "three"
}

test "a less important segment doesn't take the place of one that can't fit" {
  expect line([plain("a", 1), plain("important", 2)], 8) == ""
}

test "among equals, the earlier are kept, and one that can't fit is passed over" {
  expect line([plain("aa"), plain("bb"), plain("cc")], 7) == "aa bb"
  expect line([plain("aa"), plain("much too wide"), plain("cc")], 7) == "aa cc"
}

test "with no room or no segments, the line is empty" {
  expect line([plain("a")], each(0, -1, Int.min_value())) == ""
  expect line([], each(-1, 0, 5)) == ""
}

test "a character with no width fits a width of 0, but not a negative one" {
  expect line([plain("\u{200b}")], 0) == "\u{200b}" and line([plain("\u{200b}")], -1) == ""
}

test "an empty segment keeps its separator in a line that fits" {
  expect line([plain("a"), plain(""), plain("b")], 4, "|") == "a||b"
}

test "an empty segment goes first when the line is too long, whatever its priorities" {
  empty = Segment { text: "", priority: each(2, 1, 0), keep_priority: each(none, some(9)) }
  expect [11, 10, 8, 7].map(width => line([empty, plain("menu.txt", 1)], width, " | "))
    == [" | menu.txt", "menu.txt", "menu.txt", ""]
}

test "the others are fitted as if they were alone, and get the empty segment's room" {
  segments = [
    plain("NORMAL", 3),
    plain("", 2),
    Segment { text: "menu.txt", priority: 1, cut: :end },
  ]
  expect [20, 19, 17, 14].map(width => line(segments, width, " | "))
    == ["NORMAL |  | menu.txt", "NORMAL | menu.txt", "NORMAL | menu.txt", "NORMAL | menu…"]
}

test "the empty segments all go, even if losing one would be enough" {
  expect line([plain(""), plain("a"), plain("")], 2, "|") == "a"
  expect line([plain(""), plain(""), plain("")], 1, "|") == ""
}

test "a text that has no width, or is only a line break, isn't empty" {
  expect line([plain("\u{200e}", 2), plain("ab", 1)], 2, "|") == "\u{200e}"
  expect line([plain("\n", 2), plain("ab", 1)], 2, "|") == " "
}

test "a text is empty even if split finds one empty character in it" {
  expect fit([plain("", 2), plain("ab", 1)], 2, text => [text], text => text.size) == "ab"
}

test "an empty wording leaves no separator behind" {
  expect line([plain("a", 1), Segment { text: "long", shorter: [""] }], 7, " | ") == "a"
  expect line([plain("a", 1), Segment { text: "UTF-8", shorter: [""] }], 8, " | ") == "a"
}

test "an empty wording doesn't take the place of a cut" {
  oil = Segment { text: "Extra Virgin Olive Oil", shorter: [""], cut: :end }
  expect line([oil], 21) == "Extra Virgin Olive O…"
}

test "a wording that has no width, or is only a line break, isn't empty" {
  expect line([Segment { text: "Olive", shorter: ["\u{200e}"], cut: :end }], 4) == "\u{200e}"
  expect line([Segment { text: "Olive", shorter: ["\n"], cut: :end }], 4) == " "
}

test "any Int is a priority" {
  segments = [plain("low", Int.min_value()), plain("high", Int.max_value())]
  expect line(segments, 8) == "low high" and line(segments, 7) == "high"
}

test "widths come from the caller, for separators too" {
  segments = [plain("日本"), plain("e\u{301}")]
  expect line(segments, 7, "・") == "日本・e\u{301}"
  expect line(segments, 6, "・") == "日本"
}

test "huge widths don't overflow" {
  segments = [plain("a", 1), plain("b".repeat(1000))]
  expect fit(segments, Int.max_value(), graphemes, _ => 1 << 55) == "a"
}

test "a split that loses text is a panic, and not a wrong line" {
  sim.allow_panics(1)
  expect tasks.isolated(
    () => fit([plain("a b")], 9, text => text.words().list(), _ => 1)
  ) fails tasks.StopReport { .. }
}

test "a split that changes a wording, the separator or the ellipsis is a panic too" {
  sim.allow_panics(1)
  (wording, separator, ellipsis) = each(("x y", "|", "."), ("x", " ", "."), ("x", "|", ". ."))
  segments = [Segment { text: "a", shorter: [wording] }]
  expect tasks.isolated(
    () => fit(segments, 9, text => text.words().list(), _ => 1, separator, ellipsis)
  ) fails tasks.StopReport { .. }
}

test "a negative width from measure is a panic" {
  sim.allow_panics(1)
  expect tasks.isolated(
    () => fit([plain("ab")], 9, graphemes, character => character.size - 2)
  ) fails tasks.StopReport { .. }
}

test "a width over 2^56 from measure is a panic" {
  sim.allow_panics(1)
  expect tasks.isolated(
    () => fit([plain("ab")], 9, graphemes, character => (1 << 56) + character.size)
  ) fails tasks.StopReport { .. }
}

test "the largest widths are fitted without a panic" {
  segments = [
    Segment { text: "a".repeat(300), cut: :middle },
    Segment { text: "b".repeat(300), cut: :end },
  ]
  expect fit(segments, Int.max_value(), graphemes, _ => 1 << 56, "-".repeat(200))
    == "{"a".repeat(63)}…{"a".repeat(63)}"
}

test "the widest wording that fits is used, in whatever order they're listed" {
  expect [9, 8, 4, 3, 2, 1, 0].map(width => line([weekday()], width))
    == ["Wednesday", "Weds", "Weds", "Wed", "W", "W", ""]
}

test "of wordings that are equally wide, the first is used" {
  expect line([Segment { text: "Thursday", shorter: ["Thu", "Thr"] }], each(3, 7)) == "Thu"
}

test "a wording that's no narrower than the text is never used" {
  segment = Segment { text: "May", shorter: ["Mai", "month five"] }
  expect line([segment], each(3, 20)) == "May" and line([segment], 2) == ""
  expect line([Segment { text: "日本", shorter: ["Japan"], cut: :end }], 2) == ""
}

test "a less important segment shrinks and is dropped before a more important one shrinks" {
  segments = [weekday(1), Segment { text: "January", priority: 2, shorter: ["Jan"] }]
  expect [17, 16, 9, 8, 6].map(width => line(segments, width))
    == ["Wednesday January", "Weds January", "W January", "January", "Jan"]
}

test "equals all shrink before one of them is dropped" {
  segments = [weekday(), Segment { text: "January", shorter: ["Jan"] }]
  expect line(segments, 5) == "W Jan" and line(segments, 4) == "Weds"
}

test "a line break is a space, at any width and for every rule" {
  gap = each("\n", "\u{b}", "\u{c}", "\r", "\r\n", "\u{85}", "\u{2028}", "\u{2029}")
  expect [99, 7, 6, 5].map(width => line([cuttable("one{gap}two", :end)], width))
    == ["one two", "one two", "one t…", "one…"]
}

test "a line break in a wording is a space too" {
  oil = Segment { text: "Extra Virgin Olive Oil", shorter: ["Olive\u{2028}Oil"] }
  expect line([oil], 9) == "Olive Oil" and line([oil], 8) == ""
}

test "only a carriage return and then a line feed count as one line break" {
  expect line([plain("a\n\rb\r\r\n\nc\r\u{85}")], 99) == "a  b   c  "
  expect line([plain("a\r"), plain("\nb")], 99, "") == "a  b"
}

test "split and measure never see a text's line break" {
  expect fit([plain("a\r\nb")], 3, text => [text], text => if text == "a b" { 3 } else { 9 }, "")
    == "a b"
}

test "tabs, the separator and the ellipsis are left as they were given" {
  expect line([plain("a\tb", 1), cuttable("cde", :end)], 4, "\r\n", "\n") == "a\tb\r\ncd\n"
}

test "a bare accent is measured in its own segment, and not with the separator before it" {
  segments = [plain("a"), plain("\u{301}b")]
  expect fit(segments, 4, graphemes, _ => 1) == "a \u{301}b"
  expect fit(segments, 3, graphemes, _ => 1) == "a"
}

test "a whole wording is preferred to a cut, and the narrowest is cut first" {
  oil = Segment { text: "Extra Virgin Olive Oil", shorter: ["Olive Oil", "Virgin Oil"], cut: :end }
  expect [21, 9, 8].map(width => line([oil], width)) == ["Virgin Oil", "Olive Oil", "Olive O…"]
}

test "a wider wording is cut if no cut of a narrower one fits" {
  japan = Segment { text: "Japan", shorter: ["日本"], cut: :end }
  expect shrinking(japan, 5) == ["Japan", "日本", "日…", "J…", ""]
  station = Segment { text: "Tokyo Station", shorter: ["東京駅"], cut: :middle }
  expect shrinking(station, 6) == ["東京駅", "東…駅", "To…n", "T…n", "", ""]
}

test "of wordings that are equally wide, the first that can be cut to fit is cut" {
  expect line([Segment { text: "Tokyo Station", shorter: ["東京", "Toky", "Stn."], cut: :end }], 2)
    == "T…"
  expect line([Segment { text: "Thursday", shorter: ["Thur", "THUR"], cut: :end }], 3) == "Th…"
}

test "widths can be in a proportional font's units" {
  expect fit([cuttable("iiiiWWWW", :middle)], 50, graphemes, c => if c == "W" { 20 } else { 5 })
    == "iiii…W"
}

test "widths that need more than 32 bits are compared, cut and shared exactly" {
  unit = 1 << 55
  day = Segment { text: "Wednesday", shorter: ["W", "Weds", "Wed"] }
  pair = [cuttable("abcdefgh", :end), cuttable("stuvwxyz", :middle)]
  expect fit([day], 4 * unit, graphemes, _ => unit) == "Weds"
  expect fit([day], 4 * unit - 1, graphemes, _ => unit) == "Wed"
  expect fit(pair, 10 * unit, graphemes, _ => unit) == "abc… st…yz"
}

test "equals share the room evenly, and the earlier gets an odd column" {
  segments = [cuttable("abcdefgh", :end), cuttable("stuvwxyz", :start)]
  expect line(segments, 11) == "abcd… …wxyz" and line(segments, 12) == "abcde… …wxyz"
}

test "an equal that needs less than its share stays whole, and the others divide the rest" {
  segments = [cuttable("abcdefghij", :end), cuttable("main", :end), cuttable("0123456789", :end)]
  expect line(segments, 18) == "abcde… main 01234…"
}

test "room that no share could use goes to the first equal that can use it" {
  segments = [
    Segment { text: "Wednesday", shorter: ["Wed"] },
    Segment { text: "the sixth of January", shorter: ["6/1"] },
  ]

  expect line(segments, 13) == "Wednesday 6/1" and line(segments, 12) == "Wed 6/1"
}

test "the share that the neediest equal can't use isn't divided, so the others end up uneven" {
  segments = [
    cuttable("abcdefghijklmnopqrst", :end),
    cuttable("ABCDEFGHIJKLMNOPQRST", :end),
    Segment { text: "0".repeat(30), shorter: ["0"] },
  ]

  expect line(segments, 20) == "abcdefghij… ABCDE… 0"
}

test "when an equal is dropped, the others get its room" {
  expect line([cuttable("abcdefgh", :end), plain("12:30")], 7) == "abcdef…"
}

test "a status bar's path is the first to shrink and the last to go" {
  segments = [
    Segment { text: "NORMAL", priority: 4, shorter: ["N"] },
    Segment {
      text: "~/projects/cafe/docs/menu.txt",
      priority: 1,
      keep_priority: 5,
      cut: :start,
      minimum: 8,
    },
    plain("UTF-8", 2),
    Segment { text: "line 120, column 14", priority: 3, shorter: ["120:14"] },
  ]

  expect [68, 48, 47, 39, 26, 13, 9, 8].map(width => line(segments, width, " | ")) == [
    "NORMAL | ~/projects/cafe/docs/menu.txt | UTF-8 | line 120, column 14",
    "NORMAL | …menu.txt | UTF-8 | line 120, column 14",
    "NORMAL | …e/docs/menu.txt | line 120, column 14",
    "NORMAL | …s/cafe/docs/menu.txt | 120:14",
    "NORMAL | …fe/docs/menu.txt",
    "N | …menu.txt",
    "…menu.txt",
    "",
  ]
}

test "a label's name shrinks early, outlasts one segment and is dropped before another" {
  segments = [
    plain("Organic", 2),
    Segment {
      text: "Extra Virgin Olive Oil",
      priority: 1,
      keep_priority: 3,
      shorter: ["Olive Oil"],
      cut: :end,
      minimum: 5,
    },
    plain("500 ml", 4),
  ]

  expect [36, 21, 20, 13, 12].map(width => line(segments, width)) == [
    "Organic Olive Oil 500 ml",
    "Organic Olive… 500 ml",
    "Olive Oil 500 ml",
    "Olive… 500 ml",
    "500 ml",
  ]
}

test "with one keep priority, the earlier is kept, but the higher priority gets the room" {
  segments = [
    Segment { text: "abcdefgh", priority: 1, keep_priority: 9, cut: :end, minimum: 2 },
    Segment { text: "ABCDEFGH", priority: 2, keep_priority: 9, cut: :end, minimum: 2 },
  ]

  expect [12, 10, 7, 6].map(width => line(segments, width))
    == ["ab… ABCDEFGH", "ab… ABCDE…", "ab… AB…", "abcde…"]
}

test "equals share the room whatever their keep priorities, and the higher of those is kept" {
  segments = [
    Segment { text: "abcdefgh", priority: 1, cut: :end },
    Segment { text: "ABCDEFGH", priority: 1, keep_priority: 9, cut: :end },
  ]

  expect [11, 5, 4].map(width => line(segments, width)) == ["abcd… ABCD…", "a… A…", "ABC…"]
}

test "a keep priority below the priority equals the priority" {
  first = Segment { text: "aaa", priority: 3, keep_priority: each(0, Int.min_value()) }
  expect line([first, plain("bbb", 2)], 6) == "aaa"
}

test "a missing keep priority equals a negative priority, and isn't 0" {
  expect line([plain("aaa", -2), plain("bbb", -1)], 6) == "bbb"
}

test "any Int is a keep priority" {
  segments = [
    Segment { text: "abcd", priority: Int.min_value(), keep_priority: Int.max_value(), cut: :end },
    plain("high", Int.max_value() - 1),
  ]

  expect [9, 8, 6, 1].map(width => line(segments, width)) == ["abcd high", "ab… high", "abcd", ""]
}

test "room that a higher priority can't use passes to the next" {
  segments = [
    Segment { text: "abcdefgh", priority: 1, keep_priority: 9, cut: :end },
    Segment { text: "Wednesday", priority: 2, keep_priority: 9, shorter: ["Wed", "W"] },
  ]

  expect [12, 11, 6, 5].map(width => line(segments, width))
    == ["a… Wednesday", "abcdef… Wed", "a… Wed", "ab… W"]
}

test "a very long text is cut" {
  text = "e\u{301}".repeat(100_000)
  half = "e\u{301}".repeat(25_000)
  expect line([cuttable(text, :middle)], 50_001) == "{half}…{half}"
}

test "a very long run of spaces is cut, while the other side grows a letter at a time" {
  spaces = " ".repeat(300_000)
  letters = "x".repeat(100_000)
  expect line([cuttable("a{spaces}{letters}", :middle)], 100_002) == "a…{letters}"
  expect line([cuttable("{letters}{spaces}a", :middle)], 100_002) == "{letters}…a"
  expect line([cuttable("a{spaces}bcd", :end)], 300_002) == "a…"
  expect line([cuttable("bcd{spaces}a", :start)], 300_003) == "…d{spaces}a"
}

test "a very long run of spaces with no width is cut" {
  letters = "x".repeat(100_000)
  segment = cuttable("a{" ".repeat(300_000)}W{letters}", :middle)
  expect fit([segment], 100_002, graphemes, c => match c {
    " " => 0
    "W" => 1 << 40
    else => 1
  }) == "a…{letters}"
}

test "a very long run of invisible characters is kept by a cut" {
  marks = "\u{200e}".repeat(200_000)
  expect line([cuttable("ab{marks}cd", :end)], 2) == "a…{marks}"
  expect line([cuttable("ab{marks}cd", :start)], 2) == "{marks}…d"
  expect line([cuttable("a{marks}bc{marks}d", :middle)], 3) == "a{marks}…{marks}d"
}

test "a very long run of spaces and invisible characters is cut, while the other side grows" {
  gap = " \u{200e}".repeat(100_000)
  marks = "\u{200e}".repeat(100_000)
  letters = "x".repeat(50_000)
  expect line([cuttable("a{gap}{letters}", :middle)], 50_002) == "a…{marks}{letters}"
  expect line([cuttable("{letters}{gap}a", :middle)], 50_002) == "{letters}…{marks}a"
  expect line([cuttable("a {marks}日{letters}", :end)], 4) == "a…{marks}"
  expect line([cuttable("{letters}日{marks} a", :start)], 4) == "{marks}…a"
}

test "a very long run of line breaks is cut" {
  expect line([cuttable("a{"\r\n".repeat(200_000)}bcd", :end)], 200_003)
    == "a{" ".repeat(200_000)}b…"
}

test "very many segments are fitted, whether their priorities are equal or not" {
  equals = List.filled(20_000, cuttable("abcdef", :end))
  expect line(equals, 20_000 * 4 - 1) == List.filled(20_000, "ab…").join(" ")
  ranked = List.filled_by(20_000, n => plain("{n}", n))
  expect line(ranked, 11) == "19998 19999"
}

test "very many segments are fitted when all their priorities and keep priorities differ" {
  count = 20_000
  segments = List.filled_by(count, n => Segment {
    text: "abcdef",
    priority: n,
    keep_priority: 2 * count - n,
    cut: :end,
  })

  expect line(segments, count * 5 - 1)
    == (List.filled(count / 2, "a…") + List.filled(count / 2, "abcdef")).join(" ")
  expect line(segments, count / 2 * 3 - 1) == List.filled(count / 2, "a…").join(" ")
}
