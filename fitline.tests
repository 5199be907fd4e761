import sim
import tasks
import unicode

fn graphemes(text: Str) -> List<Str> { unicode.graphemes(text).list() }

// Fits a line for a terminal.
fn line(segments: [Segment], width: Int, separator: Str = " ", ellipsis: Str = "…") -> Text {
  fit(segments, width, graphemes, unicode.display_width, separator, ellipsis)
}

fn plain(text: Str, priority: Int = 0) -> Segment { Segment { text, priority } }

test "a line that fits comes back unchanged" {
  segments = [plain("one", 2), plain("two", 1), plain("three", 3)]
  expect line(segments, each(17, 18, Int.max_value()), " | ") == "one | two | three"
}

test "the least important are dropped first, and the rest keep their order" {
  segments = [plain("one", 2), plain("two", 1), plain("three", 3)]
  expect line(segments, each(11, 16), " | ") == "one | three"
  expect line(segments, each(5, 10), " | ") == "three"
}

test "a less important segment doesn't take the place of one that can't fit" {
  expect line([plain("a", 1), plain("important", 2)], 8) == ""
}

test "among equals, the earlier are kept, and one that can't fit is passed over" {
  expect line([plain("aa"), plain("bb"), plain("cc")], 7) == "aa bb"
  expect line([plain("aa"), plain("much too wide"), plain("cc")], 7) == "aa cc"
}

test "with no room or no segments, the line is empty" {
  expect line([plain("a")], each(0, -1, Int.min_value())) == ""
  expect line([], each(-1, 0, 5)) == ""
}

test "a character with no width fits a width of 0, but not a negative one" {
  expect line([plain("\u{200b}")], 0) == "\u{200b}" and line([plain("\u{200b}")], -1) == ""
}

test "an empty segment keeps its separator in a line that fits" {
  expect line([plain("a"), plain(""), plain("b")], 4, "|") == "a||b"
}

test "an empty segment goes first when the line is too long, whatever its priorities" {
  empty = Segment { text: "", priority: each(2, 1, 0), keep_priority: each(none, some(9)) }
  expect [11, 10, 8, 7].map(width => line([empty, plain("menu.txt", 1)], width, " | "))
    == [" | menu.txt", "menu.txt", "menu.txt", ""]
}

test "the others are fitted as if they were alone, and get the empty segment's room" {
  segments = [
    plain("NORMAL", 3),
    plain("", 2),
    Segment { text: "menu.txt", priority: 1, cut: :end },
  ]
  expect [20, 19, 17, 14].map(width => line(segments, width, " | "))
    == ["NORMAL |  | menu.txt", "NORMAL | menu.txt", "NORMAL | menu.txt", "NORMAL | menu…"]
}

test "the empty segments all go, even if losing one would be enough" {
  expect line([plain(""), plain("a"), plain("")], 2, "|") == "a"
  expect line([plain(""), plain(""), plain("")], 1, "|") == ""
}

test "a text that has no width, or is only a line break, isn't empty" {
  expect line([plain("\u{200e}", 2), plain("ab", 1)], 2, "|") == "\u{200e}"
  expect line([plain("\n", 2), plain("ab", 1)], 2, "|") == " "
}

test "a text is empty even if split finds one empty character in it" {
  expect fit([plain("", 2), plain("ab", 1)], 2, text => [text], text => text.size) == "ab"
}

test "an empty wording leaves no separator behind" {
  expect line([plain("a", 1), Segment { text: "long", shorter: [""] }], 7, " | ") == "a"
  expect line([plain("a", 1), Segment { text: "UTF-8", shorter: [""] }], 8, " | ") == "a"
}

test "an empty wording doesn't take the place of a cut" {
  oil = Segment { text: "Extra Virgin Olive Oil", shorter: [""], cut: :end }
  expect line([oil], 21) == "Extra Virgin Olive O…"
}

test "a wording that has no width, or is only a line break, isn't empty" {
  expect line([Segment { text: "Olive", shorter: ["\u{200e}"], cut: :end }], 4) == "\u{200e}"
  expect line([Segment { text: "Olive", shorter: ["\n"], cut: :end }], 4) == " "
}

test "any Int is a priority" {
  segments = [plain("low", Int.min_value()), plain("high", Int.max_value())]
  expect line(segments, 8) == "low high" and line(segments, 7) == "high"
}

test "widths come from the caller, for separators too" {
  segments = [plain("日本"), plain("e\u{301}")]
  expect line(segments, 7, "・") == "日本・e\u{301}"
  expect line(segments, 6, "・") == "日本"
}

test "huge widths don't overflow" {
  segments = [plain("a", 1), plain("b".repeat(1000))]
  expect fit(segments, Int.max_value(), graphemes, _ => 1 << 55) == "a"
}

test "a split that loses text is a panic, and not a wrong line" {
  sim.allow_panics(1)
  expect tasks.isolated(
    () => fit([plain("a b")], 9, text => text.words().list(), _ => 1)
  ) fails tasks.StopReport { .. }
}

test "a split that changes a wording, the separator or the ellipsis is a panic too" {
  sim.allow_panics(1)
  (wording, separator, ellipsis) = each(("x y", "|", "."), ("x", " ", "."), ("x", "|", ". ."))
  segments = [Segment { text: "a", shorter: [wording] }]
  expect tasks.isolated(
    () => fit(segments, 9, text => text.words().list(), _ => 1, separator, ellipsis)
  ) fails tasks.StopReport { .. }
}

test "a negative width from measure is a panic" {
  sim.allow_panics(1)
  expect tasks.isolated(
    () => fit([plain("ab")], 9, graphemes, character => character.size - 2)
  ) fails tasks.StopReport { .. }
}

test "a width over 2^56 from measure is a panic" {
  sim.allow_panics(1)
  expect tasks.isolated(
    () => fit([plain("ab")], 9, graphemes, character => (1 << 56) + character.size)
  ) fails tasks.StopReport { .. }
}

test "the largest widths are fitted without a panic" {
  segments = [
    Segment { text: "a".repeat(300), cut: :middle },
    Segment { text: "b".repeat(300), cut: :end },
  ]
  expect fit(segments, Int.max_value(), graphemes, _ => 1 << 56, "-".repeat(200))
    == "{"a".repeat(63)}…{"a".repeat(63)}"
}

fn weekday(priority: Int = 0) -> Segment {
  Segment { text: "Wednesday", priority, shorter: ["W", "Weds", "Wed"] }
}

test "the widest wording that fits is used, in whatever order they're listed" {
  expect [9, 8, 4, 3, 2, 1, 0].map(width => line([weekday()], width))
    == ["Wednesday", "Weds", "Weds", "Wed", "W", "W", ""]
}

test "of wordings that are equally wide, the first is used" {
  expect line([Segment { text: "Thursday", shorter: ["Thu", "Thr"] }], each(3, 7)) == "Thu"
}

test "a wording that's no narrower than the text is never used" {
  segment = Segment { text: "May", shorter: ["Mai", "month five"] }
  expect line([segment], each(3, 20)) == "May" and line([segment], 2) == ""
  expect line([Segment { text: "日本", shorter: ["Japan"], cut: :end }], 2) == ""
}

test "a less important segment shrinks and is dropped before a more important one shrinks" {
  segments = [weekday(1), Segment { text: "January", priority: 2, shorter: ["Jan"] }]
  expect [17, 16, 9, 8, 6].map(width => line(segments, width))
    == ["Wednesday January", "Weds January", "W January", "January", "Jan"]
}

test "equals all shrink before one of them is dropped" {
  segments = [weekday(), Segment { text: "January", shorter: ["Jan"] }]
  expect line(segments, 5) == "W Jan" and line(segments, 4) == "Weds"
}

fn cuttable(text: Str, cut: Place) -> Segment { Segment { text, cut } }

// The line at each width from `widest` down to 1.
fn shrinking(segment: Segment, widest: Int) -> List<Text> {
  List.filled_by(widest, less => line([segment], widest - less))
}

test "an ellipsis replaces the part that the segment names, and never stands alone" {
  expect shrinking(cuttable("abcde", :start), 5) == ["abcde", "…cde", "…de", "…e", ""]
  expect shrinking(cuttable("abcde", :middle), 5) == ["abcde", "ab…e", "a…e", "", ""]
  expect shrinking(cuttable("abcde", :end), 5) == ["abcde", "abc…", "ab…", "a…", ""]
}

test "an accent stays with its letter, and a flag or a family stays whole" {
  expect line([cuttable("re\u{301}sume\u{301}", :end)], 3) == "re\u{301}…"
  expect line([cuttable("re\u{301}sume\u{301}", :start)], 2) == "…e\u{301}"
  expect line([cuttable("🇫🇷🇩🇪🇯🇵", :start)], each(3, 4)) == "…🇯🇵"
  family = "👩\u{200d}👩\u{200d}👧"
  expect line([cuttable(family.repeat(3), :middle)], 5) == "{family}…{family}"
}

test "a wide character that doesn't fit leaves its room to the other side, or unused" {
  expect line([cuttable("日本語です", :end)], each(5, 6)) == "日本…"
  expect line([cuttable("a日本語xyz", :middle)], 4) == "a…yz"
}

test "a character with no width doesn't count as something to read" {
  expect shrinking(cuttable("\u{200b}abc", :end), 2) == ["\u{200b}a…", ""]
  expect shrinking(cuttable("abcd\u{200b}", :middle), 3) == ["a…d\u{200b}", "", ""]
}

test "right-to-left text keeps both of its marks when it's cut" {
  expect line([cuttable("\u{202b}Olive Oil\u{202c}", :end)], 6) == "\u{202b}Olive…\u{202c}"
  expect line([cuttable("\u{2068}Olive\u{2069} Oil", :start)], 6) == "\u{2068}…e\u{2069} Oil"
}

test "the cut of a wording keeps that wording's invisible characters" {
  oil = Segment { text: "\u{202b}Olive Oil\u{202c}", shorter: ["\u{2068}Oil\u{2069}"], cut: :end }
  expect line([oil], 2) == "\u{2068}O…\u{2069}"
}

test "a tab or a space isn't invisible, even if it has no width" {
  expect line([cuttable("ab\tcd\tef", :end)], 2) == "a…"
  expect fit([cuttable("ab cd", :end)], 2, graphemes, c => if c == " " { 0 } else { 1 }) == "a…"
}

test "the ellipsis is measured like any other text, and may be empty" {
  segment = cuttable("abcdef", :end)
  expect line([segment], 5, ellipsis: "...") == "ab..."
  expect line([segment], 3, ellipsis: "...") == ""
  expect line([segment], 3, ellipsis: "") == "abc"
}

test "a cut leaves no space beside its ellipsis" {
  expect line([cuttable("ab cd ef", :end)], 4) == "ab…"
  expect line([cuttable("ab cd ef", :start)], 4) == "…ef"
  expect [8, 7, 6].map(width => line([cuttable("Extra Virgin Olive Oil", :end)], width))
    == ["Extra V…", "Extra…", "Extra…"]
  expect [6, 5, 4].map(width => line([cuttable("Extra Virgin Olive Oil", :start)], width))
    == ["…e Oil", "…Oil", "…Oil"]
}

test "if a space and the character beyond it don't fit, the other side gets the room" {
  expect [13, 12, 9].map(width => line([cuttable("Extra Virgin Olive Oil", :middle)], width))
    == ["Extra V…e Oil", "Extra…ve Oil", "Extra…Oil"]
}

test "a run of spaces is kept with the character beyond it, or not at all" {
  expect [10, 9, 7].map(width => line([cuttable("Total   12.50", :end)], width))
    == ["Total   1…", "Total…", "Total…"]
  expect line([cuttable("ab    cd", :middle)], each(5, 6, 7)) == "ab…cd"
}

test "the room that a space would have taken goes to an equal" {
  segments = ["Olive Oil", "Strawberries"].map(text => Segment { text, priority: 1, cut: :end })
  expect line(segments, 15) == "Olive… Strawbe…" and line(segments, 14) == "Olive… Strawb…"
}

test "the room that a space would have taken passes to the next priority" {
  segments = [
    Segment { text: "Olive Oil", priority: 2, keep_priority: 3, cut: :end },
    Segment { text: "Tomatoes", priority: 1, keep_priority: 3, cut: :end },
  ]

  expect [11, 10, 9].map(width => line(segments, width))
    == ["Olive O… T…", "Olive… To…", "Olive… T…"]
}

test "an ellipsis keeps its own spaces" {
  oil = cuttable("Extra Virgin Olive Oil", :middle)
  expect line([oil], 14, ellipsis: " … ") == "Extra … ve Oil"
  expect line([oil], 11, ellipsis: " … ") == "Extra … Oil"
}

test "no space is left beside an empty ellipsis, or in the cut of a wording" {
  expect line([cuttable("Olive Oil", :end)], 6, ellipsis: "") == "Olive"
  expect line([cuttable("Olive Oil", :start)], 4, ellipsis: "") == "Oil"
  expect line([Segment { text: "Extra Virgin Olive Oil", shorter: ["Olive Oil"], cut: :end }], 7)
    == "Olive…"
}

test "a text or wording that's shown whole keeps its spaces" {
  oil = Segment { text: "Olive Oil ", shorter: ["Oil "], cut: :end }
  expect line([oil], 10) == "Olive Oil " and line([oil], 4) == "Oil "
}

test "a cut keeps the spaces at its text's far end, with the character beyond them" {
  expect shrinking(cuttable("  abc", :end), 5) == ["  abc", "  a…", "", "", ""]
  expect shrinking(cuttable("abc  ", :start), 5) == ["abc  ", "…c  ", "", "", ""]
  expect shrinking(cuttable("    ", each(Place.all)), 4) == ["    ", "", "", ""]
}

test "a cut leaves no space beside its ellipsis, even across invisible characters" {
  expect [8, 7, 6].map(width => line([cuttable("Olive \u{200e}Oil", :end)], width))
    == ["Olive \u{200e}O…", "Olive…\u{200e}", "Olive…\u{200e}"]
  expect line([cuttable("\u{2068}Olive\u{2069} Oil", :start)], 5) == "\u{2068}\u{2069}…Oil"
  expect line([cuttable("ab \u{200e} cd \u{200f}ef", :middle)], 6) == "ab…\u{200e}\u{200f}ef"
}

test "a minimum that ends on a space isn't met by an invisible character after it" {
  oil = Segment { text: "Olive \u{200e}Oil", cut: :end, minimum: 6 }
  expect line([oil], 8) == "Olive \u{200e}O…" and line([oil], 7) == ""
  mirrored = Segment { text: "Olive\u{200e} Oil", cut: :start, minimum: 4 }
  expect line([mirrored], 6) == "…e\u{200e} Oil" and line([mirrored], 5) == ""
}

test "an invisible character that touches a kept letter stays on that side of the ellipsis" {
  expect line([cuttable("Olive\u{200e} Oil", :end)], 7) == "Olive\u{200e}…"
  expect line([cuttable("Olive \u{200e}Oil", :start)], 5) == "…\u{200e}Oil"
}

test "a tab with no width may come between a space and the ellipsis" {
  expect line([cuttable("ab \tcd", :end)], 4) == "ab \t…"
}

test "only U+0020 by itself is a space" {
  expect line([cuttable("500\u{a0}ml bottle", :end)], 5) == "500\u{a0}…"
  other = each("\t", "\u{a0}", "\u{3000}", " \u{301}", "\u{200b}")
  expect fit([cuttable("a {other}bcd", :end)], 4, graphemes, _ => 1) == "a {other}…"
  expect fit([cuttable("abc{other} d", :start)], 4, graphemes, _ => 1) == "…{other} d"
}

test "a space counts towards the minimum, but a side can't stop on it" {
  oil = Segment { text: "Olive Oil", cut: :end, minimum: each(6, 7) }
  expect line([oil], 8) == "Olive O…" and line([oil], 7) == ""
  mirrored = Segment { text: "Olive Oil", cut: :start, minimum: each(4, 5) }
  expect line([mirrored], 6) == "…e Oil" and line([mirrored], 5) == ""
}

test "a wording whose minimum ends on a space is passed over if the step doesn't fit" {
  oil = Segment { text: "Olive Oil", shorter: ["O. Oil"], cut: :end, minimum: 3 }
  expect shrinking(oil, 6) == ["O. Oil", "O. O…", "Oli…", "", "", ""]
}

test "a line break is a space, at any width and for every rule" {
  gap = each("\n", "\u{b}", "\u{c}", "\r", "\r\n", "\u{85}", "\u{2028}", "\u{2029}")
  expect [99, 7, 6, 5].map(width => line([cuttable("one{gap}two", :end)], width))
    == ["one two", "one two", "one t…", "one…"]
}

test "a line break in a wording is a space too" {
  oil = Segment { text: "Extra Virgin Olive Oil", shorter: ["Olive\u{2028}Oil"] }
  expect line([oil], 9) == "Olive Oil" and line([oil], 8) == ""
}

test "only a carriage return and then a line feed count as one line break" {
  expect line([plain("a\n\rb\r\r\n\nc\r\u{85}")], 99) == "a  b   c  "
  expect line([plain("a\r"), plain("\nb")], 99, "") == "a  b"
}

test "split and measure never see a text's line break" {
  expect fit([plain("a\r\nb")], 3, text => [text], text => if text == "a b" { 3 } else { 9 }, "")
    == "a b"
}

test "tabs, the separator and the ellipsis are left as they were given" {
  expect line([plain("a\tb", 1), cuttable("cde", :end)], 4, "\r\n", "\n") == "a\tb\r\ncd\n"
}

test "tabs and escapes that have some width are characters like any other" {
  expect fit([cuttable("a\n\tbcd", :end)], 5, graphemes, _ => 1) == "a \tb…"
  expect fit([cuttable("\u{1b}[1mbold\u{1b}[0m", :end)], 9, graphemes, _ => 1) == "\u{1b}[1mbold…"
}

test "a bare accent is measured in its own segment, and not with the separator before it" {
  segments = [plain("a"), plain("\u{301}b")]
  expect fit(segments, 4, graphemes, _ => 1) == "a \u{301}b"
  expect fit(segments, 3, graphemes, _ => 1) == "a"
}

test "a text that's no wider than its cut stays whole" {
  expect line([cuttable("ab", :end), cuttable("wxyz", :end)], 7, ellipsis: "...") == "ab wxyz"
  expect line([cuttable("ab", :end), cuttable("wxyz", :end)], 5) == "ab w…"
}

test "a whole wording is preferred to a cut, and the narrowest is cut first" {
  oil = Segment { text: "Extra Virgin Olive Oil", shorter: ["Olive Oil", "Virgin Oil"], cut: :end }
  expect [21, 9, 8].map(width => line([oil], width)) == ["Virgin Oil", "Olive Oil", "Olive O…"]
}

test "a wider wording is cut if no cut of a narrower one fits" {
  japan = Segment { text: "Japan", shorter: ["日本"], cut: :end }
  expect shrinking(japan, 5) == ["Japan", "日本", "日…", "J…", ""]
  station = Segment { text: "Tokyo Station", shorter: ["東京駅"], cut: :middle }
  expect shrinking(station, 6) == ["東京駅", "東…駅", "To…n", "T…n", "", ""]
}

test "of wordings that are equally wide, the first that can be cut to fit is cut" {
  expect line([Segment { text: "Tokyo Station", shorter: ["東京", "Toky", "Stn."], cut: :end }], 2)
    == "T…"
  expect line([Segment { text: "Thursday", shorter: ["Thur", "THUR"], cut: :end }], 3) == "Th…"
}

test "widths can be in a proportional font's units" {
  expect fit([cuttable("iiiiWWWW", :middle)], 50, graphemes, c => if c == "W" { 20 } else { 5 })
    == "iiii…W"
}

test "widths that need more than 32 bits are compared, cut and shared exactly" {
  unit = 1 << 55
  day = Segment { text: "Wednesday", shorter: ["W", "Weds", "Wed"] }
  pair = [cuttable("abcdefgh", :end), cuttable("stuvwxyz", :middle)]
  expect fit([day], 4 * unit, graphemes, _ => unit) == "Weds"
  expect fit([day], 4 * unit - 1, graphemes, _ => unit) == "Wed"
  expect fit(pair, 10 * unit, graphemes, _ => unit) == "abc… st…yz"
}

test "equals share the room evenly, and the earlier gets an odd column" {
  segments = [cuttable("abcdefgh", :end), cuttable("stuvwxyz", :start)]
  expect line(segments, 11) == "abcd… …wxyz" and line(segments, 12) == "abcde… …wxyz"
}

test "an equal that needs less than its share stays whole, and the others divide the rest" {
  segments = [cuttable("abcdefghij", :end), cuttable("main", :end), cuttable("0123456789", :end)]
  expect line(segments, 18) == "abcde… main 01234…"
}

test "room that no share could use goes to the first equal that can use it" {
  segments = [
    Segment { text: "Wednesday", shorter: ["Wed"] },
    Segment { text: "the sixth of January", shorter: ["6/1"] },
  ]

  expect line(segments, 13) == "Wednesday 6/1" and line(segments, 12) == "Wed 6/1"
}

test "the share that the neediest equal can't use isn't divided, so the others end up uneven" {
  segments = [
    cuttable("abcdefghijklmnopqrst", :end),
    cuttable("ABCDEFGHIJKLMNOPQRST", :end),
    Segment { text: "0".repeat(30), shorter: ["0"] },
  ]

  expect line(segments, 20) == "abcdefghij… ABCDE… 0"
}

test "when an equal is dropped, the others get its room" {
  expect line([cuttable("abcdefgh", :end), plain("12:30")], 7) == "abcdef…"
}

test "a cut in the middle keeps its minimum on each side" {
  branch = Segment { text: "feature/autumn-menu", cut: :middle, minimum: 3 }
  expect [8, 7, 6].map(width => line([branch], width)) == ["feat…enu", "fea…enu", ""]
}

test "a wording that's too short for the minimum is passed over, and the next wider is cut" {
  station = Segment { text: "Tokyo Station", shorter: ["東京駅"], cut: :end, minimum: 3 }
  expect shrinking(station, 6) == ["東京駅", "Toky…", "Tok…", "", "", ""]
}

test "a minimum never rules out a whole text or wording" {
  minimum = each(4, 10, Int.max_value())
  day = Segment { text: "Wednesday", shorter: ["Wed"], cut: :end, minimum }
  expect [9, 8, 3, 2].map(width => line([day], width)) == ["Wednesday", "Wed", "Wed", ""]
}

test "characters with no width don't count towards the minimum, and nor does the ellipsis" {
  segment = Segment { text: "a\u{200b}bcdef", cut: :end, minimum: 3 }
  expect line([segment], 4) == "a\u{200b}bc…" and line([segment], 3) == ""
  mirrored = Segment { text: "fedcb\u{200b}a", cut: :start, minimum: 3 }
  expect line([mirrored], 4) == "…cb\u{200b}a" and line([mirrored], 3) == ""
}

test "a minimum counts characters, and not columns or bytes" {
  expect shrinking(Segment { text: "日本語です", cut: :start, minimum: 2 }, 5)
    == ["…です", "", "", "", ""]
}

test "a minimum below 1 is 1" {
  segment = Segment { text: "abcde", cut: :end, minimum: each(1, 0, -1, Int.min_value()) }
  expect shrinking(segment, 3) == ["ab…", "a…", ""]
}

test "an equal is dropped before another goes below its minimum" {
  segments = [Segment { text: "abcdefgh", cut: :end, minimum: 4 }, cuttable("stuvwxyz", :end)]
  expect line(segments, 8) == "abcd… s…" and line(segments, 7) == "abcdef…"
}

test "a status bar's path is the first to shrink and the last to go" {
  segments = [
    Segment { text: "NORMAL", priority: 4, shorter: ["N"] },
    Segment {
      text: "~/projects/cafe/docs/menu.txt",
      priority: 1,
      keep_priority: 5,
      cut: :start,
      minimum: 8,
    },
    plain("UTF-8", 2),
    Segment { text: "line 120, column 14", priority: 3, shorter: ["120:14"] },
  ]

  expect [68, 48, 47, 39, 26, 13, 9, 8].map(width => line(segments, width, " | ")) == [
    "NORMAL | ~/projects/cafe/docs/menu.txt | UTF-8 | line 120, column 14",
    "NORMAL | …menu.txt | UTF-8 | line 120, column 14",
    "NORMAL | …e/docs/menu.txt | line 120, column 14",
    "NORMAL | …s/cafe/docs/menu.txt | 120:14",
    "NORMAL | …fe/docs/menu.txt",
    "N | …menu.txt",
    "…menu.txt",
    "",
  ]
}

test "a label's name shrinks early, outlasts one segment and is dropped before another" {
  segments = [
    plain("Organic", 2),
    Segment {
      text: "Extra Virgin Olive Oil",
      priority: 1,
      keep_priority: 3,
      shorter: ["Olive Oil"],
      cut: :end,
      minimum: 5,
    },
    plain("500 ml", 4),
  ]

  expect [36, 21, 20, 13, 12].map(width => line(segments, width)) == [
    "Organic Olive Oil 500 ml",
    "Organic Olive… 500 ml",
    "Olive Oil 500 ml",
    "Olive… 500 ml",
    "500 ml",
  ]
}

test "with one keep priority, the earlier is kept, but the higher priority gets the room" {
  segments = [
    Segment { text: "abcdefgh", priority: 1, keep_priority: 9, cut: :end, minimum: 2 },
    Segment { text: "ABCDEFGH", priority: 2, keep_priority: 9, cut: :end, minimum: 2 },
  ]

  expect [12, 10, 7, 6].map(width => line(segments, width))
    == ["ab… ABCDEFGH", "ab… ABCDE…", "ab… AB…", "abcde…"]
}

test "equals share the room whatever their keep priorities, and the higher of those is kept" {
  segments = [
    Segment { text: "abcdefgh", priority: 1, cut: :end },
    Segment { text: "ABCDEFGH", priority: 1, keep_priority: 9, cut: :end },
  ]

  expect [11, 5, 4].map(width => line(segments, width)) == ["abcd… ABCD…", "a… A…", "ABC…"]
}

test "a keep priority below the priority equals the priority" {
  first = Segment { text: "aaa", priority: 3, keep_priority: each(0, Int.min_value()) }
  expect line([first, plain("bbb", 2)], 6) == "aaa"
}

test "a missing keep priority equals a negative priority, and isn't 0" {
  expect line([plain("aaa", -2), plain("bbb", -1)], 6) == "bbb"
}

test "any Int is a keep priority" {
  segments = [
    Segment { text: "abcd", priority: Int.min_value(), keep_priority: Int.max_value(), cut: :end },
    plain("high", Int.max_value() - 1),
  ]

  expect [9, 8, 6, 1].map(width => line(segments, width)) == ["abcd high", "ab… high", "abcd", ""]
}

test "room that a higher priority can't use passes to the next" {
  segments = [
    Segment { text: "abcdefgh", priority: 1, keep_priority: 9, cut: :end },
    Segment { text: "Wednesday", priority: 2, keep_priority: 9, shorter: ["Wed", "W"] },
  ]

  expect [12, 11, 6, 5].map(width => line(segments, width))
    == ["a… Wednesday", "abcdef… Wed", "a… Wed", "ab… W"]
}

// These would run out of time if the work grew with the square of the input.
test "a very long text is cut" {
  text = "e\u{301}".repeat(100_000)
  half = "e\u{301}".repeat(25_000)
  expect line([cuttable(text, :middle)], 50_001) == "{half}…{half}"
}

test "a very long run of spaces is cut, while the other side grows a letter at a time" {
  spaces = " ".repeat(300_000)
  letters = "x".repeat(100_000)
  expect line([cuttable("a{spaces}{letters}", :middle)], 100_002) == "a…{letters}"
  expect line([cuttable("{letters}{spaces}a", :middle)], 100_002) == "{letters}…a"
  expect line([cuttable("a{spaces}bcd", :end)], 300_002) == "a…"
  expect line([cuttable("bcd{spaces}a", :start)], 300_003) == "…d{spaces}a"
}

test "a very long run of spaces with no width is cut" {
  letters = "x".repeat(100_000)
  segment = cuttable("a{" ".repeat(300_000)}W{letters}", :middle)
  expect fit([segment], 100_002, graphemes, c => match c {
    " " => 0
    "W" => 1 << 40
    else => 1
  }) == "a…{letters}"
}

test "a very long run of invisible characters is kept by a cut" {
  marks = "\u{200e}".repeat(200_000)
  expect line([cuttable("ab{marks}cd", :end)], 2) == "a…{marks}"
  expect line([cuttable("ab{marks}cd", :start)], 2) == "{marks}…d"
  expect line([cuttable("a{marks}bc{marks}d", :middle)], 3) == "a{marks}…{marks}d"
}

test "a very long run of spaces and invisible characters is cut, while the other side grows" {
  gap = " \u{200e}".repeat(100_000)
  marks = "\u{200e}".repeat(100_000)
  letters = "x".repeat(50_000)
  expect line([cuttable("a{gap}{letters}", :middle)], 50_002) == "a…{marks}{letters}"
  expect line([cuttable("{letters}{gap}a", :middle)], 50_002) == "{letters}…{marks}a"
  expect line([cuttable("a {marks}日{letters}", :end)], 4) == "a…{marks}"
  expect line([cuttable("{letters}日{marks} a", :start)], 4) == "{marks}…a"
}

test "a very long run of line breaks is cut" {
  expect line([cuttable("a{"\r\n".repeat(200_000)}bcd", :end)], 200_003)
    == "a{" ".repeat(200_000)}b…"
}

test "very many segments are fitted, whether their priorities are equal or not" {
  equals = List.filled(20_000, cuttable("abcdef", :end))
  expect line(equals, 20_000 * 4 - 1) == List.filled(20_000, "ab…").join(" ")
  ranked = List.filled_by(20_000, n => plain("{n}", n))
  expect line(ranked, 11) == "19998 19999"
}

test "very many segments are fitted when all their priorities and keep priorities differ" {
  count = 20_000
  segments = List.filled_by(count, n => Segment {
    text: "abcdef",
    priority: n,
    keep_priority: 2 * count - n,
    cut: :end,
  })

  expect line(segments, count * 5 - 1)
    == (List.filled(count / 2, "a…") + List.filled(count / 2, "abcdef")).join(" ")
  expect line(segments, count / 2 * 3 - 1) == List.filled(count / 2, "a…").join(" ")
}
