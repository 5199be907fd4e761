import fitline { Place, Segment, fit }

test "a colour code is one character with no width" {
  code = each("\u{1b}[m", "\u{1b}[0m", "\u{1b}[1;31m", "\u{1b}[38:2::255:128:0m")
  expect characters("a{code}{code}m") == ["a", code, code, "m"] and columns(code) == 0
}

test "other text is split into what a person sees, and measured in columns" {
  found = characters("e\u{301}🇫🇷🇩🇪日[31m\u{200e}")
  expect found == ["e\u{301}", "🇫🇷", "🇩🇪", "日", "[", "3", "1", "m", "\u{200e}"]
  expect found.map(columns) == [1, 2, 2, 2, 1, 1, 1, 1, 0]
}

test "a colour code that isn't finished hides no text" {
  expect characters("\u{1b}[3") == ["\u{1b}", "[", "3"]
  expect characters("\u{1b}[3\u{1b}[0m") == ["\u{1b}", "[", "3", "\u{1b}[0m"]
}

test "a tab is eight columns" {
  segments = [Segment { text: "a\tbcd", cut: :end }]
  expect [12, 11, 10, 9].map(width => fit(segments, width, characters, columns))
    == ["a\tbcd", "a\tb…", "a\t…", "a…"]
}

test "any text without an escape is split into its graphemes" (text: Text) {
  plain = text.replace("\u{1b}", "")
  expect characters(plain) == unicode.graphemes(plain).list()
}

test "the characters make up the text, however its escapes are broken" (picks: List<u8>) {
  pieces = ["\u{1b}", "\u{1b}[", "[", "3", ";", "m", "\u{301}", "日"]
  text = picks.map(pick => pieces[pick % 8]).join("")
  expect characters(text).join("") == text
}

test "very many colour codes, and a very long unfinished one, are split" {
  expect characters("\u{1b}[31m".repeat(100_000)).size == 100_000
  expect characters("\u{1b}[{"1".repeat(100_000)}").size == 100_002
}

const red = "\u{1b}[31m"
const green = "\u{1b}[32m"
const reset = "\u{1b}[0m"

fn line(segments: [Segment], width: Int, separator: Str = " ", ellipsis: Str = "…") -> Text {
  fit(segments, width, characters, columns, separator, ellipsis)
}

fn error_and_clock(cut: Place, width: Int) -> Text {
  segments = [Segment { text: "{red}ERROR{reset}", cut }, Segment { text: "12:30", priority: 1 }]
  line(segments, width)
}

test "a cut keeps the code that turns a colour on, and the one that turns it off" {
  expect error_and_clock(:end, 10) == "{red}ERR…{reset} 12:30"
  expect error_and_clock(:start, 10) == "{red}…ROR{reset} 12:30"
}

test "a dropped segment leaves no colour code" {
  expect error_and_clock(each(Place.all), 7) == "12:30"
}

test "a cut in the middle keeps the colour codes in order" {
  segment = Segment { text: "{red}disk{reset} is {green}full{reset}", cut: :middle }
  expect fit([segment], 5, characters, columns) == "{red}di…{reset}{green}ll{reset}"
}

test "a text that's only colour codes isn't empty" {
  segments = [
    Segment { text: "{red}{reset}", priority: 2 },
    Segment { text: "menu.txt", priority: 1 },
  ]

  expect [11, 10].map(width => line(segments, width, " | "))
    == ["{red}{reset} | menu.txt", "{red}{reset}"]
}

test "a segment with no text is empty, even if it has a wording" {
  segments = [
    Segment { text: "", priority: 2, shorter: ["none"] },
    Segment { text: "menu.txt", priority: 1 },
  ]

  expect [20, 10, 7].map(width => line(segments, width, " | ")) == [" | menu.txt", "menu.txt", ""]
}

test "an accent after a line break joins its space" {
  segment = Segment { text: "ab\n\u{301}cd", cut: :end }
  expect [4, 3].map(width => line([segment], width)) == ["ab \u{301}…", "ab…"]
}

test "a line break at the end of a text is a space that a cut at the start keeps" {
  segment = Segment { text: "main\n", cut: :start }
  expect [5, 4, 3, 2].map(width => line([segment], width)) == ["main ", "…in ", "…n ", ""]
}

test "an ellipsis may have a colour of its own" {
  oil = Segment { text: "{green}Olive Oil{reset}", cut: :end }
  expect line([oil], 7, ellipsis: "{red}…{reset}") == "{green}Olive{red}…{reset}{reset}"
}

test "a wording that only saves colour codes is no narrower, so the text is cut" {
  error = Segment { text: "{red}ERROR{reset}", shorter: ["FAULT"], cut: :end }
  expect line([error], 4) == "{red}ERR…{reset}"
}

test "a tab counts as one character towards the minimum" {
  segment = Segment { text: "abc\td", cut: :start, minimum: 2 }
  expect [11, 10, 9].map(width => line([segment], width)) == ["…c\td", "…\td", ""]
}

test "a status bar may have colours, an empty text, a line break and an empty wording" {
  segments = [
    Segment { text: "{green}NORMAL{reset}", priority: 4, shorter: ["{green}N{reset}"] },
    Segment { text: "", priority: 5 },
    Segment { text: "docs/my\nmenu.txt", priority: 1, keep_priority: 6, cut: :start, minimum: 8 },
    Segment { text: "{red}3 errors{reset}", priority: 3, shorter: ["", "{red}E3{reset}"] },
  ]

  expect [36, 30, 25, 14].map(width => line(segments, width, " | ")) == [
    "{green}NORMAL{reset} | docs/my menu.txt | {red}3 errors{reset}",
    "{green}NORMAL{reset} | …menu.txt | {red}3 errors{reset}",
    "{green}NORMAL{reset} | …y menu.txt | {red}E3{reset}",
    "{green}N{reset} | …menu.txt",
  ]
}

const readme: [u8] = embed "../README.md"
const source: [u8] = embed "terminal.stet"

test "README.md shows this code" {
  (_heading, code) = source.cut('\n')
  expect readme.contains(code else panic("the code follows its heading"))
}
