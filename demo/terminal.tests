import fitline { Place, Segment, fit }

test "a colour code is one character with no width" {
  code = each("\u{1b}[m", "\u{1b}[0m", "\u{1b}[1;31m", "\u{1b}[38:2::255:128:0m")
  expect characters("a{code}{code}m") == ["a", code, code, "m"] and columns(code) == 0
}

test "other text is split into what a person sees, and measured in columns" {
  found = characters("e\u{301}🇫🇷🇩🇪日[31m\u{200e}")
  expect found == ["e\u{301}", "🇫🇷", "🇩🇪", "日", "[", "3", "1", "m", "\u{200e}"]
  expect found.map(columns) == [1, 2, 2, 2, 1, 1, 1, 1, 0]
}

test "a colour code that isn't finished hides no text" {
  expect characters("\u{1b}[3") == ["\u{1b}", "[", "3"]
  expect characters("\u{1b}[3\u{1b}[0m") == ["\u{1b}", "[", "3", "\u{1b}[0m"]
}

test "a tab is eight columns" {
  segments = [Segment { text: "a\tbcd", cut: :end }]
  expect [12, 11, 10, 9].map(width => fit(segments, width, characters, columns))
    == ["a\tbcd", "a\tb…", "a\t…", "a…"]
}

test "any text without an escape is split into its graphemes" (text: Text) {
  plain = text.replace("\u{1b}", "")
  expect characters(plain) == unicode.graphemes(plain).list()
}

test "the characters make up the text, however its escapes are broken" (picks: List<u8>) {
  pieces = ["\u{1b}", "\u{1b}[", "[", "3", ";", "m", "\u{301}", "日"]
  text = picks.map(pick => pieces[pick % 8]).join("")
  expect characters(text).join("") == text
}

test "very many colour codes, and a very long unfinished one, are split" {
  expect characters("\u{1b}[31m".repeat(100_000)).size == 100_000
  expect characters("\u{1b}[{"1".repeat(100_000)}").size == 100_002
}

const red = "\u{1b}[31m"
const green = "\u{1b}[32m"
const reset = "\u{1b}[0m"

fn error_and_clock(cut: Place, width: Int) -> Text {
  segments = [Segment { text: "{red}ERROR{reset}", cut }, Segment { text: "12:30", priority: 1 }]
  fit(segments, width, characters, columns)
}

test "a cut keeps the code that turns a colour on, and the one that turns it off" {
  expect error_and_clock(:end, 10) == "{red}ERR…{reset} 12:30"
  expect error_and_clock(:start, 10) == "{red}…ROR{reset} 12:30"
}

test "a dropped segment leaves no colour code" {
  expect error_and_clock(each(Place.all), 7) == "12:30"
}

test "a cut in the middle keeps the colour codes in order" {
  segment = Segment { text: "{red}disk{reset} is {green}full{reset}", cut: :middle }
  expect fit([segment], 5, characters, columns) == "{red}di…{reset}{green}ll{reset}"
}

const readme: [u8] = embed "../README.md"
const source: [u8] = embed "terminal.stet"

test "README.md shows this code" {
  (_heading, code) = source.cut('\n')
  expect readme.contains(code else panic("the code follows its heading"))
}
