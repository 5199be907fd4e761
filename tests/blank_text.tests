// Checks that blank text does no harm to a line: invisible characters, spaces, line breaks, and
// empty texts and wordings. It goes by the line alone, and never works out what that should be.
import fitline { Place, Segment, fit }
import /demo/terminal { characters }
import ./helpers { Symbol, text_of }

table Piece | text: Str    | is_invisible: Bool {
  letter    | "a"          | false
  wide      | "日"         | false
  space     | " "          | false
  tab       | "\t"         | false
  red       | "\u{1b}[31m" | true
  reset     | "\u{1b}[0m"  | true
  mark      | "\u{200e}"   | true
}

Piece is Symbol {
  fn spelling(self) -> Str { @text }
}

type Word = List<Piece> where it.size <= 10
type Item = helpers.Item<Word>
type Items = List<Item> where it.size <= 4

fn is_invisible(character: Str) -> Bool {
  Piece.all.any(piece => piece.is_invisible and piece.text == character)
}

// The line at each width from 0 to `widest`. Spaces and tabs are both `blank` wide.
fn lines(segments: [Segment], widest: Int, blank: Size, ellipsis: Str = "…") -> List<Text> {
  List.filled_by(
    widest + 1,
    width => fit(
      segments,
      width,
      characters,
      character => if character is " " | "\t" { blank } else { terminal.columns(character) },
      ellipsis: ellipsis,
    ),
  )
}

test "whatever is shown of a text has all of its invisible characters, in order" (word: Word) {
  text = text_of(word)
  segment = Segment { text, cut: each(Place.all) }
  for line in lines([segment], 2 * word.size, each(0, 1), each("…", "")) {
    if line.is_empty() { continue }
    expect characters(line).filter(is_invisible) == characters(text).filter(is_invisible)
  }
}

test "no space is seen beside an ellipsis" (text: Word, wording: Word, several: List<Word>) {
  shorter = each([wording].list(), several).map(text_of)
  segment = Segment { text: text_of(text), shorter, cut: each(Place.all), minimum: each(0..4) }
  for line in lines([segment], 2 * text.size, each(0, 1)) {
    seen = characters(line).filter(character => not is_invisible(character)).join("")
    expect not seen.contains(" …") and not seen.contains("… ")
  }
}

// Each line break, and the characters that are numbered just before and after them.
const near_breaks: List<Char> =
  "\t\n\u{b}\u{c}\r\u{e}\u{84}\u{85}\u{86}\u{2027}\u{2028}\u{2029}\u{202a}a".char_list()

const line_breaks = "\n\u{b}\u{c}\r\u{85}\u{2028}\u{2029}"

type Pick = Int where 0 <= it < near_breaks.size
type Picks = List<Pick> where it.size <= 8

fn picked(picks: Picks) -> Text { Text.from_chars(picks.map(pick => near_breaks[pick])) }

// The text with a space for each line break, as a caller would have had to write it.
fn spaced(text: Str) -> Text {
  var result = text.replace("\r\n", " ")
  for each in line_breaks.chars { result = result.replace("{each}", " ") }
  result
}

test "no line has a line break, and each is fitted as a space" (text: Picks, wording: Picks) {
  broken = Segment { text: picked(text), shorter: [picked(wording)], cut: each(Place.all) }
  by_hand = Segment { ..broken, text: spaced(broken.text), shorter: broken.shorter.map(spaced) }
  found = lines([broken, broken], 17, 1)
  expect not found.any(line => line_breaks.chars.any(each => line.contains("{each}")))
  expect found == lines([by_hand, by_hand], 17, 1)
}

// The width of the whole line, when a space or a tab is one column.
fn full_width(segments: [Segment]) -> Int {
  characters(segments.map(segment => segment.text).join(" ").replace("\t", " "))
    .sum(terminal.columns)
}

test "an empty segment makes no difference to a line that's too long" (items: Items, extra: Item) {
  others = items.map(item => item.segment(text_of)).filter(segment => not segment.text.is_empty())
  empties = List.filled(each(1, 2), Segment { ..extra.segment(text_of), text: "" })
  for at in 0..=others.size {
    segments = others[..at] + empties + others[at..]
    too_little = full_width(segments) - 1
    expect lines(segments, too_little, 1) == lines(others, too_little, 1)
  }
}

test "an empty wording makes no difference to any line" (items: Items) {
  listed = items.map(item => item.segment(text_of))
  without = listed.map(segment => Segment {
    ..segment,
    shorter: segment.shorter.filter(wording => not wording.is_empty()),
  })

  padded = listed.map(segment => Segment { ..segment, shorter: [""] + segment.shorter + [""] })
  widest = full_width(listed) + 1
  expect lines(each(listed, padded), widest, 1) == lines(without, widest, 1)
}
