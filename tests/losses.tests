// Checks that nothing is lost needlessly, by listing every form that the caller offered. Unlike the
// model, this has no idea how a form is chosen, so it can't share a mistake in that.
import fitline { Segment, fit }
import ./helpers { Symbol, graphemes, text_of }

table Letter | text: Str | width: Size {
  invisible  | "_"       | 0
  thin       | "i"       | 1
  normal     | "a"       | 2
  wide       | "W"       | 5
  space      | " "       | 1
}

Letter is Symbol {
  fn spelling(self) -> Str { @text }
}

type Word = List<Letter> where it.size <= 6
type Mark = List<Letter> where it.size <= 2
type Item = helpers.Item<Word>

fn width_of(letters: [Letter]) -> Int { letters.sum(letter => letter.width) }

fn measure(character: Str) -> Size {
  (Letter.all.first_where(letter => letter.text == character) else panic("not a letter")).width
}

fn is_enough(item: Item, side: [Letter]) -> Bool {
  width_of(side) > 0 and side.count(letter => letter != :invisible) >= item.minimum
}

// The text and each narrower wording, whole and cut in every way that the item allows.
fn forms_of(item: Item, ellipsis: [Letter]) -> List<List<Letter>> {
  var forms = List<List<Letter>>()
  narrower =
    item.shorter.filter(word => not word.is_empty() and width_of(word) < width_of(item.text))
  for word in [item.text].list() + narrower {
    forms.push(word)
    place = item.cut else continue
    for head in 0..word.size {
      for tail in head + 1..=word.size {
        is_head_right = if place == :start { head == 0 } else { is_enough(item, word[..head]) }
        is_tail_right = if place == :end {
          tail == word.size
        } else {
          is_enough(item, word[tail..])
        }

        has_stray_space = word[..head].last_where(letter => letter != :invisible) == :space
          or word[tail..].first_where(letter => letter != :invisible) == :space
        if has_stray_space { continue }
        invisible = word[head..tail].filter(letter => letter == :invisible)
        between = if place == :start { invisible + ellipsis } else { ellipsis + invisible }
        if is_head_right and is_tail_right { forms.push(word[..head] + between + word[tail..]) }
      }
    }
  }

  forms
}

test "a lone segment is shown whenever any of its forms fits" (item: Item, ellipsis: Mark) {
  forms = forms_of(item, ellipsis)
  for width in 0..=width_of(item.text) {
    line = fit([item.segment(text_of)], width, graphemes, measure, "", text_of(ellipsis))
    fitting = forms.filter(form => width_of(form) <= width).map(form => text_of(form))
    expect if fitting.is_empty() { line == "" } else { fitting.has(line) }
  }
}

test "a wording that fits exactly is shown whole" (item: Item) {
  for width in 0..=width_of(item.text) {
    line =
      fit([item.segment(text_of)], width, graphemes, c => if c == "…" { 1 } else { measure(c) })
    wordings = forms_of(Item { ..item, cut: none }, [])
    if wordings.first_where(wording => width_of(wording) == width) is some(exact) {
      expect line == text_of(exact)
    }
  }
}

// Fits the items as equals, with a separator that takes no room, and returns those that survive.
fn survivors(items: [Item], width: Int, ellipsis: [Letter]) -> List<Text> {
  line = fit(
    items.map(item => Segment { ..item.segment(text_of), priority: 0, keep_priority: none }),
    width,
    graphemes,
    character => if character == "|" { 0 } else { measure(character) },
    "|",
    text_of(ellipsis),
  )

  line.split('|').map(part => Text(part))
}

// A line that's too long loses its empty items first.
fn contenders(items: [Item], width: Int) -> List<Item> {
  is_too_long = items.sum(item => width_of(item.text)) > width
  items.filter(item => not (is_too_long and item.text.is_empty()))
}

fn least_room(items: [Item], ellipsis: [Letter]) -> Int {
  items.sum(item => forms_of(item, ellipsis).map(form => width_of(form)).sorted()[0])
}

test "equals all survive if their narrowest forms fit together" (items: [Item; 3], ellipsis: Mark) {
  width = least_room(items, ellipsis)
  expect survivors(items, width, ellipsis).size == contenders(items, width).size
}

test "the room that equals leave is too little for any of them to show a wider wording" (
  items: [Item; 3],
  ellipsis: Mark,
) {
  for width in least_room(items, ellipsis)..=items.sum(item => width_of(item.text)) {
    shown = survivors(items, width, ellipsis).map(part => graphemes(part).sum(measure))
    spare = width - shown.sum()
    for at, item in contenders(items, width) {
      wordings = forms_of(Item { ..item, cut: none }, ellipsis)
      expect not wordings.any(wording => shown[at] < width_of(wording) <= shown[at] + spare)
    }
  }
}
