// Compares the package with a slow, plain model of its rules, on generated lines. The model works
// on lists of glyphs with known widths, and calls nothing in the package.
import fitline { Place, fit }
import unicode
import ./helpers { Minimum, Symbol, graphemes, text_of }

table Glyph | text: Str  | width: Int {
  a         | "a"        | 1
  b         | "b"        | 1
  dot       | "."        | 1
  accented  | "e\u{301}" | 1
  wide      | "日"       | 2
  flag      | "🇫🇷"       | 2
  invisible | "\u{200b}" | 0
  space     | " "        | 1
}

Glyph is Symbol {
  fn spelling(self) -> Str { @text }
}

type Glyphs = List<Glyph>
type Item = helpers.Item<Glyphs>
type Word = List<Glyph> where it.size <= 16
type Mark = List<Glyph> where it.size <= 3

// A proportional font gives each glyph a width of its own. Small widths make ties and near misses,
// and the large ones don't fit in 32 bits.
type Dots = Int where 0 <= it <= 12 or (1 << 40) <= it <= (1 << 40) + 12
type Font = [Dots; 8]

// With no font, the line is for a terminal.
data Line { items: List<Item>, separator: Mark, ellipsis: Mark, font: Font? = none }

fn Line.width_of(self, glyphs: [Glyph]) -> Int {
  glyphs.sum(glyph => if @font is some(font) { font[Int(glyph)] } else { glyph.width })
}

fn Line.measure(self, character: Str) -> Size {
  font = @font else return unicode.display_width(character)
  font[Glyph.all.find_where(glyph => glyph.text == character) else panic("not a whole glyph")]
}

fn Line.fitted(self, width: Int) -> Text {
  fit(
    @items.map(item => item.segment(text_of)),
    width,
    graphemes,
    character => @measure(character),
    text_of(@separator),
    text_of(@ellipsis),
  )
}

fn Line.joined(self, parts: [Glyphs?]) -> Glyphs { parts.filter_map(part => part).join(@separator) }
fn Line.in_full(self) -> List<Glyphs?> { @items.map(item => some(item.text)) }
fn Line.full_width(self) -> Int { @width_of(@joined(@in_full())) }
fn Line.spare(self, parts: [Glyphs?], width: Int) -> Int { width - @width_of(@joined(parts)) }

// The item's best form in `room`, which is found by trying one form after another.
fn Line.best(self, item: Item, room: Int) -> Glyphs? {
  if @width_of(item.text) <= room { return item.text }
  shorter = item.shorter.filter(each => not each.is_empty())
  if shorter.sorted_by(each => -@width_of(each)).first_where(each => @width_of(each) <= room)
      is some(wording) {
    return wording
  }

  place = try item.cut
  narrower = shorter.filter(each => @width_of(each) < @width_of(item.text))
  wordings = ([item.text].list() + narrower).sorted_by(each => @width_of(each))
  wordings.filter_map(text => @best_cut(text, place, max(item.minimum, 1), room)).first()
}

fn Line.visible(self, glyphs: [Glyph]) -> Int { glyphs.count(glyph => @width_of([glyph]) > 0) }

fn Line.is_invisible(self, glyph: Glyph) -> Bool { glyph != :space and @width_of([glyph]) == 0 }

// How many glyphs a side keeps after one more step. That's the fewest with which the last glyph
// that isn't invisible isn't a space.
fn Line.stepped(self, side: [Glyph], kept: Int) -> Int {
  var count = kept + 1
  while count < side.size
      and side[..count].last_where(glyph => not @is_invisible(glyph)) == :space {
    count += 1
  }

  count
}

fn Line.best_cut(self, text: [Glyph], place: Place, minimum: Int, room: Int) -> Glyphs? {
  var head = 0, tail = 0  // How many glyphs are kept at each end.
  while place != :start and head < text.size and @visible(text.first_items(head)) < minimum {
    head = @stepped(text, head)
  }

  while place != :end and tail < text.size and @visible(text.last_items(tail)) < minimum {
    tail = @stepped(text.reversed(), tail)
  }

  var best = try @cut_within(text, head, tail, room)
  loop {
    next_head = @stepped(text, head)
    next_tail = @stepped(text.reversed(), tail)
    longer_head = if place == :start { none } else { @cut_within(text, next_head, tail, room) }
    longer_tail = if place == :end { none } else { @cut_within(text, head, next_tail, room) }
    is_tails_turn = @width_of(text.last_items(tail)) < @width_of(text.first_items(head))
    if longer_tail is some(longer) and (is_tails_turn or longer_head is none) {
      best = longer
      tail = next_tail
    } else {
      best = longer_head else return best
      head = next_head
    }
  }
}

fn Line.cut_within(self, text: [Glyph], head: Int, tail: Int, room: Int) -> Glyphs? {
  if head + tail >= text.size { return none }
  invisible = text[head..text.size - tail].filter(glyph => @is_invisible(glyph))
  between = if head == 0 { invisible + @ellipsis } else { @ellipsis + invisible }
  cut = text.first_items(head) + between + text.last_items(tail)
  if @width_of(cut) <= room { cut } else { none }
}

// The form that the item has in the least room in which it has one. That room is found by halving.
fn Line.narrowest(self, item: Item) -> Glyphs {
  var form = item.text, too_little = -1
  while too_little + 1 < @width_of(form) {
    room = (too_little + @width_of(form)) / 2
    if @best(item, room) is some(narrower) { form = narrower } else { too_little = room }
  }

  form
}

fn keep_of(item: Item) -> Int {
  if item.keep_priority is some(keep) and keep > item.priority { keep } else { item.priority }
}

// The items that have to be on the line at this level.
fn Line.above(self, level: Int) -> List<Glyphs?> {
  @items.map(item => if item.priority > level {
    some(item.text)
  } else if keep_of(item) > level {
    some(@narrowest(item))
  } else {
    none
  })
}

// Tries each level in turn, from one that's below every priority to one that has nothing above it.
fn Line.modeled(self, width: Int) -> Glyphs {
  if width < 0 { return [] }
  if @full_width() > width and @items.any(item => item.text.is_empty()) {
    return Line { ..self, items: @items.filter(item => not item.text.is_empty()) }.modeled(width)
  }

  var level = -1
  while @spare(@above(level), width) < 0 { level += 1 }

  var parts = @above(level)
  for at, item in @items {
    if keep_of(item) != level { continue }
    parts[at] = @narrowest(item)
    if @spare(parts, width) < 0 { parts[at] = none }
  }

  for priority in reverse 0..level + 1 { @share(edit parts, priority, width) }
  @joined(parts)
}

// Shares the room among the survivors that have this priority, which are at their narrowest.
fn Line.share(self, edit parts: List<Glyphs?>, priority: Int, width: Int) {
  var kept = List<Int>()
  for at, item in @items {
    if item.priority == priority and parts[at] is not none { kept.push(at) }
  }

  by_need = kept.sorted_by(at => @width_of(@items[at].text) - @width_of(@narrowest(@items[at])))
  for done, at in by_need {
    share = @spare(parts, width).ceil_div(kept.size - done)
    parts[at] = @best(@items[at], @width_of(@narrowest(@items[at])) + share)
  }

  for at in kept {
    shown = parts[at] else panic("a kept item is on the line")
    parts[at] = @best(@items[at], @width_of(shown) + @spare(parts, width))
  }
}

// Picks a width from just below 0 to just above the whole line's, where the fitting has work to do.
fn Line.width_for(self, pick: u64) -> Int { Int(pick % u64(@full_width() + 3)) - 1 }

// The same line on a terminal and in the font, each with and without its optional settings.
fn Line.variants(self, font: Font) -> List<Line> {
  plain = Line {
    ..self,
    items: @items.map(item => Item { ..item, keep_priority: none, minimum: 1 }),
  }

  [self, plain].flat_map(line => [Line { ..line, font: none }, Line { ..line, font }])
}

test "a line is fitted as the model fits it" (drawn: Line, font: Font, picks: [u64; 4]) {
  for line in drawn.variants(font) {
    for pick in picks {
      width = line.width_for(pick)
      expect line.fitted(width) == text_of(line.modeled(width))
    }
  }
}

// In a font, a random width is seldom one at which something only just fits, or only just doesn't.
// So this starts at `widest`, and each step takes away a unit that the last line needed.
fn Line.expect_steps(self, widest: Int, steps: Int) {
  var width = widest
  for _ in 0..steps {
    shown = @modeled(width)
    expect @fitted(width) == text_of(shown)
    expect @fitted(@width_of(shown)) == text_of(@modeled(@width_of(shown)))
    if width < 0 { return }
    width = @width_of(shown) - 1
  }
}

test "a line gives way step by step as the model's does" (drawn: Line, font: Font, pick: u64) {
  for line in drawn.variants(font) { line.expect_steps(line.width_for(pick), 6) }
}

test "a lone segment gives way as the model's does, whichever cut it allows" (
  text: Word,
  shorter: List<Word>,
  minimum: Minimum,
  ellipsis: Mark,
  font: Font,
) {
  for cut in [none, some(Place.start), some(Place.middle), some(Place.end)] {
    item = Item { text, priority: 0, shorter: shorter.map(word => word), cut, minimum }
    drawn = Line { items: [item], separator: [], ellipsis }
    for line in drawn.variants(font) { line.expect_steps(line.full_width(), 30) }
  }
}

// Generated texts seldom have runs of spaces, so this tries every short one.
test "every short text with spaces is cut as the model cuts it" {
  cut = each(Place.all)
  font: Font? = each(none, some([3, 2, 1, 4, 7, 5, 0, 0]))
  other = each(Glyph.wide, Glyph.invisible)
  var texts: List<Glyphs> = [[]]
  for _ in 0..7 {
    texts = texts.flat_map(text => [Glyph.a, other, Glyph.space].map(glyph => text + [glyph]))
    for text in texts {
      for minimum in 1..=2 {
        item = Item { text, priority: 0, shorter: [], cut, minimum }
        line = Line { items: [item], separator: [], ellipsis: [:dot], font }
        line.expect_steps(line.full_width(), 30)
      }
    }
  }
}

test "the returned text, measured afresh, is whole glyphs and isn't too wide" (
  drawn: Line,
  font: Font,
  pick: u64,
) {
  for line in drawn.variants(font) {
    width = line.width_for(pick)
    fitted = line.fitted(width)
    expect graphemes(fitted).all(each => Glyph.all.any(glyph => glyph.text == each))
    expect fitted.is_empty() or graphemes(fitted).sum(each => line.measure(each)) <= width
  }
}

test "a line that fits exactly is unchanged" (drawn: Line, font: Font) {
  for line in drawn.variants(font) {
    expect line.fitted(line.full_width()) == text_of(line.joined(line.in_full()))
  }
}

const kinds: List<Item> = [
  Item { text: [:a, :b, :a], priority: 0, shorter: [], cut: none },
  Item { text: [:b, :wide, :a, :b], priority: 0, shorter: [[:b, :a], [:dot]], cut: none },
  Item { text: [:wide, :accented, :b, :flag], priority: 0, shorter: [], cut: :middle },
  Item { text: [:a, :a, :b, :b, :a], priority: 0, shorter: [[:b, :wide]], cut: :start },
  Item { text: [:invisible, :a, :wide, :b], priority: 0, shorter: [], cut: :end },
]

// Fits every line of three of these items, at every width.
fn expect_all_threes(items: [Item], font: Font?) {
  for first in items {
    for second in items {
      for third in items {
        line = Line { items: [first, second, third], separator: [:dot], ellipsis: [:dot], font }
        for width in 0..=line.full_width() {
          expect line.fitted(width) == text_of(line.modeled(width))
        }
      }
    }
  }
}

test "every small line of three segments is fitted as the model fits it" {
  font: Font? = each(none, some([3, 2, 1, 4, 7, 5, 0, 2]))
  expect_all_threes(kinds + kinds.map(kind => Item { ..kind, priority: 1 }), font)
}

test "every order of three priorities and keep priorities is fitted as the model fits it" {
  kind = each(kinds[1], kinds[2], Item { ..kinds[3], minimum: 2 })
  var items = List<Item>()
  for priority in 0..=2 {
    for keep_priority in priority..=4 { items.push(Item { ..kind, priority, keep_priority }) }
  }

  expect_all_threes(items, none)
}
