// Replaces the start, the middle or the end of a phrase with an ellipsis.
part proofs/cuts

import ./phrase { Character, Phrase, TextWidth, Width, total_width }

// The part of a text that an ellipsis replaces.
pub type Place = start | middle | end

// How many characters with some width each side that stays has to keep. With none, the reader would
// see a bare ellipsis, or a cut in the middle that looks like one at the start or the end.
pub type Minimum = Int where it >= 1

// The characters before `head` and those from `tail` on are kept. Of those between, only the
// invisible ones are.
type Cut { head: Int, tail: Int }

// A side grows by one character. If that's a space, it also takes everything up to and including
// the next solid character. `to` is where that puts the side's edge, and `width` is what it adds.
type Step { to: Int, width: TextWidth }

// Keeps as little as a cut may, or returns none if the phrase is too short to cut.
pub fn narrowest(phrase: Phrase, place: Place, minimum: Minimum, ellipsis: Phrase) -> Phrase? {
  claim if result is some(form) { is_cut(form, phrase, place, minimum, ellipsis) }
  claim every other: Phrase {
    if is_cut(other, phrase, place, minimum, ellipsis) {
      result is some(form) and form.width <= other.width
    }
  }

  cut = try deepest_cut(phrase, place, minimum)
  proof keeping_more_is_wider(phrase, cut)
  cut.apply(phrase, place, ellipsis)
}

// Keeps as much as fits in `room`, or returns none if even the narrowest cut is too wide. A cut in
// the middle gives each step to the side that's narrower so far.
pub fn widest_within(
  phrase: Phrase,
  place: Place,
  minimum: Minimum,
  ellipsis: Phrase,
  room: Width,
) -> Phrase? {
  claim if result is some(form) {
    form.width <= room and is_cut(form, phrase, place, minimum, ellipsis)
  }

  claim every other: Phrase {
    if is_cut(other, phrase, place, minimum, ellipsis) and other.width <= room {
      result is not none
    }
  }

  // Leaving out a space never costs a character that has room. A cut in the middle keeps its sides
  // even, so it may not be the widest.
  claim every other: Phrase {
    if place != :middle
        and is_cut(other, phrase, place, minimum, ellipsis)
        and other.width <= room {
      result is some(form) and other.width <= form.width
    }
  }

  characters = phrase.characters
  var cut = try deepest_cut(phrase, place, minimum)
  proof keeping_more_is_wider(phrase, cut)
  var head_width = total_width(characters[..cut.head])
  var tail_width = total_width(characters[cut.tail..])
  if head_width + ellipsis.width + tail_width > room { return none }

  // Each step is found once. One that doesn't fit may be a long run of spaces, and finding it again
  // whenever the other side grows would be slow.
  var head_step = step_after(characters, cut.head)
  var tail_step = step_before(characters, cut.tail)
  loop {
    invariant can_cut(phrase, place, minimum, cut.head, cut.tail)
    invariant head_width == characters[..cut.head].sum(character => character.width)
    invariant tail_width == characters[cut.tail..].sum(character => character.width)
    invariant head_width + ellipsis.width + tail_width <= room
    invariant is_head_step(head_step, characters, cut.head)
    invariant is_tail_step(tail_step, characters, cut.tail)
    decreases cut.tail - cut.head

    spare = room - (head_width + ellipsis.width + tail_width)
    head_can_grow = place != :start and head_step.to < cut.tail and head_step.width <= spare
    tail_can_grow = place != :end and cut.head < tail_step.to and tail_step.width <= spare
    if head_can_grow and (head_width <= tail_width or not tail_can_grow) {
      cut.head = head_step.to
      head_width += head_step.width
      head_step = step_after(characters, cut.head)
    } else if tail_can_grow {
      cut.tail = tail_step.to
      tail_width += tail_step.width
      tail_step = step_before(characters, cut.tail)
    } else {
      break
    }
  }

  proof keeping_less_is_narrower(phrase, cut)
  proof if head_step.to < characters.size {
    keeping_more_is_wider(phrase, Cut { head: head_step.to, tail: characters.size })
  }

  proof if tail_step.to > 0 {
    keeping_more_is_wider(phrase, Cut { head: 0, tail: tail_step.to })
  }

  cut.apply(phrase, place, ellipsis)
}

// If nothing solid follows a space, the step goes to the phrase's end, so no cut can take it.
fn step_after(characters: [Character], head: Int) -> Step {
  require 0 <= head < characters.size
  claim is_head_step(result, characters, head)

  last = if is_space(characters[head]) { characters[head..].find_where(is_solid) } else { 0 }
  to = if last is some(offset) { head + offset + 1 } else { characters.size }
  Step { to, width: total_width(characters[head..to]) }
}

// If nothing solid precedes a space, the step goes to the phrase's start, so no cut can take it.
fn step_before(characters: [Character], tail: Int) -> Step {
  require 0 < tail <= characters.size
  claim is_tail_step(result, characters, tail)

  to = if is_space(characters[tail - 1]) {
    characters[..tail].find_last_where(is_solid) else 0
  } else {
    tail - 1
  }

  Step { to, width: total_width(characters[to..tail]) }
}

fn is_space(character: Character) -> Bool { character.text == " " }

// Colour codes and direction marks are invisible. A tab isn't, even if it's measured as no width.
fn is_invisible(character: Character) -> Bool {
  character.width == 0 and not is_space(character) and character.text != "\t"
}

// Only a solid character can keep a space away from the ellipsis.
fn is_solid(character: Character) -> Bool {
  not is_space(character) and not is_invisible(character)
}

// Each side that stays keeps just enough to have `minimum` characters with some width, and no space
// beside the ellipsis.
fn deepest_cut(phrase: Phrase, place: Place, minimum: Minimum) -> Cut? {
  claim if result is some(cut) { can_cut(phrase, place, minimum, cut.head, cut.tail) }
  claim every head in 0..phrase.characters.size {
    every tail in head + 1..=phrase.characters.size {
      if can_cut(phrase, place, minimum, head, tail) {
        result is some(cut) and cut.head <= head and tail <= cut.tail
      }
    }
  }

  characters = phrase.characters
  cut = Cut {
    head: if place == :start { 0 } else { try shortest_head(characters, minimum) },
    tail: if place == :end { characters.size } else { try shortest_tail(characters, minimum) },
  }

  if cut.head < cut.tail { cut } else { none }
}

// Returns where the shortest start that a cut may keep ends, or none if there's no such start.
fn shortest_head(characters: [Character], minimum: Minimum) -> Int? {
  claim if result is some(head) { can_keep_head(characters, head, minimum) }
  claim every other in 0..=characters.size {
    if can_keep_head(characters, other, minimum) { result is some(head) and head <= other }
  }

  var with_width = 0
  for at, character in characters {
    if character.width > 0 { with_width += 1 }
    if with_width >= minimum and is_solid(character) { return at + 1 }
  }

  none
}

// Returns where the shortest end that a cut may keep starts, or none if there's no such end.
fn shortest_tail(characters: [Character], minimum: Minimum) -> Int? {
  claim if result is some(tail) { can_keep_tail(characters, tail, minimum) }
  claim every other in 0..=characters.size {
    if can_keep_tail(characters, other, minimum) { result is some(tail) and other <= tail }
  }

  var with_width = 0
  for at, character in reverse characters {
    if character.width > 0 { with_width += 1 }
    if with_width >= minimum and is_solid(character) { return at }
  }

  none
}

// The invisible characters go on the side of the ellipsis that gives it the colour and direction of
// the text that's kept. In the middle, that's the text before it.
fn Cut.apply(self, phrase: Phrase, place: Place, ellipsis: Phrase) -> Phrase {
  require 0 <= @head < @tail <= phrase.characters.size
  claim result.characters == spliced(phrase, place, ellipsis, @head, @tail)

  characters = phrase.characters
  proof filter_same(
    characters[@head..@tail],
    each => is_invisible(each),
    each => spec_is_invisible(each),
  )
  var shown = List<Character>()
  shown.reserve(@head + ellipsis.characters.size + characters.size - @tail)
  shown.extend(characters[..@head])
  if place != :start { shown.extend(ellipsis.characters) }
  shown.extend(characters[@head..@tail].filter(is_invisible))
  if place == :start { shown.extend(ellipsis.characters) }
  shown.extend(characters[@tail..])
  Phrase.new(shown)
}

// Whether `form` is `whole` with the ellipsis in place of one or more whole characters at `place`.
pub spec fn is_cut(
  form: Phrase,
  whole: Phrase,
  place: Place,
  minimum: Int,
  ellipsis: Phrase,
) -> Bool {
  // No cut loses a colour code or a direction mark, or changes their order.
  claim if result and invisible_characters(ellipsis.characters).size == 0 {
    invisible_characters(form.characters) == invisible_characters(whole.characters)
  }

  size = whole.characters.size
  any head in 0..size {
    any tail in head + 1..=size {
      can_cut(whole, place, minimum, head, tail)
        and form.characters == spliced(whole, place, ellipsis, head, tail)
    }
  }
}

// What a cut shows if it replaces the characters from `head` up to `tail`. The invisible ones among
// those stay, before an ellipsis at the start and after any other.
spec fn spliced(
  whole: Phrase,
  place: Place,
  ellipsis: Phrase,
  head: Int,
  tail: Int,
) -> [Character] {
  opaque
  spec characters = whole.characters

  require 0 <= head < tail <= characters.size

  claim result.sum(each => each.width)
    == characters[..head].sum(each => each.width)
      + ellipsis.width
      + characters[tail..].sum(each => each.width)
  claim every each in result { characters.has(each) or ellipsis.characters.has(each) }
  claim if invisible_characters(ellipsis.characters).size == 0 {
    invisible_characters(result) == invisible_characters(characters)
  } by {
    invisible_in_three(characters, head, tail)
  }

  marks = invisible_characters(whole.characters[head..tail])
  between = if place == :start { marks + ellipsis.characters } else { ellipsis.characters + marks }
  whole.characters[..head] + between + whole.characters[tail..]
}

// Whether a cut at `place` may remove the characters from `head` up to `tail`. The side that the
// ellipsis replaces keeps nothing, and any other keeps at least `minimum` that have some width, and
// has no space beside the ellipsis, even across invisible characters.
spec fn can_cut(whole: Phrase, place: Place, minimum: Int, head: Int, tail: Int) -> Bool {
  size = whole.characters.size
  0 <= head < tail <= size
    and (if place == :start { head == 0 } else { can_keep_head(whole.characters, head, minimum) })
    and (if place == :end { tail == size } else { can_keep_tail(whole.characters, tail, minimum) })
}

spec fn can_keep_head(characters: [Character], head: Int, minimum: Int) -> Bool {
  0 < head <= characters.size
    and count_with_width(characters[..head]) >= minimum
    and any last in 0..head {
      spec_is_solid(characters[last])
        and every at in last + 1..head { spec_is_invisible(characters[at]) }
    }
}

spec fn can_keep_tail(characters: [Character], tail: Int, minimum: Int) -> Bool {
  0 <= tail < characters.size
    and count_with_width(characters[tail..]) >= minimum
    and any first in tail..characters.size {
      spec_is_solid(characters[first])
        and every at in tail..first { spec_is_invisible(characters[at]) }
    }
}

// What a minimum counts. A space or a tab with no width isn't counted, though it isn't invisible.
spec fn count_with_width(characters: [Character]) -> Int {
  characters.count(character => character.width > 0)
}

spec fn invisible_characters(characters: [Character]) -> [Character] {
  claim result.sum(character => character.width) == 0

  characters.filter(character => spec_is_invisible(character))
}

// The claims' own version of `is_invisible`, so that a slip there can't change what's claimed.
spec fn spec_is_invisible(character: Character) -> Bool {
  character.width == 0 and character.text != " " and character.text != "\t"
}

// The claims' own version of `is_solid`, so that a slip there can't change what's claimed.
spec fn spec_is_solid(character: Character) -> Bool {
  character.text != " " and not spec_is_invisible(character)
}
