// Replaces the start, the middle or the end of a phrase with an ellipsis.
part proofs/cuts

import ./phrase { Character, Phrase, Width, total_width }

// The part of a text that an ellipsis replaces.
pub type Place = start | middle | end

// How many characters with some width each side that stays has to keep. With none, the reader would
// see a bare ellipsis, or a cut in the middle that looks like one at the start or the end.
pub type Minimum = Int where it >= 1

// The characters before `head` and those from `tail` on are kept, and those between are removed.
type Cut { head: Int, tail: Int }

// Keeps as little as a cut may, or returns none if the phrase is too short to cut.
pub fn narrowest(phrase: Phrase, place: Place, minimum: Minimum, ellipsis: Phrase) -> Phrase? {
  claim if result is some(form) { is_cut(form, phrase, place, minimum, ellipsis) }
  claim every other: Phrase {
    if is_cut(other, phrase, place, minimum, ellipsis) {
      result is some(form) and form.width <= other.width
    }
  }

  cut = try deepest_cut(phrase, place, minimum)
  proof keeping_more_is_wider(phrase, cut)
  cut.apply(phrase, ellipsis)
}

// Keeps as much as fits in `room`, or returns none if even the narrowest cut is too wide. A cut in
// the middle adds each character to the side that's narrower so far.
pub fn widest_within(
  phrase: Phrase,
  place: Place,
  minimum: Minimum,
  ellipsis: Phrase,
  room: Width,
) -> Phrase? {
  claim if result is some(form) {
    form.width <= room and is_cut(form, phrase, place, minimum, ellipsis)
  }

  claim every other: Phrase {
    if is_cut(other, phrase, place, minimum, ellipsis) and other.width <= room {
      result is not none
    }
  }

  characters = phrase.characters
  var cut = try deepest_cut(phrase, place, minimum)
  proof keeping_more_is_wider(phrase, cut)
  var head_width = total_width(characters[..cut.head])
  var tail_width = total_width(characters[cut.tail..])
  if head_width + ellipsis.width + tail_width > room { return none }

  while cut.head + 1 < cut.tail {
    invariant can_cut(phrase, place, minimum, cut.head, cut.tail)
    invariant head_width == characters[..cut.head].sum(character => character.width)
    invariant tail_width == characters[cut.tail..].sum(character => character.width)
    invariant head_width + ellipsis.width + tail_width <= room

    spare = room - (head_width + ellipsis.width + tail_width)
    head_can_grow = place != :start and characters[cut.head].width <= spare
    tail_can_grow = place != :end and characters[cut.tail - 1].width <= spare
    if head_can_grow and (head_width <= tail_width or not tail_can_grow) {
      head_width += characters[cut.head].width
      cut.head += 1
    } else if tail_can_grow {
      cut.tail -= 1
      tail_width += characters[cut.tail].width
    } else {
      break
    }
  }

  cut.apply(phrase, ellipsis)
}

// Each side that stays keeps just enough to have `minimum` characters with some width.
fn deepest_cut(phrase: Phrase, place: Place, minimum: Minimum) -> Cut? {
  claim if result is some(cut) { can_cut(phrase, place, minimum, cut.head, cut.tail) }
  claim every head in 0..phrase.characters.size {
    every tail in head + 1..=phrase.characters.size {
      if can_cut(phrase, place, minimum, head, tail) {
        result is some(cut) and cut.head <= head and tail <= cut.tail
      }
    }
  }

  characters = phrase.characters
  cut = Cut {
    head: if place == :start { 0 } else { try shortest_head(characters, minimum) },
    tail: if place == :end { characters.size } else { try shortest_tail(characters, minimum) },
  }

  if cut.head < cut.tail { cut } else { none }
}

// Returns where the first `minimum` characters with some width end, or none if there are fewer.
fn shortest_head(characters: [Character], minimum: Minimum) -> Int? {
  claim if result is some(head) {
    0 < head <= characters.size and visible(characters[..head]) >= minimum
  }

  claim every other in 0..=characters.size {
    if visible(characters[..other]) >= minimum { result is some(head) and head <= other }
  }

  var seen = 0
  for at, character in characters {
    if character.width > 0 { seen += 1 }
    if seen == minimum { return at + 1 }
  }

  none
}

// Returns where the last `minimum` characters with some width start, or none if there are fewer.
fn shortest_tail(characters: [Character], minimum: Minimum) -> Int? {
  claim if result is some(tail) {
    0 <= tail < characters.size and visible(characters[tail..]) >= minimum
  }

  claim every other in 0..=characters.size {
    if visible(characters[other..]) >= minimum { result is some(tail) and other <= tail }
  }

  var seen = 0
  for at, character in reverse characters {
    if character.width > 0 { seen += 1 }
    if seen == minimum { return at }
  }

  none
}

fn Cut.apply(self, phrase: Phrase, ellipsis: Phrase) -> Phrase {
  Phrase.new(phrase.characters[..@head] + ellipsis.characters + phrase.characters[@tail..])
}

// Whether `form` is `whole` with the ellipsis in place of one or more whole characters at `place`.
pub spec fn is_cut(
  form: Phrase,
  whole: Phrase,
  place: Place,
  minimum: Int,
  ellipsis: Phrase,
) -> Bool {
  size = whole.characters.size
  any head in 0..size {
    any tail in head + 1..=size {
      can_cut(whole, place, minimum, head, tail)
        and form.characters
          == whole.characters[..head] + ellipsis.characters + whole.characters[tail..]
    }
  }
}

// Whether a cut at `place` may remove the characters from `head` up to `tail`. The side that the
// ellipsis replaces keeps nothing, and any other keeps at least `minimum` that have some width.
spec fn can_cut(whole: Phrase, place: Place, minimum: Int, head: Int, tail: Int) -> Bool {
  size = whole.characters.size
  0 <= head < tail <= size
    and (if place == :start { head == 0 } else { visible(whole.characters[..head]) >= minimum })
    and (if place == :end { tail == size } else { visible(whole.characters[tail..]) >= minimum })
}

// How many of the characters have some width.
spec fn visible(characters: [Character]) -> Int {
  characters.count(character => character.width > 0)
}
