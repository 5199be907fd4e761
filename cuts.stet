// Replaces the start, the middle or the end of a phrase with an ellipsis.
part proofs/cuts

import ./phrase { Phrase, Width, total_width }

// The part of a text that an ellipsis replaces.
pub type Place = start | middle | end

// The characters before `head` and those from `tail` on are kept, and those between are removed.
type Cut { head: Int, tail: Int }

// Keeps as little as a cut may, or returns none if the phrase is too short to cut.
pub fn narrowest(phrase: Phrase, place: Place, ellipsis: Phrase) -> Phrase? {
  claim if result is some(form) { is_cut(form, phrase, place, ellipsis) }
  claim every other: Phrase {
    if is_cut(other, phrase, place, ellipsis) { result is some(form) and form.width <= other.width }
  }

  cut = try deepest_cut(phrase, place)
  proof keeping_more_is_wider(phrase, cut)
  cut.apply(phrase, ellipsis)
}

// Keeps as much as fits in `room`, or returns none if even the narrowest cut is too wide. A cut in
// the middle adds each character to the side that's narrower so far.
pub fn widest_within(phrase: Phrase, place: Place, ellipsis: Phrase, room: Width) -> Phrase? {
  claim if result is some(form) { form.width <= room and is_cut(form, phrase, place, ellipsis) }
  claim every other: Phrase {
    if is_cut(other, phrase, place, ellipsis) and other.width <= room { result is not none }
  }

  characters = phrase.characters
  var cut = try deepest_cut(phrase, place)
  proof keeping_more_is_wider(phrase, cut)
  var head_width = total_width(characters[..cut.head])
  var tail_width = total_width(characters[cut.tail..])
  if head_width + ellipsis.width + tail_width > room { return none }

  while cut.head + 1 < cut.tail {
    invariant can_cut(phrase, place, cut.head, cut.tail)
    invariant head_width == characters[..cut.head].sum(character => character.width)
    invariant tail_width == characters[cut.tail..].sum(character => character.width)
    invariant head_width + ellipsis.width + tail_width <= room

    spare = room - (head_width + ellipsis.width + tail_width)
    head_can_grow = place != :start and characters[cut.head].width <= spare
    tail_can_grow = place != :end and characters[cut.tail - 1].width <= spare
    if head_can_grow and (head_width <= tail_width or not tail_can_grow) {
      head_width += characters[cut.head].width
      cut.head += 1
    } else if tail_can_grow {
      cut.tail -= 1
      tail_width += characters[cut.tail].width
    } else {
      break
    }
  }

  cut.apply(phrase, ellipsis)
}

// Each side that stays keeps a character that has some width. Otherwise the reader would see a bare
// ellipsis, or a cut in the middle that looks like one at the start or the end.
fn deepest_cut(phrase: Phrase, place: Place) -> Cut? {
  claim if result is some(cut) { can_cut(phrase, place, cut.head, cut.tail) }
  claim every head in 0..phrase.characters.size {
    every tail in head + 1..=phrase.characters.size {
      if can_cut(phrase, place, head, tail) {
        result is some(cut) and cut.head <= head and tail <= cut.tail
      }
    }
  }

  first = try phrase.characters.find_where(character => character.width > 0)
  last = try phrase.characters.find_last_where(character => character.width > 0)
  cut = match place {
    :start => Cut { head: 0, tail: last }
    :middle => Cut { head: first + 1, tail: last }
    :end => Cut { head: first + 1, tail: phrase.characters.size }
  }

  if cut.head < cut.tail { cut } else { none }
}

fn Cut.apply(self, phrase: Phrase, ellipsis: Phrase) -> Phrase {
  Phrase.new(phrase.characters[..@head] + ellipsis.characters + phrase.characters[@tail..])
}

// Whether `form` is `whole` with the ellipsis in place of one or more whole characters at `place`.
pub spec fn is_cut(form: Phrase, whole: Phrase, place: Place, ellipsis: Phrase) -> Bool {
  size = whole.characters.size
  any head in 0..size {
    any tail in head + 1..=size {
      can_cut(whole, place, head, tail)
        and form.characters
          == whole.characters[..head] + ellipsis.characters + whole.characters[tail..]
    }
  }
}

// Whether a cut at `place` may remove the characters from `head` up to `tail`. The side that the
// ellipsis replaces keeps nothing, and any other keeps a character that has some width.
spec fn can_cut(whole: Phrase, place: Place, head: Int, tail: Int) -> Bool {
  size = whole.characters.size
  0 <= head < tail <= size
    and (if place == :start {
      head == 0
    } else {
      any at in 0..head { whole.characters[at].width > 0 }
    })
    and (if place == :end {
      tail == size
    } else {
      any at in tail..size { whole.characters[at].width > 0 }
    })
}
