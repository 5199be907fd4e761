// The forms in which one segment can be shown.
part proofs/forms

import ./cuts { Minimum, Place }
import ./phrase { Character, Phrase, Width }

pub data Forms {
  priority: Int,
  keep_priority: Int,
  full: Phrase,
  shorter: List<Phrase>,
  cut: Place?,
  minimum: Minimum,
  ellipsis: read Phrase,
} where priority <= keep_priority

// Returns the form that takes the least room. A whole wording wins a tie with a cut.
pub fn Forms.narrowest(self) -> Phrase {
  claim @allows(result) and @is_narrowest(result)

  wordings = @wordings()
  var best: Phrase = wordings[0]
  place = @cut else return best
  for at, wording in wordings {
    invariant @allows(best) and best.width <= wordings[0].width
    invariant every earlier in 0..at { @cuts_are_wider(wordings[earlier], best.width - 1) }

    cut = cuts.narrowest(wording, place, @minimum, @ellipsis) else continue
    if cut.width < best.width { best = cut }
  }

  best
}

// Returns the best form that's at most `room` wide: the full text, or else the widest wording, or
// else as much as fits of the narrowest wording that can be cut to fit.
pub fn Forms.best_within(self, room: Width) -> Phrase? {
  claim if result is some(form) { form.width <= room and @allows(form) }
  claim every other: Phrase {
    if @offers(other) and other.width <= room { result is not none }
  }

  // If it's a cut, it's of the first wording that can be cut to fit in `room`.
  claim if result is some(form) { @is_wording(form) or @is_first_cut(form, room) }

  if @full.width <= room { return @full }
  fitting = @shorter.filter(wording => wording.width <= room)
  if fitting.max_by(wording => wording.width) is some(widest) { return widest }

  place = try @cut
  wordings = @wordings()
  for at, wording in wordings {
    invariant every earlier in 0..at { @cuts_are_wider(wordings[earlier], room) }

    if cuts.widest_within(wording, place, @minimum, @ellipsis, room) is some(cut) { return cut }
  }

  none
}

// Returns the text and the wordings that are narrower than it, starting with the narrowest. Those
// that are equally wide stay in the caller's order.
fn Forms.wordings(self) -> List<read Phrase> {
  claim result.size > 0 and every wording in result { @is_wording(wording) }
  claim every wording: Phrase {
    if @is_wording(wording) {
      any each in result { identical(each, wording) }
    }
  }

  claim every at in 0..result.size {
    every earlier in 0..at { result[earlier].width <= result[at].width }
  }

  claim every at in 0..result.size {
    every other: Phrase {
      if @is_wording(other) and @precedes(other, result[at]) {
        any earlier in 0..at { identical(result[earlier], other) }
      }
    }
  }

  // This isn't a `filter`, which would copy each wording's characters.
  var wordings = List<read Phrase>()
  for at, wording in @shorter {
    invariant identical(wordings, narrower_than(@shorter[..at], @full.width))

    if wording.width < @full.width { wordings.push(wording) }
  }

  spec unsorted = wordings
  wordings.sort_by(wording => wording.width)
  prove are_ties_in_order(wordings, unsorted)  // The sort is stable.
  proof ties_keep_callers_order(wordings, unsorted, @shorter, @full.width)
  wordings.push(@full)
  wordings
}

// Whether the caller offered `form`: the text or a narrower wording, either whole or with an
// ellipsis in the place that the caller allowed, keeping at least the minimum. This says nothing
// about which of them is chosen.
pub spec fn Forms.offers(self, form: Phrase) -> Bool {
  @is_wording(form)
    or (@cut is some(place) and any wording: Phrase {
      @is_wording(wording) and cuts.is_cut(form, wording, place, @minimum, @ellipsis)
    })
}

// Whether `form` is the text, or a wording that's narrower than that.
spec fn Forms.is_wording(self, form: Phrase) -> Bool {
  identical(form, @full)
    or (form.width < @full.width and any wording in @shorter { identical(form, wording) })
}

// Whether the segment may be shown as `form`. It has to be offered, and a wording may only be cut
// if it's the first that can be cut to that width.
pub spec fn Forms.allows(self, form: Phrase) -> Bool {
  claim if result {
    every character in form.characters { @has_character(character) }
  }

  @is_wording(form) or @is_first_cut(form, form.width)
}

// Whether `form` is a cut of a wording, and none that precedes that one can be cut to fit `room`.
spec fn Forms.is_first_cut(self, form: Phrase, room: Int) -> Bool {
  @cut is some(place) and any wording: Phrase {
    @is_wording(wording)
      and cuts.is_cut(form, wording, place, @minimum, @ellipsis)
      and every other: Phrase {
        if @is_wording(other) and @precedes(other, wording) { @cuts_are_wider(other, room) }
      }
  }
}

// Whether `first` is narrower than `second`, or is as wide and the caller listed it earlier.
spec fn Forms.precedes(self, first: Phrase, second: Phrase) -> Bool {
  first.width < second.width
    or (first.width == second.width and any at in 0..@shorter.size {
      identical(@shorter[at], first)
        and every earlier in 0..=at { not identical(@shorter[earlier], second) }
    })
}

// Whether no cut of `wording` fits in `room`.
spec fn Forms.cuts_are_wider(self, wording: Phrase, room: Int) -> Bool {
  every form: Phrase {
    if @cut is some(place) and cuts.is_cut(form, wording, place, @minimum, @ellipsis) {
      form.width > room
    }
  }
}

// Whether the segment offers nothing that's narrower than `form`.
pub spec fn Forms.is_narrowest(self, form: Phrase) -> Bool {
  every other: Phrase {
    if @offers(other) { form.width <= other.width }
  }
}

pub spec fn Forms.has_character(self, character: Character) -> Bool {
  @full.characters.has(character)
    or @ellipsis.characters.has(character)
    or any wording in @shorter { wording.characters.has(character) }
}
