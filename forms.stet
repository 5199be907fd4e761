// The forms in which one segment can be shown.
import ./cuts { Place }
import ./phrase { Character, Phrase, Width }

pub data Forms {
  priority: Int,
  full: Phrase,
  shorter: List<Phrase>,
  cut: Place?,
  ellipsis: read Phrase,
}

// Returns the form that takes the least room. A whole wording wins a tie with a cut.
pub fn Forms.narrowest(self) -> Phrase {
  claim @allows(result) and @is_narrowest(result)

  wording = @narrowest_wording()
  place = @cut else return wording
  cut = cuts.narrowest(wording, place, @ellipsis) else return wording
  if cut.width < wording.width { cut } else { wording }
}

// Returns the best form that's at most `room` wide: the full text, or else the widest wording, or
// else as much as fits of the narrowest wording.
pub fn Forms.best_within(self, room: Width) -> Phrase? {
  claim if result is some(form) { form.width <= room and @allows(form) }
  claim every other: Phrase {
    if @offers(other) and other.width <= room { result is not none }
  }

  if @full.width <= room { return @full }
  fitting = @shorter.filter(wording => wording.width <= room)
  if fitting.max_by(wording => wording.width) is some(widest) { return widest }
  cuts.widest_within(@narrowest_wording(), try @cut, @ellipsis, room)
}

fn Forms.narrowest_wording(self) -> read Phrase {
  claim @is_narrowest_wording(result)
  claim every other: Phrase {
    if @is_narrowest_wording(other) { identical(other, result) }
  }

  shortest = @shorter.min_by(wording => wording.width) else return @full
  if shortest.width < @full.width { shortest } else { @full }
}

// Whether the caller offered `form`: the text or a narrower wording, either whole or with an
// ellipsis in the place that the caller allowed. This says nothing about which of them is chosen.
pub spec fn Forms.offers(self, form: Phrase) -> Bool {
  @is_wording(form)
    or (@cut is some(place) and any wording: Phrase {
      @is_wording(wording) and cuts.is_cut(form, wording, place, @ellipsis)
    })
}

// Whether `form` is the text, or a wording that's narrower than that.
spec fn Forms.is_wording(self, form: Phrase) -> Bool {
  identical(form, @full)
    or (form.width < @full.width and any wording in @shorter { identical(form, wording) })
}

// Whether the segment may be shown as `form`: its text, a wording that's narrower than that, or its
// narrowest wording with an ellipsis in the place that the caller allowed.
pub spec fn Forms.allows(self, form: Phrase) -> Bool {
  claim if result {
    every character in form.characters { @has_character(character) }
  }

  @is_wording(form)
    or (@cut is some(place) and any wording: Phrase {
      @is_narrowest_wording(wording) and cuts.is_cut(form, wording, place, @ellipsis)
    })
}

// Whether the segment offers nothing that's narrower than `form`.
pub spec fn Forms.is_narrowest(self, form: Phrase) -> Bool {
  every other: Phrase {
    if @offers(other) { form.width <= other.width }
  }
}

// Whether `wording` is the first of the narrowest, where the text comes before its other wordings.
spec fn Forms.is_narrowest_wording(self, wording: Phrase) -> Bool {
  (identical(wording, @full) and every other in @shorter { @full.width <= other.width })
    or (wording.width < @full.width and any at in 0..@shorter.size {
      identical(wording, @shorter[at])
        and (every other in @shorter { wording.width <= other.width })
        and every earlier in 0..at { wording.width < @shorter[earlier].width }
    })
}

pub spec fn Forms.has_character(self, character: Character) -> Bool {
  @full.characters.has(character)
    or @ellipsis.characters.has(character)
    or any wording in @shorter { wording.characters.has(character) }
}
