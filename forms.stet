// The forms in which one segment can be shown.
import ./cuts { Place }
import ./phrase { Character, Phrase, Width }

pub data Forms {
  priority: Int,
  full: Phrase,
  shorter: List<Phrase>,
  cut: Place?,
  ellipsis: read Phrase,
}

// Returns the form that takes the least room. A whole wording wins a tie with a cut.
pub fn Forms.narrowest(self) -> Phrase {
  claim @allows(result)

  wording = @narrowest_wording()
  place = @cut else return wording
  cut = cuts.narrowest(wording, place, @ellipsis) else return wording
  if cut.width < wording.width { cut } else { wording }
}

// Returns the best form that's at most `room` wide: the full text, or else the widest wording, or
// else as much as fits of the narrowest wording.
pub fn Forms.best_within(self, room: Width) -> Phrase? {
  claim if result is some(form) { form.width <= room and @allows(form) }

  if @full.width <= room { return @full }
  fitting = @shorter.filter(wording => wording.width <= room)
  if fitting.max_by(wording => wording.width) is some(widest) { return widest }
  cuts.widest_within(@narrowest_wording(), try @cut, @ellipsis, room)
}

fn Forms.narrowest_wording(self) -> read Phrase {
  shortest = @shorter.min_by(wording => wording.width) else return @full
  if shortest.width < @full.width { shortest } else { @full }
}

// Whether the caller agreed to have the segment shown as `form`.
pub spec fn Forms.allows(self, form: Phrase) -> Bool {
  any wording in [@full] + @shorter {
    identical(form, wording)
      or (@cut is some(place) and cuts.is_cut(form, wording, place, @ellipsis))
  }
}

pub spec fn Forms.has_character(self, character: Character) -> Bool {
  @full.characters.has(character)
    or @ellipsis.characters.has(character)
    or any wording in @shorter { wording.characters.has(character) }
}
