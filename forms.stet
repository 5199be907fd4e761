// The forms in which one segment can be shown.
import ./phrase { Phrase, Width }

pub data Forms { priority: Int, full: Phrase, shorter: List<Phrase> }

// Returns the form that takes the least room.
pub fn Forms.narrowest(self) -> Phrase {
  if @shorter.min_by(wording => wording.width) is some(wording) and wording.width < @full.width {
    return wording
  }

  @full
}

// Returns the best form that's at most `room` wide: the full text, or else the widest wording.
pub fn Forms.best_within(self, room: Width) -> Phrase? {
  if @full.width <= room { return @full }
  @shorter.filter(wording => wording.width <= room).max_by(wording => wording.width)
}
