// Turns generated values into arguments for `fit`. Nothing here works out an answer, since each of
// the files that use this has to do that in its own way.
import fitline { Place, Segment }
import unicode

pub fn graphemes(text: Str) -> List<Str> { unicode.graphemes(text).list() }

// One displayed character, from the alphabet that a file draws its texts from.
pub trait Symbol { spelling(self) -> Str }

pub fn text_of<S: Symbol>(symbols: [S]) -> Text {
  symbols.map(symbol => symbol.spelling()).join("")
}

pub type Rank = Int where 0 <= it <= 2  // With only three, ties are common.
pub type KeepRank = Int where -1 <= it <= 4
pub type Minimum = Int where -1 <= it <= 4

// A segment whose text and wordings are lists of symbols.
pub data Item<Word> {
  text: Word,
  priority: Rank,
  keep_priority: KeepRank? = none,
  shorter: List<Word>,
  cut: Place?,
  minimum: Minimum = 1,
}

pub fn Item.segment(self, spell: fn(Word) -> Text) -> Segment {
  Segment {
    text: spell(@text),
    priority: @priority,
    keep_priority: @keep_priority,
    shorter: @shorter.map(word => spell(word)),
    cut: @cut,
    minimum: @minimum,
  }
}
