// A lemma about the width of what a cut keeps.
part of cuts

proof fn keeping_more_is_wider(whole: Phrase, cut: Cut) {
  spec characters = whole.characters

  require 0 <= cut.head < cut.tail <= characters.size

  claim every head in cut.head..characters.size {
    characters[..cut.head].sum(each => each.width) <= characters[..head].sum(each => each.width)
  }

  claim every tail in 0..=cut.tail {
    characters[cut.tail..].sum(each => each.width) <= characters[tail..].sum(each => each.width)
  }
}
