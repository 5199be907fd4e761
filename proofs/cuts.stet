// Facts about what a cut keeps, and the steps by which it grows.
part of cuts

proof fn keeping_more_is_wider(whole: Phrase, cut: Cut) {
  spec characters = whole.characters

  require 0 <= cut.head < cut.tail <= characters.size

  claim every head in cut.head..characters.size {
    characters[..cut.head].sum(each => each.width) <= characters[..head].sum(each => each.width)
  }

  claim every tail in 0..=cut.tail {
    characters[cut.tail..].sum(each => each.width) <= characters[tail..].sum(each => each.width)
  }
}

// Whether `step` moves the head on, and doesn't stop on a space unless that ends the phrase.
spec fn is_head_step(step: Step, characters: [Character], head: Int) -> Bool {
  0 <= head < step.to <= characters.size
    and (step.to == characters.size or characters[step.to - 1].text != " ")
    and step.width == characters[head..step.to].sum(each => each.width)
}

// Whether `step` moves the tail back, and doesn't stop on a space unless that starts the phrase.
spec fn is_tail_step(step: Step, characters: [Character], tail: Int) -> Bool {
  0 <= step.to < tail <= characters.size
    and (step.to == 0 or characters[step.to].text != " ")
    and step.width == characters[step.to..tail].sum(each => each.width)
}
