// Facts about what a cut keeps, and the steps by which it grows.
part of cuts

proof fn keeping_more_is_wider(whole: Phrase, cut: Cut) {
  spec characters = whole.characters

  require 0 <= cut.head < cut.tail <= characters.size

  claim every head in cut.head..characters.size {
    characters[..cut.head].sum(each => each.width) <= characters[..head].sum(each => each.width)
  }

  claim every tail in 0..=cut.tail {
    characters[cut.tail..].sum(each => each.width) <= characters[tail..].sum(each => each.width)
  }
}

proof fn keeping_less_is_narrower(whole: Phrase, cut: Cut) {
  spec characters = whole.characters

  require 0 <= cut.head < cut.tail <= characters.size

  claim every head in 0..=cut.head {
    characters[..head].sum(each => each.width) <= characters[..cut.head].sum(each => each.width)
  }

  claim every tail in cut.tail..=characters.size {
    characters[tail..].sum(each => each.width) <= characters[cut.tail..].sum(each => each.width)
  }
}

// Whether `step` takes the head just past the next character that isn't a space, or to the end.
spec fn is_head_step(step: Step, characters: [Character], head: Int) -> Bool {
  0 <= head < step.to <= characters.size
    and (every at in head..step.to - 1 { characters[at].text == " " })
    and (step.to == characters.size or characters[step.to - 1].text != " ")
    and step.width == characters[head..step.to].sum(each => each.width)
}

// Whether `step` takes the tail back to the next character that isn't a space, or to the start.
spec fn is_tail_step(step: Step, characters: [Character], tail: Int) -> Bool {
  0 <= step.to < tail <= characters.size
    and (every at in step.to + 1..tail { characters[at].text == " " })
    and (step.to == 0 or characters[step.to].text != " ")
    and step.width == characters[step.to..tail].sum(each => each.width)
}
