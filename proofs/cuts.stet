// Facts about what a cut keeps, and the steps by which it grows.
part of cuts

proof fn keeping_more_is_wider(whole: Phrase, cut: Cut) {
  spec characters = whole.characters

  require 0 <= cut.head < cut.tail <= characters.size

  claim every head in cut.head..characters.size {
    characters[..cut.head].sum(each => each.width) <= characters[..head].sum(each => each.width)
  }

  claim every tail in 0..=cut.tail {
    characters[cut.tail..].sum(each => each.width) <= characters[tail..].sum(each => each.width)
  }
}

proof fn keeping_less_is_narrower(whole: Phrase, cut: Cut) {
  spec characters = whole.characters

  require 0 <= cut.head < cut.tail <= characters.size

  claim every head in 0..=cut.head {
    characters[..head].sum(each => each.width) <= characters[..cut.head].sum(each => each.width)
  }

  claim every tail in cut.tail..=characters.size {
    characters[tail..].sum(each => each.width) <= characters[cut.tail..].sum(each => each.width)
  }
}

// Whether `step` takes the head past one character. From a space, it goes just past the next solid
// character, or to the end.
spec fn is_head_step(step: Step, characters: [Character], head: Int) -> Bool {
  0 <= head < step.to <= characters.size
    and (if characters[head].text == " " {
      (every at in head..step.to - 1 { not spec_is_solid(characters[at]) })
        and (step.to == characters.size or spec_is_solid(characters[step.to - 1]))
    } else {
      step.to == head + 1
    })
    and step.width == characters[head..step.to].sum(each => each.width)
}

// Whether `step` takes the tail back by one character. From a space, it goes back to the next solid
// character, or to the start.
spec fn is_tail_step(step: Step, characters: [Character], tail: Int) -> Bool {
  0 <= step.to < tail <= characters.size
    and (if characters[tail - 1].text == " " {
      (every at in step.to + 1..tail { not spec_is_solid(characters[at]) })
        and (step.to == 0 or spec_is_solid(characters[step.to]))
    } else {
      step.to == tail - 1
    })
    and step.width == characters[step.to..tail].sum(each => each.width)
}

proof fn invisible_in_three(characters: [Character], head: Int, tail: Int) {
  require 0 <= head < tail <= characters.size

  spec marks = invisible_characters(characters[head..tail])

  claim invisible_characters(characters)
    == invisible_characters(characters[..head]) + marks + invisible_characters(characters[tail..])
  claim invisible_characters(marks) == marks
}
