// Lemmas about the order in which a segment's wordings are tried.
part of forms

// Whether `first` is in the list, and `second` isn't there until later, if at all.
spec fn comes_first(phrases: [Phrase], first: Phrase, second: Phrase) -> Bool {
  any at in 0..phrases.size {
    identical(phrases[at], first)
      and every earlier in 0..=at { not identical(phrases[earlier], second) }
  }
}

// Whether each phrase in `sorted` follows all the equally wide ones that come first in `listed`.
spec fn are_ties_in_order(sorted: [Phrase], listed: [Phrase]) -> Bool {
  every at, phrase in sorted {
    every other: Phrase {
      if other.width == phrase.width and comes_first(listed, other, phrase) {
        any earlier in 0..at { identical(sorted[earlier], other) }
      }
    }
  }
}

spec fn narrower_than(phrases: [Phrase], width: Int) -> [Phrase] {
  phrases.filter(phrase => phrase.width < width)
}

// Wordings that are equally wide are still in the caller's order after a filter and a stable sort.
proof fn ties_keep_callers_order(
  sorted: [Phrase],
  unsorted: [Phrase],
  listed: [Phrase],
  width: Int,
) {
  require identical(unsorted, narrower_than(listed, width))
  require is_permutation(sorted, unsorted), are_ties_in_order(sorted, unsorted)
  claim are_ties_in_order(sorted, listed)

  // The filter keeps the order of what it lets through.
  prove every second in sorted {
    every first: Phrase {
      if first.width < width and comes_first(listed, first, second) {
        comes_first(unsorted, first, second)
      }
    }
  }
}
