// Lemmas about the cost of the segments at or above a priority.
part of layout

spec fn charged_from(charges: [Charge], lowest: Int) -> Int {
  charges.sum(charge => if charge.priority >= lowest { charge.cost } else { 0 })
}

// Charges of a higher priority all come after `at`, and none from `at` on has a lower one.
proof fn splits_at(ranked: [Charge], at: Int) {
  require 0 <= at < ranked.size, every charge in ranked { charge.cost >= 0 }
  require every i in 0..ranked.size {
    every j in 0..i { ranked[j].priority <= ranked[i].priority }
  }

  claim charged_from(ranked, ranked[at].priority) >= ranked[at..].sum(charge => charge.cost)
  claim charged_from(ranked, ranked[at].priority + 1) <= ranked[at + 1..].sum(charge => charge.cost)
}

// Whether each segment of this priority that's shown is as narrow as it can be.
spec fn are_narrowest(parts: [Phrase?], segments: [Forms], priority: Int) -> Bool {
  parts.size == segments.size and every at, segment in segments {
    if segment.priority == priority and parts[at] is some(form) { segment.is_narrowest(form) }
  }
}

// If `parts` is as narrow as it can be and `form` doesn't fit beside it, no rival line fits either.
proof fn no_room_if_narrowest_is_too_wide(
  at: Int,
  form: Phrase,
  parts: [Phrase?],
  segments: [Forms],
  width: Int,
  gap: Int,
) {
  require gap >= 0, 0 <= at < segments.size, segments[at].is_narrowest(form)
  require are_narrowest(parts, segments, segments[at].priority)
  require every other, segment in segments {
    if segment.priority > segments[at].priority {
      identical(parts[other], some(segment.full))
    } else {
      parts[other] is none or (segment.priority == segments[at].priority and other < at)
    }
  }

  claim if cost_of(parts, gap) + form.width > width {
    rules.has_no_room(at, parts, segments, width, gap)
  }
}

// If the segments of one priority don't fit in full, there's no room for a less important one.
proof fn no_room_below(
  priority: Int,
  at: Int,
  parts: [Phrase?],
  segments: [Forms],
  width: Int,
  gap: Int,
) {
  require gap >= 0, 0 <= at < segments.size, segments[at].priority < priority
  require full_cost(segments, priority, gap) > width + gap
  claim rules.has_no_room(at, parts, segments, width, gap)
}
