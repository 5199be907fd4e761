// Lemmas about the room that a level reserves.
part of layout

// Whether `part` is the least that the segment has to show at this level.
spec fn is_reserved(part: Phrase?, segment: Forms, level: Int) -> Bool {
  if segment.priority > level {
    identical(part, some(segment.full))
  } else if segment.keep_priority > level {
    part is some(form) and segment.allows(form) and segment.is_narrowest(form)
  } else {
    part is none
  }
}

spec fn are_reserved(parts: [Phrase?], segments: [Forms], level: Int) -> Bool {
  parts.size == segments.size
    and every at, segment in segments { is_reserved(parts[at], segment, level) }
}

spec fn has_room_at(level: Int, segments: [Forms], budget: Int, gap: Int) -> Bool {
  every parts: List<Phrase?> {
    if are_reserved(parts, segments, level) { cost_of(parts, gap) <= budget }
  }
}

spec fn has_no_room_at(level: Int, segments: [Forms], budget: Int, gap: Int) -> Bool {
  every rival: List<Phrase?> {
    if rules.shows_all_above(rival, level, segments) { cost_of(rival, gap) > budget }
  }
}

spec fn charged_above(charges: [Charge], level: Int) -> Int {
  charges.sum(charge => if charge.rank > level { charge.cost } else { 0 })
}

// Whether the charges above `level` pay for what it reserves for the first `count` segments, and no
// line could show those for less.
spec fn are_charged(
  charges: [Charge],
  segments: [Forms],
  count: Int,
  level: Int,
  gap: Int,
) -> Bool {
  0 <= count <= segments.size
    and (every parts: List<Phrase?> {
      if are_reserved(parts, segments, level) {
        cost_of(parts[..count], gap) <= charged_above(charges, level)
      }
    })
    and every rival: List<Phrase?> {
      if rules.shows_all_above(rival, level, segments) {
        cost_of(rival[..count], gap) >= charged_above(charges, level)
      }
    }
}

// Charges of a higher rank all come after `at`, and none from `at` on has a lower one.
proof fn splits_at(ranked: [Charge], at: Int) {
  require 0 <= at < ranked.size, every charge in ranked { charge.cost >= 0 }
  require every i in 0..ranked.size {
    every j in 0..i { ranked[j].rank <= ranked[i].rank }
  }

  claim charged_above(ranked, ranked[at].rank - 1) >= ranked[at..].sum(charge => charge.cost)
  claim charged_above(ranked, ranked[at].rank) <= ranked[at + 1..].sum(charge => charge.cost)
}

// Whether each segment that's shown, and whose priority isn't above `level`, is at its narrowest.
spec fn are_narrowest(parts: [Phrase?], segments: [Forms], level: Int) -> Bool {
  parts.size == segments.size and every at, segment in segments {
    if segment.priority <= level and parts[at] is some(form) { segment.is_narrowest(form) }
  }
}

// If `parts` is as narrow as it can be and `form` doesn't fit beside it, no rival line fits either.
proof fn no_room_if_narrowest_is_too_wide(
  at: Int,
  form: Phrase,
  parts: [Phrase?],
  segments: [Forms],
  width: Int,
  gap: Int,
) {
  require gap >= 0, 0 <= at < segments.size, segments[at].is_narrowest(form)

  spec level = segments[at].keep_priority

  require are_narrowest(parts, segments, level), rules.shows_all_above(parts, level, segments)
  require every other, segment in segments {
    if segment.keep_priority < level or (segment.keep_priority == level and other >= at) {
      parts[other] is none
    }
  }

  claim if cost_of(parts, gap) + form.width > width {
    rules.has_no_room(at, parts, segments, width, gap)
  }
}

// If there's no room for all that's above `level - 1`, there's none for a segment that's below.
proof fn no_room_below(
  level: Int,
  at: Int,
  parts: [Phrase?],
  segments: [Forms],
  width: Int,
  gap: Int,
) {
  require 0 <= at < segments.size, segments[at].keep_priority < level
  require has_no_room_at(level - 1, segments, width + gap, gap)
  claim rules.has_no_room(at, parts, segments, width, gap)
}
