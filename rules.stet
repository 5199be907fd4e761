// The rules that a fitted line keeps, for claims to use. None of this runs.
//
// A line is described by its `parts`, which has the form that's shown for each segment, or none for
// one that's dropped. `gap` is the separator's width. Each part is charged for one gap, and a line
// has one separator fewer than that, so the budget is the line's width plus one gap.
import ./forms { Forms }
import ./phrase { Phrase, cost_of }

// Whether there's room for every segment in full, with the separators between them.
pub spec fn whole_line_fits(segments: [Forms], width: Int, gap: Int) -> Bool {
  segments.sum(segment => segment.full.width + gap) <= width + gap
}

// The segments that the rules below are about. If the line is too long, the empty ones aren't.
pub spec fn contenders(segments: [Forms], width: Int, gap: Int) -> [Forms] {
  claim every segment in result {
    any given in segments { identical(segment, given) }
  }

  if whole_line_fits(segments, width, gap) { return segments }
  segments.filter(segment => segment.full.bytes().size > 0)
}

pub spec fn are_kept(parts: [Phrase?], segments: [Forms], width: Int, gap: Int) -> Bool {
  are_allowed(parts, segments)
    and are_within(parts, width, gap)
    and follow_priority(parts, segments)
    and are_whole_if_room(parts, segments, width, gap)
    and drop_only_without_room(parts, segments, width, gap)
}

// Each segment has a part, which is none or a form that the segment allows.
pub spec fn are_allowed(parts: [Phrase?], segments: [Forms]) -> Bool {
  parts.size == segments.size and every at, part in parts {
    if part is some(form) { segments[at].allows(form) }
  }
}

// The line isn't too wide. If the width is negative, it doesn't even have a part with no width.
pub spec fn are_within(parts: [Phrase?], width: Int, gap: Int) -> Bool {
  if width < 0 {
    every part in parts { part is none }
  } else {
    cost_of(parts, gap) <= width + gap
  }
}

// A segment loses nothing while one whose keep priority is below its priority is on the line. Nor
// is it dropped while one with a lower keep priority is on the line.
pub spec fn follow_priority(parts: [Phrase?], segments: [Forms]) -> Bool {
  parts.size == segments.size and every at, segment in segments {
    every other, lesser in segments {
      if parts[other] is not none {
        (if lesser.keep_priority < segment.priority { identical(parts[at], some(segment.full)) })
          and (if lesser.keep_priority < segment.keep_priority { parts[at] is not none })
      }
    }
  }
}

// A segment loses nothing if there's room for all of at least its priority in full, beside some
// form of each other one whose keep priority is that high.
pub spec fn are_whole_if_room(parts: [Phrase?], segments: [Forms], width: Int, gap: Int) -> Bool {
  parts.size == segments.size and every at, segment in segments {
    every rival: List<Phrase?> {
      if width >= 0
          and shows_all_above(rival, segment.priority - 1, segments)
          and cost_of(rival, gap) <= width + gap {
        identical(parts[at], some(segment.full))
      }
    }
  }
}

// A segment is only dropped if there's no room for it.
pub spec fn drop_only_without_room(
  parts: [Phrase?],
  segments: [Forms],
  width: Int,
  gap: Int,
) -> Bool {
  parts.size == segments.size and every at, part in parts {
    if part is none { has_no_room(at, parts, segments, width, gap) }
  }
}

// Whether every line that would save the segment at `at` is too wide, whichever of the caller's
// forms it uses.
pub spec fn has_no_room(
  at: Int,
  parts: [Phrase?],
  segments: [Forms],
  width: Int,
  gap: Int,
) -> Bool {
  every rival: List<Phrase?> {
    if saves(rival, at, parts, segments) { cost_of(rival, gap) > width + gap }
  }
}

// Whether the line `rival` shows the segment at `at`, beside all that's above its keep priority and
// the earlier segments with the same keep priority that `parts` shows.
pub spec fn saves(rival: [Phrase?], at: Int, parts: [Phrase?], segments: [Forms]) -> Bool {
  0 <= at < segments.size
    and parts.size == segments.size
    and shows_all_above(rival, segments[at].keep_priority, segments)
    and rival[at] is not none
    and every other in 0..at {
      if segments[other].keep_priority == segments[at].keep_priority and parts[other] is not none {
        rival[other] is not none
      }
    }
}

// Whether the line `rival` has only forms that the caller offered, and shows the segments whose
// priority is above `level` in full, and the others whose keep priority is above it in any form.
pub spec fn shows_all_above(rival: [Phrase?], level: Int, segments: [Forms]) -> Bool {
  rival.size == segments.size and every at, segment in segments {
    (if rival[at] is some(form) { segment.offers(form) })
      and (if segment.priority > level { identical(rival[at], some(segment.full)) })
      and (if segment.keep_priority > level { rival[at] is not none })
  }
}
