// The rules that a fitted line keeps, for claims to use. None of this runs.
//
// A line is described by its `parts`, which has the form that's shown for each segment, or none for
// one that's dropped. `gap` is the separator's width. Each part is charged for one gap, and a line
// has one separator fewer than that, so the budget is the line's width plus one gap.
import ./forms { Forms }
import ./phrase { Phrase, cost_of }

pub spec fn are_kept(parts: [Phrase?], segments: [Forms], width: Int, gap: Int) -> Bool {
  are_allowed(parts, segments)
    and are_within(parts, width, gap)
    and follow_priority(parts, segments)
    and are_whole_if_room(parts, segments, width, gap)
}

// Each segment has a part, which is none or a form that the segment allows.
pub spec fn are_allowed(parts: [Phrase?], segments: [Forms]) -> Bool {
  parts.size == segments.size and every at, part in parts {
    if part is some(form) { segments[at].allows(form) }
  }
}

// The line isn't too wide. If the width is negative, it doesn't even have a part with no width.
pub spec fn are_within(parts: [Phrase?], width: Int, gap: Int) -> Bool {
  if width < 0 {
    every part in parts { part is none }
  } else {
    cost_of(parts, gap) <= width + gap
  }
}

// A segment loses nothing while a less important one is on the line.
pub spec fn follow_priority(parts: [Phrase?], segments: [Forms]) -> Bool {
  parts.size == segments.size and every at, segment in segments {
    every other, lesser in segments {
      if lesser.priority < segment.priority and parts[other] is not none {
        identical(parts[at], some(segment.full))
      }
    }
  }
}

// A segment loses nothing if there's room for all that are at least as important.
pub spec fn are_whole_if_room(parts: [Phrase?], segments: [Forms], width: Int, gap: Int) -> Bool {
  parts.size == segments.size and every at, segment in segments {
    if width >= 0 and full_cost(segments, segment.priority, gap) <= width + gap {
      identical(parts[at], some(segment.full))
    }
  }
}

// The cost of showing in full every segment whose priority is at least `lowest`.
pub spec fn full_cost(segments: [Forms], lowest: Int, gap: Int) -> Int {
  segments.sum(segment => if segment.priority >= lowest { segment.full.width + gap } else { 0 })
}
