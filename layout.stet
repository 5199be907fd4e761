// Decides which segments give way.
//
// Each segment that's shown is charged for its own width and one separator, called the gap. A line
// has one separator fewer than that, so the budget is the line's width plus one gap.
part proofs/layout

import ./forms { Forms }
import ./phrase { Phrase, TextWidth, Width, cost_of, join, joined }
import ./rules { are_allowed, full_cost }

// Fits the segments into one line.
pub fn line(segments: [Forms], width: Int, separator: Phrase) -> Phrase {
  claim never panics
  claim terminates
  claim result.width <= max(width, 0)

  // The line is parts that keep the rules, in the segments' order, with separators between them.
  claim any parts: List<Phrase?> {
    rules.are_kept(parts, segments, width, separator.width)
      and result.characters == joined(parts, separator)
  }

  claim every character in result.characters {
    separator.characters.has(character)
      or any segment in segments { segment.has_character(character) }
  }

  // A line that already fits comes back unchanged.
  claim if segments.sum(segment => segment.full.width + separator.width) - separator.width <= width
      and width >= 0 {
    result.characters == joined(segments.map(segment => some(segment.full)), separator)
  }

  join(arrange(segments, width, separator.width), separator)
}

// Returns what to show for each segment, or none for one that's dropped.
fn arrange(segments: [Forms], width: Int, gap: TextWidth) -> List<Phrase?> {
  claim result.size == segments.size
  claim cost_of(result, gap) <= max(width, 0) + gap
  claim rules.are_kept(result, segments, width, gap)
  claim if width >= 0 and segments.sum(segment => segment.full.width + gap) <= width + gap {
    identical(result, segments.map(segment => some(segment.full)))
  }

  if width < 0 { return segments.map(_ => none) }

  budget = width + gap
  contested = contested_priority(segments, budget, gap)
    else return segments.map(segment => some(segment.full))

  var layout = Layout {
    parts: segments.map(segment => if segment.priority > contested { segment.full } else { none }),
    gap,
    budget,
    spare: budget - cost_above(segments, contested, gap),
  }

  // Equals all get their narrowest form before any gets more, so they shrink before one is dropped.
  var sharers = List<Sharer>()
  for at, segment in segments {
    invariant every sharer in sharers {
      0 <= sharer.at < segments.size
        and segments[sharer.at].priority == contested
        and layout.parts[sharer.at] is not none
    }

    invariant every i, each in segments {
      if each.priority > contested { identical(layout.parts[i], some(each.full)) }
    }

    invariant every i, each in segments {
      if each.priority < contested { layout.parts[i] is none }
    }

    invariant are_narrowest(layout.parts, segments, contested)
    invariant every i in 0..at {
      if segments[i].priority == contested and layout.parts[i] is none {
        rules.has_no_room(i, layout.parts, segments, width, gap)
      }
    }

    if segment.priority != contested { continue }
    form = segment.narrowest()
    need = segment.full.width - form.width
    proof no_room_if_narrowest_is_too_wide(at, form, layout.parts, segments, width, gap)
    if layout.admit(at, form) { sharers.push(Sharer { at, need }) }
  }

  layout.share_spare(segments, sharers)

  // The loop showed why an equal was dropped. This is why the less important segments were.
  prove every at, segment in segments {
    if segment.priority < contested { rules.has_no_room(at, layout.parts, segments, width, gap) }
  } by {
    // Saving one would need the contested segments in full, and they don't fit.
    no_room_below(contested, at, layout.parts, segments, width, gap)
  }

  layout.parts
}

// A line's width, which is an Int, plus one gap.
type Budget = Width where 0 <= it <= 1 << 113

// A segment that's on the line in its narrowest form, and the room that it needs to be in full.
type Sharer { at: Int, need: Width }

// What each segment shows so far, and how much of the budget is unspent.
type Layout { parts: List<Phrase?>, gap: TextWidth, budget: Budget, spare: Width }
  claim 0 <= @spare <= @budget and cost_of(@parts, @gap) + @spare == @budget

// Adds a segment to the line, or returns false if there's no room for it.
fn Layout.admit(edit self, at: Int, take form: Phrase) -> Bool {
  require @parts[at] is none

  if form.width + @gap > @spare { return false }
  @spare -= form.width + @gap
  @parts[at] = form
  true
}

// Offers the sharers equal parts of the spare room. Those that need least go first, so that what
// they don't use is shared by the rest.
fn Layout.share_spare(edit self, segments: [Forms], sharers: [Sharer]) {
  from segments
  proved require are_allowed(@parts, segments)
  proved require every sharer in sharers {
    0 <= sharer.at < @parts.size and @parts[sharer.at] is not none
  }

  claim are_allowed(@parts, segments)
  claim @parts.size == old @parts.size
  claim every at in 0..@parts.size { (@parts[at] is none) == (old @parts[at] is none) }
  claim every at in 0..@parts.size {
    identical(@parts[at], old @parts[at]) or any sharer in sharers { sharer.at == at }
  }

  for done, sharer in sharers.sorted_by(each => each.need) {
    waiting = sharers.size - done
    share = (@spare + waiting - 1) / waiting  // Rounds up.
    @widen(sharer.at, segments[sharer.at], share)
  }

  // A wording or a wide character that didn't fit in a share may fit in what all of them left.
  for sharer in sharers { @widen(sharer.at, segments[sharer.at], @spare) }
}

// Gives a segment that's on the line its best form that takes at most `extra` more room.
fn Layout.widen(edit self, at: Int, segment: Forms, extra: Width) {
  from segment
  require 0 <= extra <= @spare
  proved require 0 <= at < @parts.size and @parts[at] is some(shown) and segment.allows(shown)

  width = @parts[at]?.width else panic("a sharer is on the line")
  form = segment.best_within(width + extra) else panic("the form that's shown still fits")
  @spare -= form.width - width
  @parts[at] = form
}

// Returns the priority at which the room runs out, or none if everything fits. Segments above it
// are shown in full, those below it are dropped, and those that have it share what's left.
fn contested_priority(segments: [Forms], budget: Budget, gap: TextWidth) -> Int? {
  claim if result is some(contested) {
    full_cost(segments, contested + 1, gap) <= budget < full_cost(segments, contested, gap)
  } else {
    segments.sum(segment => segment.full.width + gap) <= budget
  }

  charges =
    segments.map(segment => Charge { priority: segment.priority, cost: segment.full.width + gap })
  ranked = charges.sorted_by(charge => charge.priority)
  prove every charge in ranked { charge.cost >= 0 }
  var total: Width = 0
  for at, charge in reverse ranked {
    invariant total == ranked[at..].sum(each => each.cost) and total <= budget

    total += charge.cost
    if total > budget {
      prove full_cost(segments, charge.priority, gap) == charged_from(ranked, charge.priority)
      prove full_cost(segments, charge.priority + 1, gap)
        == charged_from(ranked, charge.priority + 1)
      proof splits_at(ranked, at)
      return charge.priority
    }
  }

  none
}

// What it costs to show one segment in full.
type Charge { priority: Int, cost: Width }

// The cost of showing in full every segment that's more important than `priority`.
fn cost_above(segments: [Forms], priority: Int, gap: TextWidth) -> Width {
  proved require full_cost(segments, priority + 1, gap) <= 1 << 113
  claim 0 <= result == full_cost(segments, priority + 1, gap)

  segments.sum(segment => if segment.priority > priority { segment.full.width + gap } else { 0 })
}
