// Decides which segments give way.
//
// Each segment that's shown is charged for its own width and one separator, called the gap. A line
// has one separator fewer than that, so the budget is the line's width plus one gap.
part proofs/layout

import ./forms { Forms }
import ./phrase { Phrase, TextWidth, Width, cost_of, join, joined }
import ./rules { are_allowed, whole_line_fits }

// Fits the segments into one line.
pub fn line(take segments: List<Forms>, width: Int, separator: Phrase) -> Phrase {
  spec given = old segments

  claim never panics
  claim terminates
  claim result.width <= max(width, 0)

  // The line is parts that keep the rules, in the segments' order, with separators between them.
  claim any parts: List<Phrase?> {
    rules.are_kept(parts, rules.contenders(given, width, separator.width), width, separator.width)
      and result.characters == joined(parts, separator)
  }

  claim every character in result.characters {
    separator.characters.has(character) or any segment in given { segment.has_character(character) }
  }

  // A line that already fits comes back unchanged.
  claim if width >= 0 and whole_line_fits(given, width, separator.width) {
    result.characters == joined(given.map(segment => some(segment.full)), separator)
  }

  // Empty segments go first, so that their separators don't crowd out any text.
  if is_too_long(segments, width, separator.width) {
    segments.retain(segment => not segment.full.is_empty())
  }

  join(arrange(segments, width, separator.width), separator)
}

// This only decides whether the empty segments go. `find_level` could tell that too, but it would
// find narrowest forms and sort to do so.
fn is_too_long(segments: [Forms], width: Int, gap: TextWidth) -> Bool {
  claim result == not whole_line_fits(segments, width, gap)

  // This stops as soon as it knows, since the total for all of the segments might overflow.
  var spare: Width = width + gap
  for segment in segments {
    if spare < 0 { return true }
    spare -= segment.full.width + gap
  }

  spare < 0
}

// Returns what to show for each segment, or none for one that's dropped.
fn arrange(segments: [Forms], width: Int, gap: TextWidth) -> List<Phrase?> {
  claim result.size == segments.size
  claim cost_of(result, gap) <= max(width, 0) + gap
  claim rules.are_kept(result, segments, width, gap)
  claim if width >= 0 and whole_line_fits(segments, width, gap) {
    identical(result, segments.map(segment => some(segment.full)))
  }

  if width < 0 { return segments.map(_ => none) }

  budget = width + gap
  level = find_level(segments, budget, gap) else return segments.map(segment => some(segment.full))
  var layout = Layout.new(segments.map(segment => reserved_form(segment, level)), gap, budget)

  // These all get their narrowest form before any gets more, so they shrink before one is dropped.
  for at, segment in segments {
    invariant rules.shows_all_above(layout.parts, level, segments)
    invariant are_narrowest(layout.parts, segments, level)
    invariant every i, each in segments {
      if each.keep_priority < level or (each.keep_priority == level and i >= at) {
        layout.parts[i] is none
      }
    }

    invariant every i in 0..at {
      if segments[i].keep_priority == level and layout.parts[i] is none {
        rules.has_no_room(i, layout.parts, segments, width, gap)
      }
    }

    if segment.keep_priority != level { continue }
    form = segment.narrowest()
    proof no_room_if_narrowest_is_too_wide(at, form, layout.parts, segments, width, gap)
    layout.admit(at, form)
  }

  layout.share_by_priority(segments, level)

  // The loop showed why a segment at the level was dropped. This is why those below it were.
  prove every at, segment in segments {
    if segment.keep_priority < level { rules.has_no_room(at, layout.parts, segments, width, gap) }
  } by {
    // Saving one would need all that a lower level reserves, and that doesn't fit.
    no_room_below(level, at, layout.parts, segments, width, gap)
  }

  layout.parts
}

// Returns what a segment is sure to show at this level, or none if it may be dropped.
fn reserved_form(segment: Forms, level: Int) -> Phrase? {
  claim is_reserved(result, segment, level)

  if segment.priority > level { return segment.full }
  if segment.keep_priority > level { return segment.narrowest() }
  none
}

// The width of a line or of one text, plus one gap.
type Budget = Width where 0 <= it <= 1 << 113

// A segment that's on the line in its narrowest form, and the room that it needs to be in full.
type Sharer { at: Int, priority: Int, need: Width }

// What each segment shows so far, and how much of the budget is unspent.
type Layout { parts: List<Phrase?>, gap: TextWidth, budget: Budget, spare: Width }
  claim 0 <= @spare <= @budget and cost_of(@parts, @gap) + @spare == @budget

fn Layout.new(take parts: List<Phrase?>, gap: TextWidth, budget: Budget) -> Layout {
  proved require cost_of(parts, gap) <= budget

  cost: Width = parts.sum(part => if part is some(form) { form.width + gap } else { 0 })
  Layout { parts, gap, budget, spare: budget - cost }
}

// Adds a segment to the line, if there's room for it.
fn Layout.admit(edit self, at: Int, take form: Phrase) {
  require @parts[at] is none

  if form.width + @gap > @spare { return }
  @spare -= form.width + @gap
  @parts[at] = form
}

// Offers the spare room to the survivors that have shrunk, one priority at a time from the highest.
fn Layout.share_by_priority(edit self, segments: [Forms], level: Int) {
  from segments
  proved require are_allowed(@parts, segments)

  claim are_allowed(@parts, segments)
  claim @gap == old @gap and @budget == old @budget
  claim every at in 0..@parts.size { (@parts[at] is none) == (old @parts[at] is none) }
  claim every at, segment in segments {
    if segment.priority > level { identical(@parts[at], old @parts[at]) }
  }

  var sharers = List<Sharer>()
  for at, segment in segments {
    invariant every sharer in sharers {
      0 <= sharer.at < segments.size
        and segments[sharer.at].priority <= level
        and @parts[sharer.at] is not none
    }

    if segment.priority <= level and @parts[at] is some(form) {
      sharers.push(Sharer { at, priority: segment.priority, need: segment.full.width - form.width })
    }
  }

  sharers.sort_by(sharer => sharer.priority)
  for equals in reverse sharers.chunks_by(sharer => sharer.priority) {
    invariant are_allowed(@parts, segments)
    invariant every at in 0..@parts.size { (@parts[at] is none) == (old @parts[at] is none) }

    @share_spare(segments, equals)
  }
}

// Offers the sharers equal parts of the spare room. Those that need least go first, so that what
// they don't use is shared by the rest.
fn Layout.share_spare(edit self, segments: [Forms], sharers: [Sharer]) {
  from segments
  proved require are_allowed(@parts, segments)
  proved require every sharer in sharers {
    0 <= sharer.at < @parts.size and @parts[sharer.at] is not none
  }

  claim are_allowed(@parts, segments)
  claim @parts.size == old @parts.size
  claim every at in 0..@parts.size { (@parts[at] is none) == (old @parts[at] is none) }
  claim every at in 0..@parts.size {
    identical(@parts[at], old @parts[at]) or any sharer in sharers { sharer.at == at }
  }

  for done, sharer in sharers.sorted_by(each => each.need) {
    waiting = sharers.size - done
    share = (@spare + waiting - 1) / waiting  // Rounds up.
    @widen(sharer.at, segments[sharer.at], share)
  }

  // A wording or a wide character that didn't fit in a share may fit in what all of them left.
  for sharer in sharers { @widen(sharer.at, segments[sharer.at], @spare) }
}

// Gives a segment that's on the line its best form that takes at most `extra` more room.
fn Layout.widen(edit self, at: Int, segment: Forms, extra: Width) {
  from segment
  require 0 <= extra <= @spare
  proved require 0 <= at < @parts.size and @parts[at] is some(shown) and segment.allows(shown)

  width = @parts[at]?.width else panic("a sharer is on the line")
  form = segment.best_within(width + extra) else panic("the form that's shown still fits")
  @spare -= form.width - width
  @parts[at] = form
}

// Returns the lowest level at which the reserved forms fit, or none if the whole line fits. A line
// that `is_too_long` refused may fit here, since it has lost its empty segments.
fn find_level(segments: [Forms], budget: Budget, gap: TextWidth) -> Int? {
  claim if result is some(level) {
    has_room_at(level, segments, budget, gap) and has_no_room_at(level - 1, segments, budget, gap)
  }

  claim (result is none) == whole_line_fits(segments, budget - gap, gap)

  ranked = charges_for(segments, gap).sorted_by(charge => charge.rank)
  var total: Width = 0
  for at, charge in reverse ranked {
    invariant total == ranked[at..].sum(each => each.cost) and total <= budget

    total += charge.cost
    if total > budget {
      proof splits_at(ranked, at)
      return charge.rank
    }
  }

  none
}

// Room that's reserved at every level below `rank`.
type Charge { rank: Int, cost: Budget }

// A segment is charged for its narrowest form at its keep priority, and for the rest of its text at
// its priority. If those are equal, one charge covers both, which saves finding the narrowest form.
fn charges_for(segments: [Forms], gap: TextWidth) -> List<Charge> {
  claim result.sum(charge => charge.cost) == segments.sum(segment => segment.full.width + gap)
  claim every level: i128 { are_charged(result, segments, segments.size, level, gap) }

  var charges = List<Charge>()
  charges.reserve(segments.size)
  for at, segment in segments {
    invariant every level: i128 { are_charged(charges, segments, at, level, gap) }

    if segment.keep_priority == segment.priority {
      charges.push(Charge { rank: segment.priority, cost: segment.full.width + gap })
    } else {
      least = segment.narrowest().width
      charges.push(Charge { rank: segment.keep_priority, cost: least + gap })
      charges.push(Charge { rank: segment.priority, cost: segment.full.width - least })
    }
  }

  charges
}
