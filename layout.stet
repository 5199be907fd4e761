// Decides which segments give way.
//
// Each segment that's shown is charged for its own width and one separator, called the gap. A line
// has one separator fewer than that, so the budget is the line's width plus one gap.
import ./forms { Forms }
import ./phrase { Phrase, Width, cost_of, join }

// Fits the segments into one line.
pub fn line(segments: [Forms], width: Int, separator: Phrase) -> Phrase {
  claim result.width <= max(width, 0)

  join(arrange(segments, width, separator.width), separator)
}

// Returns what to show for each segment, or none for one that's dropped.
fn arrange(segments: [Forms], width: Int, gap: Width) -> List<Phrase?> {
  require gap >= 0
  claim cost_of(result, gap) <= max(width, 0) + gap

  if width < 0 or segments.is_empty() { return segments.map(_ => none) }

  budget = width + gap
  contested = contested_priority(segments, budget, gap)
  var layout = Layout {
    parts: segments.map(segment => if segment.priority > contested { segment.full } else { none }),
    gap,
    budget,
    spare: budget - cost_above(segments, contested, gap),
  }

  // Equals all get their narrowest form before any gets more, so they shrink before one is dropped.
  var sharers = List<Sharer>()
  for at, segment in segments {
    if segment.priority != contested { continue }
    form = segment.narrowest()
    need = segment.full.width - form.width
    if layout.admit(at, form) { sharers.push(Sharer { at, need }) }
  }

  layout.share_spare(segments, sharers)
  layout.parts
}

// A segment that's on the line in its narrowest form, and the room that it needs to be in full.
type Sharer { at: Int, need: Width }

// What each segment shows so far, and how much of the budget is unspent.
type Layout { parts: List<Phrase?>, gap: Width, budget: Width, spare: Width }
  claim @spare >= 0 and cost_of(@parts, @gap) + @spare == @budget

// Adds a segment to the line, or returns false if there's no room for it.
fn Layout.admit(edit self, at: Int, take form: Phrase) -> Bool {
  require @parts[at] is none

  if form.width + @gap > @spare { return false }
  @spare -= form.width + @gap
  @parts[at] = form
  true
}

// Offers the sharers equal parts of the spare room. Those that need least go first, so that what
// they don't use is shared by the rest.
fn Layout.share_spare(edit self, segments: [Forms], sharers: [Sharer]) {
  from segments

  for done, sharer in sharers.sorted_by(each => each.need) {
    waiting = sharers.size - done
    share = (@spare + waiting - 1) / waiting  // Rounds up.
    @widen(sharer.at, segments[sharer.at], share)
  }

  // A wording or a wide character that didn't fit in a share may fit in what all of them left.
  for sharer in sharers { @widen(sharer.at, segments[sharer.at], @spare) }
}

// Gives a segment that's on the line its best form that takes at most `extra` more room.
fn Layout.widen(edit self, at: Int, segment: Forms, extra: Width) {
  from segment
  require 0 <= extra <= @spare

  width = @parts[at]?.width else return
  form = segment.best_within(width + extra) else return
  @spare -= form.width - width
  @parts[at] = form
}

// Returns the priority at which the room runs out, or the lowest if it never does. Segments above
// it are shown in full, those below it are dropped, and those that have it share what's left.
fn contested_priority(segments: [Forms], budget: Width, gap: Width) -> Int {
  require not segments.is_empty(), budget >= 0

  priorities = segments.map(segment => segment.priority).sorted()
  priorities[priorities.partition_point(priority => cost_above(segments, priority, gap) > budget)]
}

// The cost of showing in full every segment that's more important than `priority`.
fn cost_above(segments: [Forms], priority: Int, gap: Width) -> Width {
  segments.sum(segment => if segment.priority > priority { segment.full.width + gap } else { 0 })
}
