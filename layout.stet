// Decides which segments give way.
//
// Each segment that's shown is charged for its own width and one separator, called the gap. A line
// has one separator fewer than that, so the budget is the line's width plus one gap.
import ./forms { Forms }
import ./phrase { Phrase, Width }

// Returns what to show for each segment, or none for one that's dropped.
pub fn arrange(segments: [Forms], width: Int, gap: Width) -> List<Phrase?> {
  if width < 0 or segments.is_empty() { return segments.map(_ => none) }

  budget = width + gap
  contested = contested_priority(segments, budget, gap)
  var parts = List<Phrase?>(), spare = budget - cost_above(segments, contested, gap)
  for segment in segments {
    if segment.priority > contested {
      parts.push(segment.full)
    } else if segment.priority == contested and segment.full.width + gap <= spare {
      parts.push(segment.full)
      spare -= segment.full.width + gap
    } else {
      parts.push(none)
    }
  }

  parts
}

// Returns the priority at which the room runs out, or the lowest if it never does. Segments above
// it are shown in full, those below it are dropped, and those that have it share what's left.
fn contested_priority(segments: [Forms], budget: Width, gap: Width) -> Int {
  require not segments.is_empty(), budget >= 0

  priorities = segments.map(segment => segment.priority).sorted()
  priorities[priorities.partition_point(priority => cost_above(segments, priority, gap) > budget)]
}

// The cost of showing in full every segment that's more important than `priority`.
fn cost_above(segments: [Forms], priority: Int, gap: Width) -> Width {
  segments.sum(segment => if segment.priority > priority { segment.full.width + gap } else { 0 })
}
