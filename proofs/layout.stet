// Lemmas about the cost of the segments at or above a priority.
part of layout

spec fn charged_from(charges: [Charge], lowest: Int) -> Int {
  charges.sum(charge => if charge.priority >= lowest { charge.cost } else { 0 })
}

// Charges of a higher priority all come after `at`, and none from `at` on has a lower one.
proof fn splits_at(ranked: [Charge], at: Int) {
  require 0 <= at < ranked.size, every charge in ranked { charge.cost >= 0 }
  require every i in 0..ranked.size {
    every j in 0..i { ranked[j].priority <= ranked[i].priority }
  }

  claim charged_from(ranked, ranked[at].priority) >= ranked[at..].sum(charge => charge.cost)
  claim charged_from(ranked, ranked[at].priority + 1) <= ranked[at + 1..].sum(charge => charge.cost)
}

proof fn more_segments_cost_more(segments: [Forms], lower: Int, higher: Int, gap: Int) {
  require gap >= 0
  claim if lower <= higher {
    full_cost(segments, higher, gap) <= full_cost(segments, lower, gap)
  }
}
