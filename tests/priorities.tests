// Checks who loses what when keep priorities are given, from the line alone. Unlike the model, this
// knows nothing about levels, so it can't share a mistake in finding one.
import fitline { Segment, fit }
import ./helpers { graphemes }

type Rank = Int where 0 <= it <= 3
type Length = Int where 1 <= it <= 6

// A run of one letter that's cut at its end. Each item in a line has a letter of its own.
data Item { length: Length, minimum: Length, priority: Rank, keep_priority: Rank }

const letters: List<Text> = ["a", "b", "c", "d"]

fn Item.keep(self) -> Int { max(@priority, @keep_priority) }
fn Item.least(self) -> Int { min(@length, @minimum) }

// How many letters each item shows. The separator is a space, and the ellipsis is empty.
fn shown(items: [Item; 4], width: Int) -> List<Int> {
  segments = List.filled_by(4, at => Segment {
    text: letters[at].repeat(items[at].length),
    priority: items[at].priority,
    keep_priority: items[at].keep_priority,
    cut: :end,
    minimum: items[at].minimum,
  })

  line = fit(segments, width, graphemes, _ => 1, ellipsis: "")
  letters.map(letter => line.count(letter))
}

fn widths(items: [Item; 4]) -> List<Int> {
  List.filled_by(items.sum(item => item.length + 1), width => width)
}

test "nothing is lost for a segment that should have gone first" (items: [Item; 4]) {
  for width in widths(items) {
    sizes = shown(items, width)
    for at, item in items {
      expect sizes[at] == 0 or sizes[at] >= item.least()
      for other, survivor in items {
        if sizes[other] == 0 { continue }
        if survivor.keep() < item.priority { expect sizes[at] == item.length }
        if survivor.keep() < item.keep() { expect sizes[at] > 0 }
      }
    }
  }
}

test "a dropped segment has no room beside those that outrank it" (items: [Item; 4]) {
  for width in widths(items) {
    sizes = shown(items, width)
    for at, dropped in items {
      if sizes[at] > 0 { continue }
      var needed = dropped.least()
      for other, item in items {
        is_earlier_survivor = other < at and sizes[other] > 0 and item.keep() == dropped.keep()
        if item.priority > dropped.keep() {
          needed += item.length + 1
        } else if item.keep() > dropped.keep() or is_earlier_survivor {
          needed += item.least() + 1
        }
      }

      expect needed > width
    }
  }
}

// These items can use any amount of room, so none of it has to pass to a lower priority.
test "while a survivor is cut, no room is unused or given to a lower priority" (items: [Item; 4]) {
  for width in widths(items) {
    sizes = shown(items, width)
    for at, item in items {
      if not 0 < sizes[at] < item.length { continue }
      expect sizes.sum() + sizes.count(size => size > 0) - 1 == width
      for other, lesser in items {
        if lesser.priority < item.priority { expect sizes[other] <= lesser.least() }
      }
    }
  }
}
