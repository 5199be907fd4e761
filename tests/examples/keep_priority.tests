// Segments that shrink at one priority, and are dropped at another.
import fitline { Segment }
import ./shorthand { line, plain }

test "a status bar's path is the first to shrink and the last to go" {
  segments = [
    Segment { text: "NORMAL", priority: 4, shorter: ["N"] },
    Segment {
      text: "~/projects/cafe/docs/menu.txt",
      priority: 1,
      keep_priority: 5,
      cut: :start,
      minimum: 8,
    },
    plain("UTF-8", 2),
    Segment { text: "line 120, column 14", priority: 3, shorter: ["120:14"] },
  ]

  expect [68, 48, 47, 39, 26, 13, 9, 8].map(width => line(segments, width, " | ")) == [
    "NORMAL | ~/projects/cafe/docs/menu.txt | UTF-8 | line 120, column 14",
    "NORMAL | …menu.txt | UTF-8 | line 120, column 14",
    "NORMAL | …e/docs/menu.txt | line 120, column 14",
    "NORMAL | …s/cafe/docs/menu.txt | 120:14",
    "NORMAL | …fe/docs/menu.txt",
    "N | …menu.txt",
    "…menu.txt",
    "",
  ]
}

test "a label's name shrinks early, outlasts one segment and is dropped before another" {
  segments = [
    plain("Organic", 2),
    Segment {
      text: "Extra Virgin Olive Oil",
      priority: 1,
      keep_priority: 3,
      shorter: ["Olive Oil"],
      cut: :end,
      minimum: 5,
    },
    plain("500 ml", 4),
  ]

  expect [36, 21, 20, 13, 12].map(width => line(segments, width)) == [
    "Organic Olive Oil 500 ml",
    "Organic Olive… 500 ml",
    "Olive Oil 500 ml",
    "Olive… 500 ml",
    "500 ml",
  ]
}

test "with one keep priority, the earlier is kept, but the higher priority gets the room" {
  segments = [
    Segment { text: "abcdefgh", priority: 1, keep_priority: 9, cut: :end, minimum: 2 },
    Segment { text: "ABCDEFGH", priority: 2, keep_priority: 9, cut: :end, minimum: 2 },
  ]

  expect [12, 10, 7, 6].map(width => line(segments, width))
    == ["ab… ABCDEFGH", "ab… ABCDE…", "ab… AB…", "abcde…"]
}

test "equals share the room whatever their keep priorities, and the higher of those is kept" {
  segments = [
    Segment { text: "abcdefgh", priority: 1, cut: :end },
    Segment { text: "ABCDEFGH", priority: 1, keep_priority: 9, cut: :end },
  ]

  expect [11, 5, 4].map(width => line(segments, width)) == ["abcd… ABCD…", "a… A…", "ABC…"]
}

test "a keep priority below the priority equals the priority" {
  first = Segment { text: "aaa", priority: 3, keep_priority: each(0, Int.min_value()) }
  expect line([first, plain("bbb", 2)], 6) == "aaa"
}

test "a missing keep priority equals a negative priority, and isn't 0" {
  expect line([plain("aaa", -2), plain("bbb", -1)], 6) == "bbb"
}

test "any Int is a keep priority" {
  segments = [
    Segment { text: "abcd", priority: Int.min_value(), keep_priority: Int.max_value(), cut: :end },
    plain("high", Int.max_value() - 1),
  ]

  expect [9, 8, 6, 1].map(width => line(segments, width)) == ["abcd high", "ab… high", "abcd", ""]
}

test "room that a higher priority can't use passes to the next" {
  segments = [
    Segment { text: "abcdefgh", priority: 1, keep_priority: 9, cut: :end },
    Segment { text: "Wednesday", priority: 2, keep_priority: 9, shorter: ["Wed", "W"] },
  ]

  expect [12, 11, 6, 5].map(width => line(segments, width))
    == ["a… Wednesday", "abcdef… Wed", "a… Wed", "ab… W"]
}
