// The basics of fitting a line. tests/examples has a file of examples for each further topic.
import /tests/examples/shorthand { line, plain, weekday }

test "a line that fits comes back unchanged" {
  segments = [plain("one", 2), plain("two", 1), plain("three", 3)]
  expect line(segments, each(17, 18, Int.max_value()), " | ") == "one | two | three"
}

test "the least important are dropped first, and the rest keep their order" {
  segments = [plain("one", 2), plain("two", 1), plain("three", 3)]
  expect line(segments, each(11, 16), " | ") == "one | three"
  expect line(segments, each(5, 10), " | ") == "three"
}

test "a less important segment doesn't take the place of one that can't fit" {
  expect line([plain("a", 1), plain("important", 2)], 8) == ""
}

test "with no room or no segments, the line is empty" {
  expect line([plain("a")], each(0, -1, Int.min_value())) == ""
  expect line([], each(-1, 0, 5)) == ""
}

test "a character with no width fits a width of 0, but not a negative one" {
  expect line([plain("\u{200b}")], 0) == "\u{200b}" and line([plain("\u{200b}")], -1) == ""
}

test "any Int is a priority" {
  segments = [plain("low", Int.min_value()), plain("high", Int.max_value())]
  expect line(segments, 8) == "low high" and line(segments, 7) == "high"
}

test "a less important segment shrinks and is dropped before a more important one shrinks" {
  segments = [weekday(1), Segment { text: "January", priority: 2, shorter: ["Jan"] }]
  expect [17, 16, 9, 8, 6].map(width => line(segments, width))
    == ["Wednesday January", "Weds January", "W January", "January", "Jan"]
}
