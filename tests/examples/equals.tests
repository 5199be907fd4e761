// How segments with the same priority share a loss.
import fitline { Segment }
import ./shorthand { cuttable, line, plain, weekday }

test "among equals, the earlier are kept, and one that can't fit is passed over" {
  expect line([plain("aa"), plain("bb"), plain("cc")], 7) == "aa bb"
  expect line([plain("aa"), plain("much too wide"), plain("cc")], 7) == "aa cc"
}

test "equals all shrink before one of them is dropped" {
  segments = [weekday(), Segment { text: "January", shorter: ["Jan"] }]
  expect line(segments, 5) == "W Jan" and line(segments, 4) == "Weds"
}

test "equals share the room evenly, and the earlier gets an odd column" {
  segments = [cuttable("abcdefgh", :end), cuttable("stuvwxyz", :start)]
  expect line(segments, 11) == "abcd… …wxyz" and line(segments, 12) == "abcde… …wxyz"
}

test "an equal that needs less than its share stays whole, and the others divide the rest" {
  segments = [cuttable("abcdefghij", :end), cuttable("main", :end), cuttable("0123456789", :end)]
  expect line(segments, 18) == "abcde… main 01234…"
}

test "room that no share could use goes to the first equal that can use it" {
  segments = [
    Segment { text: "Wednesday", shorter: ["Wed"] },
    Segment { text: "the sixth of January", shorter: ["6/1"] },
  ]

  expect line(segments, 13) == "Wednesday 6/1" and line(segments, 12) == "Wed 6/1"
}

test "the share that the neediest equal can't use isn't divided, so the others end up uneven" {
  segments = [
    cuttable("abcdefghijklmnopqrst", :end),
    cuttable("ABCDEFGHIJKLMNOPQRST", :end),
    Segment { text: "0".repeat(30), shorter: ["0"] },
  ]

  expect line(segments, 20) == "abcdefghij… ABCDE… 0"
}

test "when an equal is dropped, the others get its room" {
  expect line([cuttable("abcdefgh", :end), plain("12:30")], 7) == "abcdef…"
}
