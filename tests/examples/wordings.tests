// Which of a segment's wordings is shown, or cut.
import fitline { Segment }
import ./shorthand { line, shrinking, weekday }

test "the widest wording that fits is used, in whatever order they're listed" {
  expect [9, 8, 4, 3, 2, 1, 0].map(width => line([weekday()], width))
    == ["Wednesday", "Weds", "Weds", "Wed", "W", "W", ""]
}

test "of wordings that are equally wide, the first is used" {
  expect line([Segment { text: "Thursday", shorter: ["Thu", "Thr"] }], each(3, 7)) == "Thu"
}

test "a wording that's no narrower than the text is never used" {
  segment = Segment { text: "May", shorter: ["Mai", "month five"] }
  expect line([segment], each(3, 20)) == "May" and line([segment], 2) == ""
  expect line([Segment { text: "日本", shorter: ["Japan"], cut: :end }], 2) == ""
}

test "a whole wording is preferred to a cut, and the narrowest is cut first" {
  oil = Segment { text: "Extra Virgin Olive Oil", shorter: ["Olive Oil", "Virgin Oil"], cut: :end }
  expect [21, 9, 8].map(width => line([oil], width)) == ["Virgin Oil", "Olive Oil", "Olive O…"]
}

test "a wider wording is cut if no cut of a narrower one fits" {
  japan = Segment { text: "Japan", shorter: ["日本"], cut: :end }
  expect shrinking(japan, 5) == ["Japan", "日本", "日…", "J…", ""]
  station = Segment { text: "Tokyo Station", shorter: ["東京駅"], cut: :middle }
  expect shrinking(station, 6) == ["東京駅", "東…駅", "To…n", "T…n", "", ""]
}

test "of wordings that are equally wide, the first that can be cut to fit is cut" {
  expect line([Segment { text: "Tokyo Station", shorter: ["東京", "Toky", "Stn."], cut: :end }], 2)
    == "T…"
  expect line([Segment { text: "Thursday", shorter: ["Thur", "THUR"], cut: :end }], 3) == "Th…"
}
