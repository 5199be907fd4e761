// The first example in README.md.
import fitline { Segment, fit }
import unicode

fn characters(text: Str) -> List<Str> { unicode.graphemes(text).list() }

fn main() {
  segments = [
    Segment { text: "INSERT", priority: 3, shorter: ["I"] },
    // The path is the first to shrink and the last to go, and keeps at least 9 characters.
    Segment {
      text: "~/projects/café/menu.stet",
      priority: 1,
      keep_priority: 4,
      cut: :start,
      minimum: 9,
    },
    Segment { text: "UTF-8", priority: 2 },
  ]

  for width in [42, 27, 24, 14, 10] {
    Console.print(fit(segments, width, characters, unicode.display_width, separator: " | "))
  }
}
