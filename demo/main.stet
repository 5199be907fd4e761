// Fits a terminal's status bar and a printed label into less and less room.
import fitline { Segment, fit, is_fitted }
import ./terminal { characters }

// A terminal's widths are in columns. The claim has the package's rules proved for these functions.
fn fit_columns(segments: [Segment], columns: Int) -> Text {
  claim is_fitted(result, segments, columns, characters, terminal.columns, " | ", "…")

  fit(segments, columns, characters, terminal.columns, separator: " | ")
}

fn status_bar(columns: Int) -> Text {
  segments = [
    Segment { text: "INSERT", priority: 3, shorter: ["I"] },
    // The path is the first to shrink and the last to go, and always shows as much as "menu.stet".
    Segment {
      text: "~/projects/café/src/menu.stet",
      priority: 0,
      keep_priority: 4,
      cut: :start,
      minimum: 9,
    },
    Segment { text: "feature/autumn-menu", priority: 2, cut: :middle, minimum: 3 },
    Segment { text: "UTF-8", priority: 1 },
    Segment { text: "line 12, column 4", priority: 3, shorter: ["12:4"] },
  ]

  fit_columns(segments, columns)
}

// A label printer's widths are in dots, and its font has no "…".
fn label(dots: Int) -> Text {
  segments = [
    Segment { text: "Organic", priority: 1 },
    Segment { text: "Crème fraîche d'Isigny", priority: 2, shorter: ["Crème fraîche"], cut: :end },
    Segment { text: "200 g", priority: 3 },
  ]

  fit(segments, dots, characters, dots_wide, ellipsis: "...")
}

table dots_wide(character: Str) -> Size {
  " " or "." or "'" or "i" or "î" or "I" or "l" => 4
  "m" or "M" or "w" or "W" => 12
  else                     => 8
}

fn main() {
  for columns in [90, 80, 60, 45, 28, 14, 12, 3] {
    Console.print("{"{columns}".pad_start(3)} columns  {status_bar(columns)}")
  }

  for dots in [260, 220, 160, 110, 50] {
    Console.print("{"{dots}".pad_start(3)} dots     {label(dots)}")
  }
}
