# fitline

fitline is a Stet package that fits several pieces of text into one line of a given width, such as a
terminal's status bar or a printed label. Each piece is called a segment, and has a priority. When the
line is too long, the least important segments use a shorter wording, take an ellipsis or are dropped.
The rest keep their order, and no character is ever split.

## Fitting a line

Add the package to your program with `stet add PATH/TO/THIS/FOLDER local/fitline`. Then describe your
segments, and pass them to `fit`. This program fits a status bar into less and less room.

```stet
import local/fitline { Segment, fit }
import unicode

fn characters(text: Str) -> List<Str> { unicode.graphemes(text).list() }

fn main() {
  segments = [
    Segment { text: "INSERT", priority: 3, shorter: ["I"] },
    // The path is the first to shrink and the last to go, and keeps at least 9 characters.
    Segment {
      text: "~/projects/café/menu.stet",
      priority: 1,
      keep_priority: 4,
      cut: :start,
      minimum: 9,
    },
    Segment { text: "UTF-8", priority: 2 },
  ]

  for width in [42, 27, 24, 14, 10] {
    Console.print(fit(segments, width, characters, unicode.display_width, separator: " | "))
  }
}
```

It prints these lines.

```text
INSERT | ~/projects/café/menu.stet | UTF-8
INSERT | …menu.stet | UTF-8
INSERT | …café/menu.stet
I | …menu.stet
…menu.stet
```

demo/main.stet has a fuller status bar, and a label in a printer's proportional font.

## The interface

`fit(segments, width, split, measure, separator = " ", ellipsis = "…")` returns the line.

- `width` is the room that you have. The line is empty if that's too little, or is negative.
- `split` returns a text's displayed characters. Together they have to make up exactly that text.
- `measure` returns one character's width, from 0 to 2^56. Any whole unit will do, such as columns or
  dots. Widths are taken to add up, so kerning and ligatures aren't counted.
- `separator` goes between the segments, and `ellipsis` marks a cut. They're split and measured like
  any other text, and may be empty.

The example's `split` and `measure` are for plain text. If yours may have colour codes or tabs, use
[the functions for a terminal](#colours-and-tabs-in-a-terminal).

| A `Segment`'s field | Default | Meaning |
|-|-|-|
| `text` | | This is shown when there's room. |
| `priority` | `0` | A segment with a higher number shrinks later. It can be any Int. |
| `keep_priority` | `none` | A segment with a higher number is dropped later. It can be any Int. If it's missing or below `priority`, it equals `priority`. |
| `shorter` | `[]` | These are other wordings, in any order. One that's empty, or no narrower than the text, is never used. |
| `cut` | `none` | An ellipsis may replace this part: `:start`, `:middle` or `:end`. With `none`, the segment is never cut. |
| `minimum` | `1` | A cut keeps at least this many characters, on each side if it's in the middle. Less than 1 counts as 1. |

Each line break in a text or wording becomes one space before anything is split or measured, at any
width. A line break is any of U+000A to U+000D, U+0085, U+2028 and U+2029, and CR LF counts as one.
Tabs, the separator and the ellipsis are left as you gave them.

## Which segments give way

A line that fits comes back with every segment in full, even an empty one. If it's too long, the lowest
priority shrinks first, and is dropped before a higher one loses anything. You can give a segment a
higher `keep_priority` to hold it on the line for longer. These are the steps that `fit` follows.

1. **It drops every segment whose text is empty,** with its separator, whatever its priorities. The
   others are fitted as if you had given only them.
2. **It counts up from the lowest priority until the line fits.** A segment shrinks to its narrowest
   form when the count reaches its priority, and leaves the line when it reaches its keep priority.
3. **It tries to put back those that left at the last number,** from left to right. Each stays if its
   narrowest form still fits. Those that left earlier never come back, even if there's room, so the
   line may be short, or empty.
4. **It gives the room that's left to the survivors, from the highest priority down,** whatever their
   keep priorities. Equals are offered even shares, starting with the one that needs least, and what
   one can't use is shared by those still waiting. What's left then goes to the leftmost that can use
   it. What none of them can use passes to the next priority.

Take the example's status bar at 24 columns. When the count is 1, the path shrinks to `…menu.stet`, but
the line still needs 27. When it's 2, `UTF-8` leaves, and the rest needs only 19. There's no room to put
`UTF-8` back, so the path gets the five spare columns, and the line is `INSERT | …café/menu.stet`.

## How a segment shrinks

**A segment shows its widest wording that fits.** If none fits and it has a `cut`, it shows as much as
fits of the narrowest wording that can be cut to fit. The text counts as a wording, and those that are
equally wide are tried in your order. Its narrowest form is the narrowest that these rules allow.

**A cut keeps at least `minimum` characters that have some width,** not counting the ellipsis. A wording
that's too short for that is never cut, but may still be shown whole.

**A cut keeps every invisible character,** so a colour is still turned off, and right-to-left text is
still closed. A character is invisible if `measure` gives it no width and it isn't a space or a tab.
Those in the part that's replaced stay in order, just before an ellipsis at the start and just after
any other. They don't count towards `minimum`. A dropped segment leaves nothing.

**A cut leaves no space beside its ellipsis,** even across invisible characters, so `Olive Oil` becomes
`Olive…` and never `Olive …`. There's no setting, and it holds for a wording too, and for any
ellipsis, even an empty one.
- Each side of a cut grows in steps of one character, but it takes a space only together with
  everything up to and including the next character that's neither a space nor invisible. Room that it
  can't use goes to the cut's other side, or else to the other segments.
- Kept spaces count towards `minimum`, if they have some width. If that ends on a space, the side has
  to keep that next character too, so `Olive Oil` with a minimum of 6 is at least `Olive O…`.
- A space is a character that's U+0020 alone. Tabs and no-break spaces are ordinary characters.
- All other spaces stay: those in a whole text or wording, elsewhere in what a cut keeps, and in the
  separator or the ellipsis itself.

## Colours and tabs in a terminal

If your text may have colour codes or tabs, copy these functions, and pass `characters` as `split` and
`columns` as `measure`. They're in demo/terminal.stet, and are tested there.

```stet
import unicode

// A colour code is one character, so a cut never ends inside it.
pub fn characters(text: Str) -> List<Str> {
  var found = List<Str>(), rest = text
  while not rest.is_empty() {
    character = leading_colour_code(rest) else unicode.first_graphemes(rest, 1)
    found.push(character)
    rest = rest.trim_prefix(character)
  }

  found
}

// A colour code has no width, so a cut keeps it. A tab counts as the most that it can take.
pub fn columns(character: Str) -> Size {
  if character == "\t" { return 8 }
  if leading_colour_code(character) is not none { return 0 }
  unicode.display_width(character)
}

const colour_parameters = ascii_set("0123456789;:")

fn leading_colour_code(text: Str) -> Str? {
  if not text.starts_with("\u{1b}[") { return none }
  end = text.skip(2, colour_parameters)
  if text.get(end) == 'm' { text.first_bytes(end + 1) } else { none }
}
```

## Limits

These all follow from the rules above, but may surprise you. The examples are in terminal columns.
- **A space can get a segment dropped,** and less important ones go with it. `Olive Oil`, cut at the
  end with a minimum of 6, is gone at 7. Padding does the same with no minimum: `Olive Oil` and six
  spaces, cut at the start, is gone at 7 too.
- **One important segment that's too wide blanks the line.** `feature/autumn-menu` with no cut, before
  a less important `12:30`, gives an empty line at 18.
- **A short wording turns off every wider cut.** `Extra Virgin Olive Oil`, cut at the end, with the
  wording `Oil`, gives `Oil` at 21.
- **Only a text with nothing in it is empty.** One that's just spaces or colour codes is an ordinary
  text or wording, so it can still crowd out a segment or take the place of a cut.
- **Like segments can end up uneven.** The equals `quarterly-report.txt` and `quarterly-budget.txt`,
  both cut at the end, and a long date with the wording `12:30`, give `quarterly-repo… quarter… 12:30`
  at 30.
- **A wider line can show fewer segments.** The equals `feature/autumn-menu`, `UTF-8` and `12:30` give
  `UTF-8 12:30` at 18, and `feature/autumn-menu` alone at 19.
- **With an empty ellipsis, a cut in the middle can join two words.** `12 50` gives `1250` at 4.
- **Characters that merge can make the line too wide.** Each text is split and measured by itself,
  but its characters may merge with a separator, an ellipsis or another text. `❤` and a segment of
  U+FE0F alone, with an empty separator, take 2 columns at a width of 1.
- **Both `split` functions above part some Burmese vowel signs from their letters,** as Unicode's rules
  do. `ရေးဆွဲပါ`, cut at the start, gives `…ါ` at 2.
- **An escape sequence that your `split` doesn't know can be broken by a cut,** which still keeps its
  invisible U+001B. The first example knows none, and the terminal's functions only know colour codes.
- **A `Segment` can't be passed from Python.** `stet build --lib python` refuses an `export fn` that
  takes one, so have yours make its own segments. Only Stet callers are promised.

## What's proved

Stet proves the following of the line that `fit` returns, for any segments and any width.

- Each line break in a text or wording becomes exactly one space, and nothing else in it changes. A
  segment keeps each wording that isn't empty, in order. The points below are about those texts and
  wordings.
- The line consists of whole characters, which `split` found in the texts that you gave.
- Their widths, with separators and ellipses, add up to no more than `width`. If that's negative, the
  line is empty.
- The line has no line break, if the separator and the ellipsis have none.
- A line that already fits is exactly its segments' texts, joined by the separator.
- A line that's too long has none of its empty segments, and the points below are about the others.
- The surviving segments keep their order, with one separator between each pair.
- Each is its text or a narrower wording, either whole or with an ellipsis in the place that you
  allowed. Only the part that the ellipsis replaces is removed, so all other spaces stay.
- The invisible characters of that part all stay, in order, just before an ellipsis at the start and
  just after any other.
- Each side that a cut keeps has at least your minimum of characters with some width, and at least
  one. Its nearest character to the ellipsis that isn't invisible isn't a space.
- A wording is only cut if no narrower wording, and no equally wide one that you listed before it,
  could be cut to the same width or less.
- A segment loses nothing while one whose keep priority is below its priority is on the line. Nor is
  it dropped while one with a lower keep priority is on the line.
- A segment loses nothing if there's room for all the segments of at least its priority in full,
  beside the narrowest forms of the others whose keep priority is at least that high.
- A segment is only dropped if its narrowest form has no room beside all of these:
  - the segments whose priority is above its keep priority, in full
  - the others with a higher keep priority, in their narrowest forms
  - the earlier survivors with the same keep priority, in their narrowest forms

The proofs depend on the `split` and `measure` that `fit` is given. Here they're checked with the
demo's, and Stet doesn't carry them over to yours. To have that list proved with yours, claim
`is_fitted` on your function that calls `fit`, as `fit_columns` does in demo/main.stet. That needs
functions that change nothing, not even a cache, and do no input or output.

With the demo's functions, `fit` is also proved to return for any segments and any width, as long as
memory lasts. It panics if `split`'s characters don't make up their text, or if a width from `measure`
isn't from 0 to 2^56. Both are checked on every call, whatever functions you pass.

The proofs leave three things out.
- They say nothing about whether `split` finds the right characters, or `measure` the right widths.
- They only see a space where `split` returns one as a character by itself. So you may still see one
  beside an ellipsis if it carries an accent, or if a tab that you measure as no width comes between.
- The finished line isn't measured again, so they don't see characters that merge.

## What's only tested

These rules are tested by examples, and against a plain model on generated lines, both for a terminal
and in proportional fonts.
- A segment that has to shrink uses the room that it's given. It shows the widest wording that fits, or
  else as much as fits of the narrowest wording that can be cut. The function that cuts at the start
  or the end is proved to return the widest cut that fits, but not that the line shows that cut.
- The room that's left goes to the higher priority first, and equal priorities share theirs.
- A cut in the middle divides its room between its sides, step by step.
- Of two equally wide wordings that fit, the first is shown.

It's tested by examples, and by comparing generated lines, that a line is exactly the same with an empty
wording as without it. The same goes for an empty segment, if the line is too long.

It's tested on large inputs that the time doesn't grow with the square of the input. Those are one very
long text, very long runs of spaces, invisible characters or line breaks, and very many segments, even
if all their priorities and keep priorities differ. The time does grow with the ellipsis's length times
the number of wordings that may be cut.
