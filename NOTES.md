# Notes

## Open questions
- **Is a less important segment dropped before a more important one shrinks?** SPEC.md says that the
  least important "shrink first and are dropped if necessary". We read that as yes. The other
  reading is that everything shrinks before anything is dropped, which a caller gets here by giving
  the segments one priority.
- **Does a less important segment come back when a more important one leaves room?** We say no,
  since the fitting is greedy. So if the most important segment can't be made to fit, the line is
  empty, even though a lesser one would have fitted.
- **Does an empty segment get a separator?** We say yes, so that a line that fits is exactly its
  segments joined. A caller who wants no gap leaves the segment out. The same goes for an empty
  wording, so "a" and a segment that has shrunk to "" give "a | ".
- **Should the finished line be measured again?** We say no, since "widths are taken to add up". But
  characters can merge where two texts meet. With the separator "▶", a segment that begins with a
  stray U+FE0F turns it into an emoji, and a terminal shows the line one column too wide. Measuring
  again would catch that, at the cost of a second pass and of exceptions to rules 2 and 7.
- **Should newlines, tabs and escape sequences be treated specially?** We say no, and leave them to
  the caller's `split` and `measure`. With the functions in README.md, a newline stays in the line, a
  tab has no width, and a cut can end inside an escape sequence or remove a colour's reset.
- **Should the room that's left at the end be shared evenly too?** We say no, since SPEC.md leaves it
  to the builder. So beside an equal that can't use its share, two like segments may be shown as
  "abcdefghij…" and "ABCDE…".

## Rules that must always hold
1. My line is never wider than the width that I gave, counting separators and ellipses, as long as
   the widths of its texts add up.
2. A line that already fits comes back unchanged.
3. The segments that survive are in the order that I gave them.
4. No character is ever split, so an accent stays with its letter.
5. A segment only shows as its text, as one of its shorter wordings, or with an ellipsis in the
   place that I allowed.
6. A segment loses nothing while a less important one is still on the line.
7. A segment is only dropped if none of its wordings, whole or cut, has room beside the more
   important segments, taken in full, and the earlier survivors of its own priority, in their
   narrowest forms.
8. I always get a line, as long as my `split` keeps the text and my `measure` is from 0 to 2^56.

## Other rules
- A negative width gives an empty line.
- Of wordings that are equally wide, the first that fits, or can be cut to fit, is used. One that's
  no narrower than the text is never used, even for a cut.
- A cut in the middle adds each character to the side that's narrower so far, or to the start if
  they're equal. If that character doesn't fit, the other side gets the room.
- When equals share room, the one that needs least chooses first, and on a tie the earlier does.
  Shares round up.
- Spaces beside an ellipsis aren't trimmed.
- Each text is split by itself, so a segment that begins with a bare accent isn't measured as part
  of the separator before it.
