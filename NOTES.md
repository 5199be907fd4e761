# Notes

## Open questions
None.

## Rules that must always hold
1. My line is never wider than the width that I gave, counting separators and ellipses, as long as
   the widths of its texts add up.
2. A line that already fits comes back unchanged.
3. The segments that survive are in the order that I gave them.
4. No character is ever split, so an accent stays with its letter.
5. A segment only shows as its text, as one of its shorter wordings, or with an ellipsis in the
   place that I allowed.
6. A segment loses nothing while one whose keep priority is below its priority is on the line. Nor
   is it dropped while one with a lower keep priority is on the line.
7. A segment is only dropped if its narrowest form has no room beside these: the segments whose
   priority is above its keep priority, in full; and, in their narrowest forms, the others with a
   higher keep priority and the earlier survivors with the same one. Its narrowest form is the
   narrowest of its wordings, whole or in a cut that its minimum allows.
8. I always get a line, as long as my `split` keeps the text and my `measure` is from 0 to 2^56.
9. A cut never keeps fewer characters than my minimum.

## Other rules
- A keep priority that's missing or below the priority equals the priority.
- A minimum that's missing or below 1 is 1. It counts the characters that have some width, on each
  side that a cut keeps, and not the ellipsis. It never rules out a whole text or wording, and a
  wording that's too short for such a cut is passed over for the next wider.
- A line that's too long has a level. That's the lowest number at which the segments whose priority
  is above it fit in full, beside the others whose keep priority is above it in their narrowest
  forms. Those whose keep priority equals the level are tried from left to right.
- Those whose keep priority is below the level don't come back, even if there's room. So if the
  segment with the highest keep priority can't be made to fit, the line is empty.
- The room that's left goes to the survivors by priority, from the highest down, and keep priorities
  play no part in that.
- When equals share room, the one that needs least chooses first, and on a tie the earlier does.
  Shares round up. What's left after that isn't shared evenly, so two like segments may be shown as
  "abcdefghij…" and "ABCDE…".
- A negative width gives an empty line.
- An empty segment or wording keeps its separator, so "a" and a segment that has shrunk to "" give
  "a | ".
- Of wordings that are equally wide, the first that fits, or can be cut to fit, is used. One that's
  no narrower than the text is never used, even for a cut.
- A cut in the middle adds each character to the side that's narrower so far, or to the start if
  they're equal. If that character doesn't fit, the other side gets the room.
- Spaces beside an ellipsis aren't trimmed.
- Each text is split by itself, and the finished line isn't measured again. So a segment that begins
  with a bare accent isn't measured as part of the separator before it.
- Newlines, tabs and escape sequences are left to the caller's `split` and `measure`. With the
  functions in README.md, a newline stays in the line, a tab has no width, and a cut can end inside
  an escape sequence.
