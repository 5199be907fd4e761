# Notes

## Open questions
- **Is a less important segment dropped before a more important one shrinks?** SPEC.md says that the
  least important "shrink first and are dropped if necessary". We read that as yes. The other
  reading is that everything shrinks before anything is dropped, which a caller gets here by giving
  the segments one priority.
- **Does a less important segment come back when a more important one leaves room?** We say no,
  since the fitting is greedy. So if the most important segment can't be made to fit, the line is
  empty, even though a lesser one would have fitted.
- **Does an empty segment get a separator?** We say yes, so that a line that fits is exactly its
  segments joined. A caller who wants no gap leaves the segment out.

## Rules that must always hold
1. My line is never wider than the width that I gave, counting separators and ellipses.
2. A line that already fits comes back unchanged.
3. The segments that survive are in the order that I gave them.
4. No character is ever split, so an accent stays with its letter.
5. A segment only shows as its text, as one of its shorter wordings, or with an ellipsis in the
   place that I allowed.
6. A segment loses nothing while a less important one is still on the line.
7. A segment is only dropped if none of its wordings, whole or cut, has room beside the more
   important segments, taken in full, and the earlier survivors of its own priority, in their
   narrowest forms.
8. I always get a line, as long as my `split` keeps the text and my `measure` isn't negative.

## Other rules
- A negative width gives an empty line.
- Of wordings that are equally wide, the first that fits, or can be cut to fit, is used. One that's
  no narrower than the text is never used, even for a cut.
- A cut in the middle adds each character to the side that's narrower so far, or to the start if
  they're equal. If that character doesn't fit, the other side gets the room.
- When equals share room, the one that needs least chooses first, and on a tie the earlier does.
  Shares round up. What's left at the end is offered from left to right.
- Spaces beside an ellipsis aren't trimmed.
- Newlines, tabs and escape sequences get no special treatment, so a cut can remove a colour's reset.
- Each text is split by itself, so a segment that begins with a bare accent isn't measured as part
  of the separator before it.
