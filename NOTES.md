# Notes

## Open questions
- Should a text or wording that's only spaces or invisible characters count as empty? It doesn't for
  now, since only one with nothing in it is called empty. So a branch name that's just a colour and
  its reset keeps its separator, and a wording of one space is shown in place of a cut.

## Rules that must always hold
1. My line is never wider than the width that I gave, counting separators and ellipses, as long as
   the widths of its texts add up.
2. A line that already fits comes back unchanged, apart from its line breaks.
3. The segments that survive are in the order that I gave them.
4. No character is ever split, so an accent stays with its letter.
5. A segment only shows as its text, as one of its shorter wordings, or with an ellipsis in the
   place that I allowed.
6. A segment loses nothing while one whose keep priority is below its priority is on the line. Nor
   is it dropped while one with a lower keep priority is on the line.
7. A segment is only dropped if its narrowest form has no room beside these: the segments whose
   priority is above its keep priority, in full; and, in their narrowest forms, the others with a
   higher keep priority and the earlier survivors with the same one. Its narrowest form is the
   narrowest of its wordings, whole or in a cut that its minimum and rule 10 allow.
8. I always get a line, as long as my `split` keeps the text and my `measure` is from 0 to 2^56.
9. A cut never keeps fewer characters than my minimum.
10. A cut never leaves one of my text's spaces next to its ellipsis. That goes for a wording too, for
    any ellipsis, even an empty one, and across invisible characters.
11. A text or wording that's shown whole keeps all of its spaces.
12. A cut keeps every invisible character of the text or wording that it cuts, in order. A character
    is invisible if I measure it as having no width, and it isn't a space or a tab.
13. My texts and wordings never put a line break in the line. Each becomes one space before anything
    is split or measured, and is a space for every other rule.
14. An empty segment makes no difference to a line that's too long. It goes first, with its
    separator, and rules 6 and 7 are about the other segments.
15. An empty wording makes no difference to any line.

## Other rules
- A keep priority that's missing or below the priority equals the priority.
- A minimum that's missing or below 1 is 1. It counts the characters that have some width, on each
  side that a cut keeps, and not the ellipsis. It never rules out a whole text or wording, and a
  wording that's too short for such a cut is passed over for the next wider.
- A line that's too long has a level. That's the lowest number at which the segments whose priority
  is above it fit in full, beside the others whose keep priority is above it in their narrowest
  forms. Those whose keep priority equals the level are tried from left to right.
- Those whose keep priority is below the level don't come back, even if there's room. So if the
  segment with the highest keep priority can't be made to fit, the line is empty.
- The room that's left goes to the survivors by priority, from the highest down, and keep priorities
  play no part in that.
- When equals share room, the one that needs least chooses first, and on a tie the earlier does.
  Shares round up. What's left after that isn't shared evenly, so two like segments may be shown as
  "abcdefghij…" and "ABCDE…".
- A negative width gives an empty line.
- Of wordings that are equally wide, the first that fits, or can be cut to fit, is used. One that's
  no narrower than the text is never used, even for a cut.
- A space is a character from `split` that's U+0020 and nothing else. A tab, a no-break space and a
  space that carries an accent are ordinary characters.
- Each side of a cut grows by steps, and a step is taken whole or not at all. It's one character, or
  if that's a space, everything up to and including the next that's neither a space nor invisible.
  So invisible characters that touch a kept letter stay on its side of the ellipsis.
- A very long run of spaces or invisible characters doesn't make fitting slow.
- A cut in the middle gives each step to the side that's narrower so far, or to the start if they're
  equal. If that step doesn't fit, the other side gets the room.
- The spaces that a cut keeps count towards its minimum, if they have some width. A side whose minimum
  ends on a space has to keep the rest of that step too, so a text that's all spaces is never cut.
  If that step has no room, the segment may be dropped. "Olive Oil" with a minimum of 6 is "Olive O…"
  at 8 columns and gone at 7, since "Olive …" would break rule 10 and "Olive…" would break rule 9.
- Each text is split by itself, and the finished line isn't measured again. So a segment that begins
  with a bare accent isn't measured as part of the separator before it.
- A carriage return that ends one text and a line feed that begins the next are two line breaks.
- A line break's space is split like any other, so an accent that follows may join it.
