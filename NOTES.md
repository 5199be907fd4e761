# Notes

## Rules that must always hold
1. My line is never wider than the width that I gave, counting separators and ellipses, as long as
   the widths of its texts add up.
2. A line that already fits comes back unchanged, apart from its line breaks.
3. The segments that survive are in the order that I gave them.
4. No character is ever split, so an accent stays with its letter.
5. A segment only shows as its text or as one of its shorter wordings. That's either whole, with all
   of its spaces, or has an ellipsis in the place that I allowed.
6. A segment loses nothing while one whose keep priority is below its priority is on the line. Nor
   is it dropped while one with a lower keep priority is on the line.
7. A segment is only dropped if its narrowest form has no room beside these: the segments whose
   priority is above its keep priority, in full; and, in their narrowest forms, the others with a
   higher keep priority and the earlier survivors with the same one. Its narrowest form is the
   narrowest of its wordings, whole or in a cut that rules 9 and 10 allow.
8. I always get a line, as long as my `split` keeps the text and my `measure` is from 0 to 2^56.
9. A cut never keeps fewer characters than my minimum.
10. A cut never leaves one of my text's spaces next to its ellipsis. That goes for a wording too, for
    any ellipsis, even an empty one, and across invisible characters.
11. A cut keeps every invisible character of the text or wording that it cuts, in order. A character
    is invisible if I measure it as having no width, and it isn't a space or a tab.
12. My texts and wordings never put a line break in the line. Each becomes one space before anything
    is split or measured, and is a space for every other rule. Nothing else in them changes.
13. An empty wording makes no difference to any line, and an empty segment makes none to a line
    that's too long. That segment goes first, with its separator, and rules 6 and 7 are about the
    others. Only a text or wording with nothing in it is empty, so one that's just spaces or
    invisible characters isn't.

## Other rules
- When equals share room, their shares round up. Of two that need as much, the earlier chooses first.
- A cut in the middle gives each step to the side that's narrower so far, or to the start if they're
  equal. If that step doesn't fit, the other side gets the room.
- Invisible characters that touch a kept letter stay on its side of the ellipsis.
- A text that's all spaces is never cut.
- A carriage return that ends one text and a line feed that begins the next are two line breaks.
- A line break's space is split like any other, so an accent that follows may join it.
