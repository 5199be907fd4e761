# Reviews

## 2027-01-06, of 5959f21: no bug found

**What was tried,** all from a separate program that added the package with `stet add`:
- README.md's example prints what it shows. Its advice to claim `is_fitted` works, with a named
  `measure` and with a closure over a font.
- 215,696 generated lines were the same as from a new model of README.md's and NOTES.md's rules. They
  had up to six segments, many ties, the smallest and largest priorities, runs of spaces, characters
  and spaces with no width, and empty texts, wordings, separators and ellipses.
- Devanagari, Hangul, flags, keycaps and joined emoji, and texts padded with spaces at either end.
- A million flags, spaces, accents or wordings, and a separator of a million characters, each took
  under 0.5 s. A million segments took 2.3 s. Four times the input took about five times as long.
  10,000 wordings with an ellipsis of 10,000 characters, the slow case in README.md, took 0.1 s.

**For the owner to decide.** Each of these follows the written rules, but could hurt a user. They use
README.md's `split` and `measure`, and the default separator and ellipsis unless one is given.
1. **Coloured text is cut inside its escapes.** `\u{1b}[31mERROR\u{1b}[0m`, cut at the end, gives
   `\u{1b}[3…` at 3. Before a more important `12:30`, it gives `\u{1b}[31mERR… 12:30` at 14, so the
   red is never turned off, though the 11 visible columns would have fitted. A cut loses the closing
   mark of right-to-left text (U+202B to U+202C) in the same way. NOTES.md names the gap for escapes,
   but README.md's example is a status bar, and it didn't warn of this.
2. **A newline or a tab breaks the line.** `one\ntwo` comes back as two lines, and `a\tb\tc` is taken
   to fit in 3 columns. A file's name can hold either. This too was only in NOTES.md.
3. **A space can empty the whole line.** `Total   12.50`, cut at the end with a minimum of 6, is
   dropped at 9, where a minimum of 5 gives `Total…`. Less important segments go with it: `Olive Oil`
   with a minimum of 6, before `1 L`, gives an empty line at 7. This is NOTES.md's open question.
   Padding does the same with no minimum set: `Olive Oil` and six spaces, cut at the start, is `…l`
   and the six spaces at 8, and is dropped at 7.
4. **An invisible character brings the stray space back.** `Olive \u{200e}Oil`, cut at the end, gives
   `Olive \u{200e}…` at 7, which reads as `Olive …`. Translation libraries put such marks around the
   values that they fill in, and U+2068 does the same.
5. **With an empty ellipsis, a cut in the middle joins two words.** `12 50` gives `1250` at 4, which
   is another number. The ticket asks for this.
6. **Characters that merge can make the line too wide.** `❤` and a segment of U+FE0F alone, with an
   empty separator, give a line of 2 columns at a width of 1. Real text is unlikely to do this.
