# Reviews

## 2027-01-06, of 5959f21: no bug found

**What was tried,** all from a separate program that added the package with `stet add`:
- README.md's example prints what it shows. Its advice to claim `is_fitted` works, with a named
  `measure` and with a closure over a font.
- 215,696 generated lines were the same as from a new model of README.md's and NOTES.md's rules. They
  had up to six segments, many ties, the smallest and largest priorities, runs of spaces, characters
  and spaces with no width, and empty texts, wordings, separators and ellipses.
- Devanagari, Hangul, flags, keycaps and joined emoji, and texts padded with spaces at either end.
- A million flags, spaces, accents or wordings, and a separator of a million characters, each took
  under 0.5 s. A million segments took 2.3 s. Four times the input took about five times as long.
  10,000 wordings with an ellipsis of 10,000 characters, the slow case in README.md, took 0.1 s.

**For the owner to decide.** Each of these follows the written rules, but could hurt a user. They use
README.md's `split` and `measure`, and the default separator and ellipsis unless one is given.
1. **Coloured text is cut inside its escapes.** `\u{1b}[31mERROR\u{1b}[0m`, cut at the end, gives
   `\u{1b}[3…` at 3. Before a more important `12:30`, it gives `\u{1b}[31mERR… 12:30` at 14, so the
   red is never turned off, though the 11 visible columns would have fitted. A cut loses the closing
   mark of right-to-left text (U+202B to U+202C) in the same way. NOTES.md names the gap for escapes,
   but README.md's example is a status bar, and it didn't warn of this.
2. **A newline or a tab breaks the line.** `one\ntwo` comes back as two lines, and `a\tb\tc` is taken
   to fit in 3 columns. A file's name can hold either. This too was only in NOTES.md.
3. **A space can empty the whole line.** `Total   12.50`, cut at the end with a minimum of 6, is
   dropped at 9, where a minimum of 5 gives `Total…`. Less important segments go with it: `Olive Oil`
   with a minimum of 6, before `1 L`, gives an empty line at 7. This is NOTES.md's open question.
   Padding does the same with no minimum set: `Olive Oil` and six spaces, cut at the start, is `…l`
   and the six spaces at 8, and is dropped at 7.
4. **An invisible character brings the stray space back.** `Olive \u{200e}Oil`, cut at the end, gives
   `Olive \u{200e}…` at 7, which reads as `Olive …`. Translation libraries put such marks around the
   values that they fill in, and U+2068 does the same.
5. **With an empty ellipsis, a cut in the middle joins two words.** `12 50` gives `1250` at 4, which
   is another number. The ticket asks for this.
6. **Characters that merge can make the line too wide.** `❤` and a segment of U+FE0F alone, with an
   empty separator, give a line of 2 columns at a width of 1. Real text is unlikely to do this.

## 2027-01-06, of 092fb5b: no bug found

**What was tried,** where the first review didn't look, from callers that added the package:
- **Real text.** 45,092 translated messages in 184 locales were cut in each place at every width,
  which made 2.4 million lines. None was too wide, and each cut fell where JavaScript's
  `Intl.Segmenter` also ends a character. The only spaces beside an ellipsis were the two kinds that
  README.md names: one behind an invisible character (100 lines), or one that carries an accent (6).
- **One argument changed at a time,** on 200,000 generated lines. Raising a segment's priority or
  keep priority never cost it anything. Allowing a cut, adding a wording or lowering its minimum never
  got it dropped. Adding a least important segment never changed the others.
- **Other builds.** The package passes `stet release`, and `stet prove deps` in a caller. Built for
  JavaScript and for Wasm, it gave the same lines in both, even with characters 2^56 wide.
- **Other callers.** A `measure` with a cache, one that logs, and one whose answers drift. A `split`
  that returns empty pieces, or the whole text as one. Several tasks at once, and segments as JSON.
- **Other large inputs.** 200,000 segments with an ellipsis or a separator of as many characters, and
  as many joined emoji, conjuncts or characters with no width, each took under 0.2 s. Cutting a text
  of 20 MB to 80 columns took 0.6 s, but 937 MB of memory.

**For the owner to decide.** These are besides the six above, and use the same functions. Each follows
the written rules, but could hurt a user.
1. **An empty segment can blank the line.** With the separator ` | `, an empty text of priority 2
   before `menu.txt` of priority 1 gives an empty line at 8 to 10, and ` | menu.txt` at 11. A status
   bar's branch or "modified" mark is often empty. NOTES.md says that it keeps its separator, but
   README.md doesn't.
2. **So can one important segment that's too wide.** `feature/autumn-menu` of priority 2, with no cut,
   before `12:30` of priority 1 gives an empty line at 18, though the time needs only 5.
3. **A short wording turns off every wider cut.** `Extra Virgin Olive Oil`, cut at the end, with the
   wording `Oil`, gives `Oil` at 21. With an empty wording, as from a blank "short name" field, it
   gives an empty line at 21.
4. **Like segments end up uneven.** Take the equals `quarterly-report.txt` and `quarterly-budget.txt`,
   both cut at the end, and `Wednesday, 6 January 2027, 12:30` with the wording `12:30`. They give
   `quarterly-repo… quarter… 12:30` at 30, where even shares would have told the two files apart.
5. **A wider line can show fewer segments.** The equals `feature/autumn-menu`, `UTF-8` and `12:30` give
   `UTF-8 12:30` at 18, and `feature/autumn-menu` alone at 19. So segments come and go as a window
   is widened.
6. **README.md's `split` parts some Burmese vowel signs from their letters.** `ရေးဆွဲပါ`, cut at the start,
   gives `…ါ` at 2, which is a sign with no letter. About one in five cuts at the start of the Burmese
   messages began with such a sign, and none did in another locale. Unicode's rules put a boundary
   there, so only another `split` would avoid it.
7. **A `Segment` can't be passed from Python.** A caller's `export fn` that takes one is refused by
   `stet build --lib python`, since `Place` "is in a private module". The same function builds for
   JavaScript, and one that makes its own segments builds for Python. Only Stet callers are promised.
