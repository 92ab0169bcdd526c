# Reviews

## 2027-01-08, at 2fdfc40

**No bug found.**

### What was tried
- 20,000 made-up songs went through the built command, with vamps, endings, returns, codas, cues,
  page starts and cuts by section, pass, bar and stretch. A model written for this review worked each
  out bar by bar. It agreed on the rows of `--text`, the folding (14,885 songs had some), the passes
  in the notes, the totals and the page warnings. It also agreed on the SVG's arrows and directions,
  at 1 to 6 columns. No arrow ran through a card or along another. The 903 songs that were cut to
  nothing were refused, and no others.
- About 60 lists by hand: two codas, endings that close with a return, cuts across a return, cues
  that change during a vamp, names such as "Pass 2" and "Through the night", a byte order mark,
  control characters, XML's own signs, and bar and page numbers up to 2^63 − 1. None crashed.
- Saving over the list, by its name and through both kinds of link, was refused. So were a list given
  twice over, and the command's own output as a list.
- 999 endings, and a vamp of 1,998 passes with 999 cuts, each took under a second.
- Four maps were looked at in a browser, one with Hebrew and Russian words.

### For the owner to decide
In these lists, `;` ends a line and a single letter is a section.

1. **"To Coda" can follow a return that no arrow names.**
   `|:; A; To Coda; :|; B; D.C. al Coda; Coda; C; cut: A, pass 2, through B` gives "(1) Repeat, then
   cut" and "(2) To Coda". The choir never sings B, where the D.C. is printed. The order is right, and
   it meets the rule, since any backward jump across the return counts as taking it. But a singer who
   waits for the D.C. could miss the coda. Should jump 2 be called "Cut"?
2. **A cut in every pass of a vamp brings the clutter back.** This is the open question in NOTES.md.
   With two-bar sections on one page, `|:; Vamp; Solo; :| 8 times; Amen; cut: Solo` has eight lines of
   "Leave out". At 34 times the map is shrunk until it warns that it's hard to read, though without
   the cut it fits at full size. Should those notes fold too?
3. **A forgotten `|:` on the first repeat goes unnoticed.** `A; B; :|; C` repeats from the top, as
   README.md says. If the `|:` belonged before B, the choir is sent to the wrong place, and only the
   optional `total` would catch it. Should a repeat with no `|:` be pointed out?
4. **A Hebrew cue has its punctuation at the wrong end.** On the card for
   `cue: הבה נגילה, הבה נגילה!`
   the comma and the "!" are drawn at the right, where each line starts. The words are in order.
   Nothing promises right-to-left cues. Are they wanted?
5. **Wide letters can overrun a card,** as README.md says. A cue of forty æ ran over the card's edge
   and under its END badge. A Russian cue of wide letters fitted.

The limits that the owner has settled were tried too, and behave as README.md says: a bare return,
two Codas on one section, and a mark that the last time round doesn't pass.

## 2027-01-08, at 2fc5db9

**No bug found.** This second review looked where the one above didn't.

### What was tried
- The last two tickets' promises of "the same as today", against builds from before each. Of 20,000
  random lists, some with a mark dropped, moved or doubled, 6,222 were accepted. The 5,087 with nothing
  to fold gave the same bytes as before folding. The other 1,135 kept their cards and arrows, and their
  listings unfolded to the old ones. Bar numbering changed no accepted list that isn't numbered. Each
  refusal named a line, in the same words as before, and nothing crashed.
- About 55 lists by hand: a minuet and trio, a rondo, a refrain with a Fine, a return from inside a
  coda, a Segno inside a repeat or an ending, likely slips, and cuts by bar across endings.
- Each example, cut short at every byte. None crashed. One that's still a sound list is accepted.
- Saving to a folder, a full device, a named pipe, a dangling link and a loop of links, a write that
  fails partway, and six saves to one file at once. No half-written map was left. UTF-16 and wrong
  options were refused.
- Maps were printed to PDF from Chromium, and two were looked at: an anthem with nearly every kind of
  mark, and one with Greek, Vietnamese, Cyrillic capitals, emoji and very long words.

### For the owner to decide
The lists are written as above.

1. **`-o` can replace a song's list without a word.** `roadmap -o a.txt b.txt`, which is what
   `roadmap -o *.txt` gives with two songs, puts b's map in place of list a, and exits with 0.
   `(cat hymn.txt; echo 'cut: Amen') | roadmap -o hymn.txt` loses the hymn in the same way. The rule
   is met, since neither file is exactly the list that was read. Should every list be protected?
2. **A map of the full height prints on two Letter sheets,** with Chromium's default margins, which
   leave 260 mm. The total and the key go on the second sheet. The list in point 3 does it at 6 times.
   It takes one sheet on A4, or with no margins. The map is the 270 mm that was asked for. Should that
   be less, or README.md say how to print?
3. **A cut in the middle of a vamp stops all folding.** `section: Intro, bars 1-4, page 1; |:;
   section: Vamp, 8 bars, page 1; :| 10 times; section: Amen, 2 bars, page 1; cut: bars 7-8` has 19
   jumps, "Cut" and "Repeat" by turns, so no two alike legs are neighbours. The map warns that it's
   hard to read. Without the cut, it's 128 mm high. Should a pair of legs that recurs fold too?
4. **An ending's pass isn't the time round.** Take `|:; section: Verse, bars 1-8, page 1; ending 1;
   section: First, 2 bars, page 1; :|; ending 2; section: Second, 4 bars, page 1`. Then
   `cut: bars 7-12, pass 1` also cuts bars 11–12, which come the second time round, and `pass 2` is
   refused. That's the rule, but a conductor's "first time" means something else. Should README.md warn
   of it?
5. **A jump can be named for an ending that it skips.**
   `|:; A; ending 1; B; :|; ending 2-3; C; :|; ending 4; D; cut: C, pass 2` calls jump 4 "To ending
   2–3, then cut", though it goes from the end of A back to its start. Should it be just "Cut"?
6. **Endings "1, 3" and "2, 4" can't be listed.** `|:; A; ending 1,3; B; :|; ending 2,4; C` is refused,
   with or without a closing `:|`, by "each ending but the last needs its sections, then ":|", and then
   the next ending". So is a last ending of "2, 3" whose third time comes after a D.C. al Coda, which
   works as `ending 2`. Neither the message nor README.md says that the last ending has just one
   number. Should they, or should such endings be accepted?
