# Notes

## Open questions about the spec
- What should a jump be called if it skips the start of its ending or coda with nothing cut? That
  happens where one starts with endings of its own. It's named for the ending that it lands on, since
  "Cut" would be untrue.

## Rules that must always hold
1. If I follow the numbered arrows, I sing exactly the sung order.
2. The total on the map is the number of bars that I sing.
3. The marks never send me to the coda before the return that activates it. I'm sent "To Coda" only
   after I've gone back for that return, with cuts too.
4. Directions that never reach an ending are refused, and I'm told which mark is at fault.
5. I'm warned of every backward page turn, and of no other.
6. I sing no bar that the conductor cut, and lose no other.
7. I can trace every arrow: none runs through a section, along another arrow or over a number.
8. The notes name every pass that's cut, once, and none that I sing.
9. The whole map prints on one sheet of A4 or Letter.
10. In a numbered list, every jump gives the bar I leave, the bar I sing next and the page it's on.
    No page is guessed.
11. A list without bar numbers shows none, and none of its sections is split.
12. Folding alike legs changes no card, no arrow, no jump's number and no count. A folded leg names
    just the passes that I sing in it.
13. Saving never costs me a song's list.
14. A jump that says "To ending" or "To Coda" lands there.

## Other rules
- A cut removes passes from the order that the printed marks give, and the marks stay in force. So
  cutting a bridge doesn't cut the D.S. at its end, and a cut may lead straight to the coda.
- A return is cut out if nothing is sung before it, or if the next section sung is printed later than
  the last one sung. The jump that starts with its To Coda is then dashed, and named just "Cut".
- An ending or a coda may start with endings of its own. A jump to it that skips straight on to a later
  one of those is named for that one.
- The directions say where a cut leads, as in "Cut to Bridge". Any other jump has a colon there.
- Each unbroken run of cut passes has one note, which names them in the order before cuts. A name
  has its pass in brackets, unless the section has only one before cuts.
- A note starts with "Stop after" if nothing is sung after the run. It starts with "Ignore" if the
  choir reads on past a mark that makes a jump without cuts, and gives that mark's name. A mark that
  only leads to the next section makes no jump.
- In `--text`, a note is an unindented line where the run falls, after any jump's line. In the
  directions, it's under the leg that holds the next pass sung, or else the last leg, and after that
  leg's page warning.
- Each run of two or more alike legs is printed as one, in `--text` and in the directions. Legs are
  alike if their jumps have the same name, leave and land at the same places, and they sing the same
  parts with the same cues. Cues are compared by their words. The leg from the start is never folded.
- Cuts don't keep alike legs apart. A folded leg's passes skip any that's cut, as in "2nd–4th, 6th",
  and it has the notes of all its legs. In `--text`, each comes before the row with the next pass sung.
- Notes don't fold, and nor does a pair of legs that recurs.
- The directions' column of badges widens if a folded leg's badge needs more room than START's.
- Passes are numbered before cuts: verse 3 is still the 3rd when verse 2 is cut.
- A cut's stretch has to name its first pass if that section has several. A section's name means its
  first bar at the start, and its last bar at the end. The end, with no pass, is the next time that
  its bar comes, counting the stretch's first bar itself. A range of bars can't be either end.
- A bar's pass is its section's. A cut is refused if any bar or pass that it names doesn't exist.
- Cuts may overlap, but can't leave nothing to sing.
- A section is split wherever, in any one of its passes, a sung bar is next to a cut bar, and nowhere
  else. So two cuts that touch in a pass make no split between them. The split holds for every pass.
- Each part counts as a section in the rules for jumps, notes and warnings. Marks before the section
  go with its first part, and marks after it with its last. A pass's cue goes with the first part
  that's sung in that pass.
- A section that has to be split needs all of its page starts, even those far from the split, and is
  refused by its own line without them. Any other section may give some, all or none, in any order.
- A page start is refused unless its page and its bar are both the section's, and neither is its
  first. So is a page that's given twice, or a later page that doesn't start at a later bar.
- In a numbered list, every name in a note has its bars. In the directions' legs, only a part's has.
- In the directions, a jump's bars have a line under its leg, as in "after bar 32 go to bar 41, page
  8". For a backward turn, the page is left to the warning on the next line.
- Each return is taken once, unless it closes an ending, when it's taken as often as that ending.
- A return, a To Coda or a Fine inside a repeat waits for the last time round. If that time round
  doesn't come past it, the list is refused, perhaps as never reaching an ending.
- A bare D.C. or D.S. is taken and then sung past, so it can't miss an ending. It doesn't stop at a
  Fine or take a To Coda. The list has to say "al Fine" or "al Coda".
- Anything that's never used is refused as a likely slip: a section, a return, a sign, a To Coda, a
  Fine (unless it ends the list), or a cue for a pass that doesn't exist.
- A Coda has to come after its return, and no repeat may run over both.
- A coda runs to the next Coda, or else to the end. Of two Codas on one section, the second counts.
- A list that would reach any of a coda before its return, as by reading on from another coda, is
  refused by that Coda.
- Repeats can't be nested, and an ending that goes back can hold only sections. Each "|:" needs a
  ":|", even if endings that go back by a D.C. or a D.S. come after it.
- An ending that stands alone, or has more of its repeat's endings further on, is told of a missing
  ":|", and not that the last ending needs one number.
- A repeat from the top with no "|:" gets no warning.
- A repeat that goes round more than 999 times is refused.
- The map always states the total. The list may state one too, and is refused if the two differ.
- Every jump to an earlier page gets a warning, even if the two pages face each other.
- A line ends at any of Unicode's line breaks, such as a lone CR or a line separator.
- Pages can't go down from one section to the next. Names are compared without regard to case.
- Jumps that take the same way share one arrow, which has all of their numbers.
- A shrunk map's sides are rounded to the nearest millimetre, and neither goes below 1 mm. The warning
  that it may be hard to read goes by its scale before that rounding.
- A refused list leaves the output file as it was.
- An earlier listing counts as a list, and is kept, if its title or a section's name starts with
  "Section:".
- An exact copy of the list that was read is never overwritten, even if it has no `section:` line.
