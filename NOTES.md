# Notes

## Open questions about the spec
None.

## Rules that must always hold
1. If I follow the numbered arrows, I sing exactly the sung order.
2. The total on the map is the number of bars that I sing.
3. The marks never send me to the coda before the return that activates it. I'm sent "To Coda" only
   after I've gone back for that return, with cuts too.
4. Directions that never reach an ending are refused, and I'm told which mark is at fault.
5. I'm warned of every backward page turn, and of no other.
6. I sing nothing that the conductor cut, and lose nothing else.
7. I can trace every arrow: none runs through a section, along another arrow or over a number.
8. The notes name every pass that's cut, once, and none that I sing.
9. The whole map fits on one sheet.

## Other rules
- A cut removes passes from the order that the printed marks give, and the marks stay in force. So
  cutting a bridge doesn't cut the D.S. at its end, and a cut may lead straight to the coda.
- A return is cut out if nothing is sung before it, or if the next section sung is printed later than
  the last one sung. The jump that starts with its To Coda is then dashed, and named just "Cut".
- The directions say where a cut leads, as in "Cut to Bridge". Any other jump has a colon there.
- Each unbroken run of cut passes has one note, which names them in the order before cuts. A name
  has its pass in brackets, unless the section has only one before cuts.
- A note starts with "Stop after" if nothing is sung after the run. It starts with "Ignore" if the
  choir reads on past a mark that makes a jump without cuts, and gives that jump's name. A mark that
  only leads to the next section makes no jump.
- In `--text`, a note is an unindented line where the run falls, after any jump's line. In the
  directions, it's under the leg that holds the next pass sung, or else the last leg, and after that
  leg's page warning.
- Passes are numbered before cuts: verse 3 is still the 3rd when verse 2 is cut.
- A cut's stretch has to name its first pass if that section has several. Its end, with no pass, is
  the next time that section comes, counting the first pass itself. Cuts may overlap, but can't
  leave nothing to sing.
- Each return is taken once, unless it closes an ending, when it's taken as often as that ending.
- A return, a To Coda or a Fine inside a repeat waits for the last time round. If that time round
  doesn't come past it, the list is refused, perhaps as never reaching an ending.
- A bare D.C. or D.S. is taken and then sung past, so it can't miss an ending. It doesn't stop at a
  Fine or take a To Coda. The list has to say "al Fine" or "al Coda".
- Anything that's never used is refused as a likely slip: a section, a return, a sign, a To Coda, a
  Fine (unless it ends the list), or a cue for a pass that doesn't exist.
- A Coda has to come after its return, and no repeat may run over both.
- A coda runs to the next Coda, or else to the end. Of two Codas on one section, the second counts.
- A list that would reach any of a coda before its return, as by reading on from another coda, is
  refused by that Coda.
- Repeats can't be nested, and an ending that goes back can hold only sections. Each "|:" needs a
  ":|", even if endings that go back by a D.C. or a D.S. come after it.
- A repeat that goes round more than 999 times is refused.
- The map always states the total. The list may state one too, and is refused if the two differ.
- Every jump to an earlier page gets a warning, even if the two pages face each other.
- A line ends at any of Unicode's line breaks, such as a lone CR or a line separator.
- Pages can't go down from one section to the next. Names are compared without regard to case.
- Jumps that take the same way share one arrow, which has all of their numbers.
- A shrunk map's sides are rounded to the nearest millimetre, and neither goes below 1 mm. The warning
  that it may be hard to read goes by its scale before that rounding.
- A refused list leaves the output file as it was.
- The list itself is never overwritten, however it's given. Nor is an exact copy of it.
