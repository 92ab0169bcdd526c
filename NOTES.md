# Notes

## Rules that must always hold
1. If I follow the numbered arrows, I sing exactly the sung order.
2. The total on the map is the number of bars that I sing.
3. The marks never send me to the coda before the return that activates it. I'm sent "To Coda" only
   after I've gone back for that return, with cuts too.
4. Directions that never reach an ending are refused, and I'm told which mark is at fault.
5. I'm warned of every backward page turn, even between facing pages, and of no other turn.
6. I sing no bar that the conductor cut, and lose no other.
7. I can trace every arrow: none runs through a card, along another arrow or over a number.
8. The notes name every pass that's cut, once, and none that I sing.
9. The whole map prints on one sheet of A4 or Letter.
10. In a numbered list, every jump gives the bar I leave, the bar I sing next and the page it's on,
    and no page is guessed. Any other list shows no bar numbers, and none of its sections is split.
11. Folding alike legs changes no card, no arrow, no jump's number and no count. A folded leg names
    just the passes that I sing in it.
12. Saving never costs me a song's list.
13. A jump that says "To ending" or "To Coda" lands there.

## Other rules

### Reading the list
- A line ends at any of Unicode's line breaks, such as a lone CR or a line separator.
- Names are compared without regard to case.
- Pages can't go down from one section to the next.
- A section that isn't split may give some of its page starts, all or none. They can be in any order.
- A page start is refused unless its page and its bar are both the section's, and neither is its
  first. So is a page that's given twice, or a later page that doesn't start at a later bar.

### Following the marks
- Repeats can't be nested, and an ending that goes back can hold only sections. Each "|:" needs a
  ":|", even if endings that go back by a D.C. or a D.S. come after it.
- An ending that stands alone, or has more of its repeat's endings further on, is told of a missing
  ":|", and not that the last ending needs one number.
- Each return is taken once, unless it closes an ending, when it's taken as often as that ending.
- A Coda has to come after its return, and no repeat may run over both.
- Anything that's never used is refused as a likely slip, such as a section, a return, a sign, or a
  cue for a pass that doesn't exist.

### Cuts
- A cut removes passes from the order that the printed marks give, and the marks stay in force. So
  cutting a bridge doesn't cut the D.S. at its end.
- Cuts can't leave nothing to sing.
- A stretch has to name its first pass if that section has several. Its end, with no pass, is the next
  time that its bar comes, counting the stretch's first bar itself. A range of bars can't be either end.
- Each part of a split section counts as a section in the rules for jumps, notes and warnings. Marks
  before the section go with its first part, and marks after it with its last. A pass's cue goes with
  the first part that's sung in that pass.

### Jumps
- An ending or a coda may start with endings of its own. A jump that skips on to a later one of those,
  with nothing cut, is named for the ending that it lands on.
- A return is cut out if nothing is sung before it, or if the next section sung is printed later than
  the last one sung.
- Jumps that take the same way share one arrow, which has all of their numbers. A cut shares only with
  other cuts.

### The directions and the listing
- A note names its passes in the order before cuts. A name has its pass in brackets, unless the section
  has only one before cuts.
- A note starts with "Stop after" if nothing is sung after its passes. It starts with "Ignore" if the
  choir reads on past a mark that makes a jump without cuts, and gives that mark's name. A mark that
  only leads to the next section makes no jump.
- A note goes with the next pass that's sung, or else comes last. In `--text`, it's before that pass's
  row and after any jump's line. In the directions, it's under that pass's leg and its page warning.
- Jumps are the same, for folding, if they have the same name and leave and land at the same places.
  Cues are the same if they have the same words.
- In a numbered list, every name in a note has its bars. In the directions' legs, only a part's has.
- In the directions, a jump's bars have a line under its leg, as in "after bar 32 go to bar 41, page
  8". For a backward turn, the page is left to the warning on the next line.
- The directions' column of badges widens if a folded leg's badge needs more room than START's.

### Printing and saving
- A shrunk map's sides are rounded to the nearest millimetre, and neither goes below 1 mm. The warning
  that it may be hard to read goes by its scale before that rounding.
- A refused list leaves the output file as it was.
- Two more kinds of file count as a list, and are never replaced: an exact copy of the list that was
  read, even with no `section:` line, and an earlier listing whose title or a section's name starts
  with "Section:".
