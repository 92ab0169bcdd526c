# Notes

## Open questions about the spec
- **Does a bare D.C. or D.S. "never reach an ending"?** Here it's taken once, and then sung past, as
  musicians do. Only "al Fine" and "al Coda" can miss their ending.
- **Who states "the stated total of bars"?** The map always states it. The secretary may state one
  too, and the list is refused if the two differ.
- **Is going back to a facing page a page turn?** The list doesn't say how the copies are bound, so
  every jump to an earlier page gets a warning.
- **How often may a repeat go round?** The spec has no limit, but every pass is drawn, so one slip
  of the finger could fill the memory. More than 999 times is refused.

## Rules that must always hold
1. If I follow the numbered arrows, I sing exactly the sung order.
2. The total on the map is the number of bars that I sing.
3. I'm never sent to the coda before the return that activates it.
4. Directions that never reach an ending are refused, and I'm told which mark is at fault.
5. I'm warned of every backward page turn, and of no other.
6. I sing nothing that the conductor cut, and lose nothing else.
7. I can trace every arrow: none runs through a section, along another arrow or over a number.
