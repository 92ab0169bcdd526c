# Choir score road maps

`roadmap` turns a list of a song's sections, repeat marks and cuts into a small SVG to clip inside
each folder. It has a card for each section with its passes and verse cues, numbered arrows for the
jumps, a warning at each backward page turn, and the total of bars.

    stet build -o tmp/roadmap
    tmp/roadmap examples/harbour-lights.txt -o tmp/map.svg    # save the map
    tmp/roadmap examples/harbour-lights.txt --columns 3       # print it, with shorter rows
    tmp/roadmap examples/hymn.txt --text                      # list the sung order

With no file, it reads standard input. It exits with 1 if the list is refused, 2 if the list can't
be read or an option is wrong, and 3 if the output can't be written.

## The list

Write one thing on each line, in the order that it's printed in the score:

    title: Evening Song
    Segno
    section: Verse, 8 bars, pages 1-2
      cue 1: The day is done
      cue 2: The stars come out
    To Coda
    section: Bridge, 4 bars, page 3
    D.S. al Coda
    Coda
    section: Amen, 2 bars, page 4

| Line | Meaning |
|-|-|
| `section: Verse, 8 bars, page 2` | Each needs its own name, with no comma. Start a new one wherever there's a mark. |
| `cue 2: words` | The cue for the second pass of the section above. `cue: words` is for every other pass. |
| `\|:` and `:\|`, or `:\| 3 times` | A repeat. One from the top of the song needs no `\|:`. |
| `ending 1`, `ending 1, 3`, `ending 1-3` | Goes before the ending's sections. Each but the last closes with `:\|`, `D.C.` or `D.S.` |
| `Segno`, `Coda` | Go before the section that they mark. |
| `To Coda`, `Fine` | Go after the section that they end. |
| `D.C.`, `D.S.`, `D.C. al Fine`, `D.S. al Coda` | A return. It skips repeats and takes last endings, unless you add `with repeats`. |
| `Segno 2`, `To Coda 2`, `Coda 2`, `D.S. 2 al Coda 2` | For a score with more than one sign or coda. |
| `cut: Bridge`, `cut: Verse, pass 2` | Cuts every pass of a section, or one. Cuts can go anywhere in the list. |
| `cut: Verse, pass 2, through Chorus` | Cuts that stretch of the sung order, with both ends. The end may have a `pass` too. |
| `total: 74 bars` | Optional. The list is refused if the sung order comes to anything else. |
| `# a note` | Ignored. |

Directions that never reach an ending are refused. Without its `To Coda`, the list above gives:

    roadmap: line 7, "D.S. al Coda": its To Coda isn't met on the way back here, so the song never reaches an ending

## What's proved, and what's only tested

Proved, for every list that isn't refused:
- Reading on from the start and taking the route's jumps in number order gives exactly the sung order.
- The total is the sum of the sung sections' bars, and equals the list's own total if it has one.
- A jump carries a page warning exactly when it lands on an earlier page than it leaves.
- Among the printed marks that the route obeys, each To Coda or Fine comes after the return that
  activates it, and each return "al Coda" or "al Fine" is followed by its To Coda or Fine.
- Arrows that are given the same lane in a gap don't overlap there.

It's also proved that following the marks never goes on forever, whatever the list says.

Only tested: reading the list, that a sound list is accepted, where each mark jumps to, which passes
a cut covers, which mark a refusal names, and all of the drawing. The tests make up songs from their
musical form, follow the arrows in the finished SVG, and compare the order, the total and the
warnings with what the form gives. They also check that no arrow runs through a card, along another
arrow or over a number. Text widths are estimated for Helvetica and Arial, so a much wider font
could overrun a card.
