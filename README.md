# Choir score road maps

Singers get lost when a score sends them back to a sign and later on to the coda. `roadmap` draws them
a small map of the song, to clip inside each folder. You list the song's sections, pages, repeat marks
and cuts, and it works out the order that they're sung in.

## A first map

This list is in examples/lullaby.txt. It has a verse that's sung twice, and then an Amen:

    title: Lullaby
    |:
    section: Verse, 8 bars, pages 1-2
      cue 1: The day is done
      cue 2: The stars come out
    :|
    section: Amen, 2 bars, page 3

From this project's folder, build the program once. Then ask for the sung order as text, so that you
can check it against the score:

    stet build -o tmp/roadmap
    tmp/roadmap examples/lullaby.txt --text

The second command prints this listing:

    Lullaby
        Verse  1st  8 bars  pp. 1–2  The day is done
    (1) Repeat - TURN BACK to page 1
        Verse  2nd  8 bars  pp. 1–2  The stars come out
        Amen   1st  2 bars  p. 3
    18 bars, 1 jump, 1 backward page turn

When the order is right, save the map:

    tmp/roadmap examples/lullaby.txt -o tmp/lullaby.svg

Open tmp/lullaby.svg in a web browser to print it. It has a card for the Verse and one for the Amen.
An arrow with the number 1 leads back to the start of the Verse, and warns of the turn back to page 1.
Under the cards, the directions spell out the same route and give the total of bars.

The arrows, the total and the page warnings are proved to match the sung order that the program works
out. Reading the list, following its marks and drawing the map are only tested.
[The last section](#whats-proved-and-whats-only-tested) says more.

## The words used here

- A **section** is a stretch of the score with no mark inside it, such as a verse.
- A **pass** is one time through a section. The Verse above has a 1st and a 2nd pass.
- A **cue** is a few words that remind the singers which pass they're in.
- A **return** is a D.C., which goes back to the top, or a D.S., which goes back to the sign, or Segno.
  After a return "al Fine", the choir stops at the Fine. After one "al Coda", it jumps from the To Coda
  to the Coda.
- A **jump** is any move that isn't just reading on. The jumps are numbered in the order they're taken.
- A **leg** is a jump, with what's sung from there to the next jump or the end. The song's start has a
  leg too.

## Writing a list

Use a plain text file, saved as UTF-8. Write one thing on each line, in the order that it's printed in
the score. This list has a return and a coda:

    title: Evening Song
    Segno
    section: Verse, 8 bars, pages 1-2
      cue 1: The day is done
      cue 2: The stars come out
    To Coda
    section: Bridge, 4 bars, page 3
    D.S. al Coda
    Coda
    section: Amen, 2 bars, page 4

| Line | Meaning |
|-|-|
| `section: Verse, 8 bars, page 2` | This is a section. It needs its own name, with no comma. Start a new one wherever there's a mark. |
| `section: Verse, bars 5-20, pages 2-3` | A section can give its bar numbers in place of its count. One bar is `bar 5`. See [Bar numbers](#bar-numbers). |
| `page 3 starts at bar 13` | In a list with bar numbers, this says where a page begins in the section above. |
| `cue 2: words` | This is the cue for the second pass of the section above. `cue: words` is for each pass that has none of its own. |
| `\|:` and `:\|`, or `:\| 3 times` | These open and close a repeat. One from the top of the song needs no `\|:`. |
| `ending 1`, `ending 1, 3`, `ending 1.3.`, `ending 1-3` | This goes before an ending's sections, and says which times round the repeat take it. Each ending but the last closes with `:\|`, `D.C.` or `D.S.` |
| `Segno`, `Coda` | These go before the section that they mark. |
| `To Coda`, `Fine` | These go after the section that they end. |
| `D.C.`, `D.S.`, `D.C. al Fine`, `D.S. al Coda` | Each of these is a return. It skips repeats and takes last endings, unless you add `with repeats`. |
| `Segno 2`, `To Coda 2`, `Coda 2`, `D.S. 2 al Coda 2` | Use these in a score with more than one sign or coda. |
| `cut: Bridge`, `cut: Verse, pass 2` | This cuts every pass of a section, or one. Cuts can go anywhere in the list. |
| `cut: Verse, pass 2, through Chorus` | This cuts that stretch of the sung order, with both ends. The end may have a `pass` too. |
| `cut: bars 33-40`, `cut: bar 33, pass 2` | In a list with bar numbers, this cuts those bars every time they come, or in one pass. |
| `cut: bar 33, pass 2, through bar 40` | Either end of a stretch may be one bar. A section's name means its first bar at the start, and its last at the end. |
| `total: 74 bars` | You may state the total. The list is then refused if the bars that are sung, after the cuts, come to anything else. |
| `# a reminder` | A line that starts with `#` is ignored. |

Directions that never reach an ending are refused. Without its `To Coda`, the list above gives:

    roadmap: line 7, "D.S. al Coda": its To Coda isn't met on the way back here, so the song never reaches an ending

These rules limit a list too:
- A repeat can go round at most 999 times.
- The last ending needs just one number, the highest. If the score has endings "1, 3" and "2, 4", and
  the third and fourth times come after a return, list them as `ending 1` and `ending 2`. Then add
  `with repeats` to the return, as in `D.C. with repeats`.
- A bare `D.C.` or `D.S.` is taken and then sung past. A `To Coda`, or a `Fine` that doesn't end the
  list, is refused unless a return says `al Coda` or `al Fine`.
- A coda runs to the next `Coda`, or else to the end. A list whose marks reach any of it before its
  return is refused, and that `Coda` is named.
- Of two Codas on one section, the second counts, so their order can decide whether the list is
  refused.
- A return, a `To Coda` or a `Fine` inside a repeat waits for the last time round, and the list is
  refused if that doesn't come past it. This can happen between a `Segno` and a `|:`, when one ending
  closes with `D.S.` and a later one with `:|`.
- A `total` may be `1,200 bars`, as the program writes it, or `1200 bars`. No other number takes a
  comma.

## Cuts

Add a `cut:` line for each thing that the conductor leaves out. Passes are numbered before any is cut,
so verse 3 is still the 3rd when verse 2 is cut.

A cut's arrow is dashed, and the directions say where it leads, as in "Cut to Bridge". Any other jump
has a colon there, as in "Repeat: Verse (2nd)". If the cuts take out a return, the jump from its
`To Coda` is just "Cut", and so is a cut that skips the start of an ending or a coda. A cut that goes
back by a repeat or a return says so, as in "Repeat, then cut".

Each unbroken run of cut passes has a note, in the directions and in the listing:

    Leave out: Bridge (2nd), Solo
    Ignore D.S. al Coda after Bridge. Leave out: Verse (2nd)
    Stop after Verse (2nd). Leave out: Amen

## Bar numbers

If the first section gives its bar numbers, from any number above 0, the list is numbered. A section
with only a count runs on from the one before. This is examples/morning-song.txt:

    title: Morning Song
    section: Intro, bars 1-4, page 1
    |:
    section: Verse, bars 5-20, pages 1-2
      page 2 starts at bar 13
      cue 1: The sun is up
      cue 2: The larks are high
    section: Chorus, 12 bars, page 3
    :|
    section: Solo, 8 bars, page 3
    section: Close, 4 bars, page 4
    cut: bars 13-16, pass 2
    cut: Solo

Each card, row and note then has its bars, and each jump says where it leaves and lands:

    Morning Song
        Intro   1st   4 bars  b. 1–4    p. 1
        Verse   1st   8 bars  b. 5–12   p. 1  The sun is up
        Verse   1st   4 bars  b. 13–16  p. 2
        Verse   1st   4 bars  b. 17–20  p. 2
        Chorus  1st  12 bars  b. 21–32  p. 3
    (1) Repeat - after bar 32 go to bar 5 - TURN BACK to page 1
        Verse   2nd   8 bars  b. 5–12   p. 1  The larks are high
    (2) Cut - after bar 12 go to bar 17, page 2
    Leave out: Verse b. 13–16 (2nd)
        Verse   2nd   4 bars  b. 17–20  p. 2
        Chorus  2nd  12 bars  b. 21–32  p. 3
    (3) Cut - after bar 32 go to bar 41, page 4
    Leave out: Solo b. 33–40
        Close   1st   4 bars  b. 41–44  p. 4
    60 bars, 3 jumps, 1 backward page turn

- Each section starts just after the one before. Bar numbers can't restart, or be shared between
  endings, so a second ending can't have the first one's numbers.
- A section is split into parts wherever, in any of its passes, a sung bar is next to a cut bar. Each
  part has its own card and row.
- Pages are never guessed. A section that has to be split needs a `page 2 starts at bar 13` for each
  of its pages after the first, or the list is refused by that section's line.
- A cut is refused if any of its bars or passes doesn't exist.
- A section that's called "Bars 1-8" is still what `cut: Bars 1-8` means.
- A list that isn't numbered can't give bar numbers, page starts or cuts by bar.

**Careful: a bar's pass is its section's, and not the time round.** Here bars 11–14 come the second time
round, but that's their first pass:

    |:
    section: Verse, bars 1-8, page 1
    ending 1
    section: First, 2 bars, page 1
    :|
    ending 2
    section: Second, 4 bars, page 1

So `cut: bars 7-12, pass 1` cuts bars 7–10 the first time round, and also 11–12 the second time, and
`pass 2` is refused. To cut from bar 7 into the second ending, the second time round, use `through`:

    cut: bar 7, pass 2, through bar 12

That follows the sung order, so it leaves out bars 7–8 and 11–12, and the first ending is still sung.

## Vamps

A vamp is a short repeat that goes round many times. Its legs are folded, so that each run of alike
legs is printed once. Legs are alike if they have the same jump, and sing the same sections or parts
with the same cues. Take this list:

    |:
    section: Vamp, 2 bars, page 3
    :| 8 times
    section: Amen, 4 bars, page 3

In its listing, a row's bars are for one time through:

        Vamp      1st  2 bars  p. 3
    (1–6) Repeat
        Vamp  2nd–7th  2 bars  p. 3
    (7) Repeat
        Vamp      8th  2 bars  p. 3
        Amen      1st  4 bars  p. 3
    20 bars, 7 jumps, 0 backward page turns

The last time round reads on into the Amen, so it keeps its own leg. The directions have a badge
`1–6` and "Repeat: Vamp (2nd–7th)", with the 12 bars of those legs together. The cards, the arrows
and the counts still have every pass and every jump.

A folded leg names just the passes that are sung, as in "3rd, 5th, 7th", and keeps each cut's note.

## Printing and saving

A row of the map has up to four cards, unless you give another number, as in `--columns 3`. Without
`-o`, the map or the listing goes to standard output. If you name no list, the program reads standard
input.

The map is at most 200 mm wide and 250 mm high, which suits A4 and Letter. A larger one is shrunk
whole, just enough to fit, whatever `--columns` says. Below three quarters of its full size, it's
still written and the exit code is 0, but standard error warns that it may be hard to read. Another
number of columns may help. `--text` never warns of this.

Text widths are estimated for Helvetica and Arial. Only the arrows' labels are tested against
Helvetica's own widths. A much wider font, or a long run of a wide letter such as æ, could overrun a
card.

`--out`, or `-o`, never replaces a song's list. A file is safe if any line of it starts with
`section:`, with any case, spaces or line breaks, even if it has mistakes or is saved as Latin-1 or
UTF-16 with a byte order mark. The command says that `--out` would overwrite a list, and exits with 2.
A file that can't be read is left alone too, with exit code 3. Any other file is replaced, such as an
earlier map or listing, or a draft with no section yet. The shell's `>` protects nothing.

The program exits with 1 if the list is refused, 2 if the list can't be read or an option is wrong,
and 3 if the output can't be written.

## What's proved, and what's only tested

A rule that's proved holds for every list. One that's only tested has been tried on many lists.

The proofs are about the route that the program works out: the sung order, the jumps, what's left out
and the total. They rely on three jobs that are only tested. The first is reading the list. The second
is following the marks correctly: where each one leads, how often a repeat goes round, which ending is
taken, when a return is due, and that a Fine stops the song. The third is drawing and printing the
route, with all of its words and numbers.

For every list that isn't refused, these rules are proved. A section that isn't split is one part.
- If you read on from the first part sung to the last, taking the jumps in number order, you sing
  exactly the sung order. Each jump leaves the part just sung, and lands on the one sung next.
- You sing no bar that a cut names, and lose no other. That holds for every kind of cut, and for cuts
  that overlap. Passes are numbered before any is cut.
- The total is the number of bars that you sing.
- Every backward page turn has a jump that warns of the right page. No other jump has a warning.
- The notes have every pass that's cut, once and where it falls, and none that's sung.
- A section is split only where some pass has a sung bar next to a cut one. Reading on from one part
  to the next skips no bar.
- Each part starts and ends on the pages that the list gives for those bars.
- Before cuts, a To Coda or a Fine is obeyed only after the return that activates it.
- With cuts too, a jump obeys a To Coda only if its return was the latest "al Coda", and you went back
  at that point. Any backward jump counts, even a cut across the return. Finding which pass each of
  those marks follows is only tested.
- Folding loses nothing: singing each folded leg once for each of its numbers gives the same parts in
  the same order. Legs are folded just when they come one after another and are found alike, and the
  leg from the start never is. Comparing their jumps and cues is only tested.

These are proved too:
- Following the marks never goes on forever, whatever the list says.
- Arrows that need the same room between or beside the rows get different lanes. Finding the room that
  each needs is only tested.
- The size chosen for a map fits the sheet, keeps its shape to the millimetre, and is shrunk no more
  than it has to be. It counts as hard to read just when it's below three quarters. Measuring the map
  is only tested.
- Nothing is saved until the check for a list has found none. That it looks in the right file, and
  finds any list there, is only tested.

These are checked on every run, and it's proved that a list that breaks one is refused:
- Each return "al Coda" or "al Fine" that's taken goes on to reach its To Coda or its Fine, before cuts.
- No section of a coda is sung before its return, before cuts. So a conductor can still cut across
  the return and go straight to the coda.
- The total equals the list's own, if it has one.

It's only tested that a sound list is accepted, that a refusal names the right line, that a cut of
bars or passes that don't exist is refused, and that a jump "To ending" or "To Coda" lands there. So
are each jump's name, and which part has a section's marks and cues.

To check all of this, run `stet prove --thorough` and then `stet test --thorough --scripts`. The tests
work like this:
- Songs are made up from their musical form, with endings, returns, cuts and cues. The tests follow
  the arrows in the finished SVG, read the cards, the directions and `--text`, and compare each with
  what the form gives.
- Runs of four marks, and 60,000 lists of tangled repeats and returns, are compared with a slow
  model (src/model.tests). Each has to be sung in the model's order, or refused by a mark that the
  model finds at fault. The model follows this page and NOTES.md, so it would share a mistake in
  their rules.
- Tangled lists are also cut at random, and four lists with a coda are cut in every way, to check the
  jumps' names and the notes in `--text`.
- Made-up songs and tangled lists are also numbered, and cut by bar. They're compared with a slow
  model that cuts and splits them one bar at a time (src/numbered.tests).
- Made-up vamps, with cues and cuts, are compared with a model's folded legs, in `--text` and in the
  directions (src/vamps.tests).
- Files are made up with and without a `section:` line, in several encodings, and then saved over.
- In the finished SVG, no arrow runs through a card, along another arrow, or over a number or a
  warning. Arrows may cross.
