// Refusals as the command reports them. The tests of reader, walk and passes try each reason.
import server/scenarios
import ./main { refused_with, with_tool }

test "a gap in the bar numbers is refused by its line" with scenarios {
  with_tool(() => {
    expect refused_with("section: Intro, bars 1-4, page 1; section: Verse, bars 6-20, page 1")
      == `line 2, "section: Verse, bars 6-20, page 1": `
        + "it has to start just after bar 4, where Intro ends"
  })
}

test "a last ending with two numbers is told that it needs just one" with scenarios {
  with_tool(() => {
    expect refused_with("|:; A; ending 1,3; B; :|; ending 2,4; C")
      == `line 6, "ending 2,4": the last ending needs just one number, the highest`
  })
}

test "a cut by bar is refused if it lacks a page start or a pass" with scenarios {
  with_tool(() => {
    expect refused_with(
      "section: Intro, bars 1-4, page 1; section: Verse, 16 bars, pages 1-2; cut: bars 9-12"
    )
      == `line 2, "section: Verse, 16 bars, pages 1-2": a cut splits it, `
        + `so add "page 2 starts at bar N" under it, with the bar for N`
    expect refused_with(
      "|:; section: Verse, bars 1-8, page 1; :|; section: Amen, 2 bars, page 1; cut: bars 7-9, pass 2"
    ) == `line 5, "cut: bars 7-9, pass 2": bar 9 has only 1 pass`
  })
}

test "a D.S. al Coda with no To Coda is refused by its line" with scenarios {
  list = """
    Segno
    section: Verse, 8 bars, pages 1-2
    section: Bridge, 4 bars, page 3
    D.S. al Coda
    Coda
    section: Amen, 2 bars, page 4
    """
  with_tool(() => {
    expect refused_with(list)
      == `line 4, "D.S. al Coda": its To Coda isn't met on the way back here, `
        + `so the song never reaches an ending`
  })
}

test "a coda that reads on into another, before its return, is refused by the second Coda"
    with scenarios {
  list = """
    section: A, 2 bars, page 1
    To Coda
    section: B, 3 bars, page 2
    D.C. al Coda
    section: C, 4 bars, page 3
    To Coda 2
    D.C. al Coda 2
    Coda
    section: D, 5 bars, page 4
    Coda 2
    section: E, 6 bars, page 5
    D.C.
    """
  with_tool(() => {
    expect refused_with(list)
      == `line 10, "Coda 2": this coda would be sung before the return that leads to it`
  })
}
