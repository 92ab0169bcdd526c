// What the command prints for a numbered list, and for cuts by bar.
import server/scenarios
import ./main { listed, refused_with, with_tool }

test "a numbered list has a column for its bars" with scenarios {
  with_tool(() => {
    expect listed("section: A, bars 1-1000, pages 1-2; section: B, 1 bar, page 2; cue: Amen") == """
          A  1st  1,000 bars  b. 1–1000  pp. 1–2
          B  1st       1 bar  b. 1001    p. 2     Amen
      1,001 bars, 0 jumps, 0 backward page turns

      """
  })
}

test "a numbered list's jumps say where they leave and land" with scenarios {
  list = """
    title: Evening Song
    section: Intro, bars 1-4, page 1
    Segno
    section: Verse, 16 bars, pages 1-2
      cue 1: The day is done
      cue 2: The stars come out
    To Coda
    section: Bridge, bars 21-28, page 3
    D.S. al Coda
    Coda
    section: Amen, bar 29, page 4
    """
  with_tool(() => {
    expect listed(list) == """
      Evening Song
          Intro   1st   4 bars  b. 1–4    p. 1
          Verse   1st  16 bars  b. 5–20   pp. 1–2  The day is done
          Bridge  1st   8 bars  b. 21–28  p. 3
      (1) D.S. al Coda - after bar 28 go to bar 5 - TURN BACK to page 1
          Verse   2nd  16 bars  b. 5–20   pp. 1–2  The stars come out
      (2) To Coda - after bar 20 go to bar 29, page 4
          Amen    1st    1 bar  b. 29     p. 4
      45 bars, 2 jumps, 1 backward page turn

      """
    expect listed(list + "; cut: Verse, pass 2")
      .lines()
      .has("Ignore D.S. al Coda after Bridge b. 21–28. Leave out: Verse b. 5–20 (2nd)")
  })
}

test "a cut by bar splits its section, and the cue goes with the first part that's sung"
    with scenarios {
  list = """
    section: Intro, bars 1-4, page 2
    |:
    section: Verse, bars 5-20, pages 2-3
      page 3 starts at bar 13
      cue 1: When I am down
      cue 2: There is no life
    :|
    section: Solo, 8 bars, page 4
    section: Close, 4 bars, page 5
    cut: bars 5-12, pass 2
    cut: Solo
    total: 32 bars
    """
  with_tool(() => {
    expect listed(list) == """
          Intro  1st  4 bars  b. 1–4    p. 2
          Verse  1st  8 bars  b. 5–12   p. 2  When I am down
          Verse  1st  8 bars  b. 13–20  p. 3
      (1) Repeat, then cut - after bar 20 go to bar 13, page 3
      Leave out: Verse b. 5–12 (2nd)
          Verse  2nd  8 bars  b. 13–20  p. 3  There is no life
      (2) Cut - after bar 20 go to bar 29, page 5
      Leave out: Solo b. 21–28
          Close  1st  4 bars  b. 29–32  p. 5
      32 bars, 2 jumps, 0 backward page turns

      """
  })
}

test "cuts by bar may overlap and cross sections, and a section's name comes first" with scenarios {
  list = """
    section: Verse, bars 101-116, pages 7-9
      page 8 starts at bar 105
      page 9 starts at bar 113
      cue: Gloria
    section: Chorus, 8 bars, page 9
    section: Bars 1-8, 8 bars, page 10
    cut: bars 111-114
    cut: bars 113-118
    cut: Bars 1-8
    """
  with_tool(() => {
    expect listed(list) == """
          Verse   1st  10 bars  b. 101–110  pp. 7–8  Gloria
      (1) Cut - after bar 110 go to bar 119, page 9
      Leave out: Verse b. 111–116, Chorus b. 117–118
          Chorus  1st   6 bars  b. 119–124  p. 9
      Stop after Chorus b. 119–124. Leave out: Bars 1-8 b. 125–132
      16 bars, 1 jump, 0 backward page turns

      """
  })
}

test "a stretch may run from one bar to another, over a return" with scenarios {
  list = """
    section: A, bars 1-8, page 1
    To Coda
    section: B, 4 bars, pages 2-3
    D.C. al Coda
    Coda
    section: C, 4 bars, page 4
    cut: bar 5, pass 1, through bar 4
    cut: bar 16
    """
  with_tool(() => {
    expect listed(list) == """
          A  1st  4 bars  b. 1–4    p. 1
      Leave out: A b. 5–8 (1st), B b. 9–12, A b. 1–4 (2nd)
          A  2nd  4 bars  b. 5–8    p. 1
      (1) Cut - after bar 8 go to bar 13, page 4
          C  1st  3 bars  b. 13–15  p. 4
      Stop after C b. 13–15. Leave out: C b. 16
      11 bars, 1 jump, 0 backward page turns

      """
  })
}

test "a stretch may have a bar at one end and a section at the other" with scenarios {
  list = """
    |:
    section: Verse, bars 997-1004, pages 1-2
      page 2 starts at bar 1001
    ending 1
    section: Turn, 2 bars, page 2
    :|
    ending 2
    section: Link, 2 bars, page 3
    section: Amen, 2 bars, page 3
    cut: bar 1003, pass 1, through Turn
    cut: Link, through bar 1009
    """
  with_tool(() => {
    expect listed(list) == """
          Verse  1st  6 bars  b. 997–1002   pp. 1–2
      (1) Cut - after bar 1002 go to bar 997 - TURN BACK to page 1
      Leave out: Verse b. 1003–1004 (1st), Turn b. 1005–1006
          Verse  2nd  6 bars  b. 997–1002   pp. 1–2
          Verse  2nd  2 bars  b. 1003–1004  p. 2
      (2) Cut - after bar 1004 go to bar 1010, page 3
      Leave out: Link b. 1007–1008, Amen b. 1009
          Amen   1st   1 bar  b. 1010       p. 3
      15 bars, 2 jumps, 1 backward page turn

      """
  })
}

test "a second ending's bars are in their first pass, and a stretch can run into them"
    with scenarios {
  list = "|:; section: Verse, bars 1-8, page 1; ending 1; section: First, 2 bars, page 1; :|; "
    + "ending 2; section: Second, 4 bars, page 1"
  (cut, expected) = each(
    ("bars 7-12, pass 1", "Verse b. 7–8 (1st), First b. 9–10; Second b. 11–12"),
    ("bar 7, pass 2, through bar 12", "Verse b. 7–8 (2nd), Second b. 11–12"),
  )
  with_tool(() => {
    text = listed("{list}; cut: {cut}")
    expect text.lines().filter_map(line => line.strip_prefix("Leave out: ")).join("; ") == expected
    expect refused_with("{list}; cut: bars 7-12, pass 2").ends_with("bar 9 has only 1 pass")
  })
}

test "a stretch into the second ending makes one cut, and the first ending is still sung"
    with scenarios {
  list = """
    |:
    section: Verse, bars 1-8, page 1
    ending 1
    section: First, 2 bars, page 1
    :|
    ending 2
    section: Second, 4 bars, page 2
    cut: bar 7, pass 2, through bar 12
    """
  with_tool(() => {
    expect listed(list) == """
          Verse   1st  6 bars  b. 1–6    p. 1
          Verse   1st  2 bars  b. 7–8    p. 1
          First   1st  2 bars  b. 9–10   p. 1
      (1) Repeat - after bar 10 go to bar 1, page 1
          Verse   2nd  6 bars  b. 1–6    p. 1
      (2) Cut - after bar 6 go to bar 13, page 2
      Leave out: Verse b. 7–8 (2nd), Second b. 11–12
          Second  1st  2 bars  b. 13–14  p. 2
      18 bars, 2 jumps, 0 backward page turns

      """
  })
}
