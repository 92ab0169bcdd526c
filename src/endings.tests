// What the command prints where endings and returns meet.
import server/scenarios
import ./main { listed, with_tool }

test "a D.C. al Fine takes the last ending, and its pass has its own cue" with scenarios {
  list = """
    title: Carol
    |:
    section: Refrain, 8 bars, pages 1-2
    cue: Noel
    cue 3: Softly
    ending 1
    section: Turn, 2 bars, page 2
    :|
    ending 2
    section: Close, 2 bars, page 2
    Fine
    section: Verse, 12 bars, page 3
    D.C. al Fine
    total: 42 bars
    """
  with_tool(() => {
    expect listed(list) == """
      Carol
          Refrain  1st   8 bars  pp. 1–2  Noel
          Turn     1st   2 bars  p. 2
      (1) Repeat - TURN BACK to page 1
          Refrain  2nd   8 bars  pp. 1–2  Noel
      (2) To ending 2
          Close    1st   2 bars  p. 2
          Verse    1st  12 bars  p. 3
      (3) D.C. al Fine - TURN BACK to page 1
          Refrain  3rd   8 bars  pp. 1–2  Softly
      (4) To ending 2
          Close    2nd   2 bars  p. 2
      42 bars, 4 jumps, 2 backward page turns

      """
  })
}

test "an ending that closes with a D.S. leads round to the next ending" with scenarios {
  list = """
    section: Intro, bars 1-4, page 1
    Segno
    section: Verse, 8 bars, page 1
    |:
    section: Chorus, 8 bars, page 2
    ending 1
    section: Turn, 2 bars, page 2
    :|
    ending 2
    section: Link, 2 bars, page 3
    D.S.
    ending 3
    section: Close, 4 bars, page 3
    """
  with_tool(() => {
    expect listed(list) == """
          Intro   1st  4 bars  b. 1–4    p. 1
          Verse   1st  8 bars  b. 5–12   p. 1
          Chorus  1st  8 bars  b. 13–20  p. 2
          Turn    1st  2 bars  b. 21–22  p. 2
      (1) Repeat - after bar 22 go to bar 13, page 2
          Chorus  2nd  8 bars  b. 13–20  p. 2
      (2) To ending 2 - after bar 20 go to bar 23, page 3
          Link    1st  2 bars  b. 23–24  p. 3
      (3) D.S. - after bar 24 go to bar 5 - TURN BACK to page 1
          Verse   2nd  8 bars  b. 5–12   p. 1
          Chorus  3rd  8 bars  b. 13–20  p. 2
      (4) To ending 3 - after bar 20 go to bar 25, page 3
          Close   1st  4 bars  b. 25–28  p. 3
      52 bars, 4 jumps, 1 backward page turn

      """
  })
}

test "a jump that skips on to a later ending, with nothing cut, is named for that one"
    with scenarios {
  list = """
    |:
    section: A, 2 bars, page 1
    ending 1
    section: B, 3 bars, page 2
    :|
    ending 2
    |:
    ending 1-2
    section: C, 4 bars, page 3
    :|
    ending 3
    section: D, 5 bars, page 4
    D.C.
    """
  with_tool(() => {
    expect listed(list) == """
          A  1st  2 bars  p. 1
          B  1st  3 bars  p. 2
      (1) Repeat - TURN BACK to page 1
          A  2nd  2 bars  p. 1
      (2) To ending 2
          C  1st  4 bars  p. 3
      (3) Repeat
          C  2nd  4 bars  p. 3
          D  1st  5 bars  p. 4
      (4) D.C. - TURN BACK to page 1
          A  3rd  2 bars  p. 1
      (5) To ending 3
          D  2nd  5 bars  p. 4
      27 bars, 5 jumps, 2 backward page turns

      """
  })
}
