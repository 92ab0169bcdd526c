// The legs, and how the command prints a vamp, with each run of alike legs folded into one.
import server/scenarios { run_command }
import ./main { listed, with_tool }
import ./sheet
import ./shorthand

test "the legs are the sung order, split at the jumps" {
  way = shorthand.planned("A; |:; B; :|; C")
  expect sung_in(way, 0).map(pass => pass.section) == [0, 1]
  expect sung_in(way, 1).map(pass => pass.section) == [1, 2]
}

test "a vamp is listed once, but a last time round that reads on keeps its own leg" with scenarios {
  with_tool(() => {
    expect listed("|:; section: Vamp, 2 bars, page 3; :| 8 times; section: Amen, 4 bars, page 3")
      == """
            Vamp      1st  2 bars  p. 3
        (1–6) Repeat
            Vamp  2nd–7th  2 bars  p. 3
        (7) Repeat
            Vamp      8th  2 bars  p. 3
            Amen      1st  4 bars  p. 3
        20 bars, 7 jumps, 0 backward page turns

        """
    expect listed("|:; section: Vamp, 2 bars, page 1; :| 3 times; section: Amen, 1 bar, page 1")
      == """
            Vamp  1st  2 bars  p. 1
        (1) Repeat
            Vamp  2nd  2 bars  p. 1
        (2) Repeat
            Vamp  3rd  2 bars  p. 1
            Amen  1st   1 bar  p. 1
        7 bars, 2 jumps, 0 backward page turns

        """
  })
}

test "a folded jump has its bars, and its page or warning" with scenarios {
  with_tool(() => {
    expect listed(
      "title: Stay with Me; section: Intro, bars 1-4, page 1; |:; "
        + "section: Call, 4 bars, page 1; cue: Cantor; section: Answer, 4 bars, page 2; "
        + "cue: All; :| 12 times"
    ) == """
      Stay with Me
          Intro        1st  4 bars  b. 1–4   p. 1
          Call         1st  4 bars  b. 5–8   p. 1  Cantor
          Answer       1st  4 bars  b. 9–12  p. 2  All
      (1–11) Repeat - after bar 12 go to bar 5 - TURN BACK to page 1
          Call    2nd–12th  4 bars  b. 5–8   p. 1  Cantor
          Answer  2nd–12th  4 bars  b. 9–12  p. 2  All
      100 bars, 11 jumps, 11 backward page turns

      """
    expect listed(
      "|:; section: Refrain, 8 bars, page 1; ending 1-4; section: Turn, 2 bars, page 2; :|; "
        + "ending 5; section: Close, 4 bars, page 2"
    ) == """
          Refrain      1st  8 bars  p. 1
          Turn         1st  2 bars  p. 2
      (1–3) Repeat - TURN BACK to page 1
          Refrain  2nd–4th  8 bars  p. 1
          Turn     2nd–4th  2 bars  p. 2
      (4) Repeat - TURN BACK to page 1
          Refrain      5th  8 bars  p. 1
      (5) To ending 5
          Close        1st  4 bars  p. 2
      52 bars, 5 jumps, 4 backward page turns

      """
  })
}

test "a different cue or jump ends a run of alike legs" with scenarios {
  with_tool(() => {
    expect listed("section: Chant, 8 bars, page 5; cue: Ubi caritas; cue 4: Humming; :| 7 times")
      == """
            Chant      1st  8 bars  p. 5  Ubi caritas
        (1–2) Repeat
            Chant  2nd–3rd  8 bars  p. 5  Ubi caritas
        (3) Repeat
            Chant      4th  8 bars  p. 5  Humming
        (4–6) Repeat
            Chant  5th–7th  8 bars  p. 5  Ubi caritas
        56 bars, 6 jumps, 0 backward page turns

        """
    expect listed(
      "section: Intro, 4 bars, page 1; Segno; |:; section: Vamp, 2 bars, page 2; :| 4 times; "
        + "To Coda; section: Bridge, 8 bars, page 3; D.S. al Coda with repeats; Coda; "
        + "section: Amen, 2 bars, page 4"
    ) == """
          Intro       1st  4 bars  p. 1
          Vamp        1st  2 bars  p. 2
      (1–2) Repeat
          Vamp    2nd–3rd  2 bars  p. 2
      (3) Repeat
          Vamp        4th  2 bars  p. 2
          Bridge      1st  8 bars  p. 3
      (4) D.S. al Coda with repeats - TURN BACK to page 2
          Vamp        5th  2 bars  p. 2
      (5–7) Repeat
          Vamp    6th–8th  2 bars  p. 2
      (8) To Coda
          Amen        1st  2 bars  p. 4
      30 bars, 8 jumps, 1 backward page turn

      """
    expect listed("section: Chant, bars 1-8, page 1; :| 4 times; D.C.") == """
          Chant      1st  8 bars  b. 1–8  p. 1
      (1–3) Repeat - after bar 8 go to bar 1, page 1
          Chant  2nd–4th  8 bars  b. 1–8  p. 1
      (4) D.C. - after bar 8 go to bar 1, page 1
          Chant      5th  8 bars  b. 1–8  p. 1
      40 bars, 4 jumps, 0 backward page turns

      """
  })
}

test "a folded leg names no pass that's cut, and keeps every note" with scenarios {
  with_tool(() => {
    list = "A; :| 7 times; cut: A, pass 2; cut: A, pass 4; cut: A, pass 6"
    expect listed(list) == """
          A            1st  1 bar  p. 1
      (1–3) Repeat, then cut
      Leave out: A (2nd)
      Leave out: A (4th)
      Leave out: A (6th)
          A  3rd, 5th, 7th  1 bar  p. 1
      4 bars, 3 jumps, 0 backward page turns

      """
    expect run_command("", input: shorthand.list(list)).stdout
      .contains(">Repeat, then cut to A (3rd, 5th, 7th)<")
  })
}

test "a chant with every other pass cut folds into one \"Repeat, then cut\"" with scenarios {
  list = """
    section: Chant, 4 bars, page 1
    :| 7 times
    cut: Chant, pass 2
    cut: Chant, pass 4
    cut: Chant, pass 6
    """
  with_tool(() => {
    expect listed(list) == """
          Chant            1st  4 bars  p. 1
      (1–3) Repeat, then cut
      Leave out: Chant (2nd)
      Leave out: Chant (4th)
      Leave out: Chant (6th)
          Chant  3rd, 5th, 7th  4 bars  p. 1
      16 bars, 3 jumps, 0 backward page turns

      """
  })
}

test "a folded leg's notes go by row in the listing, and by the sung order in the directions"
    with scenarios {
  list = "A; B; :| 7 times; cut: A, pass 2, through B; cut: B, pass 3, through A; "
    + "cut: A, pass 5, through B; cut: B, pass 6, through A"
  with_tool(() => {
    expect listed(list) == """
          A       1st   1 bar  p. 1
          B       1st  2 bars  p. 2
      (1–2) Repeat, then cut - TURN BACK to page 1
      Leave out: A (2nd), B (2nd)
      Leave out: A (5th), B (5th)
          A  3rd, 6th   1 bar  p. 1
      Leave out: B (3rd), A (4th)
      Leave out: B (6th), A (7th)
          B  4th, 7th  2 bars  p. 2
      9 bars, 2 jumps, 2 backward page turns

      """
  })

  texts = sheet.see(shorthand.drawn(list)).directions.words()
  expect texts.filter_map(text => text.strip_prefix("Leave out: ")).join("; ")
    == "A (2nd), B (2nd); B (3rd), A (4th); A (5th), B (5th); B (6th), A (7th)"
}
