// What the command calls a cut's jump, and what its notes say.
import server/scenarios { run_command }
import ./main { listed, with_tool }
import ./shorthand

const da_capo = "section: A, 2 bars, page 1; To Coda; section: B, 3 bars, page 2; D.C. al Coda; "
  + "Coda; section: C, 4 bars, page 3"

const dal_segno = "section: A, 2 bars, page 1; Segno; section: B, 3 bars, page 2; To Coda; "
  + "section: C, 4 bars, page 3; D.S. al Coda; Coda; section: D, 5 bars, page 4"

test "the jump to the coda is a cut if its return is cut out" with scenarios {
  with_tool(() => {
    expect listed("{da_capo}; cut: A, pass 1, through B") == """
      Leave out: A (1st), B
          A  2nd  2 bars  p. 1
      (1) Cut
          C  1st  4 bars  p. 3
      6 bars, 1 jump, 0 backward page turns

      """
    expect listed("{dal_segno}; cut: B, pass 1, through C") == """
          A  1st  2 bars  p. 1
      Leave out: B (1st), C
          B  2nd  3 bars  p. 2
      (1) Cut
          D  1st  5 bars  p. 4
      10 bars, 1 jump, 0 backward page turns

      """
    expect listed("{dal_segno}; cut: C") == """
          A  1st  2 bars  p. 1
          B  1st  3 bars  p. 2
      (1) Cut
      Leave out: C
          B  2nd  3 bars  p. 2
      (2) To Coda
          D  1st  5 bars  p. 4
      13 bars, 2 jumps, 0 backward page turns

      """
  })
}

test "a jump that skips its ending is just a cut, and its leg folds by that name" with scenarios {
  endings = "|:; section: A, 2 bars, page 1; ending 1; section: B, 3 bars, page 2; :|; "
    + "ending 2-3; section: C, 4 bars, page 3; :|; ending 4; section: D, 5 bars, page 4"
  with_tool(() => {
    expect listed("{endings}; cut: C, pass 2") == """
          A  1st  2 bars  p. 1
          B  1st  3 bars  p. 2
      (1) Repeat - TURN BACK to page 1
          A  2nd  2 bars  p. 1
      (2) To ending 2–3
          C  1st  4 bars  p. 3
      (3) Repeat - TURN BACK to page 1
          A  3rd  2 bars  p. 1
      (4) Cut
      Leave out: C (2nd)
          A  4th  2 bars  p. 1
      (5) To ending 4
          D  1st  5 bars  p. 4
      20 bars, 5 jumps, 2 backward page turns

      """
    expect listed("{endings}; cut: B; cut: C") == """
          A      1st  2 bars  p. 1
      (1–3) Cut
      Leave out: B
      Leave out: C (1st)
      Leave out: C (2nd)
          A  2nd–4th  2 bars  p. 1
      (4) To ending 4
          D      1st  5 bars  p. 4
      13 bars, 4 jumps, 0 backward page turns

      """
    expect run_command("", input: shorthand.list("{endings}; cut: B; cut: C")).stdout
      .contains(">Cut to A (2nd–4th)<")
  })
}

test "a jump that skips its coda is just a cut" with scenarios {
  codas = "Segno; section: A, bars 1-2, page 1; To Coda; section: B, 3 bars, page 2; To Coda 2; "
    + "section: C, 4 bars, page 3; D.S. al Coda; Coda; section: D, 5 bars, page 4; "
    + "D.S. al Coda 2; Coda 2; section: E, 6 bars, page 5"
  with_tool(() => {
    expect listed("{codas}; cut: D") == """
          A  1st  2 bars  b. 1–2    p. 1
          B  1st  3 bars  b. 3–5    p. 2
          C  1st  4 bars  b. 6–9    p. 3
      (1) D.S. al Coda - after bar 9 go to bar 1 - TURN BACK to page 1
          A  2nd  2 bars  b. 1–2    p. 1
      (2) Cut - after bar 2 go to bar 1, page 1
      Leave out: D b. 10–14
          A  3rd  2 bars  b. 1–2    p. 1
          B  2nd  3 bars  b. 3–5    p. 2
      (3) To Coda 2 - after bar 5 go to bar 15, page 5
          E  1st  6 bars  b. 15–20  p. 5
      22 bars, 3 jumps, 1 backward page turn

      """
  })
}

test "a cut that has no arrow still has a note" with scenarios {
  with_tool(() => {
    expect listed("{dal_segno}; cut: B, pass 2") == """
          A  1st  2 bars  p. 1
          B  1st  3 bars  p. 2
          C  1st  4 bars  p. 3
      Ignore D.S. al Coda after C. Leave out: B (2nd)
          D  1st  5 bars  p. 4
      14 bars, 0 jumps, 0 backward page turns

      """
    expect listed("{dal_segno}; cut: A; cut: D") == """
      Leave out: A
          B  1st  3 bars  p. 2
          C  1st  4 bars  p. 3
      (1) D.S. al Coda - TURN BACK to page 2
          B  2nd  3 bars  p. 2
      Stop after B (2nd). Leave out: D
      10 bars, 1 jump, 1 backward page turn

      """
    repeats = "|:; section: A, 2 bars, page 1; :|; |:; section: B, 3 bars, page 2; :|; "
      + "section: C, 4 bars, page 3; section: D, 5 bars, page 4"
    expect listed("{repeats}; cut: A, pass 2; cut: C; cut: B, pass 2") == """
          A  1st  2 bars  p. 1
      Ignore Repeat after A (1st). Leave out: A (2nd)
          B  1st  3 bars  p. 2
      (1) Cut
      Leave out: B (2nd), C
          D  1st  5 bars  p. 4
      10 bars, 1 jump, 0 backward page turns

      """
  })
}
