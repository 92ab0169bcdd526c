// The total of bars, and the one that a list may state.
import server/scenarios
import ./main { listed, refused_with, with_tool }
import ./score { Count, Refusal }
import ./shorthand { planned }
import ./wording

test "the total counts what's sung, and has to match the one that's stated" {
  expect planned("A; B; :|; C; cut: A, pass 2; total: 8 bars").bars == 8
  expect planned("A; B; :|; total: 3 bars") fails Refusal {
    reason: "the sung order comes to 6 bars",
    ..,
  }

  expect planned("section: A, {Int.max_value()} bars, page 1; :|") fails Refusal {
    reason: "the song has too many bars to count",
    ..,
  }
}

test "any total that's printed can be copied into the list" (number: Count) {
  bars = max(1, number / 10.pow(each(0..=18)))
  directions = "section: A, {bars} bars, page 1"
  summary = wording.summary(planned(directions))
  expect planned("{directions}; total: {summary.cut_text(", ").0}").bars == bars
}

test "a total may have its comma" with scenarios {
  with_tool(() => {
    expect listed("section: A, 2 bars, page 1; :| 600 times; total: 1,200 bars") == """
          A        1st  2 bars  p. 1
      (1–599) Repeat
          A  2nd–600th  2 bars  p. 1
      1,200 bars, 599 jumps, 0 backward page turns

      """
  })
}

test "a total that counts a cut pass is refused" with scenarios {
  list = """
    |:
    section: Verse, 8 bars, page 1
    :| 3 times
    section: Amen, 2 bars, page 1
    cut: Verse, pass 2
    total: 26 bars
    """
  with_tool(() => {
    expect refused_with(list) == `line 6, "total: 26 bars": the sung order comes to 18 bars`
  })
}
