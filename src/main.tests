// The command's options, its input and output, and the examples. The tests of other subjects run
// the command by the helpers at the top.
import server/scenarios { CommandResult, read_file, run_command, write_file }
import ./samples { evening, harbour_lights, hymn, morning_song }
import ./shorthand

// Runs the scene on a simulated machine that has the real command, and a list in the file "song".
pub fn with_tool(scene: fn()) {
  scenarios.run(main, autostart: false, files: [("song", evening)], scene)
}

// What `--text` prints for a list in shorthand, which has to be accepted.
pub fn listed(directions: Str) -> Text {
  ran = run_command("--text", input: shorthand.list(directions))
  expect ran.exit_code == 0 and ran.stderr == ""
  ran.stdout
}

// The message for a list in shorthand, which has to be refused.
pub fn refused_with(directions: Str) -> Text {
  ran = run_command("--text", input: shorthand.list(directions))
  expect ran.exit_code == 1 and ran.stdout == ""
  ran.stderr.trim_prefix("roadmap: ").trim_end()
}

const order = """
  Evening
      Verse  1st  16 bars  pp. 1–2
  (1) Repeat - TURN BACK to page 1
      Verse  2nd  16 bars  pp. 1–2  Now the darkness gathers
      Amen   1st    1 bar  p. 2
  33 bars, 1 jump, 1 backward page turn

  """

test "prints or saves the order, from a file or standard input" with scenarios {
  with_tool(() => {
    expect run_command("song --text") == CommandResult { stdout: order }
    expect run_command("--text", input: evening) == CommandResult { stdout: order }
    expect run_command("song --text -o saved") == CommandResult {}
    expect read_file("saved") == order
  })
}

test "draws an SVG, in as many columns as it's allowed" with scenarios {
  with_tool(() => {
    wide = run_command("song").stdout
    expect wide.starts_with("<svg ") and wide.ends_with("</svg>\n")
    expect run_command("song --columns 1").stdout != wide
    expect run_command("song --columns 0").exit_code == 2
  })
}

test "files that can't be read or written" with scenarios {
  with_tool(() => {
    expect run_command("x")
      == CommandResult { exit_code: 2, stderr: "roadmap: \"x\": no such file or folder\n" }
    expect run_command("song -o nowhere/saved").exit_code == 3
    write_file("latin", [0xe9])
    expect run_command("latin")
      == CommandResult { exit_code: 1, stderr: "roadmap: the list isn't saved as UTF-8 text\n" }
  })
}

test "the examples" with scenarios {
  with_tool(() => {
    write_file("harbour", harbour_lights)
    expect run_command("harbour --text").stdout == """
      Harbour Lights
          Intro        1st   4 bars  p. 1
          Verse        1st   8 bars  pp. 1–2  The boats come home
          Chorus       1st   8 bars  p. 2     Shine, harbour lights
          Turnaround   1st   2 bars  p. 3
      (1) Repeat - TURN BACK to page 1
          Verse        2nd   8 bars  pp. 1–2  The nets are dry
          Chorus       2nd   8 bars  p. 2     Shine, harbour lights
      (2) To ending 2
          Link         1st   2 bars  p. 3
      (3) Cut
      Leave out: Piano solo
          Bridge       1st  12 bars  pp. 3–4  Far from the shore
      (4) D.S. al Coda - TURN BACK to page 1
          Verse        3rd   8 bars  pp. 1–2  And when I sail (softly)
          Chorus       3rd   8 bars  p. 2     Shine, harbour lights
      (5) To Coda
          Last chorus  1st   6 bars  p. 5     Shine on, shine on
      74 bars, 5 jumps, 2 backward page turns

      """
    write_file("hymn", hymn)
    expect run_command("hymn --text").stdout == """
      Now the Day Is Over
          Verse  1st  8 bars  p. 12  Now the day is over
      (1) Repeat
          Verse  2nd  8 bars  p. 12  Now the darkness gathers
      (2) Repeat
          Verse  3rd  8 bars  p. 12  Jesus, give the weary
      (3) Repeat, then cut
      Leave out: Verse (4th)
          Verse  5th  8 bars  p. 12  When the morning wakens
          Amen   1st  2 bars  p. 12
      34 bars, 3 jumps, 0 backward page turns

      """
  })
}

test "the examples' directions say where each cut leads to" with scenarios {
  with_tool(() => {
    write_file("harbour", harbour_lights)
    expect run_command("harbour").stdout.contains(">Cut to Bridge<")
    write_file("hymn", hymn)
    expect run_command("hymn").stdout.contains(">Repeat, then cut to Verse (5th) › Amen<")
  })
}

const da_capo = "section: A, 2 bars, page 1; To Coda; section: B, 3 bars, page 2; D.C. al Coda; "
  + "Coda; section: C, 4 bars, page 3"

const dal_segno = "section: A, 2 bars, page 1; Segno; section: B, 3 bars, page 2; To Coda; "
  + "section: C, 4 bars, page 3; D.S. al Coda; Coda; section: D, 5 bars, page 4"

test "the jump to the coda is a cut if its return is cut out" with scenarios {
  with_tool(() => {
    expect listed("{da_capo}; cut: A, pass 1, through B") == """
      Leave out: A (1st), B
          A  2nd  2 bars  p. 1
      (1) Cut
          C  1st  4 bars  p. 3
      6 bars, 1 jump, 0 backward page turns

      """
    expect listed("{dal_segno}; cut: B, pass 1, through C") == """
          A  1st  2 bars  p. 1
      Leave out: B (1st), C
          B  2nd  3 bars  p. 2
      (1) Cut
          D  1st  5 bars  p. 4
      10 bars, 1 jump, 0 backward page turns

      """
    expect listed("{dal_segno}; cut: C") == """
          A  1st  2 bars  p. 1
          B  1st  3 bars  p. 2
      (1) Cut
      Leave out: C
          B  2nd  3 bars  p. 2
      (2) To Coda
          D  1st  5 bars  p. 4
      13 bars, 2 jumps, 0 backward page turns

      """
  })
}

test "a jump that skips its ending is just a cut, and its leg folds by that name" with scenarios {
  endings = "|:; section: A, 2 bars, page 1; ending 1; section: B, 3 bars, page 2; :|; "
    + "ending 2-3; section: C, 4 bars, page 3; :|; ending 4; section: D, 5 bars, page 4"
  with_tool(() => {
    expect listed("{endings}; cut: C, pass 2") == """
          A  1st  2 bars  p. 1
          B  1st  3 bars  p. 2
      (1) Repeat - TURN BACK to page 1
          A  2nd  2 bars  p. 1
      (2) To ending 2–3
          C  1st  4 bars  p. 3
      (3) Repeat - TURN BACK to page 1
          A  3rd  2 bars  p. 1
      (4) Cut
      Leave out: C (2nd)
          A  4th  2 bars  p. 1
      (5) To ending 4
          D  1st  5 bars  p. 4
      20 bars, 5 jumps, 2 backward page turns

      """
    expect listed("{endings}; cut: B; cut: C") == """
          A      1st  2 bars  p. 1
      (1–3) Cut
      Leave out: B
      Leave out: C (1st)
      Leave out: C (2nd)
          A  2nd–4th  2 bars  p. 1
      (4) To ending 4
          D      1st  5 bars  p. 4
      13 bars, 4 jumps, 0 backward page turns

      """
    expect run_command("", input: shorthand.list("{endings}; cut: B; cut: C")).stdout
      .contains(">Cut to A (2nd–4th)<")
  })
}

test "so is a jump that skips its coda" with scenarios {
  codas = "Segno; section: A, bars 1-2, page 1; To Coda; section: B, 3 bars, page 2; To Coda 2; "
    + "section: C, 4 bars, page 3; D.S. al Coda; Coda; section: D, 5 bars, page 4; "
    + "D.S. al Coda 2; Coda 2; section: E, 6 bars, page 5"
  with_tool(() => {
    expect listed("{codas}; cut: D") == """
          A  1st  2 bars  b. 1–2    p. 1
          B  1st  3 bars  b. 3–5    p. 2
          C  1st  4 bars  b. 6–9    p. 3
      (1) D.S. al Coda - after bar 9 go to bar 1 - TURN BACK to page 1
          A  2nd  2 bars  b. 1–2    p. 1
      (2) Cut - after bar 2 go to bar 1, page 1
      Leave out: D b. 10–14
          A  3rd  2 bars  b. 1–2    p. 1
          B  2nd  3 bars  b. 3–5    p. 2
      (3) To Coda 2 - after bar 5 go to bar 15, page 5
          E  1st  6 bars  b. 15–20  p. 5
      22 bars, 3 jumps, 1 backward page turn

      """
  })
}

test "a cut that has no arrow still has a note" with scenarios {
  with_tool(() => {
    expect listed("{dal_segno}; cut: B, pass 2") == """
          A  1st  2 bars  p. 1
          B  1st  3 bars  p. 2
          C  1st  4 bars  p. 3
      Ignore D.S. al Coda after C. Leave out: B (2nd)
          D  1st  5 bars  p. 4
      14 bars, 0 jumps, 0 backward page turns

      """
    expect listed("{dal_segno}; cut: A; cut: D") == """
      Leave out: A
          B  1st  3 bars  p. 2
          C  1st  4 bars  p. 3
      (1) D.S. al Coda - TURN BACK to page 2
          B  2nd  3 bars  p. 2
      Stop after B (2nd). Leave out: D
      10 bars, 1 jump, 1 backward page turn

      """
    repeats = "|:; section: A, 2 bars, page 1; :|; |:; section: B, 3 bars, page 2; :|; "
      + "section: C, 4 bars, page 3; section: D, 5 bars, page 4"
    expect listed("{repeats}; cut: A, pass 2; cut: C; cut: B, pass 2") == """
          A  1st  2 bars  p. 1
      Ignore Repeat after A (1st). Leave out: A (2nd)
          B  1st  3 bars  p. 2
      (1) Cut
      Leave out: B (2nd), C
          D  1st  5 bars  p. 4
      10 bars, 1 jump, 0 backward page turns

      """
  })
}

test "a numbered list has a column for its bars" with scenarios {
  with_tool(() => {
    expect listed("section: A, bars 1-1000, pages 1-2; section: B, 1 bar, page 2; cue: Amen") == """
          A  1st  1,000 bars  b. 1–1000  pp. 1–2
          B  1st       1 bar  b. 1001    p. 2     Amen
      1,001 bars, 0 jumps, 0 backward page turns

      """
  })
}

test "a numbered list's jumps say where they leave and land" with scenarios {
  list = """
    title: Evening Song
    section: Intro, bars 1-4, page 1
    Segno
    section: Verse, 16 bars, pages 1-2
      cue 1: The day is done
      cue 2: The stars come out
    To Coda
    section: Bridge, bars 21-28, page 3
    D.S. al Coda
    Coda
    section: Amen, bar 29, page 4
    """
  with_tool(() => {
    expect listed(list) == """
      Evening Song
          Intro   1st   4 bars  b. 1–4    p. 1
          Verse   1st  16 bars  b. 5–20   pp. 1–2  The day is done
          Bridge  1st   8 bars  b. 21–28  p. 3
      (1) D.S. al Coda - after bar 28 go to bar 5 - TURN BACK to page 1
          Verse   2nd  16 bars  b. 5–20   pp. 1–2  The stars come out
      (2) To Coda - after bar 20 go to bar 29, page 4
          Amen    1st    1 bar  b. 29     p. 4
      45 bars, 2 jumps, 1 backward page turn

      """
    expect listed(list + "; cut: Verse, pass 2")
      .lines()
      .has("Ignore D.S. al Coda after Bridge b. 21–28. Leave out: Verse b. 5–20 (2nd)")
  })
}

test "a cut by bar splits its section, and the cue goes with the first part that's sung"
    with scenarios {
  list = """
    section: Intro, bars 1-4, page 2
    |:
    section: Verse, bars 5-20, pages 2-3
      page 3 starts at bar 13
      cue 1: When I am down
      cue 2: There is no life
    :|
    section: Solo, 8 bars, page 4
    section: Close, 4 bars, page 5
    cut: bars 5-12, pass 2
    cut: Solo
    total: 32 bars
    """
  with_tool(() => {
    expect listed(list) == """
          Intro  1st  4 bars  b. 1–4    p. 2
          Verse  1st  8 bars  b. 5–12   p. 2  When I am down
          Verse  1st  8 bars  b. 13–20  p. 3
      (1) Repeat, then cut - after bar 20 go to bar 13, page 3
      Leave out: Verse b. 5–12 (2nd)
          Verse  2nd  8 bars  b. 13–20  p. 3  There is no life
      (2) Cut - after bar 20 go to bar 29, page 5
      Leave out: Solo b. 21–28
          Close  1st  4 bars  b. 29–32  p. 5
      32 bars, 2 jumps, 0 backward page turns

      """
  })
}

test "cuts by bar may overlap and cross sections, and a section's name comes first" with scenarios {
  list = """
    section: Verse, bars 101-116, pages 7-9
      page 8 starts at bar 105
      page 9 starts at bar 113
      cue: Gloria
    section: Chorus, 8 bars, page 9
    section: Bars 1-8, 8 bars, page 10
    cut: bars 111-114
    cut: bars 113-118
    cut: Bars 1-8
    """
  with_tool(() => {
    expect listed(list) == """
          Verse   1st  10 bars  b. 101–110  pp. 7–8  Gloria
      (1) Cut - after bar 110 go to bar 119, page 9
      Leave out: Verse b. 111–116, Chorus b. 117–118
          Chorus  1st   6 bars  b. 119–124  p. 9
      Stop after Chorus b. 119–124. Leave out: Bars 1-8 b. 125–132
      16 bars, 1 jump, 0 backward page turns

      """
  })
}

test "a stretch may run from one bar to another, over a return" with scenarios {
  list = """
    section: A, bars 1-8, page 1
    To Coda
    section: B, 4 bars, pages 2-3
    D.C. al Coda
    Coda
    section: C, 4 bars, page 4
    cut: bar 5, pass 1, through bar 4
    cut: bar 16
    """
  with_tool(() => {
    expect listed(list) == """
          A  1st  4 bars  b. 1–4    p. 1
      Leave out: A b. 5–8 (1st), B b. 9–12, A b. 1–4 (2nd)
          A  2nd  4 bars  b. 5–8    p. 1
      (1) Cut - after bar 8 go to bar 13, page 4
          C  1st  3 bars  b. 13–15  p. 4
      Stop after C b. 13–15. Leave out: C b. 16
      11 bars, 1 jump, 0 backward page turns

      """
  })
}

test "a stretch may have a bar at one end and a section at the other" with scenarios {
  list = """
    |:
    section: Verse, bars 997-1004, pages 1-2
      page 2 starts at bar 1001
    ending 1
    section: Turn, 2 bars, page 2
    :|
    ending 2
    section: Link, 2 bars, page 3
    section: Amen, 2 bars, page 3
    cut: bar 1003, pass 1, through Turn
    cut: Link, through bar 1009
    """
  with_tool(() => {
    expect listed(list) == """
          Verse  1st  6 bars  b. 997–1002   pp. 1–2
      (1) Cut - after bar 1002 go to bar 997 - TURN BACK to page 1
      Leave out: Verse b. 1003–1004 (1st), Turn b. 1005–1006
          Verse  2nd  6 bars  b. 997–1002   pp. 1–2
          Verse  2nd  2 bars  b. 1003–1004  p. 2
      (2) Cut - after bar 1004 go to bar 1010, page 3
      Leave out: Link b. 1007–1008, Amen b. 1009
          Amen   1st   1 bar  b. 1010       p. 3
      15 bars, 2 jumps, 1 backward page turn

      """
  })
}

test "a second ending's bars are in their first pass, and a stretch can run into them"
    with scenarios {
  list = "|:; section: Verse, bars 1-8, page 1; ending 1; section: First, 2 bars, page 1; :|; "
    + "ending 2; section: Second, 4 bars, page 1"
  (cut, expected) = each(
    ("bars 7-12, pass 1", "Verse b. 7–8 (1st), First b. 9–10; Second b. 11–12"),
    ("bar 7, pass 2, through bar 12", "Verse b. 7–8 (2nd), Second b. 11–12"),
  )
  with_tool(() => {
    text = listed("{list}; cut: {cut}")
    expect text.lines().filter_map(line => line.strip_prefix("Leave out: ")).join("; ") == expected
    expect refused_with("{list}; cut: bars 7-12, pass 2").ends_with("bar 9 has only 1 pass")
  })
}

test "a vamp is listed once, but a last time round that reads on keeps its own leg" with scenarios {
  with_tool(() => {
    expect listed("|:; section: Vamp, 2 bars, page 3; :| 8 times; section: Amen, 4 bars, page 3")
      == """
            Vamp      1st  2 bars  p. 3
        (1–6) Repeat
            Vamp  2nd–7th  2 bars  p. 3
        (7) Repeat
            Vamp      8th  2 bars  p. 3
            Amen      1st  4 bars  p. 3
        20 bars, 7 jumps, 0 backward page turns

        """
    expect listed("|:; section: Vamp, 2 bars, page 1; :| 3 times; section: Amen, 1 bar, page 1")
      == """
            Vamp  1st  2 bars  p. 1
        (1) Repeat
            Vamp  2nd  2 bars  p. 1
        (2) Repeat
            Vamp  3rd  2 bars  p. 1
            Amen  1st   1 bar  p. 1
        7 bars, 2 jumps, 0 backward page turns

        """
  })
}

test "a folded jump has its bars, and its page or warning" with scenarios {
  with_tool(() => {
    expect listed(
      "title: Stay with Me; section: Intro, bars 1-4, page 1; |:; "
        + "section: Call, 4 bars, page 1; cue: Cantor; section: Answer, 4 bars, page 2; "
        + "cue: All; :| 12 times"
    ) == """
      Stay with Me
          Intro        1st  4 bars  b. 1–4   p. 1
          Call         1st  4 bars  b. 5–8   p. 1  Cantor
          Answer       1st  4 bars  b. 9–12  p. 2  All
      (1–11) Repeat - after bar 12 go to bar 5 - TURN BACK to page 1
          Call    2nd–12th  4 bars  b. 5–8   p. 1  Cantor
          Answer  2nd–12th  4 bars  b. 9–12  p. 2  All
      100 bars, 11 jumps, 11 backward page turns

      """
    expect listed(
      "|:; section: Refrain, 8 bars, page 1; ending 1-4; section: Turn, 2 bars, page 2; :|; "
        + "ending 5; section: Close, 4 bars, page 2"
    ) == """
          Refrain      1st  8 bars  p. 1
          Turn         1st  2 bars  p. 2
      (1–3) Repeat - TURN BACK to page 1
          Refrain  2nd–4th  8 bars  p. 1
          Turn     2nd–4th  2 bars  p. 2
      (4) Repeat - TURN BACK to page 1
          Refrain      5th  8 bars  p. 1
      (5) To ending 5
          Close        1st  4 bars  p. 2
      52 bars, 5 jumps, 4 backward page turns

      """
  })
}

test "a different cue or jump ends a run of alike legs" with scenarios {
  with_tool(() => {
    expect listed("section: Chant, 8 bars, page 5; cue: Ubi caritas; cue 4: Humming; :| 7 times")
      == """
            Chant      1st  8 bars  p. 5  Ubi caritas
        (1–2) Repeat
            Chant  2nd–3rd  8 bars  p. 5  Ubi caritas
        (3) Repeat
            Chant      4th  8 bars  p. 5  Humming
        (4–6) Repeat
            Chant  5th–7th  8 bars  p. 5  Ubi caritas
        56 bars, 6 jumps, 0 backward page turns

        """
    expect listed(
      "section: Intro, 4 bars, page 1; Segno; |:; section: Vamp, 2 bars, page 2; :| 4 times; "
        + "To Coda; section: Bridge, 8 bars, page 3; D.S. al Coda with repeats; Coda; "
        + "section: Amen, 2 bars, page 4"
    ) == """
          Intro       1st  4 bars  p. 1
          Vamp        1st  2 bars  p. 2
      (1–2) Repeat
          Vamp    2nd–3rd  2 bars  p. 2
      (3) Repeat
          Vamp        4th  2 bars  p. 2
          Bridge      1st  8 bars  p. 3
      (4) D.S. al Coda with repeats - TURN BACK to page 2
          Vamp        5th  2 bars  p. 2
      (5–7) Repeat
          Vamp    6th–8th  2 bars  p. 2
      (8) To Coda
          Amen        1st  2 bars  p. 4
      30 bars, 8 jumps, 1 backward page turn

      """
    expect listed("section: Chant, bars 1-8, page 1; :| 4 times; D.C.") == """
          Chant      1st  8 bars  b. 1–8  p. 1
      (1–3) Repeat - after bar 8 go to bar 1, page 1
          Chant  2nd–4th  8 bars  b. 1–8  p. 1
      (4) D.C. - after bar 8 go to bar 1, page 1
          Chant      5th  8 bars  b. 1–8  p. 1
      40 bars, 4 jumps, 0 backward page turns

      """
  })
}

test "a folded leg names no pass that's cut, and keeps every note" with scenarios {
  with_tool(() => {
    list = "A; :| 7 times; cut: A, pass 2; cut: A, pass 4; cut: A, pass 6"
    expect listed(list) == """
          A            1st  1 bar  p. 1
      (1–3) Repeat, then cut
      Leave out: A (2nd)
      Leave out: A (4th)
      Leave out: A (6th)
          A  3rd, 5th, 7th  1 bar  p. 1
      4 bars, 3 jumps, 0 backward page turns

      """
    expect run_command("", input: shorthand.list(list)).stdout
      .contains(">Repeat, then cut to A (3rd, 5th, 7th)<")
  })
}

test "a total may have its comma" with scenarios {
  with_tool(() => {
    expect listed("section: A, 2 bars, page 1; :| 600 times; total: 1,200 bars") == """
          A        1st  2 bars  p. 1
      (1–599) Repeat
          A  2nd–600th  2 bars  p. 1
      1,200 bars, 599 jumps, 0 backward page turns

      """
  })
}

type Slip = drop(u8) | double(u8) | move(u8, u8) | mistype(u8, u8, u8)
type Slips = List<Slip> where it.size <= 3

test "a list with slips in it is drawn or refused, and never crashes" (slips: Slips) {
  // The stated total is left out, since it would refuse most slips before they're drawn.
  example = if each(false, true) { morning_song } else { harbour_lights }
  var lines = example.split('\n')
    .filter(line => not line.is_empty() and not line.starts_with("total"))
    .map(line => concat([line, "\n"]))
  for slip in slips {
    match slip {
      :drop(at) => _ = lines.remove(Int(at) % lines.size)
      :double(at) => lines.push(lines[Int(at) % lines.size])
      :move(from, to) => {
        line = lines.remove(Int(from) % lines.size)
        lines.insert(Int(to) % lines.size, line)
      }
      :mistype(at, column, byte) => {
        edit line = lines[Int(at) % lines.size]
        line[Int(column) % line.size] = byte
      }
    }
  }

  options = Options { list: none, out: none, text: false }
  output = make(lines.flat_map(line => line), options) catch _ { return }
  expect output.text.contains(">END</text>")
}
