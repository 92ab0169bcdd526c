// The command's options, its input and output, and the examples. The tests of other subjects run
// the command by the helpers at the top.
import server/scenarios { CommandResult, read_file, run_command, write_file }
import ./samples { evening, harbour_lights, hymn, lullaby, morning_song }
import ./shorthand

// Runs the scene on a simulated machine that has the real command, and a list in the file "song".
pub fn with_tool(scene: fn()) {
  scenarios.run(main, autostart: false, files: [("song", evening)], scene)
}

// What `--text` prints for a list in shorthand, which has to be accepted.
pub fn listed(directions: Str) -> Text {
  ran = run_command("--text", input: shorthand.list(directions))
  expect ran.exit_code == 0 and ran.stderr == ""
  ran.stdout
}

// The message for a list in shorthand, which has to be refused.
pub fn refused_with(directions: Str) -> Text {
  ran = run_command("--text", input: shorthand.list(directions))
  expect ran.exit_code == 1 and ran.stdout == ""
  ran.stderr.trim_prefix("roadmap: ").trim_end()
}

const order = """
  Evening
      Verse  1st  16 bars  pp. 1–2
  (1) Repeat - TURN BACK to page 1
      Verse  2nd  16 bars  pp. 1–2  Now the darkness gathers
      Amen   1st    1 bar  p. 2
  33 bars, 1 jump, 1 backward page turn

  """

test "prints or saves the order, from a file or standard input" with scenarios {
  with_tool(() => {
    expect run_command("song --text") == CommandResult { stdout: order }
    expect run_command("--text", input: evening) == CommandResult { stdout: order }
    expect run_command("song --text -o saved") == CommandResult {}
    expect read_file("saved") == order
  })
}

test "draws an SVG, in as many columns as it's allowed" with scenarios {
  with_tool(() => {
    wide = run_command("song").stdout
    expect wide.starts_with("<svg ") and wide.ends_with("</svg>\n")
    expect run_command("song --columns 1").stdout != wide
    expect run_command("song --columns 0").exit_code == 2
  })
}

test "a missing list, a list that isn't UTF-8 and a failed save each have their own exit code"
    with scenarios {
  with_tool(() => {
    expect run_command("x")
      == CommandResult { exit_code: 2, stderr: "roadmap: \"x\": no such file or folder\n" }
    expect run_command("song -o nowhere/saved").exit_code == 3
    write_file("latin", [0xe9])
    expect run_command("latin")
      == CommandResult { exit_code: 1, stderr: "roadmap: the list isn't saved as UTF-8 text\n" }
  })
}

test "the first example in README.md runs as shown" with scenarios {
  with_tool(() => {
    write_file("lullaby", lullaby)
    expect run_command("lullaby --text").stdout == """
      Lullaby
          Verse  1st  8 bars  pp. 1–2  The day is done
      (1) Repeat - TURN BACK to page 1
          Verse  2nd  8 bars  pp. 1–2  The stars come out
          Amen   1st  2 bars  p. 3
      18 bars, 1 jump, 1 backward page turn

      """
    expect run_command("lullaby -o lullaby.svg") == CommandResult {}
  })
}

test "the examples Harbour Lights and the hymn are listed in their sung order" with scenarios {
  with_tool(() => {
    write_file("harbour", harbour_lights)
    expect run_command("harbour --text").stdout == """
      Harbour Lights
          Intro        1st   4 bars  p. 1
          Verse        1st   8 bars  pp. 1–2  The boats come home
          Chorus       1st   8 bars  p. 2     Shine, harbour lights
          Turnaround   1st   2 bars  p. 3
      (1) Repeat - TURN BACK to page 1
          Verse        2nd   8 bars  pp. 1–2  The nets are dry
          Chorus       2nd   8 bars  p. 2     Shine, harbour lights
      (2) To ending 2
          Link         1st   2 bars  p. 3
      (3) Cut
      Leave out: Piano solo
          Bridge       1st  12 bars  pp. 3–4  Far from the shore
      (4) D.S. al Coda - TURN BACK to page 1
          Verse        3rd   8 bars  pp. 1–2  And when I sail (softly)
          Chorus       3rd   8 bars  p. 2     Shine, harbour lights
      (5) To Coda
          Last chorus  1st   6 bars  p. 5     Shine on, shine on
      74 bars, 5 jumps, 2 backward page turns

      """
    write_file("hymn", hymn)
    expect run_command("hymn --text").stdout == """
      Now the Day Is Over
          Verse  1st  8 bars  p. 12  Now the day is over
      (1) Repeat
          Verse  2nd  8 bars  p. 12  Now the darkness gathers
      (2) Repeat
          Verse  3rd  8 bars  p. 12  Jesus, give the weary
      (3) Repeat, then cut
      Leave out: Verse (4th)
          Verse  5th  8 bars  p. 12  When the morning wakens
          Amen   1st  2 bars  p. 12
      34 bars, 3 jumps, 0 backward page turns

      """
  })
}

test "the examples' directions say where each cut leads to" with scenarios {
  with_tool(() => {
    write_file("harbour", harbour_lights)
    expect run_command("harbour").stdout.contains(">Cut to Bridge<")
    write_file("hymn", hymn)
    expect run_command("hymn").stdout.contains(">Repeat, then cut to Verse (5th) › Amen<")
  })
}

type Slip = drop(u8) | double(u8) | move(u8, u8) | mistype(u8, u8, u8)
type Slips = List<Slip> where it.size <= 3

test "a list with slips in it is drawn or refused, and never crashes" (slips: Slips) {
  // The stated total is left out, since it would refuse most slips before they're drawn.
  example = if each(false, true) { morning_song } else { harbour_lights }
  var lines = example.split('\n')
    .filter(line => not line.is_empty() and not line.starts_with("total"))
    .map(line => concat([line, "\n"]))
  for slip in slips {
    match slip {
      :drop(at) => _ = lines.remove(Int(at) % lines.size)
      :double(at) => lines.push(lines[Int(at) % lines.size])
      :move(from, to) => {
        line = lines.remove(Int(from) % lines.size)
        lines.insert(Int(to) % lines.size, line)
      }
      :mistype(at, column, byte) => {
        edit line = lines[Int(at) % lines.size]
        line[Int(column) % line.size] = byte
      }
    }
  }

  options = Options { list: none, out: none, text: false }
  output = make(lines.flat_map(line => line), options) catch _ { return }
  expect output.text.contains(">END</text>")
}
