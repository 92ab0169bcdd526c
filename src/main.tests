// These tests run the real main on a simulated machine.
import server/scenarios { CommandResult, read_file, run_command, write_file }

const song = """
  title: Evening
  section: Verse, 16 bars, pages 1-2
    cue 2: Now the darkness gathers
  :|
  section: Amen, 1 bar, page 2
  """

const order = """
  Evening
      Verse  1st  16 bars  pp. 1–2
  (1) Repeat - TURN BACK to page 1
      Verse  2nd  16 bars  pp. 1–2  Now the darkness gathers
      Amen   1st    1 bar  p. 2
  33 bars, 1 jump, 1 backward page turn

  """

fn with_tool(scene: fn()) {
  scenarios.run(main, autostart: false, files: [("song", song)], scene)
}

test "prints or saves the order, from a file or standard input" with scenarios {
  with_tool(() => {
    expect run_command("song --text") == CommandResult { stdout: order }
    expect run_command("--text", input: song) == CommandResult { stdout: order }
    expect run_command("song --text -o saved") == CommandResult {}
    expect read_file("saved") == order
  })
}

test "draws an SVG, in as many columns as it's allowed" with scenarios {
  with_tool(() => {
    wide = run_command("song").stdout
    expect wide.starts_with("<svg ") and wide.ends_with("</svg>\n")
    expect run_command("song --columns 1").stdout != wide
    expect run_command("song --columns 0").exit_code == 2
  })
}

test "a refused list leaves the saved file alone" with scenarios {
  with_tool(() => {
    write_file("saved", "last week's")
    expect run_command("-o saved", input: "title: Silence")
      == CommandResult { exit_code: 1, stderr: "roadmap: the list has no sections\n" }
    expect read_file("saved") == "last week's"
  })
}

test "the list is never overwritten" with scenarios {
  with_tool(() => {
    expect run_command("song -o ./song").exit_code == 2
    expect read_file("song") == song
  })
}

test "files that can't be read or written" with scenarios {
  with_tool(() => {
    expect run_command("x")
      == CommandResult { exit_code: 2, stderr: "roadmap: \"x\": no such file or folder\n" }
    expect run_command("song -o nowhere/saved").exit_code == 3
    write_file("latin", [0xe9])
    expect run_command("latin")
      == CommandResult { exit_code: 1, stderr: "roadmap: the list isn't saved as UTF-8 text\n" }
  })
}
