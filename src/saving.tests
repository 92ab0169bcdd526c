// Which files `--out` replaces, and which it leaves alone.
import random
import server/scenarios { CommandResult, read_file, read_file_bytes, run_command, write_file }
import ./main { with_tool }
import ./samples { evening, line_breaks }

const spaces: List<Text> = ["", "", " ", "\t ", "\u{a0}", "\u{2009}", "\u{3000}"]

// None of these starts with "section:".
const other_lines: List<Text> = [
  "",
  "title: Été",
  "section",
  "sections: 2",
  "section 2: Verse",
  "sec tion: Verse",
  "# section: Verse, 8 bars, page 1",
  "cue: section: Verse",
  "    Section  1st  8 bars  p. 1  Altos: hum",
]

fn pick(edit rng: random.Rng, choices: [Text]) -> Text { choices[rng.below(choices.size)] }

// A file as some editor might save it.
fn made_up_file(edit rng: random.Rng, has_section: Bool) -> List<u8> {
  var lines = List.filled_by(rng.below(4), _ => pick(edit rng, other_lines))
  if has_section {
    heading = pick(edit rng, ["section", "Section", "SECTION"]) + pick(edit rng, spaces)
    value = pick(edit rng, ["", " Verse, 8 bars, page 1", "Été, eight bars"])
    lines.insert(rng.below(lines.size + 1), "{heading}:{value}")
  }

  var text = ""
  for at, line in lines {
    if at > 0 { text.add(pick(edit rng, line_breaks)) }
    text.add(pick(edit rng, spaces) + line)
  }

  units = "\u{feff}{text}".to_utf16()
  utf8 = concat([pick(edit rng, ["", "\u{feff}"]), text])
  match rng.below(6) {
    0 => units.flat_map(unit => concat([unit.le_bytes()]))
    1 => units.flat_map(unit => concat([unit.be_bytes()]))
    2 | 3 => utf8.replace("é", [0xe9])  // as in Latin-1
    else => utf8
  }
}

test "a refused list leaves the saved file alone" with scenarios {
  with_tool(() => {
    write_file("saved", "last week's")
    expect run_command("-o saved", input: "title: Silence")
      == CommandResult { exit_code: 1, stderr: "roadmap: the list has no sections\n" }
    expect read_file("saved") == "last week's"
  })
}

test "saving never overwrites the list that was read" with scenarios {
  with_tool(() => {
    expect run_command("song -o ./song").exit_code == 2
    expect run_command("-o song", input: evening).exit_code == 2
    expect read_file("song") == evening
  })
}

test "saving never overwrites another song's list, a draft, or a list piped in with a line added"
    with scenarios {
  draft = "# not finished\r\n  Section: Verse, eight bars\r\n"
  command = each("-o song grace", "-o song", "--text -o draft")
  with_tool(() => {
    write_file("grace", "title: Grace\nsection: Amen, 2 bars, page 1\n")
    write_file("draft", draft)
    ran = run_command(command, input: "{evening}\ncut: Amen")
    expect read_file("song") == evening and read_file("draft") == draft
    expect ran.exit_code == 2 and ran.stdout == ""
    expect ran.stderr.contains("--out would overwrite a list")
  })
}

test "a file is kept if any line starts a section, however it's typed, and else it's replaced"
    with scenarios {
  with_tool(() => {
    var rng = random.new(1)
    for _ in 0..400 {
      has_section = rng.below(2) == 0
      file = made_up_file(edit rng, has_section)
      command = pick(edit rng, ["song", "song --text"])
      write_file("saved", file)
      ran = run_command("{command} -o saved")
      if has_section {
        expect ran.exit_code == 2 and ran.stderr.contains("overwrite")
        expect read_file_bytes("saved") == file
      } else {
        expect ran == CommandResult {}
        expect read_file("saved") == run_command(command).stdout
      }
    }
  })
}
