import server/scenarios { CommandResult, read_file, run_command, write_file }
import ./main { with_tool }
import ./shorthand

test "a map of any shape fits the sheet, and is hard to read just below three quarters" {
  expect fit(833, 1041) == Fit { width_mm: 200, height_mm: 250, is_hard_to_read: false }
  expect fit(1111, 500) == Fit { width_mm: 200, height_mm: 90, is_hard_to_read: false }
  expect fit(1112, 500) == Fit { width_mm: 200, height_mm: 90, is_hard_to_read: true }
  expect fit(1000, 1388) == Fit { width_mm: 180, height_mm: 250, is_hard_to_read: false }
  expect fit(1000, 1389) == Fit { width_mm: 180, height_mm: 250, is_hard_to_read: true }
  expect fit(400, 1_000_000) == Fit { width_mm: 1, height_mm: 250, is_hard_to_read: true }
  expect fit(1_000_000, 200) == Fit { width_mm: 200, height_mm: 1, is_hard_to_read: true }
}

test "a large map is shrunk to fit, with a warning if that's by more than a quarter"
    with scenarios {
  warning = "roadmap: warning: the map was shrunk to fit one sheet, and may be hard to read\n"
  (directions, columns, size, stderr) = each(
    ("A; B; C; D", 4, "width='186mm' height='48mm'", ""),
    ("A; Segno; B; Segno 2; C; D; D.C.; D.S.; D.S. 2", 4, "width='200mm' height='106mm'", ""),
    ("A; :| 31 times", 4, "width='105mm' height='215mm'", ""),
    ("A; :| 55 times", 4, "width='79mm' height='250mm'", ""),
    ("A; :| 56 times", 4, "width='78mm' height='250mm'", warning),
    ("A; B; C; D; E; F; G; H", 8, "width='200mm' height='26mm'", warning),
  )
  with_tool(() => {
    write_file("list", shorthand.list(directions))
    expect run_command("list --columns {columns} -o saved") == CommandResult { stderr }
    stdout = read_file("saved") else panic("the map isn't saved")
    expect stdout.contains(size)
    expect run_command("list --columns {columns}") == CommandResult { stdout, stderr }
    expect run_command("list --columns {columns} --text").stderr == ""
  })
}

test "a tall map leaves room for a browser's margins on Letter" with scenarios {
  directions = "section: Intro, bars 1-4, page 1; |:; section: Vamp, 8 bars, page 1; :| 6 times; "
    + "section: Amen, 2 bars, page 1; cut: bars 7-8"
  with_tool(() => {
    ran = run_command("", input: shorthand.list(directions))
    expect ran.stdout.lines()[1].trim() == "width='128mm' height='250mm'"
    expect ran.exit_code == 0 and ran.stderr == ""
  })
}
