import ./reader
import ./shorthand

// Each pass with its number, in brackets if it's cut, or else the reason for a refusal.
fn shown(directions: Str) -> Text {
  song = reader.read(shorthand.list(directions))
  all = list(song) catch refusal { return refusal.reason }
  all
    .map(pass => {
      name = "{song.sections[pass.section].name}{pass.number}"
      if pass.is_cut { "({name})" } else { name }
    })
    .join(" ")
}

const verses = "A; |:; B; C; :| 3 times; D"

test "a cut takes every pass of a section, or the one that it names" {
  expect shown(verses) == "A1 B1 C1 B2 C2 B3 C3 D1"
  expect shown("{verses}; cut: c") == "A1 B1 (C1) B2 (C2) B3 (C3) D1"
  expect shown("cut: B, pass 2; {verses}; cut: A") == "(A1) B1 C1 (B2) C2 B3 C3 D1"
}

test "a cut can run through several sections, in sung order" {
  expect shown("{verses}; cut: C, pass 1, through B, pass 3") == "A1 B1 (C1) (B2) (C2) (B3) C3 D1"
  expect shown("{verses}; cut: B, pass 2, through C") == "A1 B1 C1 (B2) (C2) B3 C3 D1"
  expect shown("{verses}; cut: A, through B; cut: B") == "(A1) (B1) C1 (B2) C2 (B3) C3 D1"
}

test "cutting the section that holds a mark leaves the mark in force" {
  expect shown("A; To Coda; B; D.C. al Coda; Coda; C; cut: B") == "A1 (B1) A2 C1"
}

test "a cut that makes no sense is refused" {
  expect shown("{verses}; cut: Bridge") == "no section is called Bridge"
  expect shown("{verses}; cut: B, pass 4") == "B has only 3 passes"
  expect shown("{verses}; cut: B, through D") == "say which pass of B it starts at"
  expect shown("{verses}; cut: D, through A") == "it ends before it starts"
  expect shown("{verses}; cut: A, through C, pass 3; cut: D") == "this leaves nothing to sing"
}

test "a cue needs its pass to exist, though it may be cut" {
  expect shown("A; cue 2: Again") == "A has only 1 pass"
  expect shown("A; cue 2: Again; :|; cut: A, pass 2") == "A1 (A2)"
}
