import ./shorthand

// Each pass with its number, in brackets if it's cut, or else the reason for a refusal. One that's
// partly cut has the bars that are left.
fn shown(directions: Str) -> Text {
  song = shorthand.parsed(directions)
  all = list(song) catch refusal { return refusal.reason }
  all
    .map(pass => {
      name = "{song.sections[pass.section].name}{pass.number}"
      if pass.sung.is_empty() { return "({name})" }
      if pass.sung == [song.sections[pass.section].bars] { return name }
      "{name}[{pass.sung.map(bars => "{bars.first}-{bars.last}").join(" ")}]"
    })
    .join(" ")
}

const verses = "A; |:; B; C; :| 3 times; D"

test "a cut takes every pass of a section, or the one that it names" {
  expect shown(verses) == "A1 B1 C1 B2 C2 B3 C3 D1"
  expect shown("{verses}; cut: c") == "A1 B1 (C1) B2 (C2) B3 (C3) D1"
  expect shown("cut: B, pass 2; {verses}; cut: A") == "(A1) B1 C1 (B2) C2 B3 C3 D1"
}

test "a cut can run through several sections, in sung order" {
  expect shown("{verses}; cut: C, pass 1, through B, pass 3") == "A1 B1 (C1) (B2) (C2) (B3) C3 D1"
  expect shown("{verses}; cut: B, pass 2, through C") == "A1 B1 C1 (B2) (C2) B3 C3 D1"
  expect shown("{verses}; cut: A, through B; cut: B") == "(A1) (B1) C1 (B2) C2 (B3) C3 D1"
}

test "cutting the section that holds a mark leaves the mark in force" {
  expect shown("A; To Coda; B; D.C. al Coda; Coda; C; cut: B") == "A1 (B1) A2 C1"
}

test "a cut that makes no sense is refused" {
  expect shown("{verses}; cut: Bridge") == "no section is called Bridge"
  expect shown("{verses}; cut: B, pass 4") == "B has only 3 passes"
  expect shown("{verses}; cut: B, through D") == "say which pass of B it starts at"
  expect shown("{verses}; cut: D, through A") == "it ends before it starts"
  expect shown("{verses}; cut: A, through C, pass 3; cut: D") == "this leaves nothing to sing"
}

test "a cue needs its pass to exist, though it may be cut" {
  expect shown("A; cue 2: Again") == "A has only 1 pass"
  expect shown("A; cue 2: Again; :|; cut: A, pass 2") == "A1 (A2)"
}

// B has bars 15 and 16, and C has 17 to 19.
const numbered = "section: A, bars 5-14, page 1; |:; B; C; :|; D"

test "a cut by bar takes those bars every time, or in one pass, across sections too" {
  expect shown("{numbered}; cut: bars 7-8; cut: bar 11") == "A1[5-6 9-10 12-14] B1 C1 B2 C2 D1"
  expect shown("{numbered}; cut: bars 14-17") == "A1[5-13] (B1) C1[18-19] (B2) C2[18-19] D1"
  expect shown("{numbered}; cut: bars 16-17, pass 2") == "A1 B1 C1 B2[15-15] C2[18-19] D1"
}

test "a cut by bar needs each bar's pass, and has to leave something" {
  expect shown("{numbered}; cut: bars 13-16, pass 2") == "bar 13 has only 1 pass"
  expect shown("{numbered}; cut: bars 16-23, pass 2") == "bar 20 has only 1 pass"
  expect shown("{numbered}; cut: bar 16, pass 3") == "bar 16 has only 2 passes"
  expect shown("{numbered}; cut: bars 5-9; cut: bars 10-23") == "this leaves nothing to sing"
}

test "a stretch runs from a bar, or a section's first, to a bar, or a section's last" {
  expect shown("{numbered}; cut: bar 13, through B") == "A1[5-12] (B1) C1 B2 C2 D1"
  expect shown("{numbered}; cut: bar 13, through A") == "A1[5-12] B1 C1 B2 C2 D1"
  expect shown("{numbered}; cut: C, pass 1, through bar 17") == "A1 B1 C1[18-19] B2 C2 D1"
  expect shown("{numbered}; cut: bar 14, through bar 15, pass 2")
    == "A1[5-13] (B1) (C1) B2[16-16] C2 D1"
}

test "a stretch ends the next time that its last bar comes" {
  expect shown("{numbered}; cut: bar 18, pass 1, through bar 18")
    == "A1 B1 C1[17-17 19-19] B2 C2 D1"
  expect shown("{numbered}; cut: bar 18, pass 1, through bar 17")
    == "A1 B1 C1[17-17] (B2) C2[18-19] D1"
  expect shown(
    "{numbered}; cut: bar 18, pass {each("2, through bar 17", "1, through bar 17, pass 1")}"
  ) == "it ends before it starts"
  expect shown("{numbered}; cut: bar 18, through D") == "say which pass of bar 18 it starts at"
  expect shown("{numbered}; cut: A, through bar 18, pass 3") == "bar 18 has only 2 passes"
}
