import ./reader
import ./shorthand

// The sections in the order that they're reached, or else the refusal.
fn order(directions: Str) -> Text {
  song = reader.read(shorthand.list(directions))
  trail = follow(song.items) catch refusal { return refusal.message() }
  var names = List<Text>()
  for item in trail {
    if item.symbol is :section(index) { names.push(song.sections[index].name) }
  }

  names.join("")
}

test "repeats" {
  expect order("A; B") == "AB"
  expect order("A; |:; B; C; :|; D") == "ABCBCD"
  expect order("A; B; :|; C") == "ABABC"
  expect order("|:; A; :| 3 times; |:; B; :|") == "AAABB"
  expect order("|:; A; :| 1 times") == "A"
}

test "endings" {
  expect order("|:; A; ending 1; B; :|; ending 2; C; D") == "ABACD"
  expect order("A; ending 1-2; B; C; :| 3 times; ending 3; D") == "ABCABCAD"
  expect order("|:; A; ending 1, 3; B; :|; ending 2; C; :|; ending 4; D") == "ABACABAD"
  expect order("|:; A; ending 2; B; :|; ending 1; C; :|; ending 3; D") == "ACABAD"
  expect order("|:; A; ending 1; B; :|; ending 2; |:; C; :|") == "ABACC"
}

test "repeat marks that don't pair up are named" {
  expect order("A; |:; B") == `line 2, "|:": no ":|" closes this repeat`
  expect order("A; :|; B; :|") == `line 4, ":|": no "|:" opens this repeat`
  expect order("|:; A; |:; B; :|; :|") == `line 3, "|:": the repeat on line 1 is still open`
  expect order("A; |:; :|") == `line 2, "|:": a section has to come after this mark`
  expect order(":|; A") == `line 1, ":|": a section has to come before this mark`
}

test "endings that don't add up are named" {
  unfinished = `each ending but the last needs its sections, then ":|", and then the next ending`
  expect order("A; ending 1; B; :|; C") == `line 2, "ending 1": ` + unfinished
  expect order("A; ending 1; B; ending 2; C") == `line 2, "ending 1": ` + unfinished
  expect order("A; ending 1; B; :|; ending 2, 3; C") == `line 5, "ending 2, 3": ` + unfinished
  expect order("A; ending 2; B; :|; ending 1; C") == `line 5, "ending 1": ` + unfinished
  expect order("A; ending 1; B; :|; ending 3; C") == `line 5, "ending 3": there's no ending 2`
  expect order("A; ending 1; B; :|; ending 1; C") == `line 5, "ending 1": ending 1 is given twice`
  expect order("A; ending 1; B; :| 3 times; ending 2; C")
    == `line 4, ":| 3 times": the endings go up to 2`
  expect order("A; ending 1; B; :|; ending 2")
    == `line 5, "ending 2": a section has to come after this mark`
}
