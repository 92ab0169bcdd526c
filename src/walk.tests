import ./reader
import ./shorthand
import ./songs

// The sections in the order that they're reached, or else the refusal.
fn order(directions: Str) -> Text {
  song = shorthand.parsed(directions)
  trail = follow(song.items) catch refusal { return refusal.message() }
  var names = List<Text>()
  for item in trail {
    if item.symbol is :section(index) { names.push(song.sections[index].name) }
  }

  names.join("")
}

test "a repeat goes back to its start or the top, and is sung as many times as it says" {
  expect order("A; B") == "AB"
  expect order("A; |:; B; C; :|; D") == "ABCBCD"
  expect order("A; B; :|; C") == "ABABC"
  expect order("|:; A; :| 3 times; |:; B; :|") == "AAABB"
  expect order("|:; A; :| 1 times") == "A"
}

test "each time round takes the ending that has its number" {
  expect order("|:; A; ending 1; B; :|; ending 2; C; D") == "ABACD"
  expect order("A; ending 1-2; B; C; :| 3 times; ending 3; D") == "ABCABCAD"
  expect order("|:; A; ending 1, 3; B; :|; ending 2; C; :|; ending 4; D") == "ABACABAD"
  expect order("|:; A; ending 2; B; :|; ending 1; C; :|; ending 3; D") == "ACABAD"
  expect order("|:; A; ending 1; B; :|; ending 2; |:; C; :|") == "ABACC"
}

test "repeat marks that don't pair up are named" {
  expect order("A; |:; B") == `line 2, "|:": no ":|" closes this repeat`
  expect order("A; :|; B; :|") == `line 4, ":|": no "|:" opens this repeat`
  expect order("|:; A; |:; B; :|; :|") == `line 3, "|:": the repeat on line 1 is still open`
  expect order("A; |:; :|") == `line 2, "|:": a section has to come after this mark`
  expect order(":|; A") == `line 1, ":|": a section has to come before this mark`
}

test "endings that go back by a return don't close a repeat" {
  expect order("|:; A; Segno; B; ending 1; C; D.S.; ending 2; D")
    == `line 1, "|:": no ":|" closes this repeat before the ending on line 8`
}

const unfinished =
  `each ending but the last needs its sections, then ":|", and then the next ending`

const misnumbered = "the last ending needs just one number, the highest"

test "endings that don't add up are named" {
  expect order("A; ending 1; B; :|; C") == `line 2, "ending 1": ` + unfinished
  expect order("A; ending 1; B; ending 2; C") == `line 2, "ending 1": ` + unfinished
  expect order("A; ending 1; B; :|; ending 2, 3; C") == `line 5, "ending 2, 3": ` + misnumbered
  expect order("A; ending 2; B; :|; ending 1; C") == `line 5, "ending 1": ` + misnumbered
  expect order("A; ending 2; B; :|; ending 3, 4; C; |:; D; ending 1; E; :|; ending 2; F")
    == `line 5, "ending 3, 4": ` + misnumbered
  expect order("A; ending 1; B; :|; ending 3; C") == `line 5, "ending 3": there's no ending 2`
  expect order("A; ending 1; B; :|; ending 1; C") == `line 5, "ending 1": ending 1 is given twice`
  expect order("A; ending 1; B; :| 3 times; ending 2; C")
    == `line 4, ":| 3 times": the endings go up to 2`
  expect order("A; ending 1; B; :|; ending 2")
    == `line 5, "ending 2": a section has to come after this mark`
}

test "however endings share four times round, a refusal asks for what the list really lacks" {
  closer = each(":|", "D.C.")
  after = each(
    "",
    ":|",
    "|:; X; ending 1; Y; :|; ending 2; Z",
    "Segno; W; ending 5; X; D.S.; ending 1-4; Y; D.S.; ending 6; Z",
  )
  for choice in 0..4.pow(4) {
    endings = [0, 1, 2, 3]
      .map(ending => [1, 2, 3, 4].filter(time => choice / 4.pow(time - 1) % 4 == ending))
      .filter(numbers => not numbers.is_empty())
    if endings.size == 1 { continue }
    marks = endings.map(numbers => "ending {score.number_ranges(numbers)}")
    pieces = List.filled_by(marks.size, at => "{marks[at]}; {"BCDE"[at..at + 1]}")
    sung = order("A; {pieces.join("; {closer}; ")}; {after}")
    last = endings.size - 1
    expect sung.ends_with("\"{marks[last]}\": {misnumbered}") == (endings[last] != [4])
    expect not sung.ends_with(unfinished)

    // Each closing mark in turn is left out, or typed backward. That can't be seen in an ending
    // that's numbered like a last one.
    for at in 1..=last {
      highest = endings[..at].flat_map(numbers => numbers).max() else panic("each has a number")
      if at > 1 and endings[at - 1] == [highest] { continue }
      (start, rest) = (pieces[..at].join("; {closer}; "), pieces[at..].join("; {closer}; "))
      for slip in ["", "|:"] {
        expect order("A; {start}; {slip}; {rest}; {after}")
          .ends_with("\"{marks[at - 1]}\": {unfinished}")
      }
    }
  }
}

test "a return goes back once, and then reads on, stops at its Fine or jumps to its coda" {
  expect order("A; B; D.C.; C") == "ABABC"
  expect order("A; Segno; B; D.S.") == "ABB"
  expect order("A; Fine; B; D.C. al Fine") == "ABA"
  expect order("A; Fine; D.C. al Fine") == "AA"
  expect order("A; Segno; B; To Coda; C; D.S. al Coda; Coda; D; Fine") == "ABCBD"
  expect order("A; Fine; B; Segno; C; D.S.; D; D.C. al Fine") == "ABCCDA"
}

test "each coda waits for its own return" {
  expect order(
    "A; Segno; B; To Coda 2; C; To Coda; D; D.S. al Coda; Coda; E; D.S. al Coda 2; Coda 2; F"
  ) == "ABCDBCEBF"
  expect order("A; Fine; B; To Coda; C; D.C. al Coda; Coda; D; D.C. al Fine") == "ABCABDA"
}

test "after a return, repeats are skipped and the last ending is taken" {
  expect order("|:; A; ending 1; B; :|; ending 2; C; Fine; D; D.C. al Fine") == "ABACDAC"
  expect order("|:; A; Segno; B; :|; To Coda; C; D.S. al Coda; Coda; |:; D; :|") == "ABABCBDD"
}

test "with repeats, a mark inside one waits for the last time round" {
  expect order("|:; A; :|; Fine; B; D.C. al Fine with repeats") == "AABAA"
  expect order("|:; A; Fine; B; :|; C; D.C. al Fine with repeats") == "ABABCABA"
  expect order("A; To Coda; ending 1; B; :|; ending 2; C; D.C. al Coda with repeats; Coda; D")
    == "ABACABAD"
  expect order("|:; A; D.C.; B; :|") == "ABAAB"
}

test "endings 1, 3 and 2, 4 are listed as 1 and 2, with a return that has repeats" {
  expect order("|:; A; ending 1; B; :|; ending 2; C; D.C. with repeats") == "ABACABAC"
}

test "with repeats applies to its own return alone" {
  expect order("|:; A; :|; Segno; |:; B; :|; D.S. with repeats; C; D.C.") == "AABBBBCABC"
  expect order("A; To Coda; |:; B; :|; Fine; C; D.C. al Coda with repeats; Coda; D; D.C. al Fine")
    == "ABBCADAB"
}

test "a return can lead round to a later ending" {
  expect order("A; Segno; B; |:; C; ending 1; D; :|; ending 2; E; D.S.; ending 3; F") == "ABCDCEBCF"
  expect order("A; ending 1, 2; B; D.C.; ending 3; C") == "ABABAC"
  expect order("A; Fine; ending 1; B; D.C. al Fine; ending 2; C")
    == `line 5, "D.C. al Fine": only a plain D.C. or D.S. can lead round to another ending`

  // The repeat reaches back to the Segno, and its last time round doesn't come past the D.C.
  expect order("A; Segno; B; D.C.; |:; C; ending 1; D; D.S.; ending 2; E; :|; ending 3; F")
    == `line 4, "D.C.": the directions never lead to this`
}

test "directions that never reach an ending are refused, and the mark is named" {
  no_fine = "no Fine is met on the way back here, so the song never reaches an ending"
  expect order("A; B; D.C. al Fine") == `line 3, "D.C. al Fine": ` + no_fine
  expect order("A; Fine; Segno; B; D.S. al Fine") == `line 5, "D.S. al Fine": ` + no_fine
  expect order("A; D.C. al Fine; B; Fine") == `line 2, "D.C. al Fine": ` + no_fine

  no_jump = "its To Coda isn't met on the way back here, so the song never reaches an ending"
  expect order("A; D.C. al Coda; Coda; B") == `line 2, "D.C. al Coda": ` + no_jump
  expect order("A; To Coda; B; D.C. al Coda 2; Coda; C") == `line 4, "D.C. al Coda 2": ` + no_jump

  expect order("A; To Coda; B; D.C. al Coda; C")
    == `line 2, "To Coda": its Coda is missing, so the song never reaches an ending`
  expect order("A; To Coda; B; Coda; C; D.C. al Coda")
    == `line 4, "Coda": it leads to the return on line 6 again, so the song never reaches an ending`
  expect order("A; D.S.; Segno; B") == `line 2, "D.S.": its Segno isn't anywhere before it`
}

test "a mark or a section that's never used is named" {
  expect order("A; Fine; B; D.C.") == `line 2, "Fine": no return "al Fine" stops here`
  expect order("A; To Coda; B; D.C.; Coda; C")
    == `line 2, "To Coda": no return "al Coda" activates this jump`
  expect order("Coda; A; D.C.") == `line 1, "Coda": no mark jumps here`
  expect order("A; Segno; B") == `line 2, "Segno": no mark jumps here`
  expect order("A; Fine; B; D.C. al Fine; C")
    == `line 5, "section: C, 3 bars, page 3": the directions never lead to this`
  expect order("A; Fine; B; D.C. al Fine; D.C.")
    == `line 5, "D.C.": the directions never lead to this`
  expect order("Segno; A; Segno; B; D.S.") == `line 3, "Segno": this mark is already on line 1`
}

test "a repeat can't lead into the coda before its return" {
  expect order("A; To Coda; B; D.C. al Coda; Coda; C; :|")
    == `line 4, "D.C. al Coda": a repeat runs over this and its Coda, which would come too soon`
  expect order("A; To Coda; B; D.C. al Coda; |:; Coda; C; :|") == "ABACC"
}

test "one coda can't lead into another before that one's return" {
  too_soon = "this coda would be sung before the return that leads to it"
  returns = "A; To Coda; B; D.C. al Coda; C; To Coda 2; D.C. al Coda 2"
  expect order("{returns}; Coda; D; Coda 2; E; D.C.") == `line 10, "Coda 2": ` + too_soon
  expect order("{returns}; Coda 2; D; |:; E; Coda; F; :|; D.C.") == `line 8, "Coda 2": ` + too_soon

  // It's no fault to jump over a coda, or to read on into one whose return has been taken.
  expect order("{returns}; Coda 2; D; Coda; E; D.C.") == "ABAEABCABCDE"
}

// Whether this line is a mark that can't lead on to an ending without `lost`.
fn depends_on(line: Str, lost: Str) -> Bool {
  mark = line.trim_suffix(" with repeats")
  if lost == "Fine" { return mark.ends_with(" al Fine") }
  if lost.strip_prefix("To ") is some(coda) { return mark.ends_with(" al {coda}") }
  lost.starts_with("Coda") and mark == "To {lost}"
}

test "a made-up song that loses a Fine, a To Coda or a Coda is refused by the mark that needs it" (
  sketch: songs.Sketch,
) {
  whole = songs.compose(sketch).lines
  for at, lost in whole {
    if not (lost == "Fine" or lost.starts_with("To Coda") or lost.starts_with("Coda")) { continue }
    lines = whole[..at] + whole[at + 1..]
    stranded = lines.find_where(line => depends_on(line, lost)) else panic("nothing needs {lost}")
    _ = follow(reader.read(lines.join("\n")).items) catch refusal {
      expect refusal.line == score.Line { number: stranded + 1, text: lines[stranded] }
      expect refusal.reason.ends_with("so the song never reaches an ending")
      continue
    }

    panic("it's accepted without {lost}")
  }
}
