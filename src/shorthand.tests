// Lets a test write a list on one line, as in "|:; A; B; :|".

// A capital letter stands for a section. A has 1 bar and is on page 1, B has 2 and is on page 2,
// and so on.
pub fn list(shorthand: Str) -> Text {
  shorthand.split(';').map(part => expand(part.trim())).join("\n")
}

fn expand(part: Str) -> Text {
  if part.size != 1 or part[0] is not 'A'..='Z' { return part }
  number = Int(part[0] - 'A') + 1
  "section: {part}, {number} bars, page {number}"
}
