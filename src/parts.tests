import ./shorthand
import ./wording

// Each part's bars and pages, or else the refusal.
fn shown(directions: Str) -> Text {
  song = shorthand.parsed(directions)
  (parts, _) = split(song, passes.list(song)) catch refusal { return refusal.message() }
  parts.map(part => "{part.bars.label()} {wording.pages(part)}").join(", ")
}

test "a section is split where a sung bar is next to a cut one in some pass, and nowhere else" {
  twice = "section: A, bars 1-8, page 1; :|"
  expect shown("{twice}; cut: bars 1-2; cut: bars 3-4") == "b. 1–4 p. 1, b. 5–8 p. 1"
  expect shown("{twice}; cut: bars 3-4, pass 2; cut: A, pass 2") == "b. 1–8 p. 1"
  expect shown("{twice}; cut: bars 1-2, pass 1; cut: bars 3-8, pass 2")
    == "b. 1–2 p. 1, b. 3–8 p. 1"
  expect shown("{twice}; cut: bar 8, pass 1; cut: bar 1, pass 2")
    == "b. 1 p. 1, b. 2–7 p. 1, b. 8 p. 1"
}

const three_pages = "section: A, bars 1-9, pages 1-3; page 3 starts at bar 7"

test "each part has its own pages" {
  expect shown("{three_pages}; page 2 starts at bar 4; cut: bars 4-7")
    == "b. 1–3 p. 1, b. 4–7 pp. 2–3, b. 8–9 p. 3"
}

test "only a section that's split needs its page starts, and it needs them all" {
  expect shown("{three_pages}; section: B, 1 bar, page 3; cut: bars 1-4; cut: bars 5-9")
    == "b. 1–9 pp. 1–3, b. 10 p. 3"
  expect shown("{three_pages}; cut: bar 9")
    == `line 1, "section: A, bars 1-9, pages 1-3": a cut splits it, `
      + `so add "page 2 starts at bar N" under it, with the bar for N`
}

test "a section can be split at the largest bar and page" {
  last = Int.max_value()
  expect shown(
    "section: A, bars 1-{last}, pages {last - 1}-{last}; page {last} starts at bar {last}; cut: bar {last}"
  ) == "b. 1–{last - 1} p. {last - 1}, b. {last} p. {last}"
  expect shown("section: A, bars 1-8, pages 1-{last}; cut: bar 8").contains("page 2 starts at bar")
}
