import ./reader
import ./shorthand

fn drawn(list: Str, max_columns: Count = 4) -> Text {
  song = reader.read(list)
  draw(song, route.plan(song), max_columns)
}

// The words of each text element in a piece of SVG.
fn texts(svg: Str) -> List<Str> {
  svg.split_text("<text ").list()[1..].map(element => between(element, ">", "<"))
}

fn between(text: Str, before: Str, after: Str) -> Str {
  rest = text.cut_text(before).1 else panic("there's no {before}")
  rest.cut_text(after).0
}

fn card_texts(directions: Str) -> List<Text> {
  svg = drawn(shorthand.list(directions))
  svg.split_text("<g class='card'").list()[1..].map(card => texts(card).join("|"))
}

test "a card has its marks, its name, and each pass with its cue and the jump that follows it" {
  expect card_texts("A; cue 2: Again; To Coda; B; D.C. al Coda; Coda; C; cut: B") == [
    "START|A|1 bar · p. 1|1st|1|2nd|Again|2|To Coda",
    "B|2 bars · p. 2|1st|cut|D.C. al Coda",
    "Coda|C|3 bars · p. 3|1st|END",
  ]
}

test "the title and the total are at the top" {
  expect texts(drawn(shorthand.list("title: Rock & Roll; A; B; :|")))[..2]
    == ["Rock &amp; Roll", "6 bars, 1 jump, 1 backward page turn"]
}
