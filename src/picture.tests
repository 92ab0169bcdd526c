// These tests read the finished SVG as a singer would, from its shapes and words alone.
import ./numbered
import ./samples { Columns }
import ./sheet { Point, Sheet, number, see }
import ./shorthand { drawn }
import ./songs
import ./vamps

fn card_texts(list: Str) -> List<Text> {
  see(drawn(list)).cards.map(card => card.words().join("|"))
}

fn direction_texts(list: Str) -> List<Text> { see(drawn(list)).directions.words() }

// The directions as far as their total.
fn leg_texts(list: Str) -> Text { direction_texts(list).join("|").cut_text("|Total").0 }

test "a card has its marks, its name, and each pass with its cue and the jump that follows it" {
  expect card_texts("A; cue 2: Again; To Coda; B; D.C. al Coda; Coda; C; cut: B") == [
    "START|A|1 bar · p. 1|1st|1|2nd|Again|2|To Coda",
    "B|2 bars · p. 2|once|cut|D.C. al Coda",
    "Coda|C|3 bars · p. 3|once|END",
  ]
}

test "in a numbered list, a card gives its bars" {
  expect card_texts("section: A, bars 1-1000, page 1; section: B, 1 bar, page 2")
    == ["START|A|b. 1–1000|1,000 bars · p. 1|once", "B|b. 1001|1 bar · p. 2|once|END"]
}

test "each part has a card, and its bars in the legs" {
  directions = "Segno; section: A, bars 1-8, page 1; cue: Sing; D.S.; B; cut: bars 1-3, pass 2"
  expect card_texts(directions) == [
    "START|Segno|A|b. 1–3|3 bars · p. 1|1st|Sing|2nd|cut",
    "A|b. 4–8|5 bars · p. 1|1st|1|2nd|Sing|D.S.",
    "B|b. 9–10|2 bars · p. 2|once|END",
  ]
  expect direction_texts(directions).has("D.S., then cut to A b. 4–8 (2nd) › B")
}

test "cards spread out for their cues, but only as far as the paper allows" {
  list = "A; cue: Now the darkness gathers, stars begin to peep; B; C; D"
  expect see(drawn(list, 1)).cards[0].words().has("Now the darkness gathers, stars begin to peep")
  expect see(drawn(list, 4)).millimeters("width") <= 190
}

test "the title and the total are at the top" {
  expect see(drawn("title: Rock & Roll; A; B; :|")).rest.words()
    == ["Rock &amp; Roll", "6 bars, 1 jump, 1 backward page turn"]
}

test "the legs are spelled out under the map, with their bars" {
  list = "A; |:; B; :|; C; D; cut: C; cut: A"
  expect leg_texts(list)
    == "START|B (1st)|2 bars|Leave out: A|1|Repeat: B (2nd)|2 bars|2|Cut to D|4 bars|Leave out: C"
  turning = direction_texts("A; B; D.C.")
  expect turning.has("D.C.: A (2nd) › B (2nd)") and turning.has("Turn back to page 1")
  expect turning.has("Total: 6 bars")
}

test "in a numbered list, the directions give each jump's bars and page, and each note's bars" {
  expect leg_texts("section: A, bars 9-12, page 1; B; :|; C; D; cut: C")
    == "START|A (1st) › B (1st)|6 bars"
      + "|1|Repeat: A (2nd) › B (2nd)|6 bars|after bar 14 go to bar 9|Turn back to page 1"
      + "|2|Cut to D|4 bars|after bar 14 go to bar 18, page 4|Leave out: C b. 15–17"
}

test "the directions say a vamp once, with the bars of all its legs" {
  expect leg_texts("|:; section: Vamp, 2 bars, page 3; :| 8 times; D")
    == "START|Vamp (1st)|2 bars|1–6|Repeat: Vamp (2nd–7th)|12 bars|7|Repeat: Vamp (8th) › D|6 bars"
  expect leg_texts("section: A, bars 1-4, page 1; B; :| 12 times")
    == "START|A (1st) › B (1st)|6 bars|1–11|Repeat: A (2nd–12th) › B (2nd–12th)|66 bars"
      + "|after bar 6 go to bar 1|Turn back to page 1"
}

test "a wide badge stays clear of the edge and of its leg's words" {
  seen = see(drawn("A; :| 999 times; D.C. with repeats"))
  badges = seen.directions.all("rect").map(badge => badge.area())
  expect seen.directions.of_class("badge").map(badge => badge.words)
    == ["START", "1–998", "999", "1000–1997"]
  expect badges.all(badge => badge.left >= seen.cards[0].frame().left)
  expect seen.directions.of_class("body").all(text => text.position().x >= badges[3].right + 10)
}

test "the directions say which mark to ignore" {
  texts = direction_texts("A; Segno; B; To Coda; C; D.S. al Coda; Coda; D; cut: B, pass 2")
  expect texts.has("Ignore D.S. al Coda after C. Leave out: B (2nd)")
}

test "a Hebrew name doesn't carry the names after it from right to left" {
  texts = direction_texts("section: בית, 1 bar, page 1; section: גשר, 1 bar, page 1")
  expect texts.has("בית\u{200e} › גשר\u{200e}")
}

data SeenArrow { from: Size, to: Size, warning: Text?, is_dashed: Bool }

// The arrows, by each of their numbers.
fn see_arrows(seen: Sheet) -> Map<Int, SeenArrow> {
  var by_number = Map<Int, SeenArrow>()
  for drawing in seen.arrows {
    line = drawing.all("polyline").last() else panic("an arrow has no line")
    arrow = SeenArrow {
      from: seen.card_at(line.points()[0]),
      to: seen.card_at(drawing.of_class("head")[0].start()),
      warning: drawing.of_class("warning").first()?.words,
      is_dashed: line.get("stroke-dasharray") != "none",
    }

    for range in drawing.of_class("badge")[0].words.split_text(", ") {
      (first, last) = range.cut_text("–")
      for each in number(first)..=number(last else first) {
        expect not by_number.has(each)
        by_number[each] = arrow
      }
    }
  }

  by_number
}

// Whether the short arrow for reading on is just to the right of this card.
fn reads_on(seen: Sheet, card: Size) -> Bool {
  frame = seen.cards[card].frame()
  seen.rest.of_class("read-on").any(arrow => {
    Point { x, y } = arrow.start()
    frame.right < x < frame.right + 10 and frame.top < y < frame.bottom
  })
}

test "following the drawn arrows gives the sung order, the total and each backward turn" (
  sketch: songs.Sketch,
  numbering: numbered.Numbering,
  columns: Columns,
) {
  song = numbered.either_way(sketch, numbering)
  legs = song.legs()
  seen = see(drawn(song.list(), columns))
  by_number = see_arrows(seen)
  expect seen.cards.map(card => card.of_class("section")[0].words)
    == song.sections.map(section => section.name)

  var at = seen.cards.find_where(card => card.words().has("START")) else panic("there's no start")
  var order = List<Size>(), bars = 0, next_arrow = 1
  loop {
    order.push(at)
    words = seen.cards[at].words()
    size = words.first_where(each => each.contains(" bars · ") or each.starts_with("1 bar · "))
      else panic("no bars")
    bars += number(size.cut(' ').0)
    if by_number.get(next_arrow) is some(arrow) and arrow.from == at {
      expect words.has("{next_arrow}")
      page = song.sections[arrow.to].first_page
      expect (arrow.warning else "")
        == if page < song.sections[at].last_page { "p. {page}" } else { "" }
      expect arrow.is_dashed == legs[next_arrow].is_cut
      at = arrow.to
      next_arrow += 1
    } else if next_arrow > by_number.size and words.has("END") {
      break
    } else {
      expect reads_on(seen, at)
      at += 1
    }
  }

  expect order == song.sung().map(pass => pass.section)
  expect bars == song.bars(song.sung())
  expect seen.rest.words() == [song.summary()]
}

test "the whole map is on one sheet, in its own shape and no smaller than it has to be" (
  sketch: songs.Sketch,
  numbering: numbered.Numbering,
  columns: Count,
) {
  seen = see(drawn(numbered.either_way(sketch, numbering).list(), columns))
  root = seen.rest.all("svg")[0]
  page = seen.rest.frame()
  expect root.get("viewBox") == "0 0 {page.right} {page.bottom}"
  for part in seen.cards + seen.arrows + [seen.directions, seen.rest] {
    expect part.texts().all(text => page.holds(text.position()))
  }

  scale = min(0.24, min(200.0 / F64(page.right), 250.0 / F64(page.bottom)))
  for (side, units, limit) in [("width", page.right, 200), ("height", page.bottom, 250)] {
    length = seen.millimeters(side)
    expect 1 <= length <= limit and (F64(length) - F64(units) * scale).abs() < 1.0
  }
}

// What a card says for one of the list's marks. A repeat's bar lines are shapes, with no words.
fn mark_words(mark: Str) -> Text? {
  if mark.strip_prefix("ending ") is some(numbers) { return "{numbers}." }
  if mark == ":| 1 times" { return "1 time" }
  if mark == "|:" or mark == ":|" { none } else { mark.trim_prefix(":| ") }
}

test "each card has its marks, and each of its passes with the cue and the jump that follows" (
  sketch: songs.Sketch,
  numbering: numbered.Numbering,
  columns: Columns,
) {
  song = numbered.either_way(sketch, numbering)
  legs = song.legs()
  for index, card in see(drawn(song.list(), columns)).cards {
    section = song.sections[index]
    var expected = List<Text>()
    if song.sung()[0].section == index { expected.push("START") }
    expected += section.opening.filter_map(mark => mark_words(mark))
    expected.push(
      "{section.name}{section.numbers()} {section.bars.with_noun("bar")} · {section.pages()}"
    )
    for pass in song.passes.filter(each => each.section == index) {
      expected.push(if pass.is_only { "once" } else { pass.ordinal() })
      if pass.is_cut {
        expected.push("cut")
        continue
      }

      if pass.cue is some(words) { expected.push(words) }
      if legs.find_where(leg => leg.passes.last() == pass) is some(ended) {
        expected.push(if ended + 1 == legs.size { "END" } else { "{ended + 1}" })
      }
    }

    expected += section.closing.filter_map(mark => mark_words(mark))
    expect card.words().join(" ") == expected.join(" ")
    expect card.texts().all(text => card.frame().holds(text.position()))

    // Only a repeat's dots are measured from the edge of a card.
    dots = card.all("circle").map(dot => dot.origin.x)
    expect dots.has(card.frame().left) == section.opening.has("|:")
    expect dots.has(card.frame().right) == section.closing.any(mark => mark.starts_with(":|"))
  }
}

fn check_directions(song: songs.Song, columns: Count) {
  var expected_words = List<Text>(), expected_bars = List<Text>()
  for run in song.runs() {
    (leg, sung) = (run.legs[0], run.legs.flat_map(each => each.passes))
    label = if run.number == 0 { "START" } else { run.numbers() }
    names = List.filled_by(leg.passes.size, row => song.label(run.passes(row), is_in_leg: true))
    expected_bars.push("{label}: {song.bars(sung).with_noun("bar")}")
    link = if leg.reason.lower_ascii().ends_with("cut") { " to" } else { ":" }
    expected_words.push(if run.number == 0 { label } else { "{label} {leg.reason}{link}" })
    expected_words.push(names.join(" › "))
    if leg.signpost is some(words) { expected_words.push(words) }
    if leg.back_to_page is some(page) { expected_words.push("Turn back to page {page}") }
    expected_words += sung.filter_map(pass => song.note_before(pass))
  }

  if song.note_before(none) is some(note) { expected_words.push(note) }
  expected_words.push("Total: {song.bars(song.sung()).with_noun("bar")}")

  // A leg's bars are set against the right edge, level with its number. The key is left out.
  var words = List<Text>(), bars = List<Text>(), badges = Map<Int, Text>()
  for text in see(drawn(song.list(), columns)).directions.texts() {
    y = text.position().y
    match text.get("class") else "" {
      "body" if text.get("text-anchor") == "end" => bars.push("{badges[y]}: {text.words}")
      "note" => {}
      class => {
        if class == "badge" { badges[y] = text.words }
        words.push(text.words)
      }
    }
  }

  expect words.join(" ") == expected_words.join(" ")
  expect bars == expected_bars
}

test "the directions give each leg's sections, bars, warning and notes, and then the total" (
  sketch: songs.Sketch,
  numbering: numbered.Numbering,
  columns: Columns,
) {
  check_directions(numbered.either_way(sketch, numbering), columns)
}

test "the directions fold a vamp's alike legs, with or without cuts" {
  set_time_limit(120s)
  for seed in 0..300 { check_directions(vamps.make(seed), 4) }
}

// Two letters each of Hebrew, Arabic, Syriac, Thaana and Adlam, the joined forms of the first two,
// and Arabic digits.
const leftward = "\u{5d0}\u{5ea}\u{627}\u{64a}\u{710}\u{72c}\u{780}\u{7a5}\u{1e900}\u{1e943}"
  + "\u{fb2a}\u{fefb}\u{661}\u{662}"

// By Unicode's rules for mixed directions, a sign or a number can be carried leftward only if the
// last letter before it runs leftward. A left-to-right mark counts as a letter.
test "in any script, each name and each pass in the directions comes to the right of the last" (
  sketch: songs.Sketch,
  numbering: numbered.Numbering,
  pick: u8,
  is_number_first: Bool,
) {
  letters = leftward.char_list()
  letter = letters[Int(pick) % letters.size]
  var song = shorthand.parsed(numbered.either_way(sketch, numbering).list())
  way = route.plan(song)
  for index, edit section in song.sections {
    section.name = if is_number_first { "{index} {letter}" } else { "Part {letter} {index}" }
  }

  for text in see(draw(song, way, 4).svg).directions.texts() {
    var is_leftward = false
    for c in text.words.chars {
      if c is '›' | '(' | ',' | '.' { expect not is_leftward }
      if c is 'a'..='z' | 'A'..='Z' | '\u{200e}' { is_leftward = false }
      if c == letter { is_leftward = true }
    }
  }
}
