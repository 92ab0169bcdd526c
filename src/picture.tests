import ./reader
import ./shorthand
import ./songs

fn drawn(list: Str, max_columns: Count = 4) -> Text {
  song = reader.read(list)
  draw(song, route.plan(song), max_columns)
}

// The words of each text element in a piece of SVG.
fn texts(svg: Str) -> List<Str> {
  svg.split_text("<text ").list()[1..].map(element => between(element, ">", "<"))
}

fn between(text: Str, before: Str, after: Str) -> Str {
  rest = text.cut_text(before).1 else panic("there's no {before}")
  rest.cut_text(after).0
}

fn card_texts(directions: Str) -> List<Text> {
  svg = drawn(shorthand.list(directions))
  see_cards(svg).map(card => card.words.join("|"))
}

test "a card has its marks, its name, and each pass with its cue and the jump that follows it" {
  expect card_texts("A; cue 2: Again; To Coda; B; D.C. al Coda; Coda; C; cut: B") == [
    "START|A|1 bar · p. 1|1st|1|2nd|Again|2|To Coda",
    "B|2 bars · p. 2|once|cut|D.C. al Coda",
    "Coda|C|3 bars · p. 3|once|END",
  ]
}

test "cards spread out for their cues, but only as far as the paper allows" {
  list = shorthand.list("A; cue: Now the darkness gathers, stars begin to peep; B; C; D")
  expect see_cards(drawn(list, 1))[0].words.has("Now the darkness gathers, stars begin to peep")
  expect number(between(drawn(list, 4), " width='", "mm")) <= 190
}

test "the title and the total are at the top" {
  expect texts(drawn(shorthand.list("title: Rock & Roll; A; B; :|")))[..2]
    == ["Rock &amp; Roll", "6 bars, 1 jump, 1 backward page turn"]
}

test "the legs are spelled out under the map, with their bars" {
  svg = drawn(shorthand.list("A; |:; B; :|; C; D; cut: C; cut: A"))
  expect texts(between(svg, "<g class='directions'", "Read on"))[..9] == [
    "2 bars", "START", "B (1st)",
    "2 bars", "1", "Repeat: B (2nd)",
    "4 bars", "2", "Cut: D",
  ]
  turning = texts(drawn(shorthand.list("A; B; D.C.")))
  expect turning.has("D.C.: A (2nd) › B (2nd)") and turning.has("Turn back to page 1")
  expect turning.has("Total: 6 bars")
}

// What follows reads the finished SVG as a singer would, from its shapes and words alone.

data SeenCard { name: Str, x: Int, y: Int, width: Int, height: Int, words: List<Str> }
data SeenArrow { from: Size, to: Size, warning: Str? }

fn number(text: Str) -> Int { text.to_int() else panic("{text} isn't a number") }

fn pair(text: Str, separator: Str) -> (Int, Int) {
  (first, some(second)) = text.cut_text(separator) else panic("{text} isn't a pair")
  (number(first), number(second))
}

// The cards, from left to right and from top to bottom.
fn see_cards(svg: Str) -> List<SeenCard> {
  var seen = List<SeenCard>()
  for rest in svg.split_text("<g class='card'").list()[1..] {
    card = rest.cut_text("<g class='directions'").0
    (x, y) = pair(between(card, "translate(", ")"), " ")
    seen.push(SeenCard {
      name: between(between(card, "class='section'", "/text>"), ">", "<"),
      x,
      y,
      width: number(between(card, " width='", "'")),
      height: number(between(card, " height='", "'")),
      words: texts(card),
    })
  }

  seen.sorted_by(card => (card.y, card.x))
}

fn card_at(seen: [SeenCard], point: (Int, Int)) -> Size {
  (x, y) = point
  seen.find_where(
    card => card.x <= x <= card.x + card.width and card.y <= y <= card.y + card.height
  ) else panic("an arrow ends in midair")
}

// The arrows, by each of their numbers.
fn see_arrows(svg: Str, seen: [SeenCard]) -> Map<Int, SeenArrow> {
  var by_number = Map<Int, SeenArrow>()
  for rest in svg.split_text("<g class='arrow'").list()[1..] {
    element = rest.cut_text("<g class='card'").0
    words = texts(element)
    arrow = SeenArrow {
      from: card_at(seen, pair(between(element, "points='", " "), ",")),
      to: card_at(seen, pair(between(element, "class='head' d='M", "l"), " ")),
      warning: words.get(1),
    }

    for range in words[0].split_text(", ") {
      (first, last) = if range.contains("–") {
        pair(range, "–")
      } else {
        (number(range), number(range))
      }

      for each in first..=last {
        expect not by_number.has(each)
        by_number[each] = arrow
      }
    }
  }

  by_number
}

type Columns = Int where 1 <= it <= 6

test "following the drawn arrows gives the sung order, the total and each backward turn" (
  sketch: songs.Sketch,
  columns: Columns,
) {
  song = songs.compose(sketch)
  svg = drawn(song.list(), columns)
  seen = see_cards(svg)
  by_number = see_arrows(svg, seen)
  expect seen.map(card => card.name) == song.sections.map(section => section.name[..])

  var at = seen.find_where(card => card.words.has("START")) else panic("there's no start")
  var order = List<Size>(), bars = 0, next_arrow = 1
  loop {
    order.push(at)
    size = seen[at].words.first_where(words => words.contains(" bars · ")) else panic("no bars")
    bars += number(size.cut(' ').0)
    if by_number.get(next_arrow) is some(arrow) and arrow.from == at {
      expect seen[at].words.has("{next_arrow}")
      page = song.sections[arrow.to].first_page
      expect (arrow.warning else "")
        == if page < song.sections[at].last_page { "p. {page}" } else { "" }
      at = arrow.to
      next_arrow += 1
    } else if next_arrow > by_number.size and seen[at].words.has("END") {
      break
    } else {
      at += 1
    }
  }

  expect order == song.sung().map(pass => pass.section)
  expect texts(svg)[0].starts_with("{bars.with_commas()} bars, ")
}
