import ./reader
import ./sheet { Point, Sheet, number, see }
import ./shorthand
import ./songs

fn drawn(list: Str, max_columns: Count = 4) -> Text {
  song = reader.read(list)
  draw(song, route.plan(song), max_columns)
}

// The words of each text element in a piece of SVG.
fn texts(svg: Str) -> List<Str> {
  svg.split_text("<text ").list()[1..].map(element => between(element, ">", "<"))
}

fn between(text: Str, before: Str, after: Str) -> Str {
  rest = text.cut_text(before).1 else panic("there's no {before}")
  rest.cut_text(after).0
}

fn card_texts(directions: Str) -> List<Text> {
  svg = drawn(shorthand.list(directions))
  see(svg).cards.map(card => card.words().join("|"))
}

test "a card has its marks, its name, and each pass with its cue and the jump that follows it" {
  expect card_texts("A; cue 2: Again; To Coda; B; D.C. al Coda; Coda; C; cut: B") == [
    "START|A|1 bar · p. 1|1st|1|2nd|Again|2|To Coda",
    "B|2 bars · p. 2|once|cut|D.C. al Coda",
    "Coda|C|3 bars · p. 3|once|END",
  ]
}

test "cards spread out for their cues, but only as far as the paper allows" {
  list = shorthand.list("A; cue: Now the darkness gathers, stars begin to peep; B; C; D")
  expect see(drawn(list, 1)).cards[0].words().has("Now the darkness gathers, stars begin to peep")
  expect number(between(drawn(list, 4), " width='", "mm")) <= 190
}

test "the title and the total are at the top" {
  expect texts(drawn(shorthand.list("title: Rock & Roll; A; B; :|")))[..2]
    == ["Rock &amp; Roll", "6 bars, 1 jump, 1 backward page turn"]
}

test "the legs are spelled out under the map, with their bars" {
  svg = drawn(shorthand.list("A; |:; B; :|; C; D; cut: C; cut: A"))
  expect texts(between(svg, "<g class='directions'", "Read on"))[..9] == [
    "2 bars", "START", "B (1st)",
    "2 bars", "1", "Repeat: B (2nd)",
    "4 bars", "2", "Cut: D",
  ]
  turning = texts(drawn(shorthand.list("A; B; D.C.")))
  expect turning.has("D.C.: A (2nd) › B (2nd)") and turning.has("Turn back to page 1")
  expect turning.has("Total: 6 bars")
}

// What follows reads the finished SVG as a singer would, from its shapes and words alone.

data SeenArrow { from: Size, to: Size, warning: Text?, is_dashed: Bool }

// The arrows, by each of their numbers.
fn see_arrows(seen: Sheet) -> Map<Int, SeenArrow> {
  var by_number = Map<Int, SeenArrow>()
  for drawing in seen.arrows {
    line = drawing.all("polyline").last() else panic("an arrow has no line")
    arrow = SeenArrow {
      from: seen.card_at(line.points()[0]),
      to: seen.card_at(drawing.of_class("head")[0].start()),
      warning: drawing.of_class("warning").first()?.words,
      is_dashed: line.get("stroke-dasharray") != "none",
    }

    for range in drawing.of_class("badge")[0].words.split_text(", ") {
      (first, last) = range.cut_text("–")
      for each in number(first)..=number(last else first) {
        expect not by_number.has(each)
        by_number[each] = arrow
      }
    }
  }

  by_number
}

// Whether the short arrow for reading on is just to the right of this card.
fn reads_on(seen: Sheet, card: Size) -> Bool {
  frame = seen.cards[card].frame()
  seen.rest.of_class("read-on").any(arrow => {
    Point { x, y } = arrow.start()
    frame.right < x < frame.right + 10 and frame.top < y < frame.bottom
  })
}

type Columns = Int where 1 <= it <= 6

test "following the drawn arrows gives the sung order, the total and each backward turn" (
  sketch: songs.Sketch,
  columns: Columns,
) {
  song = songs.compose(sketch)
  legs = song.legs()
  svg = drawn(song.list(), columns)
  seen = see(svg)
  by_number = see_arrows(seen)
  expect seen.cards.map(card => card.of_class("section")[0].words)
    == song.sections.map(section => section.name)

  var at = seen.cards.find_where(card => card.words().has("START")) else panic("there's no start")
  var order = List<Size>(), bars = 0, next_arrow = 1
  loop {
    order.push(at)
    words = seen.cards[at].words()
    size = words.first_where(each => each.contains(" bars · ")) else panic("no bars")
    bars += number(size.cut(' ').0)
    if by_number.get(next_arrow) is some(arrow) and arrow.from == at {
      expect words.has("{next_arrow}")
      page = song.sections[arrow.to].first_page
      expect (arrow.warning else "")
        == if page < song.sections[at].last_page { "p. {page}" } else { "" }
      expect arrow.is_dashed == legs[next_arrow].is_cut
      at = arrow.to
      next_arrow += 1
    } else if next_arrow > by_number.size and words.has("END") {
      break
    } else {
      expect reads_on(seen, at)
      at += 1
    }
  }

  expect order == song.sung().map(pass => pass.section)
  expect bars == song.bars(song.sung())
  expect texts(svg)[0] == song.summary()
}
