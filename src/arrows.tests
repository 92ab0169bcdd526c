// Checks that each arrow can be traced in the finished SVG, with the real sizes of its labels.
import ./numbered
import ./samples { Columns }
import ./sheet { Area, Part, Point, Shape }
import ./shorthand
import ./songs
import ./tangles

fn overlap(a: Area, b: Area) -> Bool {
  a.left < b.right and b.left < a.right and a.top < b.bottom and b.top < a.bottom
}

fn is_within(inner: Area, outer: Area) -> Bool {
  outer.holds(Point { x: inner.left, y: inner.top })
    and outer.holds(Point { x: inner.right, y: inner.bottom })
}

fn around(a: Point, b: Point, x_reach: Int, y_reach: Int) -> Area {
  Area {
    left: min(a.x, b.x) - x_reach,
    top: min(a.y, b.y) - y_reach,
    right: max(a.x, b.x) + x_reach,
    bottom: max(a.y, b.y) + y_reach,
  }
}

// From Helvetica Bold's own metrics, in thousandths of the size, and not from our estimates.
table advance(letter: Char) -> Int {
  '0'..='9' or '–'  => 556
  ' ' or ',' or '.' => 278
  'p'               => 611
  else              => panic("an arrow's label has no such letter")
}

fn lettered(text: Shape) -> Area {
  size = text.number("font-size")
  width = (text.words.char_list().sum(letter => advance(letter)) * size).ceil_div(1000)
  Point { x, y } = text.position()
  left = if text.get("text-anchor") == "middle" { x - width / 2 } else { x }
  Area { left, top: y - size * 3 / 4, right: left + width, bottom: y + size / 4 }
}

data Stroke { area: Area, is_level: Bool }

// The ink of one arrow. The first stroke is the one that leaves the card.
data Ink { strokes: List<Stroke>, head: Area, badge: Area, warning: List<Area> }

fn Ink.marks(self) -> List<Area> { [@head, @badge] + @warning }
fn Ink.areas(self) -> List<Area> { @strokes.map(stroke => stroke.area) + @marks() }

fn ink_of(arrow: Part) -> Ink {
  [edge, line] = arrow.all("polyline") else panic("an arrow is a line with a white edge")
  points = line.points()
  expect edge.points() == points
  reach = edge.number("stroke-width").ceil_div(2)
  var strokes = List<Stroke>()
  for at in 1..points.size {
    (a, b) = (points[at - 1], points[at])
    expect (a.x == b.x) != (a.y == b.y)
    var area = around(a, b, reach, reach)

    // The line is cut off square where it leaves the card.
    if at == 1 {
      if a.y < b.y { area.top = a.y } else { area.bottom = a.y }
    }

    strokes.push(Stroke { area, is_level: a.y == b.y })
  }

  // The head points down, and the line runs into it.
  tip = arrow.of_class("head")[0].start()
  head = Area { left: tip.x - 5, top: tip.y - 9, right: tip.x + 5, bottom: tip.y }
  end = points[points.size - 1]
  expect end.x == tip.x and head.holds(end) and points[points.size - 2].y < head.top

  // The number fits its badge, which sits on the line's first stroke and touches no other.
  badge = arrow.frame()
  expect is_within(lettered(arrow.of_class("badge")[0]), badge)
  expect badge.left < points[0].x < badge.right and overlap(badge, strokes[0].area)
  expect not strokes[1..].any(stroke => overlap(stroke.area, badge))

  triangles = arrow.all("path").filter(path => path.get("d") == "M0-7L7 6H-7z")
  expect triangles.size == arrow.of_class("warning").size
  warning = triangles.map(path => around(path.origin, path.origin, 7, 7))
    + arrow.of_class("warning").map(text => lettered(text))
  Ink { strokes, head, badge, warning }
}

fn check_traceable(list: Str, columns: Int) {
  seen = sheet.see(shorthand.drawn(list, columns))
  cards = seen.cards.map(card => card.frame())
  read_ons = seen.rest.of_class("read-on").map(path => {
    Point { x, y } = path.start()
    Area { left: x, top: y - 4, right: x + 14, bottom: y + 6 }
  })

  // The map has the paper from the last line of the heading to the rule over the directions.
  heading = seen.rest.texts().last() else panic("there's a summary")
  room = Area {
    ..seen.rest.frame(),
    top: heading.position().y + 3,
    bottom: seen.directions.all("path")[0].start().y,
  }

  for index, card in cards {
    expect is_within(card, room) and not cards[..index].any(other => overlap(card, other))
  }

  inks = seen.arrows.map(arrow => ink_of(arrow))
  for index, ink in inks {
    areas = ink.areas()
    for at, area in areas {
      expect is_within(area, room)
      expect not cards.any(card => overlap(area, card))
      expect not read_ons.any(read_on => overlap(area, read_on))
      if ink.warning.has(area) { expect not areas[..at].any(own => overlap(area, own)) }
    }

    // Two arrows may cross, but they share nothing else.
    for other_index, other in inks {
      if other_index == index { continue }
      for mark in other.marks() { expect not areas.any(area => overlap(area, mark)) }
      for stroke in other.strokes {
        expect not ink.strokes.any(
          own => own.is_level == stroke.is_level and overlap(own.area, stroke.area)
        )
      }
    }
  }
}

test "a made-up song's arrows can be traced" (
  sketch: songs.Sketch,
  numbering: numbered.Numbering,
  columns: Columns,
) {
  check_traceable(numbered.either_way(sketch, numbering).list(), columns)
}

test "a tangled list's arrows can be traced" {
  set_time_limit(120s)
  var drawn = 0
  for seed in 0..7_000 {
    check_traceable(tangles.make(seed), 1 + seed % 5) catch _ { continue }
    drawn += 1
  }

  expect drawn > 1_000
}

test "arrows can be traced if they have long numbers and pages, or many meet at one card" {
  directions = each(
    "A; :| 999 times; B; D.C. with repeats",
    "A; ending 1, 3, 5, 7, 9; B; :|; ending 2, 4, 6, 8, 10; C; :|; ending 11; D; D.C. with repeats",
    "section: A, 1 bar, page 88888; :|; section: B, 1 bar, pages 88888-99999; D.C.; D.C.",
    "A; D.C.; B; D.C.; C; D.C.; D; D.C.; E; D.C.; F; D.C.; G; D.C.; H; D.C.; cut: C; cut: A, pass 5",
  )
  check_traceable(directions, each(1..=5))
}
