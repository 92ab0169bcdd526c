import ./samples { Columns }

type Small = Int where 0 <= it < 14
type Ends = List<(Small, Small)> where it.size <= 25

// The area that a straight stretch of line takes up.
fn stroke(a: Point, b: Point) -> Rect {
  expect a.x == b.x or a.y == b.y
  Rect {
    x: min(a.x, b.x) - 2,
    y: min(a.y, b.y) - 2,
    width: (a.x - b.x).abs() + 4,
    height: (a.y - b.y).abs() + 4,
  }
}

fn overlap(a: Rect, b: Rect) -> Bool {
  a.x < b.x + b.width and b.x < a.x + a.width and a.y < b.y + b.height and b.y < a.y + a.height
}

fn shrunk(area: Rect) -> Rect {
  Rect { x: area.x + 2, y: area.y + 2, width: area.width - 4, height: area.height - 4 }
}

fn is_on_edge(point: Point, box: Rect) -> Bool {
  box.x < point.x < box.x + box.width and (point.y == box.y or point.y == box.y + box.height)
}

test "rows are as few and as even as they can be" {
  expect fold(5, 4) == Grid { cards: 5, columns: 3, rows: 2 }
  expect fold(8, 4) == Grid { cards: 8, columns: 4, rows: 2 }
  expect fold(2, Int.max_value()) == Grid { cards: 2, columns: 2, rows: 1 }
}

test "no arrow runs through a card, along another arrow or over a badge" (
  last: Small,
  columns: Columns,
  ends: Ends,
) {
  grid = fold(last + 1, columns)
  requests = ends.map(((from, to)) => Request {
    from: from % grid.cards,
    to: to % grid.cards,
    room_left: 10 + 3 * to,
    room_right: 10 + from,
  })

  heights = List.filled_by(grid.rows, row => 40 + 7 * row)
  plan = lay_out(grid, requests, max(min_box_width(grid, requests), 60), heights)

  var strokes = List<(Size, Bool, Rect)>(), badges = List<Rect>()
  for index, wire in plan.wires {
    request = requests[index]
    expect is_on_edge(wire.points[0], plan.boxes[request.from])
    expect is_on_edge(wire.points[wire.points.size - 1], plan.boxes[request.to])
    expect wire.points.all(point => 0 < point.x < plan.width and 0 < point.y < plan.height)
    for at in 1..wire.points.size {
      (a, b) = (wire.points[at - 1], wire.points[at])
      strokes.push((index, a.y == b.y, stroke(a, b)))
    }

    badge = Rect {
      x: wire.badge.x - request.room_left,
      y: wire.badge.y - badge_height / 2,
      width: request.room_left + request.room_right,
      height: badge_height,
    }

    expect not (badges + plan.boxes).any(other => overlap(badge, other))
    badges.push(badge)
  }

  for (index, is_level, area) in strokes {
    expect not plan.boxes.any(box => overlap(area, shrunk(box)))
    for other, badge in badges { expect other == index or not overlap(area, badge) }
    for (other, is_other_level, other_area) in strokes {
      expect other == index or is_level != is_other_level or not overlap(area, other_area)
    }
  }
}
