// Reads a finished SVG as a singer sees it: by its shapes and words, and where they are on the
// paper. It takes nothing from the code that draws.

pub data Point { x: Int, y: Int }
pub data Area { left: Int, top: Int, right: Int, bottom: Int }

pub fn Area.holds(self, point: Point) -> Bool {
  @left <= point.x <= @right and @top <= point.y <= @bottom
}

// An element, and how far the groups around it have moved it.
pub data Shape { tag: Text, words: Text, origin: Point }

pub fn Shape.get(self, attribute: Str) -> Str? {
  (try @tag.cut_text(" {attribute}='").1).cut('\'').0
}

pub fn Shape.is_a(self, name: Str) -> Bool { @tag.starts_with("{name} ") }
pub fn Shape.number(self, attribute: Str) -> Int { number(@get(attribute) else "0") }

pub fn Shape.position(self) -> Point {
  Point { x: @origin.x + @number("x"), y: @origin.y + @number("y") }
}

// For a rect.
pub fn Shape.area(self) -> Area {
  Point { x, y } = @position()
  Area { left: x, top: y, right: x + @number("width"), bottom: y + @number("height") }
}

// For a polyline.
pub fn Shape.points(self) -> List<Point> {
  (@get("points") else "").words().map(pair => moved(@origin, pair, ','))
}

// For a path.
pub fn Shape.start(self) -> Point {
  path = @get("d") else ""
  moved(@origin, path[1..].split_in(path_commands).first() else "", ' ')
}

const path_commands = ascii_set("hlHL")

pub fn number(text: Str) -> Int { text.to_int() else panic("{text} isn't a number") }

fn moved(origin: Point, pair: Str, separator: u8) -> Point {
  (x, some(y)) = pair.cut(separator) else panic("{pair} isn't a pair")
  Point { x: origin.x + number(x), y: origin.y + number(y) }
}

// A card, an arrow, the directions, or all that's in none of those.
pub data Part { class: Text, shapes: List<Shape> = [] }

pub fn Part.all(self, name: Str) -> List<Shape> { @shapes.filter(shape => shape.is_a(name)) }

pub fn Part.of_class(self, class: Str) -> List<Shape> {
  @shapes.filter(shape => shape.get("class") == class)
}

// In reading order. Texts of different sizes on one line can be a unit or two apart in height.
pub fn Part.texts(self) -> List<Shape> {
  var lines = List<List<Shape>>()
  for text in @all("text").sorted_by(each => each.position().y) {
    if lines.last() is some(line) and text.position().y - line[0].position().y <= 2 {
      lines[lines.size - 1].push(text)
    } else {
      lines.push([text])
    }
  }

  lines.flat_map(line => line.sorted_by(text => text.position().x))
}

pub fn Part.words(self) -> List<Text> { @texts().map(text => text.words) }

// A card's outline, or an arrow's badge.
pub fn Part.frame(self) -> Area {
  (@shapes.first_where(shape => shape.is_a("rect")) else panic("there's no rect")).area()
}

pub data Sheet {
  cards: List<Part>,  // from left to right, and from top to bottom
  arrows: List<Part>,
  directions: Part,
  rest: Part,
}

pub fn see(svg: Str) -> Sheet {
  var parts: List<Part> = [Part { class: "" }]
  var groups: List<(Size, Point)> = [(0, Point { x: 0, y: 0 })]
  for element in svg.replace("\n", " ").split('<').list()[1..] {
    (tag, some(words)) = element.cut('>') else panic("a tag isn't closed")
    (part, origin) = groups[groups.size - 1]
    shape = Shape { tag, words, origin }
    if tag == "/g" {
      _ = groups.pop()
    } else if shape.is_a("g") {
      offset = (shape.get("transform") else "translate(0 0)").trim_prefix("translate(").cut(')').0
      class = shape.get("class")
      groups.push((if class is none { part } else { parts.size }, moved(origin, offset, ' ')))
      if class is some(name) { parts.push(Part { class: name }) }
    } else if not tag.starts_with("/") {
      parts[part].shapes.push(shape)
    }
  }

  expect groups.size == 1
  cards = parts.filter(part => part.class == "card")
  Sheet {
    cards: cards.sorted_by(card => (card.frame().top, card.frame().left)),
    arrows: parts.filter(part => part.class == "arrow"),
    directions: parts.first_where(part => part.class == "directions") else panic("no directions"),
    rest: parts[0],
  }
}

pub fn Sheet.card_at(self, point: Point) -> Size {
  @cards.find_where(card => card.frame().holds(point)) else panic("an arrow ends in midair")
}

// The printed "width" or "height".
pub fn Sheet.millimeters(self, side: Str) -> Int {
  length = @rest.all("svg")[0].get(side) else panic("there's no {side}")
  number(length.strip_suffix("mm") else panic("{length} isn't in millimeters"))
}
