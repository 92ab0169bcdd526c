// Draws the box for each part: its opening marks, its name, a line for each pass, and its closing
// marks.
import markup
import ./glyphs
import ./layout { Rect }
import ./lettering { Block, Style, gray, ink }
import ./parts { Part, Pass }
import ./route { Route }
import ./score { Score, Section, Symbol }
import ./wording

pub const min_width = 164
const padding = 16  // leaves room for a repeat's bar lines
const margin = 6

// What a singer does at the end of a pass.
type Exit = read_on | jump(number: Int, color: Text) | stop

data Visit { pass: Pass, exit: Exit }

// "1st" would be misleading under the bracket of a second ending.
fn Visit.label(self) -> Text {
  if @pass.is_only { "once" } else { wording.ordinal(@pass.number) }
}

pub data Card {
  section: read Section,
  part: Part,
  is_numbered: Bool,
  opening: List<Symbol> = [],
  closing: List<Symbol> = [],
  visits: List<Visit> = [],
  is_start: Bool = false,
}

pub fn deal(song: Score, way: Route) -> List<Card> {
  var cards = way.parts.map(part => Card {
    section: song.sections[part.section],
    part,
    is_numbered: song.is_numbered,
  })

  var next = 0
  for item in song.items {
    match item.symbol {
      :section(index) => next = way.parts.partition_point(part => part.section <= index)
      :repeat_start | :ending(_) | :segno(_) | :coda(_) => cards[next].opening.push(item.symbol)
      :repeat_end(_) | :go_back(_) | :to_coda(_) | :fine =>
        cards[next - 1].closing.push(item.symbol)
    }
  }

  var steps = 0, jumps_made = 0
  for pass in way.passes {
    var exit = Exit.read_on
    if not pass.is_cut {
      steps += 1
      if steps == way.sung.size { exit = :stop }
      if way.jumps.get(jumps_made) is some(jump) and jump.step == steps {
        jumps_made += 1
        exit = :jump(jumps_made, glyphs.jump_color(jump))
      }
    }

    cards[pass.part].visits.push(Visit { pass, exit })
  }

  cards[way.sung[0].part].is_start = true
  cards
}

pub fn Card.is_cut(self) -> Bool { @visits.all(visit => visit.pass.is_cut) }

pub fn Card.reads_on(self) -> Bool {
  @visits.any(visit => not visit.pass.is_cut and visit.exit == :read_on)
}

// A card's contents, set to a width.
pub data Face { head: Block, body: Block, foot: Block }

pub fn Card.face(self, width: Int) -> Face {
  Face { head: @head(width - padding), body: @body(width - padding), foot: @foot(width - padding) }
}

// The cards in a row share their heights, so that their names line up.
pub data RowHeights { head: Int, whole: Int }

pub fn row_heights(faces: [Face]) -> RowHeights {
  var head = 0, rest = 0
  for face in faces {
    head = max(head, face.head.height)
    rest = max(rest, face.body.height + face.foot.height)
  }

  RowHeights { head, whole: head + rest + 2 * margin }
}

pub fn Card.draw(self, face: Face, box: Rect, head_height: Int) -> Html {
  var bars = List<Html>()
  if @opening.has(:repeat_start) { bars.push(glyphs.repeat_bar(0, 1, box.height)) }
  if @closing.any(symbol => symbol is :repeat_end(_)) {
    bars.push(glyphs.repeat_bar(box.width, -1, box.height))
  }

  (fill, dashes) = if @is_cut() { ("#fff", "4 3") } else { ("#f7f4ec", "none") }
  """
    <g class='card' transform='translate({box.x} {box.y})'>
    <rect width='{box.width}' height='{box.height}' rx='3' fill='{fill}' stroke='{gray}'
      stroke-dasharray='{dashes}'/>
    {bars}{face.head.at(0, margin)}{face.body.at(0, margin + head_height)}
    {face.foot.at(0, box.height - margin - face.foot.height)}</g>

    """
}

fn Card.head(self, right: Int) -> Block {
  var block = Block {}
  if @is_start {
    x = padding + glyphs.badge_width("START") / 2
    block.shapes.push(glyphs.badge("START", x, block.next_line(:mark), glyphs.green))
    block.height += Style.mark.line_height()
  }

  for symbol in @opening {
    y = block.next_line(:mark)
    match symbol {
      :segno(number) => {
        block.shapes.push(glyphs.segno(padding + 7, y))
        block.write(score.numbered("Segno", number), :mark, padding + 19, right)
      }
      :coda(number) => {
        block.shapes.push(glyphs.coda(padding + 7, y))
        block.write(score.numbered("Coda", number), :mark, padding + 19, right)
      }
      :ending(numbers) => {
        block.shapes.push("<path d='M{padding} {y + 7}v-14H{right}' fill='none' stroke='{ink}'/>\n")
        block.height += 2
        block.write("{score.number_ranges(numbers)}.", :strong, padding + 5, right)
      }
      else => {}
    }
  }

  block
}

fn Card.cue_indent(self) -> Int {
  widths = @visits.map(visit => Style.strong.width(visit.label()))
  padding + 5 + (widths.max() else panic("every section has a pass"))
}

// The width at which the name and each cue, with a badge after it, would fit on one line.
pub fn Card.roomy_width(self) -> Int {
  var width = padding + Style.section.width(@section.name)
  indent = @cue_indent()
  for _, cue in @section.cues {
    width = max(width, indent + Style.cue.width(cue.words) + glyphs.badge_width("END"))
  }

  width + padding
}

fn Card.body(self, right: Int) -> Block {
  var block = Block {}
  block.write(@section.name, :section, padding, right)
  if @is_numbered { block.write(@part.bars.label(), :body, padding, right) }
  size = @part.bars.count().with_noun("bar")
  block.write("{size} · {wording.pages(@part)}", :note, padding, right)
  block.height += 3
  indent = @cue_indent()
  for visit in @visits {
    write_visit(edit block, visit, visit.pass.cue(@section), indent, right)
  }

  block
}

fn write_visit(edit block: Block, visit: Visit, cue: Text?, indent: Int, right: Int) {
  block.shapes.push(glyphs.rule(padding, right, block.height))
  block.height += 2
  y = block.next_line(:cue)
  if visit.pass.is_cut {
    block.shapes.push(Style.note.draw(visit.label(), padding, y))
    block.shapes.push(
      "<path d='M{padding - 1} {y}H{padding + Style.note.width(visit.label())}' stroke='{gray}'/>\n"
    )
    block.write("cut", :note, indent, right)
    block.height += 2
    return
  }

  block.shapes.push(Style.strong.draw(visit.label(), padding, y))
  badge: (Text, Str)? = match visit.exit {
    :read_on => none
    :jump(number, color) => ("{number}", color)
    :stop => ("END", glyphs.green)
  }

  // The badge comes after the cue's last word, on a line of its own if there's no room there.
  if cue is some(words) {
    block.write(words, :cue, indent, right)
  } else {
    block.height += Style.cue.line_height()
  }

  if badge is some((label, color)) {
    width = glyphs.badge_width(label)
    last_line =
      Style.cue.wrap(cue else "", right - indent).last() else panic("there's always a line")
    if indent + Style.cue.width(last_line) + width > right {
      block.height += Style.cue.line_height()
    }

    badge_y = block.next_line(:cue) - Style.cue.line_height()
    block.shapes.push(glyphs.badge(label, right - width / 2, badge_y, color))
  }

  block.height += 1
}

fn Card.foot(self, right: Int) -> Block {
  var block = Block {}
  for symbol in @closing {
    match symbol {
      :repeat_end(some(times)) => block.write(times.with_noun("time"), :mark, padding, right, :end)
      :go_back(back) => block.write(back.name(), :mark, padding, right, :end)
      :to_coda(number) => {
        block.shapes.push(glyphs.coda(right - 7, block.next_line(:mark)))
        block.write("To {score.numbered("Coda", number)}", :mark, padding, right - 19, :end)
      }
      :fine => block.write("Fine", :mark, padding, right, :end)
      else => {}
    }
  }

  block
}
