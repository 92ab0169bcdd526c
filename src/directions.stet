// Spells the route out under the map: a line for each leg or run of alike legs, with its bars and
// its notes, and then how to read it.
import ./glyphs
import ./legs
import ./lettering { Block, Style }
import ./printed_legs { Heading, PrintedLeg }
import ./route { Route }
import ./score { Score }
import ./wording { Names }

const gap = 10

pub fn write(song: Score, way: Route, left: Int, right: Int) -> Block {
  proved require legs.are_jumps_in_order(way)

  var page = Block {}
  names = Names(song, way, name => lettering.contain_direction(name))
  all_legs = printed_legs.list(song, way, names)
  badge_width = badge_column_width(all_legs)
  indent = left + badge_width + gap
  words_right = right - Style.strong.width(way.bars.with_noun("bar")) - gap
  for leg in take all_legs {
    labels = leg.rows.map(row => names.in_leg(row.pass, row.ordinals)).join(" › ")
    rule(edit page, left, right)
    y = page.next_line(:body)
    page.shapes.push(Style.body.draw(leg.bars.with_noun("bar"), right, y, :end))
    if leg.heading is some(heading) {
      color = glyphs.jump_color(heading.jump)
      page.shapes.push(glyphs.badge(heading.numbers, left + badge_width / 2, y, color))
      write_jump(edit page, heading, labels, indent, words_right)
    } else {
      page.shapes.push(glyphs.badge("START", left + badge_width / 2, y, glyphs.green))
      page.write(labels, :body, indent, words_right)
    }

    for note in leg.notes { page.write(note.words, :body, indent, words_right) }
  }

  rule(edit page, left, right)
  page.write("Total: {way.bars.with_noun("bar")}", :strong, left, right, :end)
  if not way.jumps.is_empty() { page.write(key(way), :note, left, right) }
  Block { height: page.height, shapes: ["<g class='directions'>\n{page.shapes}</g>\n"] }
}

// Two numbers, as in "100–998", can need more room than START does.
fn badge_column_width(all_legs: [PrintedLeg]) -> Int {
  var width = glyphs.badge_width("START")
  for leg in all_legs {
    if leg.is_folded and leg.heading is some(heading) {
      width = max(width, glyphs.badge_width(heading.numbers))
    }
  }

  width
}

fn write_jump(edit page: Block, heading: Heading, labels: Str, left: Int, right: Int) {
  link = if heading.jump.is_cut() { " to " } else { ": " }
  page.write("{heading.name}{link}{labels}", :body, left, right)
  if heading.signpost is some(words) { page.write(words, :body, left, right) }
  if heading.jump.back_to_page is some(target) {
    page.shapes.push(glyphs.warning(left - 1, page.next_line(:warning)))
    page.write("Turn back to page {target}", :warning, left + glyphs.warning_width, right)
  }
}

fn key(way: Route) -> Text {
  cuts = if way.jumps.any(jump => jump.is_cut()) { " A dashed arrow is a cut." } else { "" }
  "Read on from left to right, and take the arrows in number order, once for each number.{cuts}"
}

fn rule(edit page: Block, left: Int, right: Int) {
  page.shapes.push(glyphs.rule(left, right, page.height + 2))
  page.height += 5
}
