// Spells the route out under the map: a line for each leg, with its bars, and then how to read it.
import ./glyphs
import ./lettering { Block, Style }
import ./route { Route }
import ./score { Score }

const gap = 10

pub fn write(song: Score, way: Route, left: Int, right: Int) -> Block {
  var page = Block {}
  badge_width = glyphs.badge_width("START")
  indent = left + badge_width + gap
  words_right = right - Style.strong.width(way.bars.with_noun("bar")) - gap
  for number in 0..=way.jumps.size {
    var names = List<Text>(), bars = 0
    for pass in way.leg(number) {
      section = song.sections[pass.section]
      bars += section.bars
      name = lettering.contain_direction(section.name)
      names.push(if pass.is_only { name } else { "{name} ({pass.ordinal()})" })
    }

    rule(edit page, left, right)
    y = page.next_line(:body)
    page.shapes.push(Style.body.draw(bars.with_noun("bar"), right, y, :end))
    if number == 0 {
      page.shapes.push(glyphs.badge("START", left + badge_width / 2, y, glyphs.green))
      page.write(names.join(" › "), :body, indent, words_right)
      continue
    }

    jump = way.jumps[number - 1]
    page.shapes.push(glyphs.badge("{number}", left + badge_width / 2, y, glyphs.jump_color(jump)))
    link = if jump.is_cut { " to " } else { ": " }
    page.write("{jump.reason()}{link}{names.join(" › ")}", :body, indent, words_right)
    if jump.back_to_page is some(target) {
      page.shapes.push(glyphs.warning(indent - 1, page.next_line(:warning)))
      page.write("Turn back to page {target}", :warning, indent + glyphs.warning_width, words_right)
    }
  }

  rule(edit page, left, right)
  page.write("Total: {way.bars.with_noun("bar")}", :strong, left, right, :end)
  if not way.jumps.is_empty() { page.write(key(way), :note, left, right) }
  Block { height: page.height, shapes: ["<g class='directions'>\n{page.shapes}</g>\n"] }
}

fn key(way: Route) -> Text {
  cuts = if way.jumps.any(jump => jump.is_cut) { " A dashed arrow is a cut." } else { "" }
  "Read on from left to right, and take the arrows in number order, once for each number.{cuts}"
}

fn rule(edit page: Block, left: Int, right: Int) {
  page.shapes.push(glyphs.rule(left, right, page.height + 2))
  page.height += 5
}
