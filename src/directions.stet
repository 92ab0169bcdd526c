// Spells the route out under the map: a line for each leg or run of alike legs, with its bars and
// its notes, and then how to read it.
import ./glyphs
import ./legs { Run }
import ./lettering { Block, Style }
import ./notes
import ./route { Jump, Route }
import ./score { Score }
import ./wording

const gap = 10

pub fn write(song: Score, way: Route, left: Int, right: Int) -> Block {
  proved require legs.are_in_order(way)

  var page = Block {}
  runs = legs.fold(song, way)
  badge_width = badge_column_width(runs)
  indent = left + badge_width + gap
  words_right = right - Style.strong.width(way.bars.with_noun("bar")) - gap
  names = song.sections.map(section => lettering.contain_direction(section.name))
  full_names = way.parts.map(part => wording.full_name(song, part, names[part.section]))
  leg_names = way.parts.map(part => {
    name = names[part.section]
    if part.bars == song.sections[part.section].bars {
      name
    } else {
      wording.full_name(song, part, name)
    }
  })

  for run in runs {
    labels = run.labels(way, leg_names).join(" › ")
    (start, end) = (way.leg_start(run.first), way.leg_end(run.last))
    bars = way.sung[start..end].sum(pass => way.parts[pass.part].bars.count())

    rule(edit page, left, right)
    y = page.next_line(:body)
    page.shapes.push(Style.body.draw(bars.with_noun("bar"), right, y, :end))
    if run.first == 0 {
      page.shapes.push(glyphs.badge("START", left + badge_width / 2, y, glyphs.green))
      page.write(labels, :body, indent, words_right)
    } else {
      jump = way.jumps[run.first - 1]
      color = glyphs.jump_color(jump)
      page.shapes.push(glyphs.badge(run.numbers(), left + badge_width / 2, y, color))
      signpost: Text? = if song.is_numbered { wording.signpost(way, jump) } else { none }
      write_jump(edit page, jump, labels, signpost, indent, words_right)
    }

    // The last leg also has the note for what's cut after it.
    notes_end = if run.last == way.jumps.size { end + 1 } else { end }
    for step in start..notes_end {
      if notes.before(step, way, full_names) is some(note) {
        page.write(note, :body, indent, words_right)
      }
    }
  }

  rule(edit page, left, right)
  page.write("Total: {way.bars.with_noun("bar")}", :strong, left, right, :end)
  if not way.jumps.is_empty() { page.write(key(way), :note, left, right) }
  Block { height: page.height, shapes: ["<g class='directions'>\n{page.shapes}</g>\n"] }
}

// Two numbers, as in "100–998", can need more room than START does.
fn badge_column_width(runs: [Run]) -> Int {
  var width = glyphs.badge_width("START")
  for run in runs {
    if run.first < run.last { width = max(width, glyphs.badge_width(run.numbers())) }
  }

  width
}

fn write_jump(edit page: Block, jump: Jump, labels: Str, signpost: Text?, left: Int, right: Int) {
  link = if jump.is_cut() { " to " } else { ": " }
  page.write("{wording.jump_name(jump)}{link}{labels}", :body, left, right)
  if signpost is some(words) { page.write(words, :body, left, right) }
  if jump.back_to_page is some(target) {
    page.shapes.push(glyphs.warning(left - 1, page.next_line(:warning)))
    page.write("Turn back to page {target}", :warning, left + glyphs.warning_width, right)
  }
}

fn key(way: Route) -> Text {
  cuts = if way.jumps.any(jump => jump.is_cut()) { " A dashed arrow is a cut." } else { "" }
  "Read on from left to right, and take the arrows in number order, once for each number.{cuts}"
}

fn rule(edit page: Block, left: Int, right: Int) {
  page.shapes.push(glyphs.rule(left, right, page.height + 2))
  page.height += 5
}
