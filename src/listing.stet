// The sung order as plain text, for checking against the score.
import printf
import unicode
import ./notes
import ./route { Route }
import ./score { Score }

pub fn write(song: Score, way: Route) -> Text {
  names = song.sections.map(section => safe(section.name))
  full_names = way.parts.map(part => part.full_name(song, names[part.section]))
  var rows = List<List<Text>>()
  for pass in way.sung {
    part = way.parts[pass.part]
    cue = safe(pass.cue(song.sections[pass.section]) else "")
    var row: List<Text> = [names[pass.section], pass.ordinal(), part.bars.count().with_noun("bar")]
    if song.is_numbered { row.push(part.bars.label()) }
    rows.push(row + [part.pages(), cue])
  }

  // The rows are lined up as one table, and then the jumps go between them.
  table_text = unicode.format_table(rows, [:left, :right, :right])
  var text = if song.title is some(title) { "{safe(title)}\n" } else { "" }, jumps_made = 0
  for step, row in table_text.lines() {
    if way.jumps.get(jumps_made) is some(jump) and jump.step == step {
      jumps_made += 1
      text.add("({jumps_made}) {jump.reason()}")
      if song.is_numbered { text.add(" - {way.signpost(jump)}") }
      if jump.back_to_page is some(page) { text.add(" - TURN BACK to page {page}") }
      text.add("\n")
    }

    if notes.before(step, way, full_names) is some(note) { text.add("{note}\n") }
    text.add("    {row.trim_end()}\n")
  }

  if notes.before(way.sung.size, way, full_names) is some(note) { text.add("{note}\n") }
  "{text}{way.summary()}\n"
}

fn safe(text: Str) -> Text { printf.replace_control_chars(text) }
