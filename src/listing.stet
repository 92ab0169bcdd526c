// The sung order as plain text, for checking against the score.
import printf
import unicode
import ./legs
import ./notes
import ./route { Route }
import ./score { Score }
import ./wording

pub fn write(song: Score, way: Route) -> Text {
  proved require legs.are_in_order(way)

  names = song.sections.map(section => safe(section.name))
  full_names = way.parts.map(part => wording.full_name(song, part, names[part.section]))
  runs = legs.fold(song, way)
  var rows = List<List<Text>>()
  for run in runs {
    for row, pass in way.leg(run.first) {
      part = way.parts[pass.part]
      cue = safe(pass.cue(song.sections[pass.section]) else "")
      bars = part.bars.count().with_noun("bar")
      var cells: List<Text> = [names[pass.section], run.passes(way, row), bars]
      if song.is_numbered { cells.push(part.bars.label()) }
      rows.push(cells + [wording.pages(part), cue])
    }
  }

  // The rows are lined up as one table, and then the jumps and the notes go between them.
  table_text = unicode.format_table(rows, [:left, :right, :right])
  lines = table_text.lines()
  var text = if song.title is some(title) { "{safe(title)}\n" } else { "" }, rows_written = 0
  for run in runs {
    if run.first > 0 {
      jump = way.jumps[run.first - 1]
      text.add("({run.numbers()}) {wording.jump_name(jump)}")
      if song.is_numbered { text.add(" - {wording.signpost(way, jump)}") }
      if jump.back_to_page is some(page) { text.add(" - TURN BACK to page {page}") }
      text.add("\n")
    }

    for row in 0..way.leg(run.first).size {
      for number in run.first..=run.last {
        step = way.leg_start(number) + row
        if notes.before(step, way, full_names) is some(note) { text.add("{note}\n") }
      }

      text.add("    {lines[rows_written].trim_end()}\n")
      rows_written += 1
    }
  }

  if notes.before(way.sung.size, way, full_names) is some(note) { text.add("{note}\n") }
  "{text}{wording.summary(way)}\n"
}

fn safe(text: Str) -> Text { printf.replace_control_chars(text) }
