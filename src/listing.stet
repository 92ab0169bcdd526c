// The sung order as plain text, for checking against the score.
import printf
import unicode
import ./legs
import ./printed_legs { Heading, Row }
import ./route { Route }
import ./score { Score }
import ./wording { Names }

pub fn write(song: Score, way: Route) -> Text {
  proved require legs.are_jumps_in_order(way)

  names = Names(song, way, name => safe(name))

  // The rows are lined up as one table, so the jumps and the notes above each are kept apart.
  var rows = List<List<Text>>(), above = Map<Size, Text>()
  for leg in take printed_legs.list(song, way, names) {
    if leg.heading is some(heading) { above[rows.size] = jump_line(heading) }
    for note in leg.notes {
      above.get_or_insert(rows.size + note.row, "").add("{note.words}\n")
    }

    for row in take leg.rows { rows.push(cells_of(row, song, way, names)) }
  }

  var text = if song.title is some(title) { "{safe(title)}\n" } else { "" }
  table_text = unicode.format_table(rows, [:left, :right, :right])
  for at, line in table_text.lines() { text.add("{above.get(at) else ""}    {line.trim_end()}\n") }
  "{text}{above.get(rows.size) else ""}{wording.summary(way)}\n"
}

fn jump_line(heading: Heading) -> Text {
  var line = "({heading.numbers}) {heading.name}"
  if heading.signpost is some(words) { line.add(" - {words}") }
  if heading.jump.back_to_page is some(page) { line.add(" - TURN BACK to page {page}") }
  line + "\n"
}

fn cells_of(take row: Row, song: Score, way: Route, names: Names) -> List<Text> {
  Row { pass, ordinals } = take row
  part = way.parts[pass.part]
  var cells: List<Text> = [names.section(pass), ordinals, part.bars.count().with_noun("bar")]
  if song.is_numbered { cells.push(part.bars.label()) }
  cells.push(wording.pages(part))
  cells.push(safe(pass.cue(song.sections[pass.section]) else ""))
  cells
}

fn safe(text: Str) -> Text { printf.replace_control_chars(text) }
