// The sung order as plain text, for checking against the score.
import printf
import unicode
import ./passes { Pass }
import ./score { Score }

pub fn write(song: Score, all: [Pass]) -> Text {
  var rows = List<List<Text>>()
  for pass in all {
    if pass.is_cut { continue }
    section = song.sections[pass.section]
    rows.push([safe(section.name), pass.ordinal(), section.bars.with_noun("bar"), section.pages()])
  }

  heading = if song.title is some(title) { "{safe(title)}\n" } else { "" }
  heading + unicode.format_table(rows, [:left, :right, :right, :left])
}

fn safe(text: Str) -> Text { printf.replace_control_chars(text) }
