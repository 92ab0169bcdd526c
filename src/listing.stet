// The sung order as plain text, for checking against the score.
import printf
import unicode
import ./score { Score }

pub fn write(song: Score) -> Text {
  var rows = List<List<Text>>()
  for section in song.sections {
    rows.push([safe(section.name), section.bars.with_noun("bar"), section.pages()])
  }

  heading = if song.title is some(title) { "{safe(title)}\n" } else { "" }
  heading + unicode.format_table(rows, [:left, :right, :left])
}

fn safe(text: Str) -> Text { printf.replace_control_chars(text) }
