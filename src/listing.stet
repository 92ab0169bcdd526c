// The sung order as plain text, for checking against the score.
import printf
import unicode
import ./score { Item, Score }

pub fn write(song: Score, trail: [Item]) -> Text {
  var rows = List<List<Text>>()
  for item in trail {
    :section(index) = item.symbol else continue
    section = song.sections[index]
    rows.push([safe(section.name), section.bars.with_noun("bar"), section.pages()])
  }

  heading = if song.title is some(title) { "{safe(title)}\n" } else { "" }
  heading + unicode.format_table(rows, [:left, :right, :left])
}

fn safe(text: Str) -> Text { printf.replace_control_chars(text) }
