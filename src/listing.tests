import ./reader
import ./songs

test "the listing has each pass with its cue, each jump with its warning, and the total" (
  sketch: songs.Sketch,
) {
  song = songs.compose(sketch)
  var expected = List<Text>()
  for number, leg in song.legs() {
    turn = if leg.back_to_page is some(page) { " - TURN BACK to page {page}" } else { "" }
    if number > 0 { expected.push("({number}) {leg.reason}{turn}") }
    for pass in leg.passes {
      section = song.sections[pass.section]
      cue = if pass.cue is some(words) { " {words}" } else { "" }
      expected.push("{section.name} {pass.ordinal()} {section.bars} bars {section.pages()}{cue}")
    }
  }

  listed = reader.read(song.list())
  lines = write(listed, route.plan(listed)).lines().map(line => line.words().list().join(" "))
  expect lines == expected + [song.summary()]
}
