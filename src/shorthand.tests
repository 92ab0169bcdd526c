// Lets a test write a list on one line, as in "|:; A; B; :|", and then read, plan, draw or list it.
// A list that's written out in full works too, if it has no semicolon.
import ./listing
import ./picture
import ./reader
import ./route { Route }
import ./score { Count, Score }

// A capital letter stands for a section. A has 1 bar and is on page 1, B has 2 and is on page 2,
// and so on.
pub fn list(shorthand: Str) -> Text {
  shorthand.split(';').map(line => expand(line.trim())).join("\n")
}

fn expand(line: Str) -> Text {
  if line.size != 1 or line[0] is not 'A'..='Z' { return line }
  number = Int(line[0] - 'A') + 1
  "section: {line}, {number} bars, page {number}"
}

pub fn parsed(shorthand: Str) -> Score { reader.read(list(shorthand)) }

pub fn planned(shorthand: Str) -> Route { route.plan(parsed(shorthand)) }

// Returns the SVG.
pub fn drawn(shorthand: Str, columns: Count = 4) -> Text {
  (song, way) = song_and_route(shorthand)
  picture.draw(song, way, columns).svg
}

// Returns the sung order as text.
pub fn written(shorthand: Str) -> Text {
  (song, way) = song_and_route(shorthand)
  listing.write(song, way)
}

pub fn song_and_route(shorthand: Str) -> (Score, Route) {
  song = parsed(shorthand)
  way = route.plan(song)
  (song, way)
}
