// Inputs that several test files use.

pub const evening = """
  title: Evening
  section: Verse, 16 bars, pages 1-2
    cue 2: Now the darkness gathers
  :|
  section: Amen, 1 bar, page 2
  """

pub const harbour_lights: [u8] = embed "../examples/harbour-lights.txt"
pub const hymn: [u8] = embed "../examples/hymn.txt"
pub const lullaby: [u8] = embed "../examples/lullaby.txt"
pub const morning_song: [u8] = embed "../examples/morning-song.txt"

// Unicode's mandatory line breaks. They aren't taken from the reader, since they check it.
pub const line_breaks: List<Text> = [
  "\n",
  "\r\n",
  "\r",
  "\u{b}",
  "\u{c}",
  "\u{85}",
  "\u{2028}",
  "\u{2029}",
]

// Few enough that most maps have several rows.
pub type Columns = Int where 1 <= it <= 6
