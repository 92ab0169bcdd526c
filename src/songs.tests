// Made-up songs for tests. Each is built from its musical form, which gives both the secretary's
// list and the sung order, so the expected order owes nothing to the program's code.

type Few = Int where 1 <= it <= 3
type Blocks = List<Block> where it.size <= 2

type Block = once | repeated(length: Few, times: Few) | with_endings(length: Few, first_times: Few)

// A stretch that ends in a return. The sign comes after `intro`, and the Fine or the To Coda
// comes between `head` and `tail`.
data Movement { intro: Blocks, head: Block, tail: Blocks, form: Form, with_repeats: Bool }

type Form = no_return | plain_return | al_coda | al_fine
type Movements = List<Movement> where it.size <= 2

pub data Sketch {
  first: Movement,
  more: Movements,
  page_turns: u32,       // its bits say where the pages turn
  cut_bits: (u32, u32),  // a pass is cut where both have its bit
}

pub data Printed { name: Text, bars: Int, first_page: Int, last_page: Int }

pub data Song {
  lines: List<Text> = [],
  sections: List<Printed> = [],
  sung: List<(Size, Int)> = [],  // each section, and which pass through it this is
}

pub fn Song.list(self) -> Text { @lines.join("\n") }

pub fn compose(sketch: Sketch) -> Song {
  var composer = Composer { page_turns: sketch.page_turns }, order = List<Size>()
  for index, movement in [sketch.first] + sketch.more {
    order += composer.add_movement(movement, index + 1)
    if movement.form == :al_fine { break }
  }

  var song = composer.song
  for at, section in order {
    pass = order[..at + 1].count(each => each == section)
    is_last_left = at + 1 == order.size and song.sung.is_empty()
    if has_bit(sketch.cut_bits.0 & sketch.cut_bits.1, at) and not is_last_left {
      song.lines.push("cut: {song.sections[section].name}, pass {pass}")
    } else {
      song.sung.push((section, pass))
    }
  }

  song
}

fn has_bit(bits: u32, at: Size) -> Bool { ((bits >> (at % 32)) & 1) == 1 }

// How a stretch is sung with its repeats, and without them.
data Readings { full: List<Size> = [], short: List<Size> = [] }

type Composer { song: Song = Song {}, page_turns: u32, page: Int = 1 }

fn Composer.mark(edit self, text: Str) { @song.lines.push(text) }

fn Composer.add_movement(edit self, movement: Movement, number: Int) -> List<Size> {
  intro = @add_blocks(movement.intro).full
  is_from_top = @song.sections.is_empty()
  if movement.form != :no_return and not is_from_top { @mark("Segno {number}") }
  head = @add_blocks([movement.head])
  if movement.form == :al_fine { @mark("Fine") }
  if movement.form == :al_coda { @mark("To Coda {number}") }
  tail = @add_blocks(movement.tail)

  first_time = intro + head.full + tail.full
  head_again = if movement.with_repeats { head.full } else { head.short }
  tail_again = if movement.with_repeats { tail.full } else { tail.short }
  origin = if is_from_top { "D.C." } else { "D.S. {number}" }
  repeats = if movement.with_repeats { " with repeats" } else { "" }
  match movement.form {
    :no_return => first_time
    :plain_return => {
      @mark("{origin}{repeats}")
      first_time + head_again + tail_again
    }
    :al_fine => {
      @mark("{origin} al Fine{repeats}")
      first_time + head_again
    }
    :al_coda => {
      @mark("{origin} al Coda {number}{repeats}")
      @mark("Coda {number}")
      first_time + head_again + @add_sections(1)
    }
  }
}

fn Composer.add_blocks(edit self, blocks: [Block]) -> Readings {
  var readings = Readings {}
  for block in blocks {
    match block {
      :once => {
        body = @add_sections(1)
        readings.full += body
        readings.short += body
      }
      :repeated(length, times) => {
        @mark("|:")
        body = @add_sections(length)
        @mark(":| {times} times")
        for _ in 0..times { readings.full += body }
        readings.short += body
      }
      :with_endings(length, first_times) => {
        @mark("|:")
        body = @add_sections(length)
        @mark("ending 1-{first_times}")
        first = @add_sections(1)
        @mark(":|")
        @mark("ending {first_times + 1}")
        last = @add_sections(1)
        for _ in 0..first_times { readings.full += body + first }
        readings.full += body + last
        readings.short += body + last
      }
    }
  }

  readings
}

fn Composer.add_sections(edit self, count: Int) -> List<Size> {
  var added = List<Size>()
  for _ in 0..count {
    index = @song.sections.size
    if has_bit(@page_turns, 2 * index) { @page += 1 }
    first_page = @page
    if has_bit(@page_turns, 2 * index + 1) { @page += 1 }
    name = "Part{index}"
    bars = 2 + index * 5 % 11
    @song.sections.push(Printed { name, bars, first_page, last_page: @page })
    @mark("section: {name}, {bars} bars, pages {first_page}-{@page}")
    added.push(index)
  }

  added
}
