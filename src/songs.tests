// Made-up songs for tests. Each is built from its musical form, which gives both the secretary's
// list and the sung order, so the expected order owes nothing to the program's code.

type Few = Int where 1 <= it <= 3
type Blocks = List<Block> where it.size <= 2

// For each time round but the last, which of up to three endings it takes. It isn't a List, since
// one that's generated this deep in a value has at most two items.
data Rounds { first: Few, later: [Few?; 3] }

fn Rounds.list(self) -> List<Few> { [@first] + @later.filter_map(ending => ending) }

type Block =
  | once
  | repeated(length: Few, times: Few)
  | with_endings(length: Few, rounds: Rounds, is_closed_by_return: [Bool; 3])

// A stretch that ends in a return. The sign, and then the Fine or the To Coda, are somewhere in
// `head`.
data Movement {
  intro: Blocks,
  head: Block,
  tail: Blocks,
  coda: Block,
  form: Form,
  with_repeats: Bool,
  sign_at: u8,
  exit_at: u8,
  is_exit_inside: Bool,  // whether it comes before a ":|" at the same place
}

type Form = no_return | plain_return | al_coda | al_fine
type Movements = List<Movement> where it.size <= 2

// The numbers pick passes from the printed order, and the cut's words are worked out from those.
type Cut = whole_section(u8) | stretch(start: u8, length: u8)
type Cuts = List<Cut> where it.size <= 3

pub data Sketch {
  first: Movement,
  more: Movements,
  page_turns: u32,       // its bits say where the pages turn
  cut_bits: (u32, u32),  // a pass is cut where both have its bit
  cuts: Cuts,
  is_terse: Bool,  // whether the list leaves out what goes without saying
}

pub data Printed {
  name: Text,
  bars: Int,
  first_page: Int,
  last_page: Int,
  opening: List<Text> = [],  // the marks before it
  closing: List<Text> = [],  // the marks after it
}

pub data Pass { section: Size, number: Int, is_only: Bool, is_cut: Bool = false }

pub data Song { lines: List<Text>, sections: List<Printed>, passes: List<Pass> }

pub fn Song.sung(self) -> List<Pass> { @passes.filter(pass => not pass.is_cut) }

pub fn Song.list(self) -> Text { @lines.join("\n") }

pub fn compose(sketch: Sketch) -> Song {
  var composer = Composer { page_turns: sketch.page_turns, is_terse: sketch.is_terse }
  var order = List<Size>()
  for index, movement in [sketch.first] + sketch.more {
    order += composer.add_movement(movement, index + 1)
    if movement.form == :al_fine { break }
  }

  var song = Song {
    lines: composer.sections.flat_map(section => section.lines()),
    sections: composer.sections,
    passes: List.filled_by(order.size, at => Pass {
      section: order[at],
      number: order[..at + 1].count(each => each == order[at]),
      is_only: order.count(each => each == order[at]) == 1,
    }),
  }

  for cut in sketch.cuts {
    match cut {
      :whole_section(pick) => song.cut_section(Int(pick) % song.sections.size)
      :stretch(start, length) => {
        first = Int(start) % order.size
        song.cut_stretch(first, first + Int(length) % (order.size - first), sketch.is_terse)
      }
    }
  }

  for at in 0..order.size {
    if has_bit(sketch.cut_bits.0 & sketch.cut_bits.1, at) {
      song.add_cut(song.place(at), index => index == at)
    }
  }

  song
}

// Does nothing if the cut would leave nothing to sing.
fn Song.add_cut(edit self, words: Str, covers: fn(Size) -> Bool) {
  if every at, pass in @passes { pass.is_cut or covers(at) } { return }
  for at in 0..@passes.size {
    if covers(at) { @passes[at].is_cut = true }
  }

  // A cut can go anywhere in the list.
  @lines.insert(@passes.count(pass => pass.is_cut) * 7 % (@lines.size + 1), "cut: {words}")
}

fn Song.cut_section(edit self, section: Size) {
  order = @passes.map(pass => pass.section)
  @add_cut(@sections[section].name.upper_ascii(), at => order[at] == section)
}

fn Song.cut_stretch(edit self, first: Size, last: Size, is_terse: Bool) {
  is_next_time = @passes[first..last].all(pass => pass.section != @passes[last].section)
  from = if is_terse and @passes[first].is_only { @name(first) } else { @place(first) }
  through = if is_terse and is_next_time { @name(last) } else { @place(last) }
  @add_cut("{from}, through {through}", at => first <= at <= last)
}

fn Song.name(self, at: Size) -> Text { @sections[@passes[at].section].name }
fn Song.place(self, at: Size) -> Text { "{@name(at)}, pass {@passes[at].number}" }

fn Printed.lines(self) -> List<Text> {
  @opening + ["section: {@name}, {@bars} bars, pages {@first_page}-{@last_page}"] + @closing
}

fn has_bit(bits: u32, at: Size) -> Bool { ((bits >> (at % 32)) & 1) == 1 }

// How a stretch is sung with its repeats, and without them.
data Readings {
  full: List<Size> = [],
  short: List<Size> = [],
  markable: List<Size> = [],  // the sections that can take a sign, a Fine or a To Coda
}

// A return joins a reading the first time that it comes to the sign.
fn from_first(reading: [Size], section: Size) -> List<Size> {
  copy reading[(reading.find(section) else panic("the sign is in the reading"))..]
}

// A Fine or a To Coda waits for the last time round.
fn through_last(reading: [Size], section: Size) -> List<Size> {
  from_first(reading.reversed(), section).reversed()
}

type Composer { sections: List<Printed> = [], page_turns: u32, is_terse: Bool, page: Int = 1 }

fn Composer.open(edit self, section: Size, mark: Str) { @sections[section].opening.push(mark) }
fn Composer.close(edit self, mark: Str) { @sections[@sections.size - 1].closing.push(mark) }

// Puts a sign before the section, unless a D.C. will do, and returns the mark that goes back there.
fn Composer.add_sign(edit self, section: Size, number: Int) -> Text {
  if section == 0 and @is_terse { return "D.C." }
  @open(section, numbered("Segno", number))
  numbered("D.S.", number)
}

fn numbered(mark: Str, number: Int) -> Text {
  if number == 1 { mark } else { "{mark} {number}" }
}

fn Composer.add_movement(edit self, movement: Movement, number: Int) -> List<Size> {
  intro = @add_blocks(movement.intro)
  head = @add_blocks([movement.head])
  tail = @add_blocks(movement.tail)
  first_time = intro.full + head.full + tail.full
  if movement.form == :no_return { return first_time }

  from_sign = head.markable[Int(movement.sign_at) % head.markable.size..]
  exit = from_sign[Int(movement.exit_at) % from_sign.size]
  origin = @add_sign(from_sign[0], number)
  whole = if movement.with_repeats { head.full + tail.full } else { head.short + tail.short }
  again = from_first(whole, from_sign[0])
  repeats = if movement.with_repeats { " with repeats" } else { "" }
  if movement.form == :plain_return {
    @close("{origin}{repeats}")
    return first_time + again
  }

  goal = if movement.form == :al_fine { "Fine" } else { numbered("Coda", number) }
  edit closing = @sections[exit].closing
  closing.insert(
    if movement.is_exit_inside { 0 } else { closing.size },
    if movement.form == :al_fine { goal } else { "To {goal}" },
  )
  @close("{origin} al {goal}{repeats}")
  before_coda = first_time + through_last(again, exit)
  if movement.form == :al_fine { return before_coda }

  coda = @add_blocks([movement.coda]).full
  @sections[coda[0]].opening.insert(0, goal)
  before_coda + coda
}

fn Composer.add_blocks(edit self, blocks: [Block]) -> Readings {
  var readings = Readings {}
  for block in blocks {
    added = match block {
      :once => {
        body = @add_sections(1)
        Readings { full: body, short: body, markable: body }
      }
      :repeated(length, times) => @add_repeat(length, times)
      :with_endings(length, rounds, is_closed_by_return) =>
        @add_endings(length, rounds.list(), is_closed_by_return)
    }

    readings.full += added.full
    readings.short += added.short
    readings.markable += added.markable
  }

  readings
}

fn Composer.open_repeat(edit self, section: Size) {
  if section > 0 or not @is_terse { @open(section, "|:") }
}

fn Composer.add_repeat(edit self, length: Int, times: Int) -> Readings {
  body = @add_sections(length)
  @open_repeat(body[0])
  @close(if times == 2 and @is_terse { ":|" } else { ":| {times} times" })
  Readings { full: List.filled(times, body).flat_map(each => each), short: body, markable: body }
}

// An ending that's closed by a return goes back a section further than one that's closed by ":|".
fn Composer.add_endings(
  edit self,
  length: Int,
  rounds: [Few],
  is_closed_by_return: [Bool; 3],
) -> Readings {
  has_return = rounds.any(ending => is_closed_by_return[ending - 1])
  lead = @add_sections(if has_return { 1 } else { 0 })
  origin = if has_return { @add_sign(lead[0], 10 + lead[0]) } else { "" }
  body = @add_sections(length)
  if rounds.any(ending => not is_closed_by_return[ending - 1]) { @open_repeat(body[0]) }

  var sections_of = Map<Few, List<Size>>()
  for ending in Set.of(rounds).keys().sorted() {
    sections_of[ending] = @add_sections(if ending == 2 { 2 } else { 1 })
    @open(sections_of[ending][0], "ending {times_taken(ending, rounds)}")
    @close(if is_closed_by_return[ending - 1] { origin } else { ":|" })
  }

  last = @add_sections(1)
  @open(last[0], "ending {rounds.size + 1}")

  var full = lead
  for ending in rounds {
    full += body + sections_of[ending]
    if is_closed_by_return[ending - 1] { full += lead }
  }

  Readings { full: full + body + last, short: lead + body + last, markable: body + last }
}

// The numbers over an ending, such as "1–2, 4".
fn times_taken(ending: Few, rounds: [Few]) -> Text {
  var runs = List<Text>(), first = 1
  for run in rounds.chunks_by(each => each) {
    last = first + run.size - 1
    if run[0] == ending {
      runs.push(if first == last { "{first}" } else { "{first}–{last}" })
    }

    first = last + 1
  }

  runs.join(", ")
}

fn Composer.add_sections(edit self, count: Int) -> List<Size> {
  var added = List<Size>()
  for _ in 0..count {
    index = @sections.size
    if has_bit(@page_turns, 2 * index) { @page += 1 }
    first_page = @page
    if has_bit(@page_turns, 2 * index + 1) { @page += 1 }
    bars = 2 + index * 5 % 11
    @sections.push(Printed { name: "Part{index}", bars, first_page, last_page: @page })
    added.push(index)
  }

  added
}
