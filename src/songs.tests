// Made-up songs for tests. Each is built from its musical form, which gives both the secretary's
// list and the sung order, so the expected order owes nothing to the program's code.

type Few = Int where 1 <= it <= 3
type Blocks = List<Block> where it.size <= 2

// For each time round but the last, which of up to three endings it takes. It isn't a List, since
// one that's generated this deep in a value has at most two items.
data Rounds { first: Few, later: [Few?; 3] }

fn Rounds.list(self) -> List<Few> { [@first] + @later.filter_map(ending => ending) }

type Block =
  | once
  | repeated(length: Few, times: Few)
  | with_endings(length: Few, rounds: Rounds, is_closed_by_return: [Bool; 3])

// A stretch that ends in a return. The sign, and then the Fine or the To Coda, are somewhere in
// `head`.
data Movement {
  intro: Blocks,
  head: Block,
  tail: Blocks,
  coda: Block,
  form: Form,
  with_repeats: Bool,
  sign_at: u8,
  exit_at: u8,
  is_exit_inside: Bool,  // whether it comes before a ":|" at the same place
}

type Form = no_return | plain_return | al_coda | al_fine
type Movements = List<Movement> where it.size <= 2

// The numbers pick passes from the printed order, and the cut's words are worked out from those.
type Cut = whole_section(u8) | stretch(start: u8, length: u8)
type Cuts = List<Cut> where it.size <= 3

pub data Sketch {
  first: Movement,
  more: Movements,
  page_turns: u32,       // its bits say where the pages turn
  cut_bits: (u32, u32),  // a pass is cut where both have its bit
  cuts: Cuts,
  cue_bits: u32,   // which passes have their own cue, and which sections have a general one
  is_terse: Bool,  // whether the list leaves out what goes without saying
}

pub data Printed {
  name: Text,
  bars: Int,
  first_page: Int,
  last_page: Int,
  opening: List<Text> = [],  // the marks before it
  cues: List<Text> = [],
  closing: List<Text> = [],  // the marks after it
  first_bar: Int? = none,
  is_part: Bool = false,
}

pub fn Printed.first(self) -> Int { @first_bar else panic("the song isn't numbered") }
pub fn Printed.last(self) -> Int { @first() + @bars - 1 }

// Its bar numbers after a space, or nothing if it has none.
pub fn Printed.numbers(self) -> Text {
  first = @first_bar else return ""
  if @bars == 1 { " b. {first}" } else { " b. {first}–{@last()}" }
}

pub data Pass {
  section: Size,
  number: Int,
  is_only: Bool,
  via: Text?,
  cue: Text?,
  is_cut: Bool = false,
}

pub fn Pass.ordinal(self) -> Text {
  is_teen = @number % 100 / 10 == 1
  suffix = if is_teen { "th" } else { ["th", "st", "nd", "rd"].get(@number % 10) else "th" }
  "{@number}{suffix}"
}

pub data Song { lines: List<Text>, sections: List<Printed>, passes: List<Pass> }

pub fn Song.sung(self) -> List<Pass> { @passes.filter(pass => not pass.is_cut) }

pub fn Song.list(self) -> Text { @lines.join("\n") }

// What's sung from the start or from a jump, up to the next jump.
pub data Leg {
  passes: List<Pass>,
  reason: Text = "",
  signpost: Text? = none,
  back_to_page: Int? = none,
  is_cut: Bool = false,
}

pub fn Song.legs(self) -> List<Leg> {
  var legs = List<Leg>(), previous: Size? = none
  for at, pass in @passes {
    if pass.is_cut { continue }
    match previous {
      none => legs.push(Leg { passes: [pass] })
      some(from) if @passes[from].section + 1 == pass.section =>
        legs[legs.size - 1].passes.push(pass)
      some(from) => legs.push(@jump(from, at))
    }

    previous = at
  }

  legs
}

fn Song.jump(self, from: Size, to: Size) -> Leg {
  (left, reached) = (@passes[from].section, @passes[to].section)
  has_no_return = @has_lost_its_return(from + 1)
  is_cut = to > from + 1 or has_no_return
  page = @sections[reached].first_page
  is_backward = page < @sections[left].last_page
  Leg {
    passes: [@passes[to]],
    reason: match @passes[from + 1].via {
      some(mark) if not is_cut => mark
      some(mark) if mark.starts_with("To ") => "Cut"
      some(mark) if reached <= left and not has_no_return => "{mark}, then cut"
      else => "Cut"
    },
    signpost: @sections[reached].first_bar.map(bar => {
      "after bar {@sections[left].last()} go to bar {bar}{if is_backward { "" } else { ", page {page}" }}"
    }),
    back_to_page: if is_backward { page } else { none },
    is_cut,
  }
}

// Alike legs that follow each other, and the number of the first one's jump.
pub data Run { number: Int, legs: List<Leg> }

pub fn Song.runs(self) -> List<Run> {
  var runs = List<Run>(), last_look: Text? = none
  for number, leg in @legs() {
    look = if number == 0 {
      "the start"
    } else {
      left = runs[runs.size - 1].legs.last()?.passes.last()?.section else panic("a leg has a pass")
      "{leg.reason} from {left} to {leg.passes.map(pass => (pass.section, pass.cue else ""))}"
    }

    if look != last_look { runs.push(Run { number, legs: [] }) }
    runs[runs.size - 1].legs.push(leg)
    last_look = look
  }

  runs
}

pub fn Run.numbers(self) -> Text {
  if @legs.size == 1 { "{@number}" } else { "{@number}–{@number + @legs.size - 1}" }
}

// What each of its legs sings at this row.
pub fn Run.passes(self, row: Size) -> List<Pass> { @legs.map(leg => leg.passes[row]) }

// As in "2nd–4th, 6th".
pub fn ordinals(passes: [Pass]) -> Text {
  var words = ""
  for pass in passes {
    follows = passes.any(each => each.number == pass.number - 1)
    leads = passes.any(each => each.number == pass.number + 1)
    if not follows { words.add(", {pass.ordinal()}") }
    if follows and not leads { words.add("–{pass.ordinal()}") }
  }

  words.trim_prefix(", ")
}

// Whether a To Coda leads to this pass, and the return before that is cut out.
fn Song.has_lost_its_return(self, at: Size) -> Bool {
  if not (@passes[at].via else "").starts_with("To Coda") { return false }
  falls = @passes[..at].find_last_where(pass => (pass.via else "").contains(" al Coda"))
    else panic("a To Coda has a return")
  last = @passes[..falls].last_where(pass => not pass.is_cut) else return true
  @passes[falls..].first_where(pass => not pass.is_cut) is some(next)
    and next.section > last.section
}

pub fn Song.label(self, passes: [Pass], is_in_leg: Bool = false) -> Text {
  section = @sections[passes[0].section]
  name = section.name + if is_in_leg and not section.is_part { "" } else { section.numbers() }
  if passes[0].is_only { name } else { "{name} ({ordinals(passes)})" }
}

// The note for the cut passes just before this one, or with none, for those that end the song.
pub fn Song.note_before(self, next: Pass?) -> Text? {
  end = if next is some(pass) {
    @passes.find(pass) else panic("it's in the song")
  } else {
    @passes.size
  }

  last = @passes[..end].find_last_where(pass => not pass.is_cut)
  run = if last is some(at) { @passes[at + 1..end] } else { @passes[..end] }
  if run.is_empty() { return none }
  note = "Leave out: {run.map(pass => @label([pass])).join(", ")}"
  at = last else return note
  from = @passes[at]
  to = next else return "Stop after {@label([from])}. {note}"
  if to.section != from.section + 1 or run[0].section == to.section { return note }
  "Ignore {run[0].via else panic("a jump has a mark")} after {@label([from])}. {note}"
}

pub fn Song.bars(self, sung: [Pass]) -> Int { sung.sum(pass => @sections[pass.section].bars) }

pub fn Song.summary(self) -> Text {
  legs = @legs()
  turns = legs.count(leg => leg.back_to_page is not none)
  "{@bars(@sung()).with_noun("bar")}, {(legs.size - 1).with_noun("jump")}, "
    + turns.with_noun("backward page turn")
}

pub fn Printed.pages(self) -> Text {
  if @first_page == @last_page { "p. {@first_page}" } else { "pp. {@first_page}–{@last_page}" }
}

pub fn compose(sketch: Sketch) -> Song {
  var composer = Composer { page_turns: sketch.page_turns, is_terse: sketch.is_terse }
  var order = List<Step>()
  for index, movement in [sketch.first] + sketch.more {
    order += composer.add_movement(movement, index + 1)
    if movement.form == :al_fine { break }
  }

  var sections = take composer.sections, passes = List<Pass>()
  for at, step in order {
    edit section = sections[step.section]
    number = order[..at + 1].count(each => each.section == step.section)
    var cue: Text? = none
    if has_bit(sketch.cue_bits, 16 + step.section) {
      cue = "Alleluia {section.name}"
      section.cues.push_unique("cue: Alleluia {section.name}")
    }

    if has_bit(sketch.cue_bits, at) {
      words = "Verse {number} of {section.name}" + " la".repeat(at * 5 % 17)
      section.cues.push("cue {number}: {words}")
      cue = words
    }

    is_only = order.count(each => each.section == step.section) == 1
    passes.push(Pass { section: step.section, number, is_only, via: step.via, cue })
  }

  var song = Song { lines: sections.flat_map(section => section.lines()), sections, passes }
  for cut in sketch.cuts {
    match cut {
      :whole_section(pick) => song.cut_section(Int(pick) % song.sections.size)
      :stretch(start, length) => {
        first = Int(start) % order.size
        song.cut_stretch(first, first + Int(length) % (order.size - first), sketch.is_terse)
      }
    }
  }

  song.with_cuts(sketch.cut_bits.0 & sketch.cut_bits.1)
}

// Cuts each pass that has its bit set.
pub fn Song.with_cuts(self, bits: u32) -> Song {
  var song = self
  for at in 0..@passes.size {
    if has_bit(bits, at) { song.add_cut(@place(at), index => index == at) }
  }

  song
}

// Does nothing if the cut would leave nothing to sing.
fn Song.add_cut(edit self, words: Str, covers: fn(Size) -> Bool) {
  if every at, pass in @passes { pass.is_cut or covers(at) } { return }
  for at in 0..@passes.size {
    if covers(at) { @passes[at].is_cut = true }
  }

  // A cut can go anywhere in the list.
  @lines.insert(@passes.count(pass => pass.is_cut) * 7 % (@lines.size + 1), "cut: {words}")
}

fn Song.cut_section(edit self, section: Size) {
  order = @passes.map(pass => pass.section)
  @add_cut(@sections[section].name.upper_ascii(), at => order[at] == section)
}

fn Song.cut_stretch(edit self, first: Size, last: Size, is_terse: Bool) {
  is_next_time = @passes[first..last].all(pass => pass.section != @passes[last].section)
  from = if is_terse and @passes[first].is_only { @name(first) } else { @place(first) }
  through = if is_terse and is_next_time { @name(last) } else { @place(last) }
  @add_cut("{from}, through {through}", at => first <= at <= last)
}

fn Song.name(self, at: Size) -> Text { @sections[@passes[at].section].name }
fn Song.place(self, at: Size) -> Text { "{@name(at)}, pass {@passes[at].number}" }

fn Printed.lines(self) -> List<Text> {
  @opening + ["section: {@name}, {@bars} bars, pages {@first_page}-{@last_page}"] + @cues + @closing
}

fn has_bit(bits: u32, at: Size) -> Bool { ((bits >> (at % 32)) & 1) == 1 }

// A section in the sung order, with the mark that sent the choir there, as the map names it.
data Step { section: Size, via: Text? }

fn steps(sections: [Size]) -> List<Step> { sections.map(section => Step { section, via: none }) }

fn sent_by(mark: Str, reading: [Step]) -> List<Step> {
  var sent = copy reading
  sent[0].via = mark
  sent
}

// How a stretch is sung with its repeats, and without them.
data Readings {
  full: List<Step> = [],
  short: List<Step> = [],
  markable: List<Size> = [],  // the sections that can take a sign, a Fine or a To Coda
}

// A return joins a reading the first time that it comes to the sign.
fn from_first(reading: [Step], section: Size) -> List<Step> {
  first = reading.find_where(step => step.section == section) else panic("it's in the reading")
  copy reading[first..]
}

// A Fine or a To Coda waits for the last time round.
fn through_last(reading: [Step], section: Size) -> List<Step> {
  from_first(reading.reversed(), section).reversed()
}

type Composer { sections: List<Printed> = [], page_turns: u32, is_terse: Bool, page: Int = 1 }

fn Composer.open(edit self, section: Size, mark: Str) { @sections[section].opening.push(mark) }
fn Composer.close(edit self, mark: Str) { @sections[@sections.size - 1].closing.push(mark) }

// Puts a sign before the section, unless a D.C. will do, and returns the mark that goes back there.
fn Composer.add_sign(edit self, section: Size, number: Int) -> Text {
  if section == 0 and @is_terse { return "D.C." }
  @open(section, numbered("Segno", number))
  numbered("D.S.", number)
}

fn numbered(mark: Str, number: Int) -> Text {
  if number == 1 { mark } else { "{mark} {number}" }
}

fn Composer.add_movement(edit self, movement: Movement, number: Int) -> List<Step> {
  intro = @add_blocks(movement.intro)
  head = @add_blocks([movement.head])
  tail = @add_blocks(movement.tail)
  first_time = intro.full + head.full + tail.full
  if movement.form == :no_return { return first_time }

  from_sign = head.markable[Int(movement.sign_at) % head.markable.size..]
  exit = from_sign[Int(movement.exit_at) % from_sign.size]
  origin = @add_sign(from_sign[0], number)
  whole = if movement.with_repeats { head.full + tail.full } else { head.short + tail.short }
  again = from_first(whole, from_sign[0])
  repeats = if movement.with_repeats { " with repeats" } else { "" }
  if movement.form == :plain_return {
    @close("{origin}{repeats}")
    return first_time + sent_by("{origin}{repeats}", again)
  }

  goal = if movement.form == :al_fine { "Fine" } else { numbered("Coda", number) }
  edit closing = @sections[exit].closing
  closing.insert(
    if movement.is_exit_inside { 0 } else { closing.size },
    if movement.form == :al_fine { goal } else { "To {goal}" },
  )
  @close("{origin} al {goal}{repeats}")
  before_coda = first_time + sent_by("{origin} al {goal}{repeats}", through_last(again, exit))
  if movement.form == :al_fine { return before_coda }

  coda = @add_blocks([movement.coda]).full
  @sections[coda[0].section].opening.insert(0, goal)
  before_coda + sent_by("To {goal}", coda)
}

fn Composer.add_blocks(edit self, blocks: [Block]) -> Readings {
  var readings = Readings {}
  for block in blocks {
    added = match block {
      :once => {
        body = @add_sections(1)
        Readings { full: steps(body), short: steps(body), markable: body }
      }
      :repeated(length, times) => @add_repeat(length, times)
      :with_endings(length, rounds, is_closed_by_return) =>
        @add_endings(length, rounds.list(), is_closed_by_return)
    }

    readings.full += added.full
    readings.short += added.short
    readings.markable += added.markable
  }

  readings
}

fn Composer.open_repeat(edit self, section: Size) {
  if section > 0 or not @is_terse { @open(section, "|:") }
}

fn Composer.add_repeat(edit self, length: Int, times: Int) -> Readings {
  body = @add_sections(length)
  @open_repeat(body[0])
  @close(if times == 2 and @is_terse { ":|" } else { ":| {times} times" })
  var full = steps(body)
  for _ in 1..times { full += sent_by("Repeat", steps(body)) }
  Readings { full, short: steps(body), markable: body }
}

// An ending that's closed by a return goes back a section further than one that's closed by ":|".
fn Composer.add_endings(
  edit self,
  length: Int,
  rounds: [Few],
  is_closed_by_return: [Bool; 3],
) -> Readings {
  has_return = rounds.any(ending => is_closed_by_return[ending - 1])
  lead = @add_sections(if has_return { 1 } else { 0 })
  origin = if has_return { @add_sign(lead[0], 10 + lead[0]) } else { "" }
  body = @add_sections(length)
  if rounds.any(ending => not is_closed_by_return[ending - 1]) { @open_repeat(body[0]) }

  var sections_of = Map<Few, List<Step>>()
  for ending in Set.of(rounds).keys().sorted() {
    added = steps(@add_sections(if ending == 2 { 2 } else { 1 }))
    mark = "ending {times_taken(ending, rounds)}"
    sections_of[ending] = if sections_of.is_empty() { added } else { sent_by("To {mark}", added) }
    @open(added[0].section, mark)
    @close(if is_closed_by_return[ending - 1] { origin } else { ":|" })
  }

  last = @add_sections(1)
  @open(last[0], "ending {rounds.size + 1}")

  once = steps(lead + body)
  var full = copy once
  for ending in rounds {
    full += sections_of[ending]
    full += if is_closed_by_return[ending - 1] {
      sent_by(origin, once)
    } else {
      sent_by("Repeat", steps(body))
    }
  }

  finish = sent_by("To ending {rounds.size + 1}", steps(last))
  Readings { full: full + finish, short: once + finish, markable: body + last }
}

// The numbers over an ending, such as "1–2, 4".
fn times_taken(ending: Few, rounds: [Few]) -> Text {
  var runs = List<Text>(), first = 1
  for run in rounds.chunks_by(each => each) {
    last = first + run.size - 1
    if run[0] == ending {
      runs.push(if first == last { "{first}" } else { "{first}–{last}" })
    }

    first = last + 1
  }

  runs.join(", ")
}

fn Composer.add_sections(edit self, count: Int) -> List<Size> {
  var added = List<Size>()
  for _ in 0..count {
    index = @sections.size
    if has_bit(@page_turns, 2 * index) { @page += 1 }
    first_page = @page
    if has_bit(@page_turns, 2 * index + 1) { @page += 1 }
    bars = 2 + index * 5 % 11
    @sections.push(Printed { name: "Part{index}", bars, first_page, last_page: @page })
    added.push(index)
  }

  added
}
