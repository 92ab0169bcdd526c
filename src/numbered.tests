// Numbers a made-up song's bars and cuts some of them, slowly and one bar at a time. Each part is
// then a section of the song that's returned, so the rules in songs.tests apply to it.
import ./songs { Pass, Printed, Song }

// The numbers pick bars from the order before cuts, and the cut's words are worked out from those.
pub type Cut =
  | range(start: u16, length: u8, is_one_pass: Bool)
  | stretch(start: u16, length: u8, is_terse: Bool)

type Cuts = List<Cut> where it.size <= 4

pub data Numbering { bars_before: u16, page_pick: u8, cuts: Cuts }

// One bar, in the pass at this position.
data Bar { at: Size, number: Int, is_cut: Bool }

type Draft { song: Song, bars: List<Bar>, page_pick: u8 }

// The song's sections can't have more than two pages.
pub fn number(song: Song, numbering: Numbering) -> Song {
  var draft = Draft { song, bars: [], page_pick: numbering.page_pick }
  draft.number_sections(Int(numbering.bars_before) + 1)
  for at, pass in song.passes {
    section = draft.song.sections[pass.section]
    for bar in section.first()..=section.last() {
      draft.bars.push(Bar { at, number: bar, is_cut: pass.is_cut })
    }
  }

  for cut in numbering.cuts {
    match cut {
      :range(start, length, is_one_pass) =>
        draft.cut_range(Int(start) % draft.bars.size, Int(length) % 12, is_one_pass)
      :stretch(start, length, is_terse) => {
        first = Int(start) % draft.bars.size
        draft.cut_stretch(first, first + Int(length) % (draft.bars.size - first), is_terse)
      }
    }
  }

  draft.split()
}

// The bar that the section's last page starts at, if it has two.
fn Draft.turn(self, section: Printed) -> Int? {
  if section.first_page == section.last_page { return none }
  section.first() + 1 + Int(@page_pick) % (section.bars - 1)
}

fn Draft.number_sections(edit self, first: Int) {
  var next = first
  for index in 0..@song.sections.size {
    @song.sections[index].first_bar = next
    section = copy @song.sections[index]
    next += section.bars
    at = @song.lines.find_where(line => line.starts_with("section: {section.name},"))
      else panic("it has a line")
    if index % 2 == 0 {
      @song.lines[at] =
        @song.lines[at].replace("{section.bars} bars", "bars {section.first()}-{section.last()}")
    }

    if @turn(section) is some(bar) {
      @song.lines.insert(at + 1, "page {section.last_page} starts at bar {bar}")
    }
  }
}

fn Draft.pass(self, bar: Bar) -> Pass { @song.passes[bar.at] }

// Does nothing if the cut would leave nothing to sing.
fn Draft.add_cut(edit self, words: Str, covered: Set<Size>) {
  if every index, bar in @bars { bar.is_cut or covered.has(index) } { return }
  for index in covered { @bars[index].is_cut = true }
  @song.lines.insert(covered.size * 7 % (@song.lines.size + 1), "cut: {words}")
}

// The range stops early at a bar that doesn't exist, or lacks the pass.
fn Draft.cut_range(edit self, start: Size, length: Int, is_one_pass: Bool) {
  (first, pass) = (@bars[start].number, @pass(@bars[start]).number)
  var covered = Set<Size>(), last = first
  for number in first..=first + length {
    found = List.filled_by(@bars.size, index => Size(index)).filter(index => {
      @bars[index].number == number and (not is_one_pass or @pass(@bars[index]).number == pass)
    })

    if found.is_empty() { break }
    covered.extend(found)
    last = number
  }

  bars = if first == last { "bar {first}" } else { "bars {first}-{last}" }
  @add_cut(if is_one_pass { "{bars}, pass {pass}" } else { bars }, covered)
}

// A terse stretch names a section where that means the right bar, and no pass that's implied.
fn Draft.cut_stretch(edit self, first: Size, last: Size, is_terse: Bool) {
  (start, end) = (@bars[first], @bars[last])
  (opening, closing) = (@song.sections[@pass(start).section], @song.sections[@pass(end).section])
  var from = "bar {start.number}", through = "bar {end.number}"
  if is_terse and start.number == opening.first() { from = copy opening.name }
  if is_terse and end.number == closing.last() { through = copy closing.name }
  if not (is_terse and @pass(start).is_only) { from.add(", pass {@pass(start).number}") }
  is_next_time = @bars[first..last].all(bar => bar.number != end.number)
  if not (is_terse and is_next_time) { through.add(", pass {@pass(end).number}") }
  covered = Set.of(List.filled_by(last - first + 1, offset => Size(first + offset)))
  @add_cut("{from}, through {through}", covered)
}

fn Draft.split(self) -> Song {
  var starts = Set<Int>()
  for index in 1..@bars.size {
    (before, bar) = (@bars[index - 1], @bars[index])
    if before.at == bar.at and before.is_cut != bar.is_cut { starts.add(bar.number) }
  }

  var sections = List<Printed>()
  for section in @song.sections {
    for bar in section.first()..=section.last() {
      is_turned = @turn(section) is some(turn) and bar >= turn
      page = if is_turned { section.last_page } else { section.first_page }
      if bar == section.first() {
        sections.push(Printed { ..section, bars: 0, closing: [] })
      } else if starts.has(bar) {
        sections[sections.size - 1].is_part = true
        sections.push(Printed {
          name: section.name,
          bars: 0,
          first_page: page,
          last_page: page,
          first_bar: bar,
          is_part: true,
        })
      }

      edit part = sections[sections.size - 1]
      part.bars += 1
      part.last_page = page
      if bar == section.last() { part.closing = section.closing }
    }
  }

  var passes = List<Pass>()
  for index, bar in @bars {
    part = sections.find_where(each => each.first() == bar.number) else continue
    earlier = @bars[..index].filter(each => each.at == bar.at)
    pass = @pass(bar)
    passes.push(Pass {
      ..pass,
      section: part,
      via: if earlier.is_empty() { pass.via } else { none },
      cue: if earlier.all(each => each.is_cut) { pass.cue } else { none },
      is_cut: bar.is_cut,
    })
  }

  Song { lines: @song.lines, sections, passes }
}

// Gives a test the song both as it is and with its bars numbered.
pub fn either_way(sketch: songs.Sketch, numbering: Numbering) -> Song {
  song = songs.compose(sketch)
  if each(false, true) { number(song, numbering) } else { song }
}
