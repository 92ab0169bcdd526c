// Splits each section wherever a sung bar is next to a cut one. The route goes by these parts, and
// each has a card of its own.
import ./passes { SectionPass }
import ./score { Bars, Count, Item, Score, Section }

// A run of a section's bars that's always sung whole or cut whole. Most sections are one part.
pub data Part { section: Size, bars: Bars, first_page: Count, last_page: Count }

pub fn Part.pages(self) -> Text {
  if @first_page == @last_page { "p. {@first_page}" } else { "pp. {@first_page}–{@last_page}" }
}

// Adds its bars to its section's name, if the list is numbered.
pub fn Part.full_name(self, song: Score, name: Str) -> Text {
  if song.is_numbered { "{name} {@bars.label()}" } else { name }
}

// One part's share of a pass through its section.
pub data Pass {
  section: Size,
  part: Size,
  number: Int,
  next_mark: Item? = none,  // the first mark that's obeyed on leaving it
  is_only: Bool = false,    // whether its section has no other pass
  is_cut: Bool = false,
  has_cue: Bool = false,  // whether it's the first part that's sung in this pass
}

// Returns the parts in the order that they're printed, and their passes in the order of `whole`.
pub fn split(song: Score, whole: [SectionPass]) -> (List<Part>, List<Pass>) {
  var all_parts = List<Part>(), firsts: List<Size> = [0]
  for index, starts in find_starts(song, whole) {
    all_parts += divide(song, index, starts)
    firsts.push(all_parts.size)
  }

  var all = List<Pass>()
  for pass in whole {
    add_passes(edit all, pass, all_parts, firsts[pass.section], firsts[pass.section + 1])
  }

  (all_parts, all)
}

// For each section, the bars that it's split just before.
fn find_starts(song: Score, whole: [SectionPass]) -> List<Set<Count>> {
  var starts = List.filled(song.sections.size, Set<Count>())
  for pass in whole {
    bars = song.sections[pass.section].bars
    for run in pass.sung {
      if bars.first < run.first { starts[pass.section].add(run.first) }
      if run.last < bars.last { starts[pass.section].add(run.last + 1) }
    }
  }

  starts
}

fn divide(song: Score, index: Size, starts: Set<Count>) -> List<Part> {
  section = song.sections[index]
  if not starts.is_empty() { check_page_starts(song, index) }
  var pieces = List<Part>(), first = section.bars.first, first_page = section.first_page
  for start in starts.keys().sorted() {
    bars = Bars { first, last: start - 1 }
    pieces.push(Part { section: index, bars, first_page, last_page: page_of(section, start - 1) })
    first = start
    first_page = page_of(section, start)
  }

  bars = Bars { first, last: section.bars.last }
  pieces + [Part { section: index, bars, first_page, last_page: section.last_page }]
}

fn check_page_starts(song: Score, index: Size) {
  section = song.sections[index]
  for page in section.first_page..section.last_page {
    if section.page_starts.has(page + 1) { continue }
    item = song.items.first_where(each => each.symbol == :section(index))
      else panic("each section has a line")
    fail item.line.refusal(
      "a cut splits it, so add \"page {page + 1} starts at bar N\" under it, with the bar for N"
    )
  }
}

// This is only right for a section that has all of its page starts.
fn page_of(section: Section, bar: Int) -> Count {
  var found = section.first_page
  for page, start in section.page_starts {
    if start <= bar { found = max(found, page) }
  }

  found
}

// Adds a pass for each of the section's parts, which are `all_parts[first..end]`.
fn add_passes(edit all: List<Pass>, whole: SectionPass, all_parts: [Part], first: Size, end: Size) {
  var is_cue_due = true
  for part in first..end {
    is_sung = whole.sung.any(run => run.has(all_parts[part].bars.first))
    all.push(Pass {
      section: whole.section,
      part,
      number: whole.number,
      next_mark: if part + 1 == end { whole.next_mark } else { none },
      is_only: whole.is_only,
      is_cut: not is_sung,
      has_cue: is_sung and is_cue_due,
    })

    if is_sung { is_cue_due = false }
  }
}

// The cue that's shown with this pass, which has to be one of this section's.
pub fn Pass.cue(self, section: Section) -> Text? {
  if @has_cue { section.cue(@number) } else { none }
}

// Returns "Verse (2nd)", or "Bridge" for an only pass. `names` has each part's name.
pub fn Pass.label(self, names: [Text]) -> Text {
  if @is_only { names[@part] } else { "{names[@part]} ({@ordinal()})" }
}

// Returns "1st", "2nd" and so on.
pub fn Pass.ordinal(self) -> Text { "{@number}{suffix(@number / 10 % 10, @number % 10)}" }

table suffix(tens: Int, units: Int) -> Str {
  1 | _ => "th"
  _ | 1 => "st"
  _ | 2 => "nd"
  _ | 3 => "rd"
  _ | _ => "th"
}
