// Splits each section wherever a sung bar is next to a cut one. The route goes by these parts, and
// each has a card of its own.
import ./passes { SectionPass }
import ./score { Bars, Count, Score, Section, Symbol }

// A run of a section's bars that's always sung whole or cut whole. Most sections are one part.
pub data Part { section: Size, bars: Bars, first_page: Count, last_page: Count }

// One part's share of a pass through its section.
pub data Pass {
  section: Size,
  part: Size,
  number: Int,
  marks: List<Symbol> = [],  // those that are obeyed on leaving it, in order
  is_only: Bool = false,     // whether its section has no other pass
  is_cut: Bool = false,
  has_cue: Bool = false,  // whether it's the first part that's sung in this pass
}

// Returns the parts in the order that they're printed, and their passes in the order given.
pub fn split(song: Score, section_passes: [SectionPass]) -> (List<Part>, List<Pass>) {
  proved require score.are_pages_in_order(song.sections)
  proved require every section in song.sections { score.are_page_starts_sound(section) }
  proved require every pass in section_passes { passes.are_runs_sound(song.sections, pass) }

  // Splitting adds no bar, loses none and moves none, and each is still sung or cut as it was.
  claim if succeeds {
    bars_of_parts(result.0, result.1) == bars_of_sections(song.sections, section_passes)
  }

  claim if succeeds { do_bars_and_pages_run_on(song.sections, result.0) }
  claim if succeeds {
    every part in result.0 {
      has_its_pages(song.sections, part) and is_called_for(song.sections, section_passes, part)
    }
  }

  starts = find_starts(song, section_passes)
  var parts = List<Part>()
  var firsts: List<Size> = [0]  // where each section's parts begin, and then where they all end
  for index in 0..song.sections.size {
    invariant firsts.size == index + 1 and firsts[index] == parts.size
    invariant every done in 0..index {
      firsts[done] < firsts[done + 1] <= parts.size
        and is_divided(
          song.sections[done],
          done,
          starts[done],
          parts[firsts[done]..firsts[done + 1]],
        )
    }

    invariant do_bars_and_pages_run_on(song.sections, parts)
    invariant if index == 0 {
      parts.is_empty()
    } else {
      parts.last() is some(last)
        and last.section == index - 1
        and last.bars.last == song.sections[index - 1].bars.last
        and last.last_page == song.sections[index - 1].last_page
    }

    invariant every part in parts {
      has_its_pages(song.sections, part) and is_called_for(song.sections, section_passes, part)
    }

    parts += divide(song, index, starts[index])
    firsts.push(parts.size)
  }

  var all = List<Pass>()
  for at, pass in section_passes {
    invariant bars_of_parts(parts, all) == bars_of_sections(song.sections, section_passes[..at])

    add_passes(edit all, pass, parts, firsts[pass.section], firsts[pass.section + 1])
  }

  (parts, all)
}

// One bar in the order before cuts.
spec data Bar { section: Int, pass: Int, number: Int, is_sung: Bool }

spec fn bars_between(pass: SectionPass, first: Int, end: Int) -> List<Bar> {
  range_list(first, end).map(number => Bar {
    section: pass.section,
    pass: pass.number,
    number,
    is_sung: passes.holds(pass.sung, number),
  })
}

pub spec fn bars_of_sections(sections: [Section], section_passes: [SectionPass]) -> List<Bar> {
  pass = section_passes.last() else return []
  section = sections.get(pass.section) else return []
  bars_of_sections(sections, section_passes[..section_passes.size - 1])
    + bars_between(pass, section.bars.first, section.bars.last + 1)
}

spec fn bars_of(part: Part, pass: Pass) -> List<Bar> {
  range_list(part.bars.first, part.bars.last + 1).map(number => Bar {
    section: part.section,
    pass: pass.number,
    number,
    is_sung: not pass.is_cut,
  })
}

pub spec fn bars_of_parts(parts: [Part], all: [Pass]) -> List<Bar> {
  pass = all.last() else return []
  part = parts.get(pass.part) else return []
  bars_of_parts(parts, all[..all.size - 1]) + bars_of(part, pass)
}

// Reading on from one part to the next skips no bar, and never turns a page backward.
pub spec fn do_bars_and_pages_run_on(sections: [Section], parts: [Part]) -> Bool {
  every at in 1..parts.size { follows(sections, parts[at - 1], parts[at]) }
}

spec fn follows(sections: [Section], before: Part, part: Part) -> Bool {
  before.last_page <= part.first_page
    and if part.section == before.section {
      part.bars.first == before.bars.last + 1
    } else {
      part.section == before.section + 1
        and part.section < sections.size
        and before.bars.last == sections[before.section].bars.last
        and part.bars.first == sections[part.section].bars.first
    }
}

// Whether the list says that this bar is on this page, with nothing left to guess.
spec fn is_on_page(section: Section, bar: Int, page: Count) -> Bool {
  has_started = page == section.first_page
    or bar == section.bars.last and page == section.last_page
    or section.page_starts.get(page) is some(start) and start <= bar
  has_not_ended = page == section.last_page
    or bar == section.bars.first
    or any next, start in section.page_starts { next == page + 1 and bar < start }
  section.first_page <= page <= section.last_page and has_started and has_not_ended
}

pub spec fn has_its_pages(sections: [Section], part: Part) -> Bool {
  sections.get(part.section) is some(section)
    and is_on_page(section, part.bars.first, part.first_page)
    and is_on_page(section, part.bars.last, part.last_page)
}

// A part starts its section, or else where some pass has a sung bar next to a cut one.
pub spec fn is_called_for(sections: [Section], section_passes: [SectionPass], part: Part) -> Bool {
  sections.get(part.section) is some(section)
    and (part.bars.first == section.bars.first
      or is_edge(section_passes, part.section, part.bars.first))
}

spec fn is_edge(section_passes: [SectionPass], section: Int, bar: Int) -> Bool {
  any pass in section_passes {
    pass.section == section and passes.holds(pass.sung, bar - 1) != passes.holds(pass.sung, bar)
  }
}

// The pieces are the section's bars in order, and none has one of `starts` after its first bar.
spec fn is_divided(section: Section, index: Int, starts: Set<Count>, pieces: [Part]) -> Bool {
  not pieces.is_empty()
    and pieces[0].bars.first == section.bars.first
    and pieces[pieces.size - 1].bars.last == section.bars.last
    and every at, piece in pieces {
      piece.section == index
        and section.bars.first <= piece.bars.first
        and piece.bars.last <= section.bars.last
        and (at == 0 or piece.bars.first == pieces[at - 1].bars.last + 1)
        and every start in starts { not (piece.bars.first < start <= piece.bars.last) }
    }
}

// For each section, the bars that it's split just before.
fn find_starts(song: Score, section_passes: [SectionPass]) -> List<Set<Count>> {
  proved require every pass in section_passes { passes.are_runs_sound(song.sections, pass) }
  claim result.size == song.sections.size
  claim every index, section in song.sections {
    every start in result[index] {
      section.bars.first < start <= section.bars.last and is_edge(section_passes, index, start)
    }
  }

  claim every pass in section_passes {
    every run in pass.sung {
      (run.first == song.sections[pass.section].bars.first or result[pass.section].has(run.first))
        and (run.last == song.sections[pass.section].bars.last
          or result[pass.section].has(run.last + 1))
    }
  }

  var starts = List.filled(song.sections.size, Set<Count>())
  for pass in section_passes {
    bars = song.sections[pass.section].bars
    for run in pass.sung {
      if bars.first < run.first { starts[pass.section].add(run.first) }
      if run.last < bars.last { starts[pass.section].add(run.last + 1) }
    }
  }

  starts
}

fn divide(song: Score, index: Size, starts: Set<Count>) -> List<Part> {
  proved require index < song.sections.size and score.are_page_starts_sound(song.sections[index])
  proved require song.sections[index].first_page <= song.sections[index].last_page
  proved require every start in starts {
    song.sections[index].bars.first < start <= song.sections[index].bars.last
  }

  claim if succeeds { is_divided(song.sections[index], index, starts, result) }
  claim if succeeds {
    do_bars_and_pages_run_on(song.sections, result)
      and result[0].first_page == song.sections[index].first_page
      and result[result.size - 1].last_page == song.sections[index].last_page
  }

  claim if succeeds {
    every piece in result {
      has_its_pages(song.sections, piece)
        and (piece.bars.first == song.sections[index].bars.first or starts.has(piece.bars.first))
    }
  }

  section = song.sections[index]
  if not starts.is_empty() { check_page_starts(song, index) }
  var pieces = List<Part>(), first = section.bars.first, first_page = section.first_page
  sorted = starts.keys().sorted()
  for done, start in sorted {
    invariant pieces.size == done
    invariant first == if done == 0 { section.bars.first } else { sorted[done - 1] }
    invariant if done == 0 {
      first_page == section.first_page
    } else {
      pieces[0].first_page == section.first_page and pieces[done - 1].last_page <= first_page
    }

    invariant every at, piece in pieces {
      piece.section == index
        and piece.bars.last == sorted[at] - 1
        and piece.bars.first == if at == 0 { section.bars.first } else { sorted[at - 1] }
    }

    bars = Bars { first, last: start - 1 }
    pieces.push(Part { section: index, bars, first_page, last_page: page_of(section, start - 1) })
    first = start
    first_page = page_of(section, start)
  }

  bars = Bars { first, last: section.bars.last }
  pieces + [Part { section: index, bars, first_page, last_page: section.last_page }]
}

spec fn has_every_start(section: Section) -> Bool {
  every page: Count {
    if section.first_page < page <= section.last_page { section.page_starts.has(page) }
  }
}

fn check_page_starts(song: Score, index: Size) {
  claim if succeeds { has_every_start(song.sections[index]) }

  section = song.sections[index]
  for page in section.first_page..section.last_page {
    if section.page_starts.has(page + 1) { continue }
    item = song.items.first_where(each => each.symbol == :section(index))
      else panic("each section has a line")
    fail item.line.refusal(
      "a cut splits it, so add \"page {page + 1} starts at bar N\" under it, with the bar for N"
    )
  }
}

fn page_of(section: Section, bar: Int) -> Count {
  proved require score.are_page_starts_sound(section) and has_every_start(section)
  proved require section.first_page <= section.last_page
  claim is_on_page(section, bar, result)
  claim result == section.first_page
    or section.page_starts.get(result) is some(start) and start <= bar
  claim every page, start in section.page_starts {
    if start <= bar { page <= result }
  }

  var found = section.first_page
  for page, start in section.page_starts {
    invariant found == section.first_page
      or section.page_starts.get(found) is some(own) and own <= bar
    invariant every seen, its_start in section.page_starts {
      if not _rest.has(seen) and its_start <= bar { seen <= found }
    }

    if start <= bar { found = max(found, page) }
  }

  prove if found < section.last_page {
    section.page_starts.get(found + 1) is some(next) and bar < next
  }

  found
}

// Adds a pass for each of the section's parts, which are `parts[first..end]`.
fn add_passes(
  edit all: List<Pass>,
  section_pass: SectionPass,
  parts: [Part],
  first: Size,
  end: Size,
) {
  proved require first < end <= parts.size
  proved require every at in first..end {
    parts[at].section == section_pass.section
      and (at == first or parts[at].bars.first == parts[at - 1].bars.last + 1)
      and every bar in parts[at].bars.first..=parts[at].bars.last {
        passes.holds(section_pass.sung, bar)
          == passes.holds(section_pass.sung, parts[at].bars.first)
      }
  }

  claim bars_of_parts(parts, all)
    == bars_of_parts(parts, old all)
      + bars_between(section_pass, parts[first].bars.first, parts[end - 1].bars.last + 1)

  var is_cue_due = true
  for part in first..end {
    invariant part == first or parts[first].bars.first <= parts[part - 1].bars.last
    invariant bars_of_parts(parts, all)
      == bars_of_parts(parts, old all)
        + if part == first {
          []
        } else {
          bars_between(section_pass, parts[first].bars.first, parts[part - 1].bars.last + 1)
        }

    is_sung = section_pass.sung.any(run => run.has(parts[part].bars.first))
    all.push(Pass {
      section: section_pass.section,
      part,
      number: section_pass.number,
      marks: if part + 1 == end { section_pass.marks } else { [] },
      is_only: section_pass.is_only,
      is_cut: not is_sung,
      has_cue: is_sung and is_cue_due,
    })

    if is_sung { is_cue_due = false }
  }
}

// The cue that's shown with this pass, which has to be one of this section's.
pub fn Pass.cue(self, section: Section) -> Text? {
  if @has_cue { section.cue(@number) } else { none }
}
