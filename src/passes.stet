// Numbers each pass through a section, and marks the ones that the conductor has cut.
import unicode
import ./score { Cut, Item, Line, Place, Score }
import ./walk

pub data SectionPass {
  section: Size,
  number: Int,  // counted before any cut, so that verse 3 is still verse 3 when verse 2 is cut
  next_mark: Item? = none,  // the first mark that's obeyed on leaving it
  is_only: Bool = false,  // whether its section has no other pass
  is_cut: Bool = false,
}

// Returns every pass that the printed directions call for, in order. At least one isn't cut.
pub fn list(song: Score) -> List<SectionPass> {
  proved require score.are_names_distinct(song.sections)
  claim if succeeds { are_numbered(result) and are_cuts_right(song, result) }
  claim if succeeds {
    walk.follow(song.items) returns trail
      and are_passes_of(trail, result)
      and walk.do_codas_wait(song.items, trail)
  }

  var all = number(walk.follow(song.items))
  check_cues(song, all)
  spec uncut = all
  for done, cut in song.cuts {
    invariant every at, pass in all {
      pass.section == uncut[at].section and pass.number == uncut[at].number
    }

    invariant every at, pass in all {
      pass.is_cut == any earlier in 0..done { covers(song, song.cuts[earlier], uncut, at) }
    }

    mark_cut(edit all, cut, song)
    if all.all(pass => pass.is_cut) { fail cut.line.refusal("this leaves nothing to sing") }
  }

  all
}

spec fn sections_in(trail: [Item]) -> List<Int> {
  last = trail.last() else return []
  before = sections_in(trail[..trail.size - 1])
  if last.symbol is :section(section) { before + [section] } else { before }
}

pub spec fn are_passes_of(trail: [Item], all: [SectionPass]) -> Bool {
  all.size == sections_in(trail).size
    and every at, pass in all { pass.section == sections_in(trail)[at] }
}

// Each pass has the number of times that its section has come so far, cut or not.
pub spec fn are_numbered(all: [SectionPass]) -> Bool {
  every at, pass in all {
    pass.number == 1 + all[..at].count(each => each.section == pass.section)
  }
}

spec fn is_named(song: Score, place: Place, pass: SectionPass) -> Bool {
  pass.section < song.sections.size
    and unicode.name_key(song.sections[pass.section].name) == unicode.name_key(place.name)
    and (place.pass is none or place.pass == pass.number)
}

// A pass is in a stretch if that has started, and didn't end at an earlier pass.
spec fn covers(song: Score, cut: Cut, all: [SectionPass], at: Int) -> Bool {
  if not (0 <= at < all.size) { return false }
  through = cut.through else return is_named(song, cut.from, all[at])
  any first in 0..=at {
    is_named(song, cut.from, all[first])
      and every between in first..at { not is_named(song, through, all[between]) }
  }
}

// Nothing that the conductor cut is sung, and nothing else is lost.
pub spec fn are_cuts_right(song: Score, all: [SectionPass]) -> Bool {
  every at, pass in all {
    pass.is_cut == any cut in song.cuts { covers(song, cut, all, at) }
  }
}

fn number(trail: [Item]) -> List<SectionPass> {
  claim are_passes_of(trail, result) and are_numbered(result)
  claim every pass in result { not pass.is_cut }

  var all = List<SectionPass>(), counts = Map<Size, Int>()
  for item in trail {
    invariant are_numbered(all)
    invariant every section: Size {
      (counts.get(section) else 0) == all.count(pass => pass.section == section)
    }

    if item.symbol is :section(section) {
      counts.increment(section)
      all.push(SectionPass { section, number: counts[section] })
    } else if all.last() is some(last) and last.next_mark is none {
      all[all.size - 1].next_mark = item
    }
  }

  all.map(pass => SectionPass { ..pass, is_only: counts[pass.section] == 1 })
}

// A cue for a verse that's never reached means that a repeat has been listed too few times.
fn check_cues(song: Score, all: [SectionPass]) {
  var counts = List.filled(song.sections.size, 0)
  for pass in all { counts[pass.section] += 1 }
  for index, section in song.sections {
    for pass, cue in section.cues {
      if pass is some(wanted) and wanted > counts[index] {
        fail too_few_passes(cue.line, section.name, counts[index])
      }
    }
  }
}

fn mark_cut(edit all: List<SectionPass>, cut: Cut, song: Score) {
  proved require score.are_names_distinct(song.sections)
  claim all.size == (old all).size
  claim if succeeds {
    every at, pass in old all {
      all[at] == SectionPass { ..pass, is_cut: pass.is_cut or covers(song, cut, old all, at) }
    }
  }

  for index in covered_by(cut, song, all) { all[index].is_cut = true }
}

fn covered_by(cut: Cut, song: Score, all: [SectionPass]) -> List<Size> {
  proved require score.are_names_distinct(song.sections)
  claim if succeeds {
    every at in 0..all.size { result.has(at) == covers(song, cut, all, at) }
  }

  starts = find(cut.from, cut.line, song, all)
  through = cut.through else return starts
  [first] = starts else fail cut.line.refusal("say which pass of {cut.from.name} it starts at")
  ends = find(through, cut.line, song, all)
  last =
    ends.first_where(index => index >= first) else fail cut.line.refusal("it ends before it starts")

  // The stretch runs from the one pass that starts it to the next that can end it.
  prove is_named(song, cut.from, all[first]) and is_named(song, through, all[last])
  prove every at in first..last { not is_named(song, through, all[at]) }
  stretch: List<Size> = List.filled_by(last - first + 1, offset => first + offset)
  prove every at in first..=last { stretch[at - first] == at }
  stretch
}

// Returns the positions of the passes that `place` names. There's at least one.
fn find(place: Place, line: Line, song: Score, all: [SectionPass]) -> List<Size> {
  proved require score.are_names_distinct(song.sections)
  claim if succeeds {
    result.is_sorted() and every at in result { at < all.size }
  }

  claim if succeeds {
    every at, pass in all { result.has(at) == is_named(song, place, pass) }
  }

  key = unicode.name_key(place.name)
  section = song.sections.find_where(each => unicode.name_key(each.name) == key)
    else fail line.refusal("no section is called {place.name}")
  var found = List<Size>()
  for index, pass in all {
    invariant found.is_sorted() and every at in found { at < index }
    invariant every at in 0..index { found.has(at) == is_named(song, place, all[at]) }

    if pass.section == section and (place.pass is none or place.pass == pass.number) {
      found.push(index)
    }
  }

  if found.is_empty() {
    fail too_few_passes(line, place.name, all.count(pass => pass.section == section))
  }

  found
}

fn too_few_passes(line: Line, name: Str, count: Int) -> score.Refusal {
  line.refusal("{name} has only {count.with_noun("pass", "passes")}")
}
