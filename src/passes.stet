// Numbers each pass through a section, and takes out the bars that the conductor has cut.
import unicode
import ./score { Bars, Cut, Item, Line, Place, Score, Section, Symbol }
import ./walk

pub data SectionPass {
  section: Size,
  number: Int,  // counted before any cut, so that verse 3 is still verse 3 when verse 2 is cut
  marks: List<Symbol> = [],  // those that are obeyed on leaving it, in order
  is_only: Bool = false,  // whether its section has no other pass
  sung: List<Bars>,  // each unbroken run of its bars that isn't cut
}

// Returns every pass that the printed directions call for, in order. At least one bar is sung.
pub fn list(song: Score) -> List<SectionPass> {
  proved require score.are_names_distinct(song.sections)
  claim if succeeds { are_numbered(result) and are_cuts_right(song, result) }
  claim if succeeds {
    every pass in result { are_runs_sound(song.sections, pass) }
  }

  claim if succeeds {
    walk.follow(song.items) returns trail
      and are_passes_of(trail, result)
      and walk.do_codas_wait(song.items, trail)
  }

  var all = number(walk.follow(song.items), song.sections)
  counts = count_passes(song, all)
  check_cues(song, counts)
  spec uncut = all
  for done, cut in song.cuts {
    invariant every at, pass in all {
      pass.section == uncut[at].section
        and pass.number == uncut[at].number
        and are_runs_sound(song.sections, pass)
    }

    invariant every at, pass in all {
      every bar: Int {
        holds(pass.sung, bar)
          == (holds(uncut[at].sung, bar)
            and not any earlier in 0..done { covers(song, song.cuts[earlier], uncut, at, bar) })
      }
    }

    mark_cut(edit all, cut, song, counts)
    if all.all(pass => pass.sung.is_empty()) {
      fail cut.line.refusal("this leaves nothing to sing")
    }
  }

  all
}

spec fn sections_in(trail: [Item]) -> List<Int> {
  last = trail.last() else return []
  before = sections_in(trail[..trail.size - 1])
  if last.symbol is :section(section) { before + [section] } else { before }
}

pub spec fn are_passes_of(trail: [Item], all: [SectionPass]) -> Bool {
  all.size == sections_in(trail).size
    and every at, pass in all { pass.section == sections_in(trail)[at] }
}

// Each pass has the number of times that its section has come so far, cut or not.
pub spec fn are_numbered(all: [SectionPass]) -> Bool {
  every at, pass in all {
    pass.number == 1 + all[..at].count(each => each.section == pass.section)
  }
}

pub spec fn holds(runs: [Bars], bar: Int) -> Bool {
  any run in runs { run.first <= bar <= run.last }
}

// Whether the place names this pass, or any of its bars.
spec fn is_named(song: Score, place: Place, pass: SectionPass) -> Bool {
  section = song.sections.get(pass.section) else return false
  (place.pass is none or place.pass == pass.number) and match place.bars {
    none => unicode.name_key(section.name) == unicode.name_key(place.name)
    some(bars) => max(bars.first, section.bars.first) <= min(bars.last, section.bars.last)
  }
}

// The place's first and last bars, if it names this pass. A section's name stands for all of its
// own.
spec fn ends_of(song: Score, place: Place, pass: SectionPass) -> (Int, Int) {
  if place.bars is some(bars) { return (bars.first, bars.last) }
  section = song.sections.get(pass.section) else return (0, 0)
  (section.bars.first, section.bars.last)
}

// Compares two points in the order before cuts. Each is a pass's position and one of its bars.
spec fn is_before(a: (Int, Int), b: (Int, Int)) -> Bool { a.0 < b.0 or (a.0 == b.0 and a.1 < b.1) }

// Whether a stretch that starts in the pass at `first` has started by this point, and hasn't come
// to its end since.
spec fn is_in_stretch(
  song: Score,
  from: Place,
  through: Place,
  all: [SectionPass],
  first: Int,
  point: (Int, Int),
) -> Bool {
  if not (0 <= first <= point.0 < all.size) { return false }
  start = (first, ends_of(song, from, all[first]).0)
  not is_before(point, start) and every at in first..=point.0 {
    end = (at, ends_of(song, through, all[at]).1)
    not (is_named(song, through, all[at]) and not is_before(end, start) and is_before(end, point))
  }
}

// Whether the cut takes this bar out of the pass at `at`.
spec fn covers(song: Score, cut: Cut, all: [SectionPass], at: Int, bar: Int) -> Bool {
  if not (0 <= at < all.size) { return false }
  through = cut.through else {
    return is_named(song, cut.from, all[at])
      and if cut.from.bars is some(bars) { bars.first <= bar <= bars.last }
  }

  any first in 0..=at {
    is_named(song, cut.from, all[first])
      and is_in_stretch(song, cut.from, through, all, first, (at, bar))
  }
}

spec fn is_in_section(sections: [Section], pass: SectionPass, bar: Int) -> Bool {
  sections.get(pass.section) is some(section) and section.bars.first <= bar <= section.bars.last
}

// Each run is inside the pass's section, and touches no other.
pub spec fn are_runs_sound(sections: [Section], pass: SectionPass) -> Bool {
  pass.section < sections.size and every run in pass.sung {
    is_in_section(sections, pass, run.first)
      and is_in_section(sections, pass, run.last)
      and not holds(pass.sung, run.first - 1)
      and not holds(pass.sung, run.last + 1)
  }
}

// No bar that the conductor cut is sung, and no other is lost.
pub spec fn are_cuts_right(song: Score, all: [SectionPass]) -> Bool {
  every at, pass in all {
    every bar: Int {
      holds(pass.sung, bar)
        == (is_in_section(song.sections, pass, bar)
          and not any cut in song.cuts { covers(song, cut, all, at, bar) })
    }
  }
}

fn number(trail: [Item], sections: [Section]) -> List<SectionPass> {
  claim are_passes_of(trail, result) and are_numbered(result)
  claim every pass in result {
    pass.section < sections.size and pass.sung == [sections[pass.section].bars]
  }

  var all = List<SectionPass>(), counts = Map<Size, Int>()
  for item in trail {
    invariant every section: Size {
      (counts.get(section) else 0) == all.count(pass => pass.section == section)
    }

    if item.symbol is :section(section) {
      counts.increment(section)
      all.push(SectionPass { section, number: counts[section], sung: [sections[section].bars] })
    } else if not all.is_empty() {
      all[all.size - 1].marks.push(item.symbol)
    }
  }

  for edit pass in all { pass.is_only = counts[pass.section] == 1 }
  all
}

// Returns how many passes each section has.
fn count_passes(song: Score, all: [SectionPass]) -> List<Int> {
  var counts = List.filled(song.sections.size, 0)
  for pass in all { counts[pass.section] += 1 }
  counts
}

// A cue for a verse that's never reached means that a repeat has been listed too few times.
fn check_cues(song: Score, counts: [Int]) {
  for index, section in song.sections {
    for pass, cue in section.cues {
      if pass is some(wanted) and wanted > counts[index] {
        fail too_few_passes(cue.line, section.name, counts[index])
      }
    }
  }
}

fn mark_cut(edit all: List<SectionPass>, cut: Cut, song: Score, counts: [Int]) {
  proved require score.are_names_distinct(song.sections)
  proved require every pass in all { are_runs_sound(song.sections, pass) }
  claim all.size == (old all).size
  claim if succeeds {
    every at, pass in old all {
      all[at].section == pass.section
        and all[at].number == pass.number
        and are_runs_sound(song.sections, all[at])
    }
  }

  claim if succeeds {
    every at, pass in old all {
      every bar: Int {
        holds(all[at].sung, bar)
          == (holds(pass.sung, bar) and not covers(song, cut, old all, at, bar))
      }
    }
  }

  spec before = all
  covered = covered_by(cut, song, all, counts)
  for done, (index, bars) in covered {
    invariant every at, pass in before {
      every bar: Int {
        holds(all[at].sung, bar) == (holds(pass.sung, bar) and not lists(covered[..done], at, bar))
      }
    }

    all[index].sung = without(all[index].sung, bars)
  }
}

spec fn lists(covered: [(Size, Bars)], at: Int, bar: Int) -> Bool {
  any each in covered { each.0 == at and each.1.first <= bar <= each.1.last }
}

fn without(runs: [Bars], cut: Bars) -> List<Bars> {
  claim every bar: Int {
    holds(result, bar) == (holds(runs, bar) and not (cut.first <= bar <= cut.last))
  }

  // The only new ends are next to the cut, so runs that were apart stay apart.
  claim every run in result {
    (run.first == cut.last + 1 or any each in runs { each.first == run.first })
      and (run.last == cut.first - 1 or any each in runs { each.last == run.last })
  }

  var left = List<Bars>()
  for run in runs {
    if run.first < cut.first {
      left.push(Bars { ..run, last: min(run.last, cut.first - 1) })
    }

    if cut.last < run.last {
      left.push(Bars { ..run, first: max(run.first, cut.last + 1) })
    }
  }

  left
}

// Returns the position of each pass that the cut touches, with the bars to cut from it.
fn covered_by(cut: Cut, song: Score, all: [SectionPass], counts: [Int]) -> List<(Size, Bars)> {
  proved require score.are_names_distinct(song.sections)
  claim if succeeds {
    every at, pass in all {
      every bar: Int {
        if is_in_section(song.sections, pass, bar) {
          lists(result, at, bar) == covers(song, cut, all, at, bar)
        }
      }
    }
  }

  (starts, from) = find(cut.from, cut.line, song, all, counts)
  through = cut.through else return starts.map(index => (index, from))
  [first] = starts else fail cut.line.refusal("say which pass of {cut.from.name} it starts at")
  (ends, to) = find(through, cut.line, song, all, counts)
  last = ends.first_where(index => index > first or (index == first and to.last >= from.first))
    else fail cut.line.refusal("it ends before it starts")
  List.filled_by(last - first + 1, offset => {
    index: Size = first + offset
    section_bars = song.sections[all[index].section].bars
    (
      index,
      Bars {
        first: if index == first { from.first } else { section_bars.first },
        last: if index == last { to.last } else { section_bars.last },
      },
    )
  })
}

// Returns the positions of the passes that `place` names, and its bars. There's at least one pass.
fn find(
  place: Place,
  line: Line,
  song: Score,
  all: [SectionPass],
  counts: [Int],
) -> (List<Size>, Bars) {
  proved require score.are_names_distinct(song.sections)
  claim if succeeds {
    result.0.is_sorted() and every at in result.0 { at < all.size }
  }

  claim if succeeds {
    every at, pass in all { result.0.has(at) == is_named(song, place, pass) }
  }

  claim if succeeds {
    every at in result.0 {
      ends_of(song, place, all[at]) == (result.1.first, result.1.last)
    }
  }

  (is_meant, bars) = sections_meant(place, line, song)
  for index, section in song.sections {
    if is_meant[index] and place.pass is some(wanted) and wanted > counts[index] {
      name = if place.bars is none {
        place.name
      } else {
        "bar {max(bars.first, section.bars.first)}"
      }

      fail too_few_passes(line, name, counts[index])
    }
  }

  var found = List<Size>()
  for index, pass in all {
    invariant found.is_sorted() and every at in found { at < index }
    invariant every at in 0..index { found.has(at) == is_named(song, place, all[at]) }

    if is_meant[pass.section] and (place.pass is none or place.pass == pass.number) {
      found.push(index)
    }
  }

  (found, bars)
}

// Returns whether each section has any of the place's bars, and those bars.
fn sections_meant(place: Place, line: Line, song: Score) -> (List<Bool>, Bars) {
  if place.bars is some(bars) {
    return (song.sections.map(section => section.bars.overlaps(bars)), bars)
  }

  key = unicode.name_key(place.name)
  named = song.sections.find_where(each => unicode.name_key(each.name) == key)
    else fail line.refusal("no section is called {place.name}")
  (List.filled_by(song.sections.size, index => index == named), song.sections[named].bars)
}

fn too_few_passes(line: Line, name: Str, count: Int) -> score.Refusal {
  line.refusal("{name} has only {count.with_noun("pass", "passes")}")
}
