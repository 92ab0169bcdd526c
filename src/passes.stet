// Numbers each pass through a section, and marks the ones that the conductor has cut.
import unicode
import ./score { Cut, Item, Line, Place, Score }
import ./walk

pub data Pass {
  section: Size,
  number: Int,  // counted before any cut, so that verse 3 is still verse 3 when verse 2 is cut
  next_mark: Item? = none,  // the first mark that's obeyed on leaving it
  is_only: Bool = false,  // whether its section has no other pass
  is_cut: Bool = false,
}

// Returns every pass that the printed directions call for, in order. At least one isn't cut.
pub fn list(song: Score) -> List<Pass> {
  claim if succeeds {
    walk.follow(song.items) returns trail and are_passes_of(trail, result)
  }

  var all = number(walk.follow(song.items))
  check_cues(song, all)
  for cut in song.cuts {
    for index in covered_by(cut, song, all) { all[index].is_cut = true }
    if all.all(pass => pass.is_cut) { fail cut.line.refusal("this leaves nothing to sing") }
  }

  all
}

spec fn sections_in(trail: [Item]) -> List<Int> {
  last = trail.last() else return []
  before = sections_in(trail[..trail.size - 1])
  if last.symbol is :section(section) { before + [section] } else { before }
}

pub spec fn are_passes_of(trail: [Item], all: [Pass]) -> Bool {
  all.size == sections_in(trail).size
    and every at, pass in all { pass.section == sections_in(trail)[at] }
}

fn number(trail: [Item]) -> List<Pass> {
  claim are_passes_of(trail, result)

  var all = List<Pass>(), counts = Map<Size, Int>()
  for item in trail {
    if item.symbol is :section(section) {
      counts.increment(section)
      all.push(Pass { section, number: counts[section] })
    } else if all.last() is some(last) and last.next_mark is none {
      all[all.size - 1].next_mark = item
    }
  }

  for edit pass in all { pass.is_only = counts[pass.section] == 1 }
  all
}

// A cue for a verse that's never reached means that a repeat has been listed too few times.
fn check_cues(song: Score, all: [Pass]) {
  var counts = List.filled(song.sections.size, 0)
  for pass in all { counts[pass.section] += 1 }
  for index, section in song.sections {
    for pass, cue in section.cues {
      if pass is some(wanted) and wanted > counts[index] {
        fail too_few_passes(cue.line, section.name, counts[index])
      }
    }
  }
}

fn covered_by(cut: Cut, song: Score, all: [Pass]) -> List<Size> {
  starts = find(cut.from, cut.line, song, all)
  through = cut.through else return starts
  [first] = starts else fail cut.line.refusal("say which pass of {cut.from.name} it starts at")
  ends = find(through, cut.line, song, all)
  last =
    ends.first_where(index => index >= first) else fail cut.line.refusal("it ends before it starts")
  List.filled_by(last - first + 1, offset => first + offset)
}

// Returns the positions of the passes that `place` names. There's at least one.
fn find(place: Place, line: Line, song: Score, all: [Pass]) -> List<Size> {
  key = unicode.name_key(place.name)
  section = song.sections.find_where(each => unicode.name_key(each.name) == key)
    else fail line.refusal("no section is called {place.name}")
  var found = List<Size>()
  for index, pass in all {
    if pass.section == section { found.push(index) }
  }

  wanted = place.pass else return found
  [found.get(wanted - 1) else fail too_few_passes(line, place.name, found.size)]
}

fn too_few_passes(line: Line, name: Str, count: Int) -> score.Refusal {
  line.refusal("{name} has only {count.with_noun("pass", "passes")}")
}

// Returns "1st", "2nd" and so on.
pub fn Pass.ordinal(self) -> Text { "{@number}{suffix(@number / 10 % 10, @number % 10)}" }

table suffix(tens: Int, units: Int) -> Str {
  1 | _ => "th"
  _ | 1 => "st"
  _ | 2 => "nd"
  _ | 3 => "rd"
  _ | _ => "th"
}
