// A slow, plain reading of a list's marks, by the rules in README.md and NOTES.md. It calls nothing
// in links or walk, so that a slip there isn't made here too. Where they stop at the first fault,
// this lists each one that a refusal could fairly name. Every position is a place in `marks`.
import ./score { Symbol }

// A mark that's at fault, and some of the words that say why.
pub data Fault { at: Size, words: Text }

pub data Faults { list: List<Fault> }

// Returns the sections in the order that they're sung, or fails with the faults.
pub fn sing(marks: [Symbol]) -> List<Size> {
  repeats = find_repeats(marks)
  overruns = repeats.flat_map(repeat => repeat.overruns(marks))
  refuse(misplaced(marks) + unpaired(marks, repeats) + overruns)
  obeyed = follow(marks, repeats)
  refuse(unused(marks, obeyed))
  refuse(early_codas(marks, obeyed))
  obeyed.filter_map(at => if marks[at] is :section(section) { section } else { none })
}

fn refuse(faults: [Fault]) {
  if not faults.is_empty() { fail Faults { list: faults } }
}

fn blame(edit faults: List<Fault>, at: Size, words: Str, is_at_fault: Bool) {
  if is_at_fault { faults.push(Fault { at, words }) }
}

fn is_closing(mark: Symbol) -> Bool { mark is :repeat_end(_) | :go_back(_) | :to_coda(_) | :fine }

fn misplaced(marks: [Symbol]) -> List<Fault> {
  var faults = List<Fault>()
  for at, mark in marks {
    if mark is :section(_) { continue }
    is_stranded = not is_closing(mark) and (at + 1 == marks.size or is_closing(marks[at + 1]))
    blame(edit faults, at, "has to come after", is_stranded)
    blame(edit faults, at, "has to come before", is_closing(mark) and at == 0)
    if mark is :segno(_) | :coda(_) | :to_coda(_) | :fine {
      blame(edit faults, at, "already on line", marks[..at].has(mark))
    }

    if mark is :go_back(back) and back.segno is some(number) {
      blame(edit faults, at, "its Segno isn't", not marks[..at].has(:segno(number)))
    }

    if mark is :to_coda(number) {
      blame(edit faults, at, "its Coda is missing", not marks.has(:coda(number)))
    }
  }

  faults
}

// A ":|", or a run of endings, with the marks that go back and each "|:" since the last repeat.
data Repeat { openers: List<Size>, endings: List<Size>, closers: List<Size>, end: Size }

fn find_repeats(marks: [Symbol]) -> List<Repeat> {
  var repeats = List<Repeat>(), openers = List<Size>()
  for at, mark in marks {
    if repeats.last() is some(last) and at <= last.end { continue }
    if mark is :repeat_start { openers.push(at) }
    if mark is not :repeat_end(_) | :ending(_) { continue }
    var repeat = Repeat { openers: replace(edit openers, []), endings: [], closers: [], end: at }
    if mark is :repeat_end(_) { repeat.closers.push(at) } else { repeat.endings.push(at) }
    while mark is :ending(_) {
      var next = repeat.end + 1
      while marks.get(next) is some(:section(_)) { next += 1 }
      [:repeat_end(_) | :go_back(_), :ending(_), ..] = marks[next..] else break
      repeat.closers.push(next)
      repeat.endings.push(next + 1)
      repeat.end = next + 1
    }

    repeats.push(repeat)
  }

  repeats
}

fn numbers_over(mark: Symbol) -> List<Int> {
  if mark is :ending(numbers) { numbers.map(number => Int(number)) } else { [] }
}

fn Repeat.times(self, marks: [Symbol]) -> Int {
  if marks[@end] is :repeat_end(times) { return times else 2 }
  @endings.flat_map(at => numbers_over(marks[at])).max() else panic("an ending has a number")
}

fn unpaired(marks: [Symbol], repeats: [Repeat]) -> List<Fault> {
  var faults = List<Fault>()
  for at, mark in marks {
    if mark is not :repeat_start { continue }
    since = repeats.last_where(repeat => repeat.end < at)?.end else 0
    blame(edit faults, at, "is still open", marks[since..at].has(:repeat_start))
    is_closed = repeats.any(repeat => {
      repeat.openers.has(at) and repeat.closers.any(closer => marks[closer] is :repeat_end(_))
    })

    blame(edit faults, at, "closes this repeat", not is_closed)
  }

  for index, repeat in repeats {
    times = repeat.times(marks)
    for at in repeat.closers {
      if marks[at] is :go_back(back) {
        blame(edit faults, at, "only a plain", back.goal is not none or back.with_repeats)
      } else {
        blame(edit faults, at, "opens this repeat", index > 0 and repeat.openers.is_empty())
        blame(edit faults, at, "go up to", marks[at] is :repeat_end(some(said)) and said != times)
      }
    }

    if repeat.endings.is_empty() { continue }
    var seen = Set<Int>()
    for at in repeat.endings {
      for number in numbers_over(marks[at]) {
        blame(edit faults, at, "ending {number} is given twice", not seen.add(number))
      }
    }

    is_misnumbered = numbers_over(marks[repeat.end]) != [times]
    goes_on = repeats[index + 1..].first_where(each => not each.endings.is_empty()) is some(next)
      and not (next.endings.any(at => numbers_over(marks[at]).has(1))
        and (seen.has(1) or marks[repeat.end..next.endings[0] - 1].has(:repeat_start)))
    is_unfinished = repeat.closers.is_empty() or (is_misnumbered and goes_on)
    blame(edit faults, repeat.end, "each ending but the last", is_unfinished)
    blame(edit faults, repeat.end, "one number, the highest", is_misnumbered and not is_unfinished)
    for number in 1..times {
      blame(edit faults, repeat.end, "no ending {number}", not seen.has(number))
    }
  }

  faults
}

// A sign that's missing counts as past the end, so that no repeat starts from it.
fn place_of(marks: [Symbol], sign: Symbol) -> Size { marks.find(sign) else marks.size }

fn return_target(marks: [Symbol], at: Size) -> Size {
  :go_back(back) = marks[at] else panic("it isn't a return")
  if back.segno is some(number) { place_of(marks, :segno(number)) } else { 0 }
}

fn Repeat.target(self, marks: [Symbol], closer: Size) -> Size {
  if marks[closer] is :go_back(_) { return_target(marks, closer) } else { @openers.first() else 0 }
}

fn Repeat.holds(self, marks: [Symbol], at: Size) -> Bool {
  at < @end and @closers.any(closer => @target(marks, closer) <= at)
}

fn Repeat.overruns(self, marks: [Symbol]) -> List<Fault> {
  var faults = List<Fault>()
  for at, mark in marks {
    if mark is :go_back(back) and back.goal is some(:coda(number)) and @holds(marks, at) {
      blame(edit faults, at, "a repeat runs over", marks[at..@end].has(:coda(number)))
    }
  }

  faults
}

fn goal_of(mark: Symbol) -> Symbol? {
  :go_back(back) = mark else return none
  match try back.goal {
    :fine => :fine
    :coda(number) => :to_coda(number)
  }
}

// Returns the sections, returns, To Codas and Fines in the order that they're obeyed.
fn follow(marks: [Symbol], repeats: [Repeat]) -> List<Size> {
  times = repeats.map(repeat => repeat.times(marks))
  var round = List.filled(repeats.size, 1), obeyed = List<Size>(), at = 0
  var waiting: Size? = none  // the return that's looking for its To Coda or its Fine
  while at < marks.size and at != waiting {
    (here, mark) = (Size(at), marks[at])
    at += 1
    is_last_time = every index, repeat in repeats {
      round[index] == times[index] or not repeat.holds(marks, here)
    }

    if mark is :section(_) {
      obeyed.push(here)
    } else if repeats.find_where(repeat => repeat.endings.first() == here) is some(index) {
      ending =
        repeats[index].endings.first_where(each => numbers_over(marks[each]).has(round[index]))
      at = (ending else panic("each time round has an ending")) + 1
    } else if repeats.find_where(repeat => repeat.closers.has(here)) is some(index) {
      if round[index] == times[index] { continue }
      round[index] += 1
      obeyed.push(here)
      at = repeats[index].target(marks, here)
    } else if waiting is some(origin) {
      if goal_of(marks[origin]) != mark or not is_last_time { continue }
      obeyed.push(here)
      :to_coda(number) = mark else return obeyed
      at = place_of(marks, :coda(number))
      if at < origin {
        refuse([Fault { at, words: "again, so the song never reaches an ending" }])
      }

      for index, repeat in repeats {
        if repeat.end < origin { round[index] = times[index] }
      }

      waiting = none
    } else if mark is :go_back(back) and is_last_time and not obeyed.has(here) {
      obeyed.push(here)
      at = return_target(marks, here)
      for index, repeat in repeats {
        if back.with_repeats and at < repeat.end < here { round[index] = 1 }
      }

      if back.goal is not none { waiting = here }
    }
  }

  if waiting is some(origin) {
    refuse([Fault { at: origin, words: "back here, so the song never reaches an ending" }])
  }

  obeyed
}

fn unused(marks: [Symbol], obeyed: [Size]) -> List<Fault> {
  var faults = List<Fault>()
  for at, mark in marks {
    if obeyed.has(at) { continue }
    blame(edit faults, at, "never lead to this", mark is :section(_) | :go_back(_))
    blame(edit faults, at, "activates this jump", mark is :to_coda(_))
    blame(edit faults, at, "stops here", mark is :fine and at + 1 < marks.size)
    is_ignored = match mark {
      :segno(number) => not marks.any(other => other is :go_back(back) and back.segno == number)
      :coda(number) => not marks.has(:to_coda(number))
      else => false
    }

    blame(edit faults, at, "no mark jumps here", is_ignored)
  }

  faults
}

fn early_codas(marks: [Symbol], obeyed: [Size]) -> List<Fault> {
  var faults = List<Fault>()
  for step, at in obeyed {
    if marks[at] is not :section(_) { continue }
    coda = marks[..at].find_last_where(mark => mark is :coda(_)) else continue
    :coda(number) = marks[coda] else panic("it's a Coda")
    is_early = obeyed[..step].all(earlier => goal_of(marks[earlier]) != :to_coda(number))
    blame(edit faults, coda, "sung before the return", is_early)
  }

  faults
}
