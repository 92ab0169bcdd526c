// Turns the passes into what a singer follows: a start, numbered jumps and an end.
import ./parts { Part, Pass }
import ./passes
import ./score { Count, Refusal, Score, Symbol }
import ./walk

// Why the choir makes a jump.
pub type Cause =
  | marks(List<Symbol>)    // it obeys these in turn, and lands where they lead
  | back_then_cut(Symbol)  // it goes back by this repeat or return, but lands after a cut
  | cut                    // it obeys no mark

pub data Jump {
  from: Size,  // the part that it leaves at the end of
  to: Size,    // the part that it lands at the start of
  step: Size,  // where it lands in the sung order
  cause: Cause,
  back_to_page: Count?,
}

pub fn Jump.is_cut(self) -> Bool { @cause is not :marks(_) }

pub data Route {
  parts: List<Part>,
  passes: List<Pass>,  // with the ones that are cut
  sung: List<Pass>,
  left_out: List<List<Pass>>,  // what's cut just before each pass that's sung, and then at the end
  jumps: List<Jump>,           // jump number 1 comes first
  bars: Int,
}

pub fn plan(song: Score) -> Route {
  proved require score.are_names_distinct(song.sections) and score.are_pages_in_order(song.sections)
  proved require every section in song.sections { score.are_page_starts_sound(section) }
  claim if succeeds { leads_through(result.jumps, result.sung) }
  claim if succeeds {
    every jump in result.jumps { is_at_its_step(result.sung, jump) }
  }

  claim if succeeds {
    every at in 1..result.jumps.size { result.jumps[at - 1].step < result.jumps[at].step }
  }

  // The passes are the trail's sections, so until the cuts are made, no coda precedes its return.
  claim if succeeds {
    walk.follow(song.items) returns trail
      and passes.list(song) returns section_passes
      and passes.are_passes_of(trail, section_passes)
      and walk.do_codas_wait(song.items, trail)
  }

  // With the cuts made too, nobody is sent To Coda without having gone back for its return.
  claim if succeeds {
    every jump in result.jumps { is_after_its_return(result.passes, result.sung, jump) }
  }

  claim if succeeds { result.sung == result.passes.filter(pass => not pass.is_cut) }

  // Bar by bar, the passes are those of the whole sections, and just the conductor's bars are cut.
  claim if succeeds {
    passes.list(song) returns section_passes
      and passes.are_numbered(section_passes)
      and passes.are_cuts_right(song, section_passes)
      and parts.bars_of_parts(result.parts, result.passes)
        == parts.bars_of_sections(song.sections, section_passes)
      and every part in result.parts { parts.is_called_for(song.sections, section_passes, part) }
  }

  claim if succeeds {
    parts.do_bars_and_pages_run_on(song.sections, result.parts)
      and every part in result.parts { parts.has_its_pages(song.sections, part) }
  }

  // The notes have every pass that's cut, once and where it falls, and none that's sung.
  claim if succeeds {
    result.left_out.flat_map(run => run) == result.passes.filter(pass => pass.is_cut)
      and result.left_out.size == result.sung.size + 1
      and put_back(result.left_out, result.sung) == result.passes
  }

  claim if succeeds { result.bars == bars_in(result.parts, result.sung) }
  claim if succeeds and song.total is some(stated) { result.bars == stated.bars }
  claim if succeeds {
    every jump in result.jumps { is_warning_right(result.parts, jump) }
  }

  // The choir never has to turn back without a warning, whether or not there's a jump there.
  claim if succeeds {
    every step in 1..result.sung.size {
      turns_back(result.parts, result.sung[step - 1], result.sung[step])
        == any jump in result.jumps { jump.step == step and jump.back_to_page is not none }
    }
  }

  (parts, all) = parts.split(song, passes.list(song))
  (sung, jumps) = join_up(parts, all)
  bars = total_bars(parts, sung)
  if song.total is some(stated) and stated.bars != bars {
    fail stated.line.refusal("the sung order comes to {bars.with_noun("bar")}")
  }

  Route { parts, passes: all, sung, left_out: runs_left_out(all), jumps, bars }
}

// The parts that a singer goes through, who reads on from `start` to the tail of each jump in
// turn, takes it, and after the last one reads on to `end`.
spec fn follow(start: Int, jumps: [Jump], end: Int) -> List<Int> {
  last = jumps.last() else return range_list(start, end + 1)
  follow(start, jumps[..jumps.size - 1], last.from) + range_list(last.to, end + 1)
}

// Whether reading on always brings that singer to the next jump, and at last to `end`.
spec fn can_follow(start: Int, jumps: [Jump], end: Int) -> Bool {
  last = jumps.last() else return start <= end
  can_follow(start, jumps[..jumps.size - 1], last.from) and last.to <= end
}

spec fn leads_through(jumps: [Jump], sung: [Pass]) -> Bool {
  if sung.is_empty() { return jumps.is_empty() }
  start = sung[0].part
  end = sung[sung.size - 1].part
  can_follow(start, jumps, end) and follow(start, jumps, end) == sung.map(pass => Int(pass.part))
}

spec fn is_at_its_step(sung: [Pass], jump: Jump) -> Bool {
  0 < jump.step < sung.size
    and sung[jump.step - 1].part == jump.from
    and sung[jump.step].part == jump.to
}

spec fn count_sung(all: [Pass]) -> Int { all.count(pass => not pass.is_cut) }

// Whether the latest return "al Coda" after one of these passes is for this coda, and the sung
// order goes back where that return falls.
spec fn has_gone_back_for(coda: Count, so_far: [Pass], sung: [Pass]) -> Bool {
  last = so_far.last() else return false
  if last.marks.first() is some(:go_back(back)) and back.goal is some(:coda(number)) {
    step = count_sung(so_far)
    return number == coda and 0 < step < sung.size and sung[step].part <= sung[step - 1].part
  }

  has_gone_back_for(coda, so_far[..so_far.size - 1], sung)
}

spec fn first_mark(cause: Cause) -> Symbol? {
  match cause {
    :marks(marks) => marks.first()
    :back_then_cut(mark) => mark
    :cut => none
  }
}

spec fn is_after_its_return(all: [Pass], sung: [Pass], jump: Jump) -> Bool {
  some(:to_coda(coda)) = first_mark(jump.cause) else return true
  any at, pass in all {
    not pass.is_cut
      and count_sung(all[..at]) + 1 == jump.step
      and has_gone_back_for(coda, all[..at], sung)
  }
}

// The sung passes, with a run before each of them and one after the last.
spec fn put_back(runs: [List<Pass>], sung: [Pass]) -> List<Pass> {
  run = runs.last() else return []
  last = sung.last() else return run
  put_back(runs[..runs.size - 1], sung[..sung.size - 1]) + [last] + run
}

spec fn bars_in(parts: [Part], sung: [Pass]) -> Int {
  sung.sum(pass => if pass.part < parts.size {
    parts[pass.part].bars.last - parts[pass.part].bars.first + 1
  } else {
    0
  })
}

spec fn is_warning_right(parts: [Part], jump: Jump) -> Bool {
  if jump.from >= parts.size or jump.to >= parts.size { return false }
  page = parts[jump.to].first_page
  if page < parts[jump.from].last_page {
    jump.back_to_page == page
  } else {
    jump.back_to_page is none
  }
}

spec fn turns_back(parts: [Part], from: Pass, to: Pass) -> Bool {
  from.part < parts.size
    and to.part < parts.size
    and parts[to.part].first_page < parts[from.part].last_page
}

// Drops the passes that are cut, and adds a jump wherever the choir doesn't just read on.
fn join_up(parts: [Part], all: [Pass]) -> (List<Pass>, List<Jump>) {
  claim result.0 == all.filter(pass => not pass.is_cut) and leads_through(result.1, result.0)
  claim every at in 1..result.1.size { result.1[at - 1].step < result.1[at].step }
  claim every jump in result.1 {
    is_at_its_step(result.0, jump)
      and is_warning_right(parts, jump)
      and is_after_its_return(all, result.0, jump)
  }

  claim every step in 1..result.0.size {
    result.0[step].part == result.0[step - 1].part + 1 or any jump in result.1 { jump.step == step }
  }

  sung = all.filter(pass => not pass.is_cut)
  var jumps = List<Jump>(), step: Size = 0
  var active_coda: Count? = none  // the one that the choir has gone back for
  for at, pass in all {
    invariant step == count_sung(all[..at])
    invariant step <= sung.size and sung[..step] == all[..at].filter(each => not each.is_cut)
    invariant leads_through(jumps, sung[..min(step + 1, sung.size)])
    invariant if active_coda is some(coda) { has_gone_back_for(coda, all[..at], sung) }
    invariant every jump in jumps { is_after_its_return(all, sung, jump) }
    invariant every jump in jumps { jump.step <= step and is_at_its_step(sung, jump) }
    invariant every done in 1..min(step + 1, sung.size) {
      sung[done].part == sung[done - 1].part + 1 or any jump in jumps { jump.step == done }
    }

    if not pass.is_cut { step += 1 }
    if pass.marks.first() is some(:go_back(back)) and back.goal is some(:coda(number)) {
      active_coda = if goes_back_at(sung, step) { number } else { none }
    }

    if pass.is_cut or step == sung.size { continue }
    next = sung[step]
    if next.part == pass.part + 1 { continue }
    jumps.push(Jump {
      from: pass.part,
      to: next.part,
      step,
      cause: cause_of(pass, all[at + 1], next, active_coda),
      back_to_page: backward_turn(parts[pass.part], parts[next.part]),
    })
  }

  (sung, jumps)
}

// The jump is from one sung pass to the next. Before the cuts, the choir would have gone to `due`.
fn cause_of(from: Pass, due: Pass, to: Pass, active_coda: Count?) -> Cause {
  match from.marks.first() {
    // Its return was cut out, so the choir isn't looking for this To Coda.
    some(:to_coda(coda)) if active_coda != coda => :cut
    some(_) if not due.is_cut => :marks(from.marks)

    // "Repeat, then cut" would be a puzzling name for an arrow that points forward. And "To ending"
    // or "To Coda" would name a place that the jump doesn't land on.
    some(mark) if mark is :repeat_end(_) | :go_back(_) and to.part <= from.part =>
      :back_then_cut(mark)
    else => :cut
  }
}

fn goes_back_at(sung: [Pass], step: Size) -> Bool {
  0 < step < sung.size and sung[step].part <= sung[step - 1].part
}

fn runs_left_out(all: [Pass]) -> List<List<Pass>> {
  claim result.flat_map(each => each) == all.filter(pass => pass.is_cut)
  claim result.size == all.filter(pass => not pass.is_cut).size + 1
  claim put_back(result, all.filter(pass => not pass.is_cut)) == all

  var runs = List<List<Pass>>(), run = List<Pass>()
  for at, pass in all {
    invariant runs.flat_map(each => each) + run == all[..at].filter(each => each.is_cut)
    invariant put_back(runs + [run], all[..at].filter(each => not each.is_cut)) == all[..at]

    if pass.is_cut { run.push(pass) } else { runs.push(replace(edit run, [])) }
  }

  runs + [run]
}

fn backward_turn(from: Part, to: Part) -> Count? {
  if to.first_page < from.last_page { to.first_page } else { none }
}

fn total_bars(parts: [Part], sung: [Pass]) -> Int {
  claim if succeeds { result == bars_in(parts, sung) }

  var total = 0
  for pass in sung {
    total = total.checked_add(parts[pass.part].bars.count())
      else fail Refusal { line: none, reason: "the song has too many bars to count" }
  }

  total
}
