// Splits the sung order into legs at its jumps, and folds each run of alike legs into one, so that
// the listing and the directions say a vamp once.
import ./parts { Pass }
import ./route { Route }
import ./score { Score }
import ./wording

// What's sung in a leg. Each goes by the number of its jump, and leg 0 is the one from the start.
pub fn sung_in(way: Route, number: Size) -> [Pass] {
  end = if number == way.jumps.size { way.sung.size } else { first_step(way, number + 1) }
  way.sung[first_step(way, number)..end]
}

// Where a leg starts in the sung order.
pub fn first_step(way: Route, number: Size) -> Size {
  if number == 0 { 0 } else { way.jumps[number - 1].step }
}

// The legs that are printed as one, with both ends. Most runs are a single leg.
pub data Run { first: Size, last: Size }

pub fn Run.count(self) -> Int { @last - @first + 1 }

pub fn fold(song: Score, way: Route) -> List<Run> {
  proved require are_jumps_in_order(way)

  // Each leg is in one run, in order, and the leg from the start is alone in its own.
  claim are_first_legs(result, way.jumps.size + 1) and result[0].last == 0

  // Only alike legs are folded, and no run stops short of a leg that's alike.
  claim every run in result {
    every number in run.first + 1..=run.last { are_alike(song, way, run.first, number) }
  }

  claim every at in 2..result.size {
    not are_alike(song, way, result[at - 1].first, result[at].first)
  }

  // Singing each printed leg once for each of its numbers gives exactly the sung order.
  claim unfold_runs(way, result) == way.sung.map(pass => Int(pass.part))

  var runs = List<Run>(), first: Size = 0
  for number in 1..way.jumps.size + 1 {
    invariant first < number and are_first_legs(runs, first)
    invariant unfold_runs(way, runs) + repeated(parts_of(way, first), number - first)
      == way.sung[..start_of(way, number)].map(pass => Int(pass.part))

    if first > 0 and are_alike(song, way, first, number) { continue }
    runs.push(Run { first, last: number - 1 })
    first = number
  }

  runs.push(Run { first, last: way.jumps.size })
  runs
}

// Whether the runs hold the first `count` legs, each once and in order.
spec fn are_first_legs(runs: [Run], count: Int) -> Bool {
  last = runs.last() else return count == 0
  last.last + 1 == count and every at, run in runs {
    run.first <= run.last < count and run.first == if at == 0 { 0 } else { runs[at - 1].last + 1 }
  }
}

// Whether each jump lands inside the sung order, and later than the one before.
pub spec fn are_jumps_in_order(way: Route) -> Bool {
  every at, jump in way.jumps {
    jump.step < way.sung.size and (at == 0 or way.jumps[at - 1].step < jump.step)
  }
}

// The leg after the last starts at the end of the song.
spec fn start_of(way: Route, number: Int) -> Int {
  if number == 0 { 0 } else { way.jumps.get(number - 1)?.step else way.sung.size }
}

spec fn parts_of(way: Route, number: Int) -> List<Int> {
  (start, end) = (start_of(way, number), start_of(way, number + 1))
  if start <= end <= way.sung.size { way.sung[start..end].map(pass => Int(pass.part)) } else { [] }
}

spec fn repeated(leg: [Int], times: Int) -> List<Int> {
  if times <= 0 { [] } else { repeated(leg, times - 1) + leg }
}

spec fn unfold_runs(way: Route, runs: [Run]) -> List<Int> {
  run = runs.last() else return []
  unfold_runs(way, runs[..runs.size - 1])
    + repeated(parts_of(way, run.first), run.last - run.first + 1)
}

fn are_alike(song: Score, way: Route, one: Size, other: Size) -> Bool {
  claim if result { parts_of(way, one) == parts_of(way, other) }

  (jump, other_jump) = (way.jumps[one - 1], way.jumps[other - 1])
  (leg, other_leg) = (sung_in(way, one), sung_in(way, other))
  jump.from == other_jump.from
    and jump.to == other_jump.to
    and leg.size == other_leg.size
    and wording.jump_name(jump) == wording.jump_name(other_jump)
    and every row, pass in leg { is_sung_alike(song, pass, other_leg[row]) }
}

fn is_sung_alike(song: Score, one: Pass, other: Pass) -> Bool {
  one.part == other.part
    and one.cue(song.sections[one.section]) == other.cue(song.sections[other.section])
}
