// Folds each run of alike legs into one, so that the listing and the directions say a vamp once.
// A leg goes by the number of its jump, and leg 0 is the one from the start.
import ./parts { Pass }
import ./route { Route }
import ./score { Score }

// The legs that are printed as one, with both ends. Most runs are a single leg.
pub data Run { first: Size, last: Size }

pub fn fold(song: Score, way: Route) -> List<Run> {
  var runs = List<Run>(), first: Size = 0
  for number in 1..way.jumps.size + 1 {
    if first > 0 and are_alike(song, way, first, number) { continue }
    runs.push(Run { first, last: number - 1 })
    first = number
  }

  runs.push(Run { first, last: way.jumps.size })
  runs
}

fn are_alike(song: Score, way: Route, one: Size, other: Size) -> Bool {
  (jump, other_jump) = (way.jumps[one - 1], way.jumps[other - 1])
  (leg, other_leg) = (way.leg(one), way.leg(other))
  jump.from == other_jump.from
    and jump.to == other_jump.to
    and leg.size == other_leg.size
    and jump.reason() == other_jump.reason()
    and every row, pass in leg { is_sung_alike(song, pass, other_leg[row]) }
}

fn is_sung_alike(song: Score, one: Pass, other: Pass) -> Bool {
  one.part == other.part
    and one.cue(song.sections[one.section]) == other.cue(song.sections[other.section])
}

// Its jumps' numbers, as in "7" or "1–6".
pub fn Run.numbers(self) -> Text {
  if @first == @last { "{@first}" } else { "{@first}–{@last}" }
}

// The passes of the part that each leg sings at this row, as in "2nd–7th". Cuts can leave gaps, as
// in "2nd–4th, 6th", so the first and the last aren't enough.
pub fn Run.passes(self, way: Route, row: Size) -> Text {
  if @first == @last { return way.leg(@first)[row].ordinal() }
  numbers = List.filled_by(@last - @first + 1, offset => way.leg(@first + offset)[row].number)
  score.spell_ranges(numbers, number => parts.ordinal(number))
}

// What it sings, as in "Vamp (2nd–7th)". `names` has each part's name.
pub fn Run.labels(self, way: Route, names: [Text]) -> List<Text> {
  leg = way.leg(@first)
  if @first == @last { return leg.map(pass => pass.label(names)) }
  List.filled_by(leg.size, row => "{names[leg[row].part]} ({@passes(way, row)})")
}
