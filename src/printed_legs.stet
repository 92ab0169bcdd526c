// Works out all that's printed for each leg, or run of alike legs. The listing and the directions
// only have to set it out.
import ./legs { Run }
import ./notes
import ./parts { Pass }
import ./route { Jump, Route }
import ./score { Score }
import ./wording { Names }

pub data PrintedLeg {
  heading: Heading?,  // The leg from the start has none.
  rows: List<Row>,
  notes: List<Note>,  // in the sung order
  bars: Int,          // of all the legs that it stands for
  is_folded: Bool,
}

// The jump that a leg starts with.
pub data Heading {
  jump: read Jump,
  numbers: Text,  // as in "7" or "1–6"
  name: Text,
  signpost: Text?,  // in a numbered list
}

// A part that the leg sings.
pub data Row {
  pass: read Pass,  // the first, if the leg is folded
  ordinals: Text,   // of all its passes, as in "2nd–7th"
}

// It goes before this row. The row after the last stands for the end of the song.
pub data Note { row: Size, words: Text }

pub fn list(song: Score, way: Route, names: Names) -> List<PrintedLeg> {
  proved require legs.are_jumps_in_order(way)

  legs.fold(song, way).map(run => PrintedLeg {
    heading: heading_of(run, song, way),
    rows: rows_of(run, way),
    notes: notes_of(run, way, names),
    bars: run.count() * legs.sung_in(way, run.first).sum(pass => way.parts[pass.part].bars.count()),
    is_folded: run.count() > 1,
  })
}

fn heading_of(run: Run, song: Score, way: Route) -> Heading? {
  if run.first == 0 { return none }
  jump = way.jumps[run.first - 1]
  Heading {
    jump,
    numbers: if run.count() > 1 { "{run.first}–{run.last}" } else { "{run.first}" },
    name: wording.jump_name(jump),
    signpost: if song.is_numbered { wording.signpost(way, jump) } else { none },
  }
}

fn rows_of(run: Run, way: Route) -> List<Row> {
  sung = legs.sung_in(way, run.first)
  List.filled_by(sung.size, row => Row { pass: sung[row], ordinals: ordinals_at(row, run, way) })
}

// Cuts can leave gaps, as in "2nd–4th, 6th", so the first leg and the last aren't enough.
fn ordinals_at(row: Size, run: Run, way: Route) -> Text {
  // This is only for speed. Most runs are one leg, and have no ranges to find.
  if run.count() == 1 {
    return wording.ordinal(legs.sung_in(way, run.first)[row].number)
  }

  numbers = List.filled_by(run.count(), at => legs.sung_in(way, run.first + at)[row].number)
  score.spell_ranges(numbers, number => wording.ordinal(number))
}

fn notes_of(run: Run, way: Route, names: Names) -> List<Note> {
  var found = List<Note>()
  for number in run.first..=run.last {
    // The last leg also has the note for what's cut after it.
    places = legs.sung_in(way, number).size + if number == way.jumps.size { 1 } else { 0 }
    for row in 0..places {
      step = legs.first_step(way, number) + row
      if notes.before(step, way, names) is some(words) { found.push(Note { row, words }) }
    }
  }

  found
}
