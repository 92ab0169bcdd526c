// Tells the singer what the cuts leave out, in the same words for the listing and the directions.
import ./route { Route }
import ./wording { Names }

// The note for the run of cut passes that falls before this step of the sung order, if there is
// one. The step after the last stands for the end of the song.
pub fn before(step: Size, way: Route, names: Names) -> Text? {
  run = way.left_out[step]
  first = try run.first()
  note = "Leave out: {run.map(pass => names.in_note(pass)).join(", ")}"
  last = way.sung.get(step - 1) else return note
  next = way.sung.get(step) else return "Stop after {names.in_note(last)}. {note}"

  // A mark that only leads to the next section wouldn't have sent the choir elsewhere.
  straight_on = last.part + 1
  if next.part != straight_on or first.part == straight_on { return note }
  mark = last.marks.first() else panic("before the cuts, only a mark makes a jump")
  "Ignore {wording.mark_name(mark)} after {names.in_note(last)}. {note}"
}
