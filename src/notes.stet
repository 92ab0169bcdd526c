// Tells the singer what the cuts leave out, in the same words for the listing and the directions.
import ./route { Route }
import ./wording

// The note for the run of cut passes that falls before this step of the sung order, if there is
// one. The step after the last stands for the end of the song. `names` has each part's full name.
pub fn before(step: Size, way: Route, names: [Text]) -> Text? {
  run = way.left_out[step]
  first = try run.first()
  note = "Leave out: {run.map(pass => wording.label(pass, names)).join(", ")}"
  last = way.sung.get(step - 1) else return note
  next = way.sung.get(step) else return "Stop after {wording.label(last, names)}. {note}"

  // A mark that only leads to the next section wouldn't have sent the choir elsewhere.
  straight_on = last.part + 1
  if next.part != straight_on or first.part == straight_on { return note }
  mark = last.marks.first() else panic("before the cuts, only a mark makes a jump")
  "Ignore {wording.mark_name(mark)} after {wording.label(last, names)}. {note}"
}
