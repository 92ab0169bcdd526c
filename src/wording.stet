// What a singer calls the route's jumps, parts and passes, on the map and in the listing.
import ./parts { Part, Pass }
import ./route { Jump, Route }
import ./score { Score, Symbol }

// Says why the jump is made, as in "Repeat" or "D.S. al Coda, then cut".
pub fn jump_name(jump: Jump) -> Text {
  match jump.cause {
    :marks(marks) => mark_name(naming_mark(marks))
    :back_then_cut(mark) => "{mark_name(mark)}, then cut"
    :cut => "Cut"
  }
}

// A jump has several marks if its first leads straight to endings, and it skips on to a later one.
// A repeat or a return still names it then, but a jump "To" a place is named for where it lands.
fn naming_mark(marks: [Symbol]) -> read Symbol {
  if marks[0] is :ending(_) | :to_coda(_) { marks[marks.size - 1] } else { marks[0] }
}

pub fn mark_name(mark: Symbol) -> Text {
  match mark {
    :repeat_end(_) => "Repeat"
    :ending(numbers) => "To ending {score.number_ranges(numbers)}"
    :go_back(back) => back.name()
    :to_coda(number) => "To {score.numbered("Coda", number)}"
    :fine | :section(_) | :repeat_start | :segno(_) | :coda(_) =>
      panic("only a jump's mark is named")
  }
}

// Says where a jump in a numbered list leaves and lands. A backward turn's page is in its warning.
pub fn signpost(way: Route, jump: Jump) -> Text {
  (from, to) = (way.parts[jump.from], way.parts[jump.to])
  page = if jump.back_to_page is none { ", page {to.first_page}" } else { "" }
  "after bar {from.bars.last} go to bar {to.bars.first}{page}"
}

pub fn summary(way: Route) -> Text {
  turns = way.jumps.count(jump => jump.back_to_page is not none)
  counts = [
    way.bars.with_noun("bar"),
    way.jumps.size.with_noun("jump"),
    turns.with_noun("backward page turn"),
  ]
  counts.join(", ")
}

pub fn pages(part: Part) -> Text {
  (first, last) = (part.first_page, part.last_page)
  if first == last { "p. {first}" } else { "pp. {first}–{last}" }
}

// Adds the part's bars to its section's name, if the list is numbered.
pub fn full_name(song: Score, part: Part, name: Str) -> Text {
  if song.is_numbered { "{name} {part.bars.label()}" } else { name }
}

// Returns "Verse (2nd)", or "Bridge" for an only pass. `names` has each part's name.
pub fn label(pass: Pass, names: [Text]) -> Text {
  if pass.is_only { names[pass.part] } else { "{names[pass.part]} ({ordinal(pass.number)})" }
}

// Returns "1st", "2nd" and so on.
pub fn ordinal(number: Int) -> Text { "{number}{suffix(number / 10 % 10, number % 10)}" }

table suffix(tens: Int, units: Int) -> Str {
  1 | _ => "th"
  _ | 1 => "st"
  _ | 2 => "nd"
  _ | 3 => "rd"
  _ | _ => "th"
}

test "an ordinal has the right suffix, in the teens too" {
  expect [1, 2, 3, 4, 11, 12, 21, 113].map(number => ordinal(number)).join(" ")
    == "1st 2nd 3rd 4th 11th 12th 21st 113th"
}
