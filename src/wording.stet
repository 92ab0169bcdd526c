// What a singer calls the route's jumps, parts and passes, on the map and in the listing.
import ./parts { Part, Pass }
import ./route { Jump, Route }
import ./score { Score, Symbol }

// Says why the jump is made, as in "Repeat" or "D.S. al Coda, then cut".
pub fn jump_name(jump: Jump) -> Text {
  match jump.cause {
    :marks(marks) => mark_name(naming_mark(marks))
    :back_then_cut(mark) => "{mark_name(mark)}, then cut"
    :cut => "Cut"
  }
}

// A jump has several marks if its first leads straight to endings, and it skips on to a later one.
// A repeat or a return still names it then, but a jump "To" a place is named for where it lands.
fn naming_mark(marks: [Symbol]) -> read Symbol {
  if marks[0] is :ending(_) | :to_coda(_) { marks[marks.size - 1] } else { marks[0] }
}

pub fn mark_name(mark: Symbol) -> Text {
  match mark {
    :repeat_end(_) => "Repeat"
    :ending(numbers) => "To ending {score.number_ranges(numbers)}"
    :go_back(back) => back.name()
    :to_coda(number) => "To {score.numbered("Coda", number)}"
    :fine | :section(_) | :repeat_start | :segno(_) | :coda(_) =>
      panic("only a jump's mark is named")
  }
}

// Says where a jump in a numbered list leaves and lands. A backward turn's page is in its warning.
pub fn signpost(way: Route, jump: Jump) -> Text {
  (from, to) = (way.parts[jump.from], way.parts[jump.to])
  page = if jump.back_to_page is none { ", page {to.first_page}" } else { "" }
  "after bar {from.bars.last} go to bar {to.bars.first}{page}"
}

pub fn summary(way: Route) -> Text {
  turns = way.jumps.count(jump => jump.back_to_page is not none)
  counts = [
    way.bars.with_noun("bar"),
    way.jumps.size.with_noun("jump"),
    turns.with_noun("backward page turn"),
  ]
  counts.join(", ")
}

pub fn pages(part: Part) -> Text {
  (first, last) = (part.first_page, part.last_page)
  if first == last { "p. {first}" } else { "pp. {first}–{last}" }
}

// What each part is called.
pub type Names { by_part: List<Name> }

data Name {
  section: Text,
  full: Text,  // with the part's bars, if the list is numbered
  is_split: Bool,
}

// `make_safe` readies a section's name for wherever it will be printed.
pub fn Names.new(song: Score, way: Route, make_safe: fn(Str) -> Text) -> Names {
  by_part = way.parts.map(part => {
    section = make_safe(song.sections[part.section].name)
    full = if song.is_numbered { "{section} {part.bars.label()}" } else { section }
    Name { section, full, is_split: part.bars != song.sections[part.section].bars }
  })

  Names { by_part }
}

pub fn Names.section(self, pass: Pass) -> Str { @by_part[pass.part].section }

// As in "Verse b. 5–20 (2nd)".
pub fn Names.in_note(self, pass: Pass) -> Text {
  label(@by_part[pass.part].full, pass, ordinal(pass.number))
}

// As in "Vamp (2nd–7th)". Here a name has its bars only if its section is split.
pub fn Names.in_leg(self, pass: Pass, ordinals: Str) -> Text {
  name = @by_part[pass.part]
  label(if name.is_split { name.full } else { name.section }, pass, ordinals)
}

fn label(name: Str, pass: Pass, ordinals: Str) -> Text {
  if pass.is_only { name } else { "{name} ({ordinals})" }
}

// Returns "1st", "2nd" and so on.
pub fn ordinal(number: Int) -> Text { "{number}{suffix(number / 10 % 10, number % 10)}" }

table suffix(tens: Int, units: Int) -> Str {
  1 | _ => "th"
  _ | 1 => "st"
  _ | 2 => "nd"
  _ | 3 => "rd"
  _ | _ => "th"
}

test "an ordinal has the right suffix, in the teens too" {
  expect [1, 2, 3, 4, 11, 12, 21, 113].map(number => ordinal(number)).join(" ")
    == "1st 2nd 3rd 4th 11th 12th 21st 113th"
}
