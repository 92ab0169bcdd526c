// Turns the sections into parts, which are what the route goes by. Each has a card of its own.
import ./passes { SectionPass }
import ./score { Bars, Count, Item, Score }

// A run of a section's bars that's always sung whole or cut whole. Most sections are one part.
pub data Part { section: Size, bars: Bars, first_page: Count, last_page: Count }

pub fn Part.pages(self) -> Text {
  if @first_page == @last_page { "p. {@first_page}" } else { "pp. {@first_page}–{@last_page}" }
}

// Adds its bars to its section's name, if the list is numbered.
pub fn Part.full_name(self, song: Score, name: Str) -> Text {
  if song.is_numbered { "{name} {@bars.label()}" } else { name }
}

// One part's share of a pass through its section.
pub data Pass {
  section: Size,
  part: Size,
  number: Int,
  next_mark: Item? = none,  // the first mark that's obeyed on leaving it
  is_only: Bool = false,    // whether its section has no other pass
  is_cut: Bool = false,
}

// Returns the parts in the order that they're printed, and their passes in the order of `whole`.
pub fn split(song: Score, whole: [SectionPass]) -> (List<Part>, List<Pass>) {
  var all_parts = List<Part>()
  for index, section in song.sections {
    all_parts.push(Part {
      section: index,
      bars: section.bars,
      first_page: section.first_page,
      last_page: section.last_page,
    })
  }

  all = whole.map(pass => Pass {
    section: pass.section,
    part: pass.section,
    number: pass.number,
    next_mark: pass.next_mark,
    is_only: pass.is_only,
    is_cut: pass.is_cut,
  })

  (all_parts, all)
}

// Returns "Verse (2nd)", or "Bridge" for an only pass. `names` has each part's name.
pub fn Pass.label(self, names: [Text]) -> Text {
  if @is_only { names[@part] } else { "{names[@part]} ({@ordinal()})" }
}

// Returns "1st", "2nd" and so on.
pub fn Pass.ordinal(self) -> Text { "{@number}{suffix(@number / 10 % 10, @number % 10)}" }

table suffix(tens: Int, units: Int) -> Str {
  1 | _ => "th"
  _ | 1 => "st"
  _ | 2 => "nd"
  _ | 3 => "rd"
  _ | _ => "th"
}
