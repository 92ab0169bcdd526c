// A song as the secretary lists it, in the order that it's printed in.
import unicode

pub type Count = Int where it >= 1

// Every time round is drawn, so a repeat needs a limit. README.md gives it.
pub const max_times = 999
pub type Times = Int where 1 <= it <= max_times

// A line of the secretary's list, which is kept so that a refusal can name it.
pub data Line { number: Int, text: Text }

// Why a list can't be mapped. It has no line if the fault is in the list as a whole.
pub data Refusal { line: Line?, reason: Text }

pub fn Line.refusal(self, reason: Str) -> Refusal { Refusal { line: self, reason } }

pub fn Refusal.message(self) -> Text {
  line = @line else return @reason
  "line {line.number}, \"{line.text}\": {@reason}"
}

pub data Cue { words: Text, line: Line }

// A run of bars, with both of its ends.
pub data Bars { first: Count, last: Count } where first <= last

pub fn Bars.count(self) -> Count { @last - @first + 1 }

pub fn Bars.has(self, bar: Int) -> Bool { @first <= bar <= @last }

pub fn Bars.overlaps(self, other: Bars) -> Bool { @first <= other.last and other.first <= @last }

pub fn Bars.label(self) -> Text {
  if @first == @last { "b. {@first}" } else { "b. {@first}–{@last}" }
}

pub data Section {
  name: Text,
  bars: Bars,  // In a list that isn't numbered, each section counts its own from 1.
  first_page: Count,
  last_page: Count,
  page_starts: Map<Count, Count> = Map(),  // each page's first bar, where the list gives it
  cues: Map<Int?, Cue> = Map(),            // by pass, and under none for every other pass
}

pub fn Section.cue(self, pass: Int) -> Text? {
  cue = try (@cues.get(pass) else @cues.get(none))
  cue.words
}

// A cut could otherwise mean either of two sections.
pub spec fn are_names_distinct(sections: [Section]) -> Bool {
  every at, section in sections {
    every earlier in 0..at {
      unicode.name_key(sections[earlier].name) != unicode.name_key(section.name)
    }
  }
}

// So reading on never turns a page backward.
pub spec fn are_pages_in_order(sections: [Section]) -> Bool {
  every at, section in sections {
    section.first_page <= section.last_page
      and (at == 0 or sections[at - 1].last_page <= section.first_page)
  }
}

// Each start is inside the section, after its first page and bar, and a later page has a later bar.
pub spec fn are_page_starts_sound(section: Section) -> Bool {
  every page, bar in section.page_starts {
    section.first_page < page <= section.last_page
      and section.bars.first < bar <= section.bars.last
      and every other_page, other_bar in section.page_starts {
        (other_page < page) == (other_bar < bar)
      }
  }
}

// So each number means one bar, and reading on never skips one.
pub spec fn are_bars_in_order(sections: [Section]) -> Bool {
  every at in 1..sections.size { sections[at].bars.first == sections[at - 1].bars.last + 1 }
}

// Where a return is heading. Signs and codas are numbered, for the scores that have two of them.
pub type Goal = fine | coda(Count)

// A D.S., or a D.C. if it has no segno.
pub data Return { segno: Count?, goal: Goal?, with_repeats: Bool }

pub fn Return.name(self) -> Text {
  origin = if @segno is some(number) { numbered("D.S.", number) } else { "D.C." }
  heading_for = match @goal {
    none => ""
    some(:fine) => " al Fine"
    some(:coda(number)) => " al {numbered("Coda", number)}"
  }

  origin + heading_for + if @with_repeats { " with repeats" } else { "" }
}

pub fn numbered(sign: Str, number: Count) -> Text {
  if number == 1 { sign } else { "{sign} {number}" }
}

// Writes 1, 2, 3 and 5 as "1–3, 5".
pub fn number_ranges(numbers: [Int]) -> Text { spell_ranges(numbers, number => "{number}") }

pub fn spell_ranges(numbers: [Int], spell: fn(Int) -> Text) -> Text {
  var ranges = List<(Int, Int)>()
  for number in numbers {
    if ranges.last() is some((_, last)) and number - 1 == last {
      ranges[ranges.size - 1].1 = number
    } else {
      ranges.push((number, number))
    }
  }

  ranges
    .map(((first, last)) => if first == last {
      spell(first)
    } else {
      "{spell(first)}–{spell(last)}"
    })
    .join(", ")
}

expect number_ranges([1, 2, 3, 5]) == "1–3, 5"

pub type Symbol =
  | section(Size)  // its place in the score's sections
  | repeat_start
  | repeat_end(Times?)
  | ending(List<Times>)
  | segno(Count)
  | go_back(Return)
  | to_coda(Count)
  | coda(Count)
  | fine

pub data Item { symbol: Symbol, line: Line }

// A section by its name, or else the bars that the name gives, as "bars 33-40" does. With no pass,
// it stands for each of them.
pub data Place { name: Text, bars: Bars? = none, pass: Count? }

pub data Cut { from: Place, through: Place?, line: Line }

pub data StatedTotal { bars: Count, line: Line }

pub data Score {
  title: Text? = none,
  is_numbered: Bool = false,  // whether its first section gives its bar numbers
  sections: List<Section> = [],
  items: List<Item> = [],  // the sections and the marks between them
  cuts: List<Cut> = [],
  total: StatedTotal? = none,
}
