import ./samples { line_breaks }
import ./songs

fn refusal(list: Str) -> Text {
  _ = read(list) catch e { return e.message() }
  "accepted"
}

// The reason alone, for a list whose last line is at fault.
fn reason(list: Str) -> Text {
  _ = read(list) catch e {
    expect e.line?.number == list.lines().size
    return e.reason
  }

  "accepted"
}

test "reads a title and sections, however they're spaced and capitalized" {
  song = read(
    "\u{feff}# A note\r\nTitle:  Ave: Maria \r\n\r\n\tSECTION :Intro,1 Bar,page 1\r\n"
      + "section: Verse\u{a0}1, 8 bars, pages 1 – 2"
  )
  expect song.title == "Ave: Maria"
  expect song.sections == [
    Section { name: "Intro", bars: Bars { first: 1, last: 1 }, first_page: 1, last_page: 1 },
    Section { name: "Verse 1", bars: Bars { first: 1, last: 8 }, first_page: 1, last_page: 2 },
  ]
}

test "a mark isn't swallowed by the note or the cue on the line above" {
  above = each("# Twice\r", "cue: Sing\u{2028}")
  expect read("section: A, 1 bar, page 1\n{above}:|").items.size == 2
}

test "a list reads the same, with the same line numbers, however each of its lines ends" (
  sketch: songs.Sketch,
  picks: [u8; 7],
) {
  var lines = List<Text>()
  for line in songs.compose(sketch).lines { lines += ["# A note", line] }
  var mixed = ""
  for at, line in lines {
    mixed.add(line + line_breaks[Int(picks[at % picks.size]) % line_breaks.size])
  }

  expect read(mixed) == read(lines.join("\n"))
}

test "a refusal quotes its line" {
  expect refusal("\n  chorus")
    == "line 2, \"chorus\": this isn't a section, a mark or a setting that I know"
  expect refusal("title: Silence") == "the list has no sections"
}

test "a section needs a name, bars and a page" {
  value = each(
    "A, 8 bars",
    ", 8 bars, page 1",
    "A, 0 bars, page 1",
    "A, -1 bars, page 1",
    "A, 99999999999999999999 bars, page 1",
    "A, 8 bars, page 0",
    "A, 8 bars, pages 1-",
    "A, page 1, 8 bars",
  )
  expect reason("section: {value}") == "write a section like \"section: Verse, 8 bars, page 2\""
}

test "pages go forward, and names and titles aren't given twice" {
  first = "title: Song\nsection: Été, 8 bars, pages 2-3\n"
  expect reason(first + "section: B, 8 bars, pages 4-3") == "its pages run backward"
  expect reason(first + "section: B, 8 bars, page 2")
    == "it can't start before page 3, where Été ends"
  expect reason(first + "section: ÉTÉ, 8 bars, page 3") == "another section has this name"
  expect reason(first + "title: Other") == "the song already has a title"
  expect reason("title:") == "the title is missing"
}

fn bar_labels(list: Str) -> List<Text> { read(list).sections.map(section => section.bars.label()) }

test "if the first section gives its bar numbers, the rest give theirs or run on" {
  list = "section: A, Bars 997 – 1004, page 1\nsection: B, 4 bars, page 1\n"
    + "section: C, bar 1009, page 1\nsection: D, 1 bar, page 1"
  expect read(list).is_numbered and not read("section: A, 4 bars, page 1").is_numbered
  expect bar_labels(list) == ["b. 997–1004", "b. 1005–1008", "b. 1009", "b. 1010"]
}

test "bar numbers start above 0, and go forward with no gap" {
  first = "section: A, bars 1-4, page 1\n"
  expect reason("section: A, {each("bars 0-4", "bar 0", "bars 1-", "bars", "bars 1-2-3")}, page 1")
    == `write a section like "section: Verse, 8 bars, page 2"`
  expect reason(each("", first) + "section: B, bars 5-4, page 1") == "its bars run backward"
  expect reason(first + "section: B, bars {each(1, 4, 6)}-20, page 1")
    == "it has to start just after bar 4, where A ends"
  expect reason("section: A, 4 bars, page 1\nsection: B, bars 5-8, page 1")
    == `to use bar numbers, give the first section's, like "bars 1-8"`
}

test "bar numbers can run up to the largest number, and no further" {
  first = "section: A, bars 1-{Int.max_value() - 1}, page 1\n"
  expect bar_labels(first + "section: B, 1 bar, page 1")[1] == "b. {Int.max_value()}"
  expect reason(first + "section: B, 2 bars, page 1") == "its bar numbers are too large"
}

const long_verse = "section: Intro, bars 1-4, page 1\nsection: Verse, 16 bars, pages 2-5\n"

test "a section may give some of its page starts, in any order" {
  song = read(long_verse + "Page 5 starts at Bar 20\ncue: Sing\n:|\npage 3 starts at bar 6")
  expect song.sections[1].page_starts == Map.of_pairs([(3, 6), (5, 20)])
}

test "a page start has to be inside its section, in a numbered list" {
  expect reason(long_verse + "page {each(1, 2, 6)} starts at bar 9")
    == "the page has to be one of Verse's, and not its first"
  expect reason(long_verse + "page 3 starts at bar {each(4, 5, 21)}")
    == "the bar has to be one of Verse's, and not its first"
  expect reason(long_verse + "page 3 starts at {each("9", "bar 0", "bar 9-10", "bar 9: Sing")}")
    == `write a page start like "page 3 starts at bar 13"`
  expect reason("page 2 starts at bar 3") == "a page start goes under its section"
  expect reason("section: A, 4 bars, pages 1-2\npage 2 starts at bar 3")
    == `to use bar numbers, give the first section's, like "bars 1-8"`
}

test "a page starts once, and after the pages before it" {
  first = long_verse + "page 4 starts at bar 12\n"
  expect reason(first + "page 4 starts at bar {each(12, 13)}") == "page 4 already has its start"
  (page, bar) = each((3, 12), (3, 13), (5, 12), (5, 11))
  expect reason(first + "page {page} starts at bar {bar}")
    == "page 4 starts at bar 12, and a later page needs a later bar"
}

fn mark(text: Str) -> Symbol { read("{text}\nsection: A, 1 bar, page 1").items[0].symbol }

test "reads repeat marks and endings" {
  expect mark(each("|:", "||:")) == :repeat_start
  expect mark(":|") == :repeat_end(none)
  expect mark(":|| 999 Times") == :repeat_end(999)
  expect mark("Ending 1., 3-5") == :ending([1, 3, 4, 5])
}

test "a dot doesn't join two numbers into one" {
  expect mark(each("ending 1.2.", "ending 1. 2.", "ending 1.-2.")) == :ending([1, 2])
  expect reason(":| 2.0 times") == "\"2.0\" isn't a number from 1 to 999"
}

test "a repeat's numbers are checked" {
  expect reason(":| 1000 times") == "\"1000\" isn't a number from 1 to 999"
  expect reason("ending 0") == "\"0\" isn't a number from 1 to 999"
  expect reason("ending 1,") == "\"\" isn't a number from 1 to 999"
  expect reason("ending 3-1") == "its numbers run backward"
}

test "reads signs and returns" {
  expect mark(each("Segno", "sign 1")) == :segno(1)
  expect mark("To Coda 2") == :to_coda(2)
  expect mark(each("D.C.", "D. C.", "da capo"))
    == :go_back(Return { segno: none, goal: none, with_repeats: false })
  expect mark(each("D.S. al Fine", "Dal Segno al Fine"))
    == :go_back(Return { segno: 1, goal: :fine, with_repeats: false })
  expect mark("D.S. 2 al Coda 3, with repeats")
    == :go_back(Return { segno: 2, goal: :coda(3), with_repeats: true })
  expect reason(each("D.C. 2", "D.S. al", "D.S. al Fine 2", "coda 0", "to coda now"))
    == "this isn't a section, a mark or a setting that I know"
}

test "a cut names one place or two" {
  cut = read("Cut: Through the night, Through Amen, Pass 2\nsection: A, 1 bar, page 1").cuts[0]
  expect cut.from == Place { name: "Through the night", pass: none }
  expect cut.through == Place { name: "Amen", pass: 2 }
  expect reason(each("cut:", "cut: A, B", "cut: A, pass 0", "cut: A, through B, through C"))
    == `write a cut like "cut: Verse, pass 2, through Chorus"`
}

test "a cut's words give bars, unless they're a section's name" {
  expect read(long_verse + "cut: Bars 3 – 20, pass 2").cuts[0].from
    == Place { name: "Bars 3 – 20", bars: Bars { first: 3, last: 20 }, pass: 2 }
  length = each("bars 1-16", "16 bars")
  expect read("cut: bars 1-8\nsection: Bars 1-8, {length}, page 1").cuts[0].from.bars is none
}

test "a cut's bars have to exist" {
  first = "section: A, bars 5-8, page 1\n"
  expect reason(first + "cut: bars 4-6") == "there's no bar 4"
  expect reason(first + "cut: bars 6-9") == "there's no bar 9"
  expect reason(first + "cut: bars 7-6") == "its bars run backward"
  expect reason("section: A, 8 bars, page 1\ncut: bar 2")
    == `to use bar numbers, give the first section's, like "bars 1-8"`
}

test "each end of a stretch is one bar that exists, or one section" {
  first = "section: Bars 1-8, bars 5-8, page 1\n"
  expect reason(first + "cut: bars 1-8, through bars 1-8") == "accepted"
  expect reason(first + "cut: bar 5, through bar 9") == "there's no bar 9"
  expect reason(first + each("cut: bars 5-6, through bar 7", "cut: bar 5, through bars 6-7"))
    == "each end of a stretch has to be one bar or one section"
  expect reason("section: A, 8 bars, page 1\ncut: A, through bar 2")
    == `to use bar numbers, give the first section's, like "bars 1-8"`
}

test "a total is a number of bars, given once" {
  expect reason("total: many") == `write a total like "total: 84 bars"`
  expect reason("total: 8 bars\ntotal: 8 bars") == "the song already has a total"
}

test "a total has a comma between each of its thousands, or has none" {
  printed = each("999", "1,200", "12,000", "120,000", "1,020,003")
  digits = printed.replace(",", "")
  for zero in ["", "0"] {
    for commas in 0..(2 << digits.size) {
      var typed: Text = zero
      for at in 0..=digits.size {
        if ((commas >> at) & 1) == 1 { typed.add(",") }
        if at < digits.size { typed.add(digits[at..at + 1]) }
      }

      list = "section: A, 1 bar, page 1\ntotal: {typed} bars"
      if commas == 0 or typed == printed {
        expect read(list).total?.bars == digits.to_int()
      } else {
        expect reason(list) == `write a total like "total: 84 bars"`
      }
    }
  }
}

test "no other number takes a comma" {
  line = each(
    "section: B, N bars, page 2000",
    "section: B, 1 bar, pages 2000-N",
    "page 2 starts at bar N",
    "cue N: Sing",
    "cut: bar N",
    "cut: A, pass N",
    "Coda N",
    "D.S. N",
  )
  list = "section: A, bars 1-3000, pages 1-2000\n{line}"
  expect reason(list.replace("N", "2400")) == "accepted"
  expect reason(list.replace("N", "2,400")) != "accepted"
}

test "a cue is for one pass, or else for all the others" {
  first = "section: A, 1 bar, page 1\n"
  section = read(first + "  cue 2: Sing: softly\n  cue: Sing").sections[0]
  expect section.cue(2) == "Sing: softly"
  expect section.cue(each(1, 3)) == "Sing"
  expect reason("cue 1: Sing") == "a cue goes under its section"
  expect reason(first + "cue 1:") == "the cue has no words"
  expect reason(first + "cue 1: Sing\ncue 1: Hum") == "A already has this cue"
}

// The numbers that were read from a list whose first section is there only to hold cues.
fn numbers_in(song: Score) -> List<Int> {
  var numbers = List<Int>()
  for item in song.items {
    match item.symbol {
      :repeat_end(some(times)) => numbers.push(times)
      :segno(number) | :coda(number) | :to_coda(number) => numbers.push(number)
      :ending(times) => numbers += times.map(number => Int(number))
      :go_back(back) => {
        if back.segno is some(number) { numbers.push(number) }
        if back.goal is some(:coda(number)) { numbers.push(number) }
      }
      else => {}
    }
  }

  for section in song.sections[1..] {
    numbers += [section.bars.count(), section.first_page, section.last_page]
  }

  // In "cue 1:2: Sing", the 2 is rightly one of the cue's words.
  for pass, cue in song.sections[0].cues {
    if pass is some(number) { numbers.push(number) }
    numbers += cue.words.bytes.filter_map(byte => byte.to_digit(10)).map(digit => Int(digit))
  }

  numbers += song.cuts.filter_map(cut => cut.from.pass).map(pass => Int(pass))
  if song.total is some(total) { numbers.push(total.bars) }
  numbers
}

test "whatever stands between two digits, a line is refused or has only numbers that were typed" {
  forms = [
    ":| N times",
    "ending N",
    "Segno N",
    "Coda N",
    "To Coda N",
    "D.S. N",
    "D.C. al Coda N",
    "section: B, N bars, page 1",
    "section: B, 1 bar, pages N",
    "cue N: Sing",
    "cut: A, pass N",
    "total: N bars",
  ]
  signs = " .,-–:;|/&+_'\u{a0}".char_list()
  var accepted = 0
  for form in forms {
    for first in signs {
      for between in ["{first}"] + signs.map(second => "{first}{second}") {
        line = form.replace("N", "1{between}2")
        song = read("section: A, 1 bar, page 1\n{line}") catch _ { continue }
        numbers = numbers_in(song)
        if not numbers.has(1) or not numbers.has(2) or numbers.any(number => number > 2) {
          panic("{line} was read as {numbers}")
        }

        accepted += 1
      }
    }
  }

  expect accepted > 20
}
