// Reads the secretary's list, which has one section, mark or setting on each line.
import unicode
import ./score {
  Bars, Count, Cue, Cut, Goal, Item, Line, Place, Refusal, Return, Score, Section, StatedTotal,
  Symbol, Times, max_times,
}

pub fn read(list: Str) -> Score {
  claim if succeeds { score.are_names_distinct(result.sections) }
  claim if succeeds { score.are_pages_in_order(result.sections) }
  claim if succeeds and result.is_numbered { score.are_bars_in_order(result.sections) }
  claim if succeeds {
    every section in result.sections { score.are_page_starts_sound(section) }
  }

  var reader = Reader {}
  for index, typed in with_plain_breaks(list).lines() {
    text = unicode.words(typed).join(" ")
    if text.is_empty() or text.starts_with("#") { continue }
    reader.add_line(Line { number: index + 1, text })
  }

  if reader.score.sections.is_empty() {
    fail Refusal { line: none, reason: "the list has no sections" }
  }

  cuts = reader.score.cuts.map(cut => reader.with_bars(cut))
  Score { ..reader.score, cuts }
}

// An editor shows each of these as the end of a line. CR LF has to come before CR.
const other_breaks: List<Text> = ["\r\n", "\r", "\u{b}", "\u{c}", "\u{85}", "\u{2028}", "\u{2029}"]

pub fn with_plain_breaks(list: Str) -> Text {
  var plain: Text = list
  for other in other_breaks { plain = plain.replace(other, "\n") }
  plain
}

type Reader { score: Score = Score {}, name_keys: Set<Text> = Set() }
  claim score.are_names_distinct(@score.sections) and score.are_pages_in_order(@score.sections)
  claim if @score.is_numbered { score.are_bars_in_order(@score.sections) }
  claim every section in @score.sections { score.are_page_starts_sound(section) }
  claim every section in @score.sections { @name_keys.has(unicode.name_key(section.name)) }

fn Reader.add_line(edit self, line: Line) {
  if parse_mark(line) is some(symbol) {
    @score.items.push(Item { symbol, line })
    return
  }

  (heading, rest) = line.text.cut(':')
  value = (rest else "").trim()
  match heading.lower_ascii().words().list() {
    ["title"] => @set_title(line, value)
    ["section"] => @add_section(line, value)
    ["total"] => @set_total(line, value)
    ["cue"] => @add_cue(line, none, value)
    ["cue", number] if parse_count(number) is some(pass) => @add_cue(line, pass, value)
    ["cut"] => @score.cuts.push(read_cut(line, value))
    ["page", _, "starts", ..] => @add_page_start(line)
    else => fail line.refusal("this isn't a section, a mark or a setting that I know")
  }
}

fn Reader.set_title(edit self, line: Line, title: Str) {
  if @score.title is not none { fail line.refusal("the song already has a title") }
  if title.is_empty() { fail line.refusal("the title is missing") }
  @score.title = title
}

fn Reader.set_total(edit self, line: Line, value: Str) {
  if @score.total is not none { fail line.refusal("the song already has a total") }
  bars = parse_total(value) else fail line.refusal("write a total like \"total: 84 bars\"")
  @score.total = StatedTotal { bars, line }
}

fn Reader.add_section(edit self, line: Line, value: Str) {
  (name, length, (first_page, last_page)) = parse_section(value)
    else fail line.refusal("write a section like \"section: Verse, 8 bars, page 2\"")
  if @score.sections.is_empty() { @score.is_numbered = length is :numbers(_, _) }
  section = Section { name, bars: next_bars(@score, line, length), first_page, last_page }
  if last_page < first_page { fail line.refusal("its pages run backward") }
  if @score.sections.last() is some(before) and first_page < before.last_page {
    fail line.refusal("it can't start before page {before.last_page}, where {before.name} ends")
  }

  if not @name_keys.add(unicode.name_key(section.name)) {
    fail line.refusal("another section has this name")
  }

  @score.items.push(Item { symbol: :section(@score.sections.size), line })
  @score.sections.push(section)
}

// How a section's line gives its bars.
type Length = count(Count) | numbers(first: Count, last: Count)

// The bars of the section that comes after those in `song`.
fn next_bars(song: Score, line: Line, length: Length) -> Bars {
  match length {
    :count(count) => {
      before = if song.is_numbered { song.sections.last()?.bars.last else 0 } else { 0 }
      last = before.checked_add(count) else fail line.refusal("its bar numbers are too large")
      Bars { first: before + 1, last }
    }
    :numbers(first, last) => {
      bars = checked_bars(song, line, first, last)
      if song.sections.last() is some(before) and first - 1 != before.bars.last {
        fail line.refusal(
          "it has to start just after bar {before.bars.last}, where {before.name} ends"
        )
      }

      bars
    }
  }
}

fn checked_bars(song: Score, line: Line, first: Count, last: Count) -> Bars {
  check_numbered(song, line)
  if last < first { fail line.refusal("its bars run backward") }
  Bars { first, last }
}

fn check_numbered(song: Score, line: Line) {
  if not song.is_numbered {
    fail line.refusal("to use bar numbers, give the first section's, like \"bars 1-8\"")
  }
}

fn Reader.add_page_start(edit self, line: Line) {
  (page, bar) = parse_page_start(line.text)
    else fail line.refusal("write a page start like \"page 3 starts at bar 13\"")
  if @score.sections.is_empty() { fail line.refusal("a page start goes under its section") }
  check_numbered(@score, line)
  edit section = @score.sections[@score.sections.size - 1]
  if not (section.first_page < page <= section.last_page) {
    fail line.refusal("the page has to be one of {section.name}'s, and not its first")
  }

  if not (section.bars.first < bar <= section.bars.last) {
    fail line.refusal("the bar has to be one of {section.name}'s, and not its first")
  }

  for other_page, other_bar in section.page_starts {
    if other_page == page { fail line.refusal("page {page} already has its start") }
    if other_bar == bar or (other_page < page) != (other_bar < bar) {
      fail line.refusal(
        "page {other_page} starts at bar {other_bar}, and a later page needs a later bar"
      )
    }
  }

  section.page_starts[page] = bar
}

fn Reader.add_cue(edit self, line: Line, pass: Int?, words: Str) {
  if @score.sections.is_empty() { fail line.refusal("a cue goes under its section") }
  if words.is_empty() { fail line.refusal("the cue has no words") }
  edit section = @score.sections[@score.sections.size - 1]
  if section.cues.has(pass) { fail line.refusal("{section.name} already has this cue") }
  section.cues[pass] = Cue { words, line }
}

fn read_cut(line: Line, value: Str) -> Cut {
  parts = fields(value)
  if parts[1..].find_where(part => part.lower_ascii().starts_with("through ")) is some(at) {
    var end = copy parts[at + 1..]
    end[0] = end[0]["through ".size..]
    return Cut { from: read_place(line, parts[..at + 1]), through: read_place(line, end), line }
  }

  Cut { from: read_place(line, parts), through: none, line }
}

// Reads "Verse" or "Verse, pass 2", already split at the comma.
fn read_place(line: Line, parts: [Str]) -> Place {
  if parts is [name] and not name.is_empty() { return Place { name, pass: none } }
  if parts is [name, which]
      and which.lower_ascii().strip_prefix("pass ") is some(digits)
      and parse_count(digits) is some(pass) {
    return Place { name, pass }
  }

  fail line.refusal("write a cut like \"cut: Verse, pass 2, through Chorus\"")
}

// This waits for the whole list, since a section that's called "Bars 1-8" may come after its cut.
fn Reader.with_bars(self, cut: Cut) -> Cut {
  from = Place { ..cut.from, bars: @bars_called(cut.from.name, cut.line) }
  end = cut.through else return Cut { ..cut, from }
  through = Place { ..end, bars: @bars_called(end.name, cut.line) }
  if [from.bars, through.bars].any(bars => bars is some(run) and run.count() > 1) {
    fail cut.line.refusal("each end of a stretch has to be one bar or one section")
  }

  Cut { ..cut, from, through }
}

// Returns none if the name is a section's, or doesn't give bars.
fn Reader.bars_called(self, name: Str, line: Line) -> Bars? {
  (first, last) = try parse_range(name, "bar")
  if @name_keys.has(unicode.name_key(name)) { return none }
  bars = checked_bars(@score, line, first, last)
  for bar in [first, last] {
    if not @score.sections.any(section => section.bars.has(bar)) {
      fail line.refusal("there's no bar {bar}")
    }
  }

  bars
}

// Returns none if the line isn't a mark.
fn parse_mark(line: Line) -> Symbol? {
  plain = without(line.text.lower_ascii(), ".").replace("||", "|")
  if plain.strip_prefix("ending ") is some(numbers) {
    return :ending(parse_ending_numbers(line, numbers))
  }

  match plain.words().list() {
    ["|:"] => :repeat_start
    [":|"] => :repeat_end(none)
    [":|", times, "times"] => :repeat_end(parse_times(line, times))
    ["fine"] => :fine
    else => match split_number(plain) {
      ("segno" | "sign", number) => :segno(number)
      ("coda", number) => :coda(number)
      ("to coda", number) => :to_coda(number)
      else => :go_back(try parse_return(plain))
    }
  }
}

// Drops a piece of punctuation, except where that would run two numbers together.
fn without(text: Str, punctuation: Str) -> Text {
  var kept = "", follows_number = false
  for piece in text.split_text(punctuation) {
    trimmed = piece.trim().bytes
    if follows_number and trimmed.first() is some('0'..='9') { kept.add(punctuation) }
    if trimmed.last() is some(last) { follows_number = last.is_digit() }
    kept.add(piece)
  }

  kept
}

// Reads a return such as "dc" or "ds 2 al coda 2, with repeats".
fn parse_return(text: Str) -> Return? {
  shortened = without(text, ",")
    .replace("d c", "dc")
    .replace("d s", "ds")
    .replace("da capo", "dc")
    .replace("dal segno", "ds")
  without_repeats = shortened.strip_suffix(" with repeats")
  (origin, heading_for) = (without_repeats else shortened).cut_text(" al ")
  segno: Count? = match split_number(origin) {
    ("dc", 1) => none
    ("ds", number) => number
    else => return none
  }

  goal: Goal? = if heading_for is some(words) { try parse_goal(words) } else { none }
  Return { segno, goal, with_repeats: without_repeats is not none }
}

fn parse_goal(text: Str) -> Goal? {
  match split_number(text) {
    ("fine", 1) => :fine
    ("coda", number) => :coda(number)
    else => none
  }
}

// Splits the number off "coda 2". A sign with no number is the first of its kind.
fn split_number(text: Str) -> (Str, Count) {
  if text.cut_last(' ') is (name, some(digits)) and parse_count(digits) is some(number) {
    return (name, number)
  }

  (text, 1)
}

// Reads "1", "1, 3", "1.3" or "1-3".
fn parse_ending_numbers(line: Line, text: Str) -> List<Times> {
  var numbers = List<Times>()
  for field in fields(text.replace("–", "-").replace(".", ",")) {
    (from, to) = field.cut('-')
    first = parse_times(line, from.trim())
    last = parse_times(line, (to else from).trim())
    if last < first { fail line.refusal("its numbers run backward") }
    for number in first..=last { numbers.push(number) }
  }

  numbers
}

fn parse_times(line: Line, text: Str) -> Times {
  if parse_count(text) is some(count) and Times.of(count) is some(times) { return times }
  fail line.refusal("\"{text}\" isn't a number from 1 to {max_times}")
}

// Reads "Verse, 8 bars, page 2" or "Verse, bars 5-12, pages 2-3".
fn parse_section(text: Str) -> (Str, Length, (Count, Count))? {
  [name, bars, pages] = fields(text) else return none
  if name.is_empty() { return none }
  (name, try parse_length(bars), try parse_range(pages, "page"))
}

fn parse_length(text: Str) -> Length? {
  (first, last) = parse_range(text, "bar") else return :count(try parse_bars(text))
  :numbers(first, last)
}

fn parse_bars(text: Str) -> Count? {
  match text.lower_ascii().words().list() {
    [number, "bar" | "bars"] => parse_count(number)
    else => none
  }
}

// Reads "1200 bars", or "1,200 bars" with its commas just where a total is printed with them.
fn parse_total(text: Str) -> Count? {
  if not text.has(',') { return parse_bars(text) }
  (number, some(noun)) = text.cut(' ') else return none
  bars = try parse_bars("{number.replace(",", "")} {noun}")
  if number == bars.with_commas() { bars } else { none }
}

// Reads "page 2" or "pages 2-3", if the noun is "page".
fn parse_range(text: Str, noun: Str) -> (Count, Count)? {
  spaced = text.lower_ascii().replace("–", "-").replace("-", " - ")
  words = spaced.words().list()
  if (try words.first()).trim_suffix("s") != noun { return none }
  match words {
    [_, only] => (try parse_count(only), try parse_count(only))
    [_, first, "-", last] => (try parse_count(first), try parse_count(last))
    else => none
  }
}

fn parse_page_start(text: Str) -> (Count, Count)? {
  match text.lower_ascii().words().list() {
    ["page", page, "starts", "at", "bar", bar] => (try parse_count(page), try parse_count(bar))
    else => none
  }
}

fn parse_count(text: Str) -> Count? { Count.of(try text.parse_digits(10)) }

fn fields(text: Str) -> List<Str> { text.split(',').map(field => field.trim()) }
