// Matches up a score's marks, so that each jump knows where it lands. Every position in this
// module is a place in the score's items.
import ./score { Count, Item, Return, Symbol, Times }

pub data Repeat {
  start: Size,
  end: Size,  // its ":|", or the mark of its last ending
  times: Times,
  endings: List<Size>,  // the ending for each time round, if it has endings
}

pub data Links {
  repeats: List<Repeat> = [],
  repeat_of: Map<Size, Size> = Map(),  // for each repeat's first ending and the marks that go back
  targets: Map<Size, Size> = Map(),    // for each mark that jumps to one place
}

pub fn link(items: [Item]) -> Links {
  check_placement(items)
  var linker = Linker { items, signs: find_signs(items) }, at = 0
  while at < items.size {
    match items[at].symbol {
      :repeat_start => linker.open_repeat(at)
      :repeat_end(times) => linker.add_repeat(at, times else 2, [], [at])
      :ending(_) => at = linker.add_endings(at)
      :go_back(back) => linker.add_return(at, back)
      :to_coda(number) => linker.add_coda_jump(at, number)
      :section(_) | :segno(_) | :coda(_) | :fine => {}
    }

    at += 1
  }

  if linker.open is some(start) {
    fail items[start].line.refusal("no \":|\" closes this repeat")
  }

  linker.links
}

// Whether a mark belongs to the start of the next section or to the end of the one before.
type Placement = before_section | after_section | is_section

table placement(symbol: Symbol) -> Placement {
  :repeat_start or :ending(_) or :segno(_) or :coda(_) => :before_section
  :repeat_end(_) or :go_back(_) or :to_coda(_) or :fine => :after_section
  :section(_) => :is_section
}

fn check_placement(items: [Item]) {
  for at, item in items {
    match placement(item.symbol) {
      :before_section
          if at + 1 == items.size or placement(items[at + 1].symbol) == :after_section => {
        fail item.line.refusal("a section has to come after this mark")
      }
      :after_section if at == 0 => fail item.line.refusal("a section has to come before this mark")
      else => {}
    }
  }
}

// Finds the marks that a return or a jump looks for, which mustn't be in two places.
fn find_signs(items: [Item]) -> Map<Symbol, Size> {
  var signs = Map<Symbol, Size>()
  for at, item in items {
    if item.symbol is not :segno(_) | :coda(_) | :to_coda(_) | :fine { continue }
    if signs.get(item.symbol) is some(first) {
      fail item.line.refusal("this mark is already on line {items[first].line.number}")
    }

    signs[item.symbol] = at
  }

  signs
}

type Linker {
  items: [Item],
  signs: Map<Symbol, Size>,
  links: Links = Links {},
  open: Size? = none,  // the "|:" that's waiting to be closed
}

fn Linker.add_return(edit self, at: Size, back: Return) {
  @links.targets[at] = @target_of_return(at, back)
}

fn Linker.target_of_return(self, at: Size, back: Return) -> Size {
  number = back.segno else return 0
  if @signs.get(:segno(number)) is some(segno) and segno < at { return segno }
  fail @items[at].line.refusal("its Segno isn't anywhere before it")
}

fn Linker.add_coda_jump(edit self, at: Size, number: Count) {
  @links.targets[at] = @signs.get(:coda(number))
    else fail @items[at].line.refusal("its Coda is missing, so the song never reaches an ending")
}

fn Linker.open_repeat(edit self, at: Size) {
  if @open is some(start) {
    fail @items[at].line.refusal("the repeat on line {@items[start].line.number} is still open")
  }

  @open = at
}

// `closers` are the marks that send the choir round again.
fn Linker.add_repeat(edit self, end: Size, times: Times, endings: [Size], closers: [Size]) {
  var start = end
  for closer in closers {
    target = @target_of_closer(closer, times)
    @links.targets[closer] = target
    @links.repeat_of[closer] = @links.repeats.size
    start = min(start, target)
  }

  @check_codas_stay_shut(start, end)
  @links.repeats.push(Repeat { start, end, times, endings })
  @open = none
}

// A return inside a repeat waits for the last time round. If its coda were in there too, the choir
// would sing straight into it the first time.
fn Linker.check_codas_stay_shut(self, start: Size, end: Size) {
  for at in start..end {
    :go_back(back) = @items[at].symbol else continue
    some(:coda(number)) = back.goal else continue
    if @signs.get(:coda(number)) is some(coda) and at < coda < end {
      fail @items[at].line.refusal(
        "a repeat runs over this and its Coda, which would come too soon"
      )
    }
  }
}

fn Linker.target_of_closer(self, at: Size, times: Times) -> Size {
  item = @items[at]
  if item.symbol is :go_back(back) {
    if back.goal is none and not back.with_repeats { return @target_of_return(at, back) }
    fail item.line.refusal("only a plain D.C. or D.S. can lead round to another ending")
  }

  if item.symbol is :repeat_end(some(stated)) and stated != times {
    fail item.line.refusal("the endings go up to {times}")
  }

  if @open is some(start) { return start }

  // By custom, a repeat from the top of the song needs no opening mark.
  if @links.repeats.is_empty() { return 0 }
  fail item.line.refusal("no \"|:\" opens this repeat")
}

// Links the run of endings that begins at `first`, and returns the position of the last one.
fn Linker.add_endings(edit self, first: Size) -> Size {
  run = @gather_endings(first)
  ending_for = @endings_by_number(run)
  times = ending_for.keys().max() else panic("an ending has a number")
  @check_last_ending(run, times)
  endings = @endings_in_turn(run, ending_for, times)
  @check_repeat_closed(run)

  @links.repeat_of[first] = @links.repeats.size
  @add_repeat(run.last().at, times, endings, run.closers)
  run.last().at
}

data Ending { at: Size, numbers: List<Times> }

// Endings that come one after another, and the marks that close each but the last.
data EndingRun { endings: List<Ending> = [], closers: List<Size> = [] }

fn EndingRun.last(self) -> read Ending { @endings[@endings.size - 1] }

fn EndingRun.has_ending_1(self) -> Bool { @endings.any(ending => ending.numbers.has(1)) }

fn Linker.gather_endings(self, first: Size) -> EndingRun {
  // `link` goes on from the last of these, so it never goes backward.
  claim every ending in result.endings { ending.at >= first }

  var run = EndingRun {}, at = first
  while @items[at].symbol is :ending(numbers) {
    run.endings.push(Ending { at, numbers })
    closer = @closer_before_next_ending(at) else break
    run.closers.push(closer)
    at = closer + 1
  }

  run
}

// Finds the mark that goes back from this ending, if another ending comes straight after that.
fn Linker.closer_before_next_ending(self, ending: Size) -> Size? {
  length = try @items[ending + 1..].find_where(item => item.symbol is not :section(_))
  closer = ending + 1 + length
  next = try @items.get(closer + 1)
  if @items[closer].symbol is not :repeat_end(_) | :go_back(_) { return none }
  if next.symbol is :ending(_) { closer } else { none }
}

fn Linker.endings_by_number(self, run: EndingRun) -> Map<Times, Size> {
  var ending_for = Map<Times, Size>()
  for ending in run.endings {
    for number in ending.numbers {
      if ending_for.has(number) {
        fail @items[ending.at].line.refusal("ending {number} is given twice")
      }

      ending_for[number] = ending.at
    }
  }

  ending_for
}

// The run's last ending may be at fault, or only seem to be the last because its ":|" is missing.
fn Linker.check_last_ending(self, run: EndingRun, times: Times) {
  line = @items[run.last().at].line
  is_alone = run.endings.size == 1
  is_misnumbered = run.last().numbers != [times]
  if is_alone or (is_misnumbered and @goes_on_later(run)) {
    fail line.refusal(
      "each ending but the last needs its sections, then \":|\", and then the next ending"
    )
  }

  if is_misnumbered {
    fail line.refusal("the last ending needs just one number, the highest")
  }
}

// Whether the next endings in the score seem to be the rest of this run, and not another repeat's.
fn Linker.goes_on_later(self, run: EndingRun) -> Bool {
  last = run.last().at
  gap = @items[last + 1..].find_where(item => item.symbol is :ending(_)) else return false
  next = last + 1 + gap

  // Each repeat has just one ending 1. So the next endings can't stand alone if they lack it, and
  // can't join this run if both have it.
  if not @gather_endings(next).has_ending_1() { return true }
  if run.has_ending_1() { return false }

  // They have the 1 that this run lacks, so they're the rest of it unless a "|:" opens a new repeat
  // in between. One just before `next` doesn't count, since it's likely a ":|" typed backward.
  not @items[last..next - 1].any(item => item.symbol is :repeat_start)
}

// Returns the ending for each time round.
fn Linker.endings_in_turn(
  self,
  run: EndingRun,
  ending_for: Map<Times, Size>,
  times: Times,
) -> List<Size> {
  line = @items[run.last().at].line
  var endings = List<Size>()
  for number in 1..=times {
    endings.push(ending_for.get(number) else fail line.refusal("there's no ending {number}"))
  }

  endings
}

// Endings that all go back by a return leave a "|:" open.
fn Linker.check_repeat_closed(self, run: EndingRun) {
  start = @open else return
  if run.closers.any(closer => @items[closer].symbol is :repeat_end(_)) { return }
  last_line = @items[run.last().at].line
  fail @items[start].line.refusal(
    "no \":|\" closes this repeat before the ending on line {last_line.number}"
  )
}
