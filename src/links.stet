// Matches up a score's marks, so that each jump knows where it lands. Every position in this
// module is a place in the score's items.
import ./score { Count, Item, Return, Symbol, Times }

pub data Repeat {
  start: Size,
  end: Size,  // its ":|", or the mark of its last ending
  times: Times,
  endings: List<Size>,  // the ending for each time round, if it has endings
}

pub data Links {
  repeats: List<Repeat> = [],
  repeat_of: Map<Size, Size> = Map(),  // for each repeat's first ending and the marks that go back
  targets: Map<Size, Size> = Map(),    // for each mark that jumps to one place
}

pub fn link(items: [Item]) -> Links {
  check_placement(items)
  var linker = Linker { items, signs: find_signs(items) }, at = 0
  while at < items.size {
    match items[at].symbol {
      :repeat_start => linker.open_repeat(at)
      :repeat_end(times) => linker.add_repeat(at, times else 2, [], [at])
      :ending(_) => at = linker.add_endings(at)
      :go_back(back) => linker.add_return(at, back)
      :to_coda(number) => linker.add_coda_jump(at, number)
      :section(_) | :segno(_) | :coda(_) | :fine => {}
    }

    at += 1
  }

  if linker.open is some(start) {
    fail items[start].line.refusal("no \":|\" closes this repeat")
  }

  linker.links
}

// Whether a mark belongs to the start of the next section or to the end of the one before.
type Placement = before_section | after_section | is_section

table placement(symbol: Symbol) -> Placement {
  :repeat_start or :ending(_) or :segno(_) or :coda(_) => :before_section
  :repeat_end(_) or :go_back(_) or :to_coda(_) or :fine => :after_section
  :section(_) => :is_section
}

fn check_placement(items: [Item]) {
  for at, item in items {
    match placement(item.symbol) {
      :before_section
          if at + 1 == items.size or placement(items[at + 1].symbol) == :after_section => {
        fail item.line.refusal("a section has to come after this mark")
      }
      :after_section if at == 0 => fail item.line.refusal("a section has to come before this mark")
      else => {}
    }
  }
}

// Finds the marks that a return or a jump looks for, which mustn't be in two places.
fn find_signs(items: [Item]) -> Map<Symbol, Size> {
  var signs = Map<Symbol, Size>()
  for at, item in items {
    if item.symbol is not :segno(_) | :coda(_) | :to_coda(_) | :fine { continue }
    if signs.get(item.symbol) is some(first) {
      fail item.line.refusal("this mark is already on line {items[first].line.number}")
    }

    signs[item.symbol] = at
  }

  signs
}

type Linker {
  items: [Item],
  signs: Map<Symbol, Size>,
  links: Links = Links {},
  open: Size? = none,  // the "|:" that's waiting to be closed
}

fn Linker.add_return(edit self, at: Size, back: Return) {
  @links.targets[at] = @target_of_return(at, back)
}

fn Linker.target_of_return(self, at: Size, back: Return) -> Size {
  number = back.segno else return 0
  if @signs.get(:segno(number)) is some(segno) and segno < at { return segno }
  fail @items[at].line.refusal("its Segno isn't anywhere before it")
}

fn Linker.add_coda_jump(edit self, at: Size, number: Count) {
  @links.targets[at] = @signs.get(:coda(number))
    else fail @items[at].line.refusal("its Coda is missing, so the song never reaches an ending")
}

fn Linker.open_repeat(edit self, at: Size) {
  if @open is some(start) {
    fail @items[at].line.refusal("the repeat on line {@items[start].line.number} is still open")
  }

  @open = at
}

// `closers` are the marks that send the choir round again.
fn Linker.add_repeat(edit self, end: Size, times: Times, endings: [Size], closers: [Size]) {
  var start = end
  for closer in closers {
    target = @target_of_closer(closer, times)
    @links.targets[closer] = target
    @links.repeat_of[closer] = @links.repeats.size
    start = min(start, target)
  }

  @check_codas_stay_shut(start, end)
  @links.repeats.push(Repeat { start, end, times, endings })
  @open = none
}

// A return inside a repeat waits for the last time round. If its coda were in there too, the choir
// would sing straight into it the first time.
fn Linker.check_codas_stay_shut(self, start: Size, end: Size) {
  for at in start..end {
    :go_back(back) = @items[at].symbol else continue
    some(:coda(number)) = back.goal else continue
    if @signs.get(:coda(number)) is some(coda) and at < coda < end {
      fail @items[at].line.refusal(
        "a repeat runs over this and its Coda, which would come too soon"
      )
    }
  }
}

fn Linker.target_of_closer(self, at: Size, times: Times) -> Size {
  item = @items[at]
  if item.symbol is :go_back(back) {
    if back.goal is none and not back.with_repeats { return @target_of_return(at, back) }
    fail item.line.refusal("only a plain D.C. or D.S. can lead round to another ending")
  }

  if item.symbol is :repeat_end(some(stated)) and stated != times {
    fail item.line.refusal("the endings go up to {times}")
  }

  if @open is some(start) { return start }

  // By custom, a repeat from the top of the song needs no opening mark.
  if @links.repeats.is_empty() { return 0 }
  fail item.line.refusal("no \"|:\" opens this repeat")
}

// Links the run of endings that begins at `first`, and returns the position of the last one.
fn Linker.add_endings(edit self, first: Size) -> Size {
  var ending_for = Map<Times, Size>(), closers = List<Size>(), at = first
  while @items[at].symbol is :ending(numbers) {
    for number in numbers {
      if ending_for.has(number) {
        fail @items[at].line.refusal("ending {number} is given twice")
      }

      ending_for[number] = at
    }

    closer = @closer_before_next_ending(at) else break
    closers.push(closer)
    at = closer + 1
  }

  last_line = @items[at].line
  times = ending_for.keys().max() else panic("an ending has a number")
  is_misnumbered = @items[at].symbol != :ending([times])
  if closers.is_empty() or (is_misnumbered and @has_endings_after(at, ending_for.has(1))) {
    fail last_line.refusal(
      "each ending but the last needs its sections, then \":|\", and then the next ending"
    )
  }

  if is_misnumbered {
    fail last_line.refusal("the last ending needs just one number, the highest")
  }

  var endings = List<Size>()
  for number in 1..=times {
    endings.push(ending_for.get(number) else fail last_line.refusal("there's no ending {number}"))
  }

  if @open is some(start) and not closers.any(closer => @items[closer].symbol is :repeat_end(_)) {
    fail @items[start].line.refusal(
      "no \":|\" closes this repeat before the ending on line {last_line.number}"
    )
  }

  @links.repeat_of[first] = @links.repeats.size
  @add_repeat(at, times, endings, closers)
  at
}

// Whether the run of endings that stops at `last` goes on later, so that it only stopped for want
// of a ":|". Another repeat's endings would have a 1 of their own.
fn Linker.has_endings_after(self, last: Size, has_ending_1: Bool) -> Bool {
  gap = @items[last + 1..].find_where(item => item.symbol is :ending(_)) else return false
  var at = last + 1 + gap

  // A "|:" just before an ending is likely a ":|" that was typed backward.
  is_reopened = @items[last..at - 1].any(item => item.symbol is :repeat_start)
  while @items[at].symbol is :ending(numbers) {
    if numbers.has(1) { return not (has_ending_1 or is_reopened) }
    closer = @closer_before_next_ending(at) else break
    at = closer + 1
  }

  true
}

// Finds the mark that goes back from this ending, if another ending comes straight after that.
fn Linker.closer_before_next_ending(self, ending: Size) -> Size? {
  length = try @items[ending + 1..].find_where(item => item.symbol is not :section(_))
  closer = ending + 1 + length
  next = try @items.get(closer + 1)
  if @items[closer].symbol is not :repeat_end(_) | :go_back(_) { return none }
  if next.symbol is :ending(_) { closer } else { none }
}
