// Follows the printed directions from the top of the score, as a singer would.
import ./links { Links }
import ./score { Count, Goal, Item, Return, Symbol }

const never_ends = "so the song never reaches an ending"

// Returns the trail: the sections in the order that they're reached, and between them the marks
// that sent the choir somewhere else.
pub fn follow(items: [Item]) -> List<Item> {
  claim terminates

  // A coda jump is only taken while the return that activates it is waiting for it, and likewise
  // for a Fine.
  claim if succeeds { is_each_activated(result) }

  // No trail is given out that ends with a return still looking for its Fine or its coda.
  claim if succeeds { awaited(result) is none }

  // Nor does the choir come to a coda's sections in any other way before that return.
  claim if succeeds { do_codas_wait(items, result) }

  linked = links.link(items)
  trail = walk(items, linked)
  check_all_used(items, trail)
  check_codas_wait(items, trail)
  trail
}

// What the choir is looking out for, once it has sung this much.
spec fn awaited(trail: [Item]) -> Goal? {
  last = trail.last() else return none
  match last.symbol {
    :go_back(back) if back.goal is not none => back.goal
    :to_coda(_) | :fine => none
    else => awaited(trail[..trail.size - 1])
  }
}

spec fn is_each_activated(trail: [Item]) -> Bool {
  last = trail.last() else return true
  before = trail[..trail.size - 1]
  is_each_activated(before) and match last.symbol {
    :to_coda(number) => awaited(before) is some(:coda(wanted)) and wanted == number
    :fine => awaited(before) is some(:fine)
    :go_back(back) => back.goal is none or awaited(before) is none
    else => true
  }
}

// The number of the last Coda mark in this much of the score.
spec fn last_coda(items: [Item]) -> Count? {
  last = items.last() else return none
  if last.symbol is :coda(number) { number } else { last_coda(items[..items.size - 1]) }
}

spec fn is_return_to(item: Item, coda: Count) -> Bool {
  item.symbol is :go_back(back) and back.goal is some(:coda(number)) and number == coda
}

spec fn waits_for_return(trail: [Item], section: Size, coda: Count) -> Bool {
  every step, item in trail {
    if item.symbol is :section(sung) and sung == section {
      any earlier in 0..step { is_return_to(trail[earlier], coda) }
    }
  }
}

pub spec fn do_codas_wait(items: [Item], trail: [Item]) -> Bool {
  every at, item in items {
    if item.symbol is :section(section) and last_coda(items[..at]) is some(coda) {
      waits_for_return(trail, section, coda)
    }
  }
}

fn walk(items: [Item], linked: Links) -> List<Item> {
  var singer = Singer {
    rounds_left: linked.repeats.map(repeat => repeat.times - 1),
    is_return_taken: List.filled(items.size, false),
  }

  while singer.at < items.size {
    invariant is_each_activated(singer.trail) and awaited(singer.trail) == singer.pending?.goal
    decreases (
      singer.is_return_taken.count(is_taken => not is_taken),
      if singer.pending is none { 0 } else { 1 },
      singer.rounds_left.sum(),
      max(items.size - singer.at, 0),
    )

    singer.step(items, linked)
  }

  if singer.pending is some(pending) { fail pending.missed(items) }
  singer.trail
}

// A return that has been taken, and is still looking for its Fine or its To Coda.
type Pending { at: Size, goal: Goal }

fn Pending.missed(self, items: [Item]) -> score.Refusal {
  missing = match @goal {
    :fine => "no Fine is met"
    :coda(_) => "its To Coda isn't met"
  }

  items[@at].line.refusal("{missing} on the way back here, {never_ends}")
}

type Singer {
  at: Size = 0,
  rounds_left: List<Size>,      // for each repeat
  is_return_taken: List<Bool>,  // for each item
  pending: Pending? = none,
  trail: List<Item> = [],
}

fn Singer.step(edit self, items: [Item], linked: Links) {
  item = items[@at]
  match item.symbol {
    :section(_) => @obey(item, @at + 1)
    :ending(_) if linked.repeat_of.has(@at) => @choose_ending(linked)
    :ending(_) => @obey(item, @at + 1)  // A later ending is only ever reached by skipping to it.
    :repeat_end(_) => @go_round(item, linked)
    :go_back(back) if back.goal is none and linked.repeat_of.has(@at) => @go_round(item, linked)
    :go_back(_) if @pending is some(pending) and pending.at == @at => fail pending.missed(items)
    :go_back(back) if @is_return_due(linked) => @take_return(item, back, linked)
    :to_coda(number) if @has_reached(:coda(number), linked) => @take_coda(item, items, linked)
    :fine if @has_reached(:fine, linked) => {
      @pending = none
      @obey(item, items.size)
    }
    else => @at += 1
  }
}

fn Singer.obey(edit self, item: Item, next: Size) {
  @trail.push(item)
  @at = next
}

// At a repeat's first ending, goes on into it or skips to the one for this time round.
fn Singer.choose_ending(edit self, linked: Links) {
  index = linked.repeat_of[@at]
  repeat = linked.repeats[index]
  ending = repeat.endings[repeat.times - 1 - @rounds_left[index]]
  @at = if ending > @at { ending } else { @at + 1 }
}

fn Singer.go_round(edit self, item: Item, linked: Links) {
  repeat = linked.repeat_of[@at]
  if @rounds_left[repeat] == 0 {
    @at += 1
  } else {
    @rounds_left[repeat] -= 1
    @obey(item, linked.targets[@at])
  }
}

// A return, a To Coda or a Fine that's inside a repeat waits for the last time round.
fn Singer.is_last_time_here(self, linked: Links) -> Bool {
  every index, repeat in linked.repeats {
    not (repeat.start <= @at < repeat.end and @rounds_left[index] > 0)
  }
}

fn Singer.is_return_due(self, linked: Links) -> Bool {
  @pending is none and not @is_return_taken[@at] and @is_last_time_here(linked)
}

fn Singer.has_reached(self, goal: Goal, linked: Links) -> Bool {
  @pending is some(pending) and pending.goal == goal and @is_last_time_here(linked)
}

// Repeats that have been sung have no rounds left, so they're skipped unless they're wound back.
fn Singer.take_return(edit self, item: Item, back: Return, linked: Links) {
  target = linked.targets[@at]
  if back.with_repeats {
    for index, repeat in linked.repeats {
      if target < repeat.end < @at { @rounds_left[index] = repeat.times - 1 }
    }
  }

  @is_return_taken[@at] = true
  if back.goal is some(goal) { @pending = Pending { at: @at, goal } }
  @obey(item, target)
}

fn Singer.take_coda(edit self, item: Item, items: [Item], linked: Links) {
  pending = @pending else panic("a return activated this jump")
  coda = linked.targets[@at]
  if coda < pending.at {
    return_line = items[pending.at].line.number
    fail items[coda].line.refusal(
      "it leads to the return on line {return_line} again, {never_ends}"
    )
  }

  // The repeats that the jump passes over mustn't stay wound back for a later return.
  for index, repeat in linked.repeats {
    if repeat.end < pending.at { @rounds_left[index] = 0 }
  }

  @pending = none
  @obey(item, coda)
}

// Something that's never used is nearly always a slip in the list, which would give a wrong map.
fn check_all_used(items: [Item], trail: [Item]) {
  used_lines = Set.of(trail.map(item => item.line.number))
  signs_used = Set.of(items.filter_map(item => sign_jumped_to(item.symbol)))
  for at, item in items {
    if used_lines.has(item.line.number) { continue }
    reason = match item.symbol {
      :section(_) | :go_back(_) => "the directions never lead to this"
      :to_coda(_) => "no return \"al Coda\" activates this jump"
      :fine if at + 1 < items.size => "no return \"al Fine\" stops here"
      :segno(_) | :coda(_) if not signs_used.has(item.symbol) => "no mark jumps here"
      :fine | :segno(_) | :coda(_) | :repeat_start | :repeat_end(_) | :ending(_) => continue
    }

    fail item.line.refusal(reason)
  }
}

fn sign_jumped_to(symbol: Symbol) -> Symbol? {
  match symbol {
    :to_coda(number) => :coda(number)
    :go_back(back) => :segno(try back.segno)
    else => none
  }
}

// A coda runs from its mark to the next Coda. With two of them, the choir could read on or go back
// from one into the other before that one's return has been taken.
fn check_codas_wait(items: [Item], trail: [Item]) {
  claim if succeeds { do_codas_wait(items, trail) }

  var first_sung = Map<Size, Size>(), first_return = Map<Count, Size>()
  for step, item in trail {
    invariant every earlier in 0..step {
      if trail[earlier].symbol is :section(section) {
        first_sung.get(section) is some(first) and first <= earlier
      }
    }

    invariant every _, first in first_sung { first < step }
    invariant every number, taken in first_return {
      taken < step and is_return_to(trail[taken], number)
    }

    if item.symbol is :section(section) { _ = first_sung.get_or_insert(section, step) }
    if item.symbol is :go_back(back) and back.goal is some(:coda(number)) {
      _ = first_return.get_or_insert(number, step)
    }
  }

  var coda: (Count, Size)? = none
  for at, item in items {
    invariant last_coda(items[..at]) == if coda is some((number, _)) { number } else { none }
    invariant every earlier in 0..at {
      if items[earlier].symbol is :section(section)
          and last_coda(items[..earlier]) is some(number) {
        waits_for_return(trail, section, number)
      }
    }

    if item.symbol is :coda(number) { coda = (number, at) }
    :section(section) = item.symbol else continue
    (number, mark) = coda else continue
    sung = first_sung.get(section) else continue
    if first_return.get(number) is some(taken) and taken < sung { continue }
    fail items[mark].line.refusal("this coda would be sung before the return that leads to it")
  }
}
