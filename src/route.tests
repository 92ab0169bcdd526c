import ./model
import ./shorthand { planned }
import ./songs
import ./tangles
import ./wording

fn jumps(directions: Str) -> List<Text> {
  planned(directions).jumps.map(jump => {
    turn = if jump.back_to_page is some(page) { " !{page}" } else { "" }
    "{jump.from}>{jump.to} {wording.jump_name(jump)}{turn}"
  })
}

test "each jump has its reason, and a warning if it turns back" {
  expect jumps("A; B").is_empty()
  expect jumps("A; Segno; B; To Coda 2; ending 1; C; :|; ending 2; D; D.S. al Coda 2; Coda 2; E")
    == ["2>0 Repeat !1", "1>3 To ending 2", "3>1 D.S. al Coda 2 !2", "1>4 To Coda 2"]
}

test "going back within a page isn't a turn, but going back within a section can be" {
  expect jumps("A; section: B, 4 bars, page 1; :|") == ["1>0 Repeat"]
  expect jumps("section: A, 4 bars, pages 1-2; :|") == ["0>0 Repeat !1"]
}

test "cuts add jumps, move them and remove them" {
  expect jumps("A; B; C; cut: B") == ["0>2 Cut"]
  expect jumps("A; B; C; D.C.; cut: A, pass 2") == ["2>1 D.C., then cut !2"]
  expect jumps("A; B; C; :|; cut: C, pass 1") == ["1>0 Cut !1"]
  expect jumps("A; B; :|; C; cut: A, pass 2, through B").is_empty()
  expect jumps("A; :|; B; C; cut: A, pass 2, through B") == ["0>2 Cut"]
  expect jumps("A; B; C; cut: A; cut: C").is_empty()
}

test "if an ending or a coda starts with endings, a jump is named for the one that it skips to" {
  expect jumps("|:; A; ending 1; B; :|; ending 2; |:; ending 1-2; C; :|; ending 3; D; D.C.")
    == ["1>0 Repeat !1", "0>2 To ending 2", "2>2 Repeat", "3>0 D.C. !1", "0>3 To ending 3"]
  expect jumps(
    "A; To Coda; B; D.C. al Coda; Coda; |:; ending 2; C; :|; ending 1; D; :|; ending 3; E"
  ) == ["1>0 D.C. al Coda !1", "0>3 To ending 1", "3>2 Repeat !3", "2>4 Repeat"]
}

test "a made-up song is sung in the order that its form gives" (sketch: songs.Sketch) {
  song = songs.compose(sketch)
  way = planned(song.list())
  sung = song.sung()
  expect way.sung.map(pass => (pass.section, pass.number))
    == sung.map(pass => (pass.section, pass.number))
  expect way.bars == sung.sum(pass => song.sections[pass.section].bars)
  for step in 1..sung.size {
    from = song.sections[sung[step - 1].section].last_page
    to = song.sections[sung[step].section].first_page
    warning = way.jumps.first_where(jump => jump.step == step)?.back_to_page
    expect warning == if to < from { to } else { none }
  }
}

// Goes by the marks alone, and not by the model.
fn is_each_repeat_closed(song: Score) -> Bool {
  signs = song.items.map(item => item.symbol).filter(mark => mark is :repeat_start | :repeat_end(_))
  every at, sign in signs {
    sign is :repeat_end(_) or signs.get(at + 1) is some(:repeat_end(_))
  }
}

// Checks that the list is sung as the model sings it, or else that the refusal names one of the
// model's faults, by both its mark and its reason. Returns none if it's refused.
fn planned_as_modeled(directions: Str) -> Route? {
  song = shorthand.parsed(directions)
  var order = List<Size>(), faults = List<model.Fault>()
  { order = model.sing(song.items.map(item => item.symbol)) } catch found { faults = found.list }
  way = plan(song) catch refusal {
    is_fair = faults.any(
      fault => refusal.line == song.items[fault.at].line and refusal.reason.contains(fault.words)
    )
    if not is_fair {
      panic("{directions} gave {refusal.message()}, but its faults are {faults}")
    }

    return none
  }

  if not is_each_repeat_closed(song) { panic("{directions} is accepted with a repeat left open") }
  sung = way.sung.map(pass => pass.section)
  if sung != order {
    panic("{directions} gave {sung}, and not {order} or one of {faults}")
  }

  way
}

const marks: List<Text> = [
  "|:",
  ":|",
  "ending 1",
  "ending 2",
  "Segno",
  "To Coda",
  "Coda",
  "Fine",
  "D.C.",
  "D.S.",
  "D.C. al Fine",
  "D.S. al Coda",
  "D.S. al Coda with repeats",
]

// Most of these are nonsense. The rest have to keep the rules, however odd they are.
test "any four marks are refused by the mark at fault, or else make a sound route" {
  set_time_limit(120s)
  var accepted = 0
  for choice in 0..marks.size.pow(4) {
    [a, b, c, d] = [0, 1, 2, 3].map(place => marks[choice / marks.size.pow(place) % marks.size])
      else panic("there are four")
    for directions in [
      "A; {a}; B; {b}; C; {c}; D; {d}; E",
      "{a}; A; {b}; B; {c}; {d}; C",
      "A; {a}; B; {b}; {c}; C; {d}",
    ] {
      way = planned_as_modeled(directions) else continue
      accepted += 1

      // The coda is never sung until its jump has been taken.
      items = shorthand.parsed(directions).items
      if items.find_where(item => item.symbol is :coda(_)) is some(at) {
        coda = items[..at].count(item => item.symbol is :section(_))
        first = way.sung.find_where(pass => pass.section == coda)
        expect way.jumps.any(jump => jump.step == first and wording.jump_name(jump) == "To Coda")
      }

      reasons = way.jumps.map(jump => wording.jump_name(jump))
      if reasons.find("To Coda") is some(at) {
        expect reasons[..at].any(reason => reason.contains("al Coda"))
      }
    }
  }

  expect accepted > 100
}

// Goes by what the singer is told, and not by the model.
fn is_coda_too_soon(song: Score, way: Route) -> Bool {
  var coda: Count? = none
  for item in song.items {
    if item.symbol is :coda(number) { coda = number }
    (:section(section), some(number)) = (item.symbol, coda) else continue
    first = way.sung.find_where(pass => pass.section == section) else continue
    is_activated = way.jumps.any(jump => {
      jump.step <= first
        and jump.cause is :marks([:go_back(back), ..])
        and back.goal == :coda(number)
    })

    if not is_activated { return true }
  }

  false
}

test "tangled lists are refused by the mark at fault, or else keep each coda for its return" {
  set_time_limit(120s)
  var accepted = 0, with_two_codas = 0
  for seed in 0..60_000 {
    directions = tangles.make(seed)
    way = planned_as_modeled(directions) else continue
    accepted += 1
    if directions.count("; Coda") > 1 { with_two_codas += 1 }
    if is_coda_too_soon(shorthand.parsed(directions), way) {
      panic("{directions} sings a coda before its return")
    }

    // A cut takes out its own section and no other, whichever marks that holds.
    cut = seed % 3
    left = way.sung.filter(pass => pass.section != cut).map(pass => (pass.section, pass.number))
    with_cut = planned("{directions}; cut: {["A", "B", "C"][cut]}")
    expect with_cut.sung.map(pass => (pass.section, pass.number)) == left
  }

  expect accepted > 10_000 and with_two_codas > 500
}

// Goes by the jump's words, and by the marks that are printed just before the place where it lands.
fn lands_as_named(song: Score, way: Route, jump: Jump) -> Bool {
  name = wording.jump_name(jump)
  place = name.trim_suffix(", then cut").strip_prefix("To ") else return true
  named = shorthand.parsed("{place}; A").items[0].symbol
  symbols = song.items.map(item => item.symbol)
  landing = symbols.find(:section(way.parts[jump.to].section)) else panic("it's in the list")
  symbols[..landing].last_where(symbol => symbol == named or symbol is :section(_)) == named
}

test "in a tangled list, with or without a cut, a jump To an ending or a Coda lands there" {
  set_time_limit(120s)
  var named = 0
  for seed in 0..60_000 {
    directions = tangles.make(seed)
    uncut = planned(directions) catch _ { continue }
    cuts = uncut.sung.map(pass => "cut: {Char(u8(Int('A') + pass.section))}, pass {pass.number}")
    for cut in [""] + cuts {
      (song, way) = shorthand.song_and_route("{directions}; {cut}")
      named += way.jumps.count(jump => wording.jump_name(jump).starts_with("To "))
      if way.jumps.first_where(jump => not lands_as_named(song, way, jump)) is some(jump) {
        panic("in {directions}; {cut}, \"{wording.jump_name(jump)}\" lands somewhere else")
      }
    }
  }

  expect named > 10_000
}
