import random
import ./numbered
import ./shorthand
import ./songs
import ./tangles
import ./vamps
import ./wording

fn check_listing(song: songs.Song) {
  var expected = List<Text>()
  for run in song.runs() {
    leg = run.legs[0]
    turn = if leg.back_to_page is some(page) { " - TURN BACK to page {page}" } else { "" }
    signpost = if leg.signpost is some(words) { " - {words}" } else { "" }
    if run.number > 0 {
      expected.push("({run.numbers()}) {leg.reason}{signpost}{turn}")
    }

    for row, pass in leg.passes {
      passes = run.passes(row)
      expected += passes.filter_map(each => song.note_before(each))
      section = song.sections[pass.section]
      cue = if pass.cue is some(words) { " {words}" } else { "" }
      bars = section.bars.with_noun("bar") + section.numbers()
      expected.push("{section.name} {songs.ordinals(passes)} {bars} {section.pages()}{cue}")
    }
  }

  if song.note_before(none) is some(note) { expected.push(note) }
  lines = shorthand.written(song.list()).lines().map(line => line.words().list().join(" "))
  expect lines == expected + [song.summary()]
}

test "the listing has each pass with its cue, each jump with its warning, each note and the total" (
  sketch: songs.Sketch,
  numbering: numbered.Numbering,
) {
  check_listing(numbered.either_way(sketch, numbering))
}

// The list as it's sung with no cuts, with the name of each mark that's obeyed.
fn uncut_song(directions: Str) -> songs.Song {
  (listed, way) = shorthand.song_and_route(directions)
  var passes = way.sung.map(pass => songs.Pass {
    section: pass.section,
    number: pass.number,
    is_only: pass.is_only,
    via: none,
    cue: none,
  })

  // This goes by the marks, since one that only leads to the next section has a name but no jump.
  for step in 1..passes.size {
    passes[step].via = way.sung[step - 1].marks.first().map(mark => wording.mark_name(mark))
  }

  sections = listed.sections.map(section => songs.Printed {
    name: section.name,
    bars: section.bars.count(),
    first_page: section.first_page,
    last_page: section.last_page,
  })

  songs.Song { lines: shorthand.list(directions).lines().map(line => Text(line)), sections, passes }
}

test "a tangled list is listed as the model says, whichever of its passes are cut" {
  set_time_limit(120s)
  var rng = random.new(1), accepted = 0
  for seed in 0..5_000 {
    song = uncut_song(tangles.make(seed)) catch _ { continue }
    accepted += 1
    for _ in 0..8 { check_listing(song.with_cuts(u32(rng.below(1 << 32)))) }
  }

  expect accepted > 700
}

test "each choice of cuts around a coda is listed as the model says" {
  set_time_limit(120s)
  directions = each(
    "A; Segno; B; To Coda; C; D.S. al Coda; Coda; D; D.C.",
    "A; To Coda; D.C. al Coda; Coda; |:; B; :|",  // Its To Coda only reads on.
    "A; To Coda; D.C. al Coda; Segno; B; D.C. al Coda; Coda; C; D.S.",  // Two returns share a coda.
    "A; ending 1; B; D.C.; ending 2; C; To Coda; D; D.C. al Coda with repeats; Coda; E",
  )
  song = uncut_song(directions)
  for bits in 0..(1 << song.passes.size) { check_listing(song.with_cuts(u32(bits))) }
}

test "a tangled list that's cut by bar is listed as the model says" {
  set_time_limit(120s)
  var rng = random.new(2), split = 0
  for seed in 0..5_000 {
    song = uncut_song(tangles.make(seed)) catch _ { continue }
    for count in 1..=4 {
      cuts = List.filled_by(count, _ => {
        (start, length, flag) = (u16(rng.below(1000)), u8(rng.below(24)), rng.below(2) == 0)
        if rng.below(2) == 0 {
          numbered.Cut.range(start, length, flag)
        } else {
          numbered.Cut.stretch(start, length, flag)
        }
      })

      cut = numbered.number(song, numbered.Numbering { bars_before: 990, page_pick: 0, cuts })
      if cut.sections.size > song.sections.size { split += 1 }
      check_listing(cut)
    }
  }

  expect split > 2_000
}

test "each stretch of bars that's cut around a coda and over page turns is listed as the model says" {
  set_time_limit(120s)
  song = uncut_song(
    "section: A, 2 bars, pages 1-2; Segno; section: B, 3 bars, pages 2-3; To Coda; "
      + "section: C, 3 bars, pages 3-4; D.S. al Coda; Coda; section: D, 2 bars, pages 4-5; D.C."
  )
  bars = song.bars(song.passes)
  (page_pick, is_terse) = (u8(each(0, 1)), each(false, true))
  for start in 0..bars {
    for length in 0..bars - start {
      cut = numbered.Cut.stretch(u16(start), u8(length), is_terse)
      check_listing(numbered.number(song, numbered.Numbering {
        bars_before: 0,
        page_pick,
        cuts: [cut],
      }))
    }
  }
}

test "a vamp's alike legs are folded, with just the passes that are sung and all of the notes" {
  set_time_limit(120s)
  var folded = 0, with_gaps = 0
  for seed in 0..2_000 {
    song = vamps.make(seed)
    check_listing(song)
    runs = song.runs().filter(run => run.legs.size > 1)
    folded += runs.size
    with_gaps += runs.count(run => songs.ordinals(run.passes(0)).contains(","))
  }

  expect folded > 1_000 and with_gaps > 100
}

test "each choice of cuts in a vamp is folded and listed as the model says" {
  set_time_limit(120s)
  song = uncut_song(each("A; |:; B; :| 9 times; C", "A; B; :| 6 times"))
  for bits in 0..(1 << song.passes.size) { check_listing(song.with_cuts(u32(bits))) }
}

test "a note can't send control characters to the terminal" {
  text = shorthand.written("A; section: B\u{1b}, 1 bar, page 1; cut: B\u{1b}")
  expect text.contains("Leave out: B") and not text.contains("\u{1b}")
}
