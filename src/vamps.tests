// Made-up vamps, which go round often enough to have long runs of alike legs. As in songs.tests,
// the sung order comes from the form and not from the program.
import random
import ./numbered
import ./songs { Pass, Printed, Song }

// A repeat of up to three sections, perhaps with one before it and one after, and a return.
pub fn make(seed: Int) -> Song {
  var rng = random.new(seed)
  first = rng.between(0, 1)
  last = first + rng.between(0, 2)
  times = rng.between(3, 12)
  count = last + 1 + rng.between(0, 1)
  var song = Song { lines: [], sections: [], passes: [] }, page = 1
  for index in 0..count {
    first_page = page
    page += rng.between(0, 1)
    song.sections.push(Printed {
      name: "Part{index}",
      bars: 2 + index,
      first_page,
      last_page: page,
    })
  }

  has_return = rng.below(3) == 0
  for reading in 0..if has_return { 2 } else { 1 } {
    var via: Text? = if reading == 0 { none } else { "D.C. with repeats" }
    for section in 0..first { add_pass(edit song, section, via.take()) }
    for round in 1..=times {
      if round > 1 { via = "Repeat" }
      for section in first..=last { add_pass(edit song, section, via.take()) }
    }

    for section in last + 1..count { add_pass(edit song, section, none) }
  }

  for index, section in copy song.sections {
    if index == first { song.lines.push("|:") }
    song.lines.push(
      "section: {section.name}, {section.bars} bars, pages {section.first_page}-{section.last_page}"
    )
    add_cues(edit song, index, edit rng)
    if index == last { song.lines.push(":| {times} times") }
  }

  if has_return { song.lines.push("D.C. with repeats") }
  add_cuts(song, edit rng)
}

fn add_pass(edit song: Song, section: Size, via: Text?) {
  number = song.passes.count(pass => pass.section == section) + 1
  for edit pass in song.passes {
    if pass.section == section { pass.is_only = false }
  }

  song.passes.push(Pass { section, number, is_only: number == 1, via, cue: none })
}

// A pass's own cue may have the same words as its neighbor's, or as the one for every other pass.
fn add_cues(edit song: Song, section: Size, edit rng: random.Rng) {
  usual: Text? = if rng.below(2) == 0 { "All" } else { none }
  if usual is some(words) { song.lines.push("cue: {words}") }
  for edit pass in song.passes {
    if pass.section != section { continue }
    pass.cue = usual
    if rng.below(8) > 0 { continue }
    words = if rng.below(2) == 0 { "All" } else { "Humming" }
    pass.cue = words
    song.lines.push("cue {pass.number}: {words}")
  }
}

// Cuts that come at even intervals leave alike legs, with gaps in their passes.
fn add_cuts(song: Song, edit rng: random.Rng) -> Song {
  interval = rng.between(2, 6)
  var bits: u32 = 0
  if rng.below(3) > 0 {
    for at in rng.below(interval)..32 by interval { bits |= u32(1) << at }
  }

  for _ in 0..rng.below(3) { bits |= u32(1) << rng.below(32) }
  cut = song.with_cuts(bits)
  if rng.below(2) == 0 { return cut }
  cuts = List.filled_by(rng.below(3), _ => {
    numbered.Cut.range(u16(rng.below(1000)), u8(rng.below(3)), rng.below(2) == 0)
  })

  numbered.number(cut, numbered.Numbering { bars_before: 0, page_pick: 0, cuts })
}
