// Lists in which several repeats and returns are laid over each other. Each has all of its own
// marks, so they're accepted far more often than marks that are picked one by one.
import random

type Device = repeat | endings | plain_return | al_fine | al_coda

const devices: List<Device> = [
  :repeat,
  :endings,
  :plain_return,
  :plain_return,
  :al_fine,
  :al_coda,
  :al_coda,
  :al_coda,
]

// Returns a list in shorthand. One in four has a line in the wrong place.
pub fn make(seed: Int) -> Text {
  var rng = random.new(seed)
  size = rng.between(3, 7)
  var tangle = Tangle { rng, gaps: List.filled(2 * size, List<Text>()) }
  for number in 1..=tangle.rng.between(2, 4) { tangle.add_device(number) }

  var lines = List<Text>()
  for section in 0..size {
    lines += tangle.gaps[2 * section] + ["{Char(u8(Int('A') + section))}"]
    lines += tangle.gaps[2 * section + 1]
  }

  if tangle.rng.below(4) == 0 {
    from = tangle.rng.below(lines.size)
    if lines[from].size > 1 {
      mark = lines.remove(from)
      lines.insert(tangle.rng.below(lines.size + 1), mark)
    }
  }

  lines.join("; ")
}

type Tangle { rng: random.Rng, gaps: List<List<Text>> }  // the marks before and after each section

fn Tangle.put(edit self, gap: Int, mark: Str) {
  at = @rng.below(@gaps[gap].size + 1)
  @gaps[gap].insert(at, mark)
}

fn Tangle.before(edit self, section: Int, mark: Str) { @put(2 * section, mark) }
fn Tangle.after(edit self, section: Int, mark: Str) { @put(2 * section + 1, mark) }

// Returns the mark that goes back to this section.
fn Tangle.sign(edit self, section: Int, number: Int) -> Text {
  if section == 0 { return "D.C." }
  @before(section, "Segno {number}")
  "D.S. {number}"
}

fn Tangle.add_device(edit self, number: Int) {
  last = @gaps.size / 2 - 1
  device = devices[@rng.below(devices.size)]
  end = @rng.between(0, if device is :endings | :al_coda { last - 1 } else { last })
  exit = @rng.between(0, end)
  start = @rng.between(0, exit)
  repeats = if @rng.below(3) == 0 { " with repeats" } else { "" }
  match device {
    :repeat => {
      @before(start, "|:")
      @after(end, ":|")
    }
    :endings => {
      // A ":|" and a return can go back to different places, with other marks between those.
      count = if end + 1 < last { @rng.between(1, 2) } else { 1 }
      is_repeat = List.filled_by(count, _ => @rng.below(3) > 0)
      if is_repeat.has(true) { @before(exit, "|:") }
      back = if is_repeat.has(false) { @sign(start, number) } else { "" }
      for index in 0..=count { @before(end + index, "ending {index + 1}") }
      for index in 0..count {
        @after(end + index, if is_repeat[index] { ":|" } else { back })
      }
    }
    :plain_return => @after(end, "{@sign(start, number)}{repeats}")
    :al_fine => {
      @after(exit, "Fine")
      @after(end, "{@sign(start, number)} al Fine{repeats}")
    }
    :al_coda => {
      @after(exit, "To Coda {number}")
      @after(end, "{@sign(start, number)} al Coda {number}{repeats}")
      @before(@rng.between(end + 1, last), "Coda {number}")
    }
  }
}
