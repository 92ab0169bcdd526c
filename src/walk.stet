// Follows the printed directions from the top of the score, as a singer would.
import ./links { Links }
import ./score { Item }

// Returns the trail: the sections in the order that they're reached, and between them the marks
// that sent the choir somewhere else.
pub fn follow(items: [Item]) -> List<Item> {
  linked = links.link(items)
  var trail = List<Item>(), at: Size = 0
  var rounds_left: List<Size> = linked.repeats.map(repeat => repeat.times - 1)
  while at < items.size {
    item = items[at]
    var next: Size = at + 1
    match item.symbol {
      :section(_) => trail.push(item)
      :repeat_end(_) => if linked.repeat_of.get(at) is some(repeat) and rounds_left[repeat] > 0 {
        rounds_left[repeat] -= 1
        trail.push(item)
        next = linked.targets[at]
      }
      :ending(_) => if later_ending(linked, rounds_left, at) is some(ending) {
        trail.push(items[ending])
        next = ending
      }
      :repeat_start => {}
    }

    at = next
  }

  trail
}

// At a repeat's first ending, returns the one to skip to this time round, if any.
fn later_ending(linked: Links, rounds_left: [Size], at: Size) -> Size? {
  index = try linked.repeat_of.get(at)
  repeat = linked.repeats[index]
  ending = repeat.endings[repeat.times - 1 - rounds_left[index]]
  if ending > at { ending } else { none }
}
