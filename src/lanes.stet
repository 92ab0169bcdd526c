// Shares out parallel lanes among the arrows that run along one gap.

// The stretch of the gap that an arrow needs, with both of its ends.
pub data Span { low: Int, high: Int }

pub fn between(a: Int, b: Int) -> Span { Span { low: min(a, b), high: max(a, b) } }

spec fn are_apart(a: Span, b: Span) -> Bool { a.high < b.low or b.high < a.low }

// Gives each span in turn the lowest lane that's free, so those listed first keep to the inside.
pub fn assign(spans: [Span]) -> List<Size> {
  claim result.size == spans.size

  // No two arrows in a lane have a point in common.
  claim every i in 0..spans.size {
    every j in 0..i { result[i] != result[j] or are_apart(spans[i], spans[j]) }
  }

  var chosen = List<Size>()
  for at, span in spans {
    var is_taken = List.filled(at + 1, false)
    for earlier, lane in chosen {
      invariant every j in 0..earlier {
        are_apart(span, spans[j]) or is_taken.get(chosen[j]) == true
      }

      if span.low <= spans[earlier].high and spans[earlier].low <= span.high {
        is_taken[lane] = true
      }
    }

    chosen.push(is_taken.find(false) else panic("there are more lanes than earlier spans"))
  }

  chosen
}

pub fn count(chosen: [Size]) -> Int {
  if chosen.max() is some(last) { last + 1 } else { 0 }
}

test "a lane is used again once it's free" {
  chosen = assign([between(0, 2), between(5, 3), between(2, 3), between(0, 9), between(6, 7)])
  expect chosen == [0, 0, 1, 2, 0]
  expect count(chosen) == 3
}
