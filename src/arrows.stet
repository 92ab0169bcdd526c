// Draws the numbered arrows. Jumps that take the same way share an arrow, which has all of their
// numbers, so a hymn with five verses doesn't need four lanes.
import markup
import ./glyphs
import ./layout { Request, Wire }
import ./lettering { Style }
import ./route { Jump }
import ./score

const spacing = 3
const head_length = 9

pub data Arrow { jump: Jump, numbers: List<Int> }

pub fn gather(jumps: [Jump]) -> List<Arrow> {
  var by_way = Map<(Size, Size, Bool), Arrow>()
  for index, jump in jumps {
    edit arrow =
      by_way.get_or_insert((jump.from, jump.to, jump.is_cut()), Arrow { jump, numbers: [] })
    arrow.numbers.push(index + 1)
  }

  by_way.values()
}

fn Arrow.label(self) -> Text { score.number_ranges(@numbers) }

fn Arrow.warning(self) -> Text? { @jump.back_to_page.map(page => "p. {page}") }

// How far the badge and its spacing reach on each side of the line.
fn Arrow.reach(self) -> Int { glyphs.badge_width(@label()).ceil_div(2) + spacing }

// The warning stands to the left of the badge.
fn Arrow.warning_width(self) -> Int {
  if @warning() is some(words) { glyphs.warning_width + Style.warning.width(words) } else { 0 }
}

pub fn Arrow.request(self) -> Request {
  Request {
    from: @jump.from,
    to: @jump.to,
    room_left: @reach() + @warning_width(),
    room_right: @reach(),
  }
}

// The line has a white edge, so that each crossing looks like a bridge and not a junction.
pub fn Arrow.draw(self, wire: Wire) -> Html {
  color = glyphs.jump_color(@jump)
  tip = wire.points[wire.points.size - 1]
  var line = copy wire.points
  line[line.size - 1].y -= head_length - 1
  points = line.map(point => "{point.x},{point.y}").join(" ")
  dashes = if @jump.is_cut() { "5 3" } else { "none" }
  var labels: List<Html> = [glyphs.badge(@label(), wire.badge.x, wire.badge.y, color)]
  if @warning() is some(words) {
    x = wire.badge.x - @reach() - @warning_width()
    labels.push(glyphs.warning(x, wire.badge.y))
    labels.push(Style.warning.draw(words, x + glyphs.warning_width, wire.badge.y))
  }

  """
    <g class='arrow'>
    <polyline points='{points}' fill='none' stroke='#fff' stroke-width='5'/>
    <polyline points='{points}' fill='none' stroke='{color}' stroke-width='2'
      stroke-linejoin='round' stroke-dasharray='{dashes}'/>
    <path class='head' d='M{tip.x} {tip.y}l-5 -{head_length}h10z' fill='{color}'/>
    {labels}</g>

    """
}

test "jumps share an arrow only if they take the same way for the same kind of reason" {
  back = Jump { from: 2, to: 0, step: 1, cause: :marks([:repeat_end(none)]), back_to_page: none }
  jumps = [back, back, Jump { ..back, to: 1 }, back, Jump { ..back, cause: :cut }]
  expect gather(jumps).map(arrow => arrow.label()) == ["1–2, 4", "3", "5"]
}
