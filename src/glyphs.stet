// The map's small pictures. They're drawn as shapes, since few printers have a font with music
// signs. Each is centered on the point that it's given, unless it says otherwise.
import markup
import ./layout { badge_height }
import ./lettering { Style, gray, ink, red }
import ./route { Jump }

pub const green = "#1c6b3c"
const blue = "#174e9b"

pub fn jump_color(jump: Jump) -> Str {
  if jump.back_to_page is none { blue } else { red }
}

pub fn segno(x: Int, y: Int) -> Html {
  """
    <g transform='translate({x} {y})' fill='{ink}'>
    <path d='M-2 5C-5 3-5 8-1 8C4 8 5 3 0 0C-5-3-4-8 1-8C5-8 5-3 2-5M-6 7L6-7' fill='none'
      stroke='{ink}' stroke-width='1.5' stroke-linecap='round'/>
    <circle cx='-5.5' cy='0.5' r='1.3'/><circle cx='5.5' cy='-0.5' r='1.3'/></g>

    """
}

pub fn coda(x: Int, y: Int) -> Html {
  """
    <g transform='translate({x} {y})' fill='none' stroke='{ink}'>
    <ellipse rx='4' ry='5' stroke-width='1.8'/><path d='M0-8V8M-7 0H7' stroke-width='1.1'/></g>

    """
}

// The thick line, thin line and two dots of a repeat. `inward` is 1 if the music is to the right
// of `x`, and -1 if it's to the left.
pub fn repeat_bar(x: Int, inward: Int, height: Int) -> Html {
  """
    <g transform='translate({x} 0) scale({inward} 1)' fill='{ink}'>
    <path d='M0 0h3.5v{height}H0zM5.5 0h1v{height}h-1z'/>
    <circle cx='10' cy='{height / 2 - 4}' r='1.8'/><circle cx='10' cy='{height / 2 + 4}' r='1.8'/></g>

    """
}

// The short arrow that says to read on into the next card.
pub fn read_on(x: Int, y: Int) -> Html {
  "<path class='read-on' d='M{x - 7} {y - 1}h7v-4l7 5-7 5v-4h-7z' fill='{gray}'/>\n"
}

pub fn badge_width(text: Str) -> Int { max(Style.badge.width(text) + 9, badge_height) }

pub fn badge(text: Str, x: Int, y: Int, color: Str) -> Html {
  width = badge_width(text)
  """
    <rect x='{x - width / 2}' y='{y - badge_height / 2}' width='{width}' height='{badge_height}'
      rx='{badge_height / 2}' fill='{color}'/>
    {Style.badge.draw(text, x, y, :middle)}
    """
}

pub const warning_width = 17

// A triangle with an exclamation mark, which still stands out on a photocopy. It starts at `x`.
pub fn warning(x: Int, y: Int) -> Html {
  """
    <g transform='translate({x + 8} {y})'><path d='M0-7L7 6H-7z' fill='{red}'/>
    <path d='M0-2.5v4.3M0 3v1.7' stroke='#fff' stroke-width='1.7'/></g>

    """
}

pub fn rule(left: Int, right: Int, y: Int) -> Html {
  "<path d='M{left} {y}H{right}' stroke='#d5d2c8'/>\n"
}
