// Measures, wraps and draws text. An SVG can't do its own wrapping, and the reader's font isn't
// known, so widths are estimated. For ordinary words, they're a little above Helvetica's and
// Arial's.
import markup
import unicode

pub const ink = "#1b1f24"
pub const gray = "#59626d"
pub const red = "#b3261e"

pub table Style | size: Int | is_bold: Bool | is_italic: Bool | color: Str {
  title         | 22        | true          | false           | ink
  section       | 14        | true          | false           | ink
  body          | 12        | false         | false           | ink
  strong        | 12        | true          | false           | ink
  cue           | 12        | false         | true            | ink
  mark          | 12        | true          | true            | ink
  note          | 11        | false         | false           | gray
  warning       | 11        | true          | false           | red
  badge         | 11        | true          | false           | "#fff"
}

pub fn Style.line_height(self) -> Int { @size * 3 / 2 - 1 }

pub fn Style.width(self, text: Str) -> Int { @scale(text_width(text)) }

fn Style.scale(self, hundredths: Int) -> Int {
  (hundredths * @size * if @is_bold { 110 } else { 100 }).ceil_div(100 * 100)
}

fn text_width(text: Str) -> Int {
  var hundredths = 0
  for c in text.chars { hundredths += char_width(c) }
  hundredths
}

// In hundredths of the font's size.
fn char_width(c: Char) -> Int {
  match c {
    ' ' | 'i' | 'j' | 'l' | 'I' | '.' | ',' | ':' | ';' | '!' | '\'' | '’' | '·' => 28
    'f' | 'r' | 't' | '-' | '(' | ')' => 35
    'm' | 'w' | 'M' | '%' | '&' => 89
    'W' | '@' | '—' | '…' => 102
    'A'..='Z' => 76
    '!'..='~' | '–' => 58
    else => match unicode.char_width(c) {
      0 => 0
      1 => if unicode.is_lower(c) { 68 } else { 90 }
      else => 125
    }
  }
}

// A viewer carries the signs and numbers after a Hebrew or Arabic word leftward along with it,
// unless a left-to-right mark ends the run.
pub fn contain_direction(text: Str) -> Text {
  if text.chars.any(c => runs_leftward(c)) { "{text}\u{200e}" } else { text }
}

// These are the blocks that Unicode keeps for such scripts.
fn runs_leftward(c: Char) -> Bool {
  Int(c) is 0x590..=0x8ff | 0xfb1d..=0xfdff | 0xfe70..=0xfeff | 0x10800..=0x10fff
    | 0x1e800..=0x1efff
}

// Breaks at spaces, and inside a word only if it's too long for a line of its own.
pub fn Style.wrap(self, text: Str, width: Int) -> List<Text> {
  var lines = List<Text>(), line = "", used = 0
  for word in text.words() {
    for index, letter in unicode.graphemes(word).list() {
      // A word's first letter only joins a line that has room for a space and the whole word.
      space = if index == 0 and not line.is_empty() { " " } else { "" }
      needed = text_width(space) + text_width(if index == 0 { word } else { letter })
      if line.is_empty() or @scale(used + needed) <= width {
        line.add(space)
        used += text_width(space)
      } else {
        lines.push(replace(edit line, ""))
        used = 0
      }

      line.add(letter)
      used += text_width(letter)
    }
  }

  lines + [line]
}

pub type Anchor = start | middle | end

// Draws one line, whose letters are centered on `y`.
pub fn Style.draw(self, text: Str, x: Int, y: Int, anchor: Anchor = :start) -> Html {
  baseline = y + (@size * 36 + 50) / 100
  weight = if @is_bold { "bold" } else { "normal" }
  slant = if @is_italic { "italic" } else { "normal" }
  """
    <text class='{@name}' x='{x}' y='{baseline}' text-anchor='{anchor.name}' font-size='{@size}'
      font-weight='{weight}' font-style='{slant}' fill='{@color}'>{text}</text>

    """
}

// A drawing that grows downward, a line at a time.
pub data Block { height: Int = 0, shapes: List<Html> = [] }

// Where the middle of the next line of text will be.
pub fn Block.next_line(self, style: Style) -> Int { @height + style.line_height() / 2 }

// Wraps the text between `left` and `right`, and sets it against the side that `anchor` names.
pub fn Block.write(
  edit self,
  text: Str,
  style: Style,
  left: Int,
  right: Int,
  anchor: Anchor = :start,
) {
  x = match anchor {
    :start => left
    :middle => (left + right) / 2
    :end => right
  }

  for line in style.wrap(text, right - left) {
    @shapes.push(style.draw(line, x, @next_line(style), anchor))
    @height += style.line_height()
  }
}

pub fn Block.at(self, x: Int, y: Int) -> Html {
  if @shapes.is_empty() { return "" }
  "<g transform='translate({x} {y})'>\n{@shapes}</g>\n"
}

pub fn Block.append(edit self, below: Block) {
  @shapes.push(below.at(0, @height))
  @height += below.height
}
