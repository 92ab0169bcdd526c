// Puts the road map together as an SVG, for printing.
import markup
import ./arrows { Arrow }
import ./cards { Card }
import ./directions
import ./glyphs
import ./layout { Grid, Layout, column_gap }
import ./legs
import ./lettering { Block }
import ./paper
import ./route { Route }
import ./score { Count, Score }
import ./wording

const margin = 8
const min_width = 400        // so that the words around a narrow map have room
const roomy_row_width = 720  // what the cards in a row may spread out to, to keep cues unbroken

pub data Picture { svg: Text, is_hard_to_read: Bool }

pub fn draw(song: Score, way: Route, max_columns: Count) -> Picture {
  proved require legs.are_jumps_in_order(way)

  map = draw_map(cards.deal(song, way), arrows.gather(way.jumps), max_columns)
  width = max(map.width, map.left + min_width)

  var page = Block { height: margin + 6 }
  (left, right) = (map.left, width - column_gap)
  if song.title is some(title) { page.write(title, :title, left, right) }
  page.write(wording.summary(way), :strong, left, right)
  page.append(map.drawing)
  page.append(directions.write(song, way, left, right))

  sheet(song.title else "Road map", page.at(margin, 0), width + 2 * margin, page.height + margin)
}

fn sheet(title: Str, contents: Html, width: Int, height: Int) -> Picture {
  fit = paper.fit(width, height)
  svg: Html = """
    <svg xmlns='http://www.w3.org/2000/svg' viewBox='0 0 {width} {height}'
      width='{fit.width_mm}mm' height='{fit.height_mm}mm'
      font-family='Helvetica, Arial, sans-serif'>
    <title>{title}</title>
    <rect width='{width}' height='{height}' fill='#fff'/>
    {contents}</svg>

    """
  Picture { svg: svg.xml(), is_hard_to_read: fit.is_hard_to_read }
}

data DrawnMap { drawing: Block, width: Int, left: Int }

fn draw_map(deck: [Card], jump_arrows: [Arrow], max_columns: Count) -> DrawnMap {
  grid = layout.fold(deck.size, max_columns)
  requests = jump_arrows.map(arrow => arrow.request())
  needed = max(cards.min_width, layout.min_box_width(grid, requests))
  wanted = deck.map(card => card.roomy_width()).max() else panic("a song has a section")
  card_width = max(needed, min(wanted, roomy_row_width / grid.columns - column_gap))
  faces = deck.map(card => card.face(card_width))
  rows = faces.chunks(grid.columns).map(row => cards.row_heights(row))
  plan = layout.lay_out(grid, requests, card_width, rows.map(row => row.whole))

  var shapes = List<Html>()
  for index, arrow in jump_arrows { shapes.push(arrow.draw(plan.wires[index])) }
  for index, card in deck {
    shapes.push(card.draw(faces[index], plan.boxes[index], rows[grid.row(index)].head))
    if card.reads_on() { shapes += draw_read_on(grid, plan, index) }
  }

  DrawnMap {
    drawing: Block { height: plan.height, shapes },
    width: plan.width,
    left: plan.boxes[0].x,
  }
}

// At the end of a row, the music goes on at the start of the next, as it does in the score.
fn draw_read_on(grid: Grid, plan: Layout, card: Size) -> List<Html> {
  (box, next) = (plan.boxes[card], plan.boxes[card + 1])
  leaving = glyphs.read_on(box.x + box.width + column_gap / 2, box.y + box.height / 2)
  if grid.row(card) == grid.row(card + 1) { return [leaving] }
  [leaving, glyphs.read_on(next.x - column_gap / 2, next.y + next.height / 2)]
}
