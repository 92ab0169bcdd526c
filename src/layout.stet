// Folds the cards into rows, and routes the arrows around them.
//
// A channel runs above each row and below the last, and a gutter runs down each side. An arrow
// leaves the right of its card's box by the top or the bottom, and always comes down onto the
// left of its target. If those two aren't in the same channel, it changes channel in a gutter.
// Each arrow has a lane to itself wherever it runs, and a slot to itself at each end.
import ./lanes { Span }

pub const column_gap = 20
pub const badge_height = 16
const lane_pitch = 9
const landing_width = 14
const corner = 6       // kept clear at each end of a box's edge
const badge_room = 28  // between a box and the nearest lane, where an arrow leaves it
const plain_room = 14  // the same, where none does

pub data Point { x: Int, y: Int }
pub data Rect { x: Int, y: Int, width: Int, height: Int }

pub data Grid { cards: Size, columns: Size, rows: Size }

// Uses the fewest rows that it can, and makes them as even as it can.
pub fn fold(cards: Size, max_columns: Int) -> Grid {
  require cards >= 1 and max_columns >= 1

  rows = cards.ceil_div(max_columns)
  Grid { cards, columns: cards.ceil_div(rows), rows }
}

pub fn Grid.row(self, card: Size) -> Size { card / @columns }
pub fn Grid.column(self, card: Size) -> Size { card % @columns }

// An arrow to be routed. Its badge needs room on each side of the line, next to where it leaves.
pub data Request { from: Size, to: Size, room_left: Int, room_right: Int }

pub data Wire { points: List<Point>, badge: Point }

pub data Layout { boxes: List<Rect>, wires: List<Wire>, width: Int, height: Int }

type Side = left | right

data Course { leaves_by_top: Bool, out_channel: Size, in_channel: Size, gutter: Side? }

fn course(grid: Grid, request: Request) -> Course {
  row = grid.row(request.from)
  in_channel = grid.row(request.to)
  leaves_by_top = in_channel <= row
  out_channel = if leaves_by_top { row } else { row + 1 }
  is_left_nearer = grid.column(request.from) + grid.column(request.to) < grid.columns
  side: Side = if is_left_nearer { :left } else { :right }
  gutter: Side? = if out_channel == in_channel { none } else { side }
  Course { leaves_by_top, out_channel, in_channel, gutter }
}

// The narrowest that the boxes can be, and still give each arrow its slots.
pub fn min_box_width(grid: Grid, requests: [Request]) -> Int {
  var needed = Map<(Size, Size), Int>()
  for request in requests {
    way = course(grid, request)
    needed.get_or_insert((way.out_channel, grid.column(request.from)), 0) += request.room_left
      + request.room_right
    needed.get_or_insert((way.in_channel, grid.column(request.to)), 0) += landing_width
  }

  (needed.values().max() else 0) + 2 * corner
}

pub fn lay_out(grid: Grid, requests: [Request], box_width: Int, row_heights: [Int]) -> Layout {
  require box_width >= min_box_width(grid, requests) and row_heights.size == grid.rows

  var tracks = requests.map(request => Track { request, course: course(grid, request) })

  // Every x is settled first, since the lanes in the channels depend on them.
  rows_width = grid.columns * (box_width + column_gap) + column_gap
  left = assign_gutter(edit tracks, :left)
  width = left + rows_width + assign_gutter(edit tracks, :right)
  for edit track in tracks {
    outward = track.gutter_lane * lane_pitch + lane_pitch / 2
    track.gutter_x = if track.course.gutter == :left {
      left - outward
    } else {
      left + rows_width + outward
    }
  }

  column_xs =
    List.filled_by(grid.columns, column => left + column_gap + column * (box_width + column_gap))
  assign_slots(edit tracks, grid, column_xs, box_width)

  var runs = List.filled(grid.rows + 1, List<Run>())
  for index, track in tracks {
    for (channel, run) in track.runs(index) { runs[channel].push(run) }
  }

  var y = 0, row_ys = List<Int>()
  for channel, channel_runs in runs {
    y = fill_channel(edit tracks, channel_runs, y)
    if channel == grid.rows { break }
    row_ys.push(y)
    y += row_heights[channel]
  }

  boxes = List.filled_by(grid.cards, card => Rect {
    x: column_xs[grid.column(card)],
    y: row_ys[grid.row(card)],
    width: box_width,
    height: row_heights[grid.row(card)],
  })

  Layout { boxes, wires: tracks.map(track => track.wire(boxes)), width, height: y }
}

// An arrow whose coordinates are being worked out.
data Track {
  request: Request,
  course: Course,
  gutter_lane: Size = 0,
  gutter_x: Int = 0,
  out_x: Int = 0,
  in_x: Int = 0,
  out_y: Int = 0,
  in_y: Int = 0,
}

// Returns the width of the gutter.
fn assign_gutter(edit tracks: List<Track>, side: Side) -> Int {
  var users = List<(Size, Span)>()
  for index, track in tracks {
    way = track.course
    if way.gutter == side {
      users.push((index, lanes.between(way.out_channel, way.in_channel)))
    }
  }

  users.sort_by(((_, span)) => span.high - span.low)
  chosen = lanes.assign(users.map(((_, span)) => span))
  for at, (index, _) in users { tracks[index].gutter_lane = chosen[at] }
  lanes.count(chosen) * lane_pitch
}

// The boxes above and below a channel share one set of slots, so that two arrows never meet head
// on.
fn assign_slots(edit tracks: List<Track>, grid: Grid, column_xs: [Int], box_width: Int) {
  indexes = List.filled_by(tracks.size, index => index)
  var from_left = Map<(Size, Size), Int>(), from_right = Map<(Size, Size), Int>()
  for index in indexes.sorted_by(each => tracks[each].landing_rank(grid)) {
    edit track = tracks[index]
    column = grid.column(track.request.to)
    edit used = from_left.get_or_insert((track.course.in_channel, column), corner)
    track.in_x = column_xs[column] + used + landing_width / 2
    used += landing_width
  }

  for index in indexes.sorted_by(each => tracks[each].leaving_rank(grid)) {
    edit track = tracks[index]
    column = grid.column(track.request.from)
    edit used = from_right.get_or_insert((track.course.out_channel, column), corner)
    track.out_x = column_xs[column] + box_width - used - track.request.room_right
    used += track.request.room_left + track.request.room_right
  }
}

// These two order the slots from a box's corner inward, so that arrows nest where they can. Those
// that head away from the box's middle come first, shortest first, and then the rest, longest
// first.
fn Track.landing_rank(self, grid: Grid) -> (Bool, Int) {
  reach = @column_toward(grid, @request.from) - grid.column(@request.to)
  (reach >= 0, -reach)
}

fn Track.leaving_rank(self, grid: Grid) -> (Bool, Int) {
  reach = @column_toward(grid, @request.to) - grid.column(@request.from)
  (reach <= 0, reach)
}

fn Track.column_toward(self, grid: Grid, other_end: Size) -> Int {
  match @course.gutter {
    none => grid.column(other_end)
    some(:left) => -1
    some(:right) => grid.columns
  }
}

// A level stretch of an arrow. It's the first, the last or both.
data Run { track: Size, span: Span, is_first: Bool, is_last: Bool, hangs_from_above: Bool }

// Returns each run with its channel.
fn Track.runs(self, track: Size) -> List<(Size, Run)> {
  is_direct = @course.gutter is none
  first = Run {
    track,
    span: lanes.between(@out_x, if is_direct { @in_x } else { @gutter_x }),
    is_first: true,
    is_last: is_direct,
    hangs_from_above: not @course.leaves_by_top,
  }

  if is_direct { return [(@course.out_channel, first)] }
  span = lanes.between(@gutter_x, @in_x)
  last = Run { track, span, is_first: false, is_last: true, hangs_from_above: false }
  [(@course.out_channel, first), (@course.in_channel, last)]
}

// Gives each run its height in the channel that starts at `top`, and returns the channel's bottom.
fn fill_channel(edit tracks: List<Track>, runs: [Run], top: Int) -> Int {
  if runs.is_empty() { return top + plain_room }

  // Lane 0 is the lowest, and suits the short runs that belong to the row below.
  ordered = runs.sorted_by(run => (run.hangs_from_above, run.span.high - run.span.low))
  chosen = lanes.assign(ordered.map(run => run.span))
  above = if runs.any(run => run.hangs_from_above) { badge_room } else { plain_room }
  lowest = top + above + (lanes.count(chosen) - 1) * lane_pitch
  for at, run in ordered {
    y = lowest - chosen[at] * lane_pitch
    if run.is_first { tracks[run.track].out_y = y }
    if run.is_last { tracks[run.track].in_y = y }
  }

  lowest
    + if runs.any(run => run.is_first and not run.hangs_from_above) {
      badge_room
    } else {
      plain_room + 4
    }
}

fn Track.wire(self, boxes: [Rect]) -> Wire {
  source = boxes[@request.from]
  start_y = if @course.leaves_by_top { source.y } else { source.y + source.height }
  var points: List<Point> = [Point { x: @out_x, y: start_y }, Point { x: @out_x, y: @out_y }]
  if @course.gutter is not none {
    points += [Point { x: @gutter_x, y: @out_y }, Point { x: @gutter_x, y: @in_y }]
  }

  points += [Point { x: @in_x, y: @in_y }, Point { x: @in_x, y: boxes[@request.to].y }]
  offset = badge_height / 2 + 4
  badge_y = if @course.leaves_by_top { start_y - offset } else { start_y + offset }
  Wire { points, badge: Point { x: @out_x, y: badge_y } }
}
