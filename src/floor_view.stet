// Draws the floor and its footprints on the screen.
import extra/tui { Color, Frame, Style }
import ./floor { Spot }
import ./marks { Area, Mark }
import ./phrase { Foot }

// How many of the screen's cells a square takes.
pub table Zoom | columns: Size | rows: Size {
  near         | 5             | 2
  far          | 2             | 1
}

// The floor at one moment. Rows from `first_lit` to `now` are bright, and the rest are faint.
pub data Scene { marks: List<Mark>, first_lit: Size = 0, now: Size, weight: Foot, has_tune: Bool }

// How much a mark stands out. Where several share a square, the one with the most is on top.
type Emphasis = faint | lit | free_foot | standing_foot

pub fn foot_color(foot: Foot) -> Color {
  if foot is :left { :cyan } else { :yellow }
}

// Returns the squares that fit on the frame, around this one.
pub fn visible_area(frame: Frame, zoom: Zoom, center: Spot) -> Area {
  Area.centered(center, frame.columns / zoom.columns, frame.rows / zoom.rows)
}

pub fn draw_floor(edit frame: Frame, zoom: Zoom, area: Area, scene: Scene) {
  var squares = Map<Spot, List<(Mark, Emphasis)>>()
  latest = Foot.all.map(foot => scene.latest_moment(foot))
  for mark in scene.marks {
    if not area.has(mark.spot) { continue }
    is_latest = moment(mark) == latest[Int(mark.foot)]
    squares.get_or_insert(mark.spot, []).push((mark, scene.emphasis(mark, is_latest)))
  }

  for y in area.low.y..=area.high.y {
    for x in area.low.x..=area.high.x {
      spot = Spot { x, y }
      (column, row) = corner(zoom, area, spot)
      if squares.get(spot) is some(pile) {
        draw_pile(edit frame, zoom, column, row, pile, scene.has_tune)
      } else {
        frame.put(column + (zoom.columns - 1) / 2, row, "·", Style { dim: true })
      }
    }
  }
}

pub fn draw_cursor(edit frame: Frame, area: Area, cursor: Spot) {
  (column, row) = corner(:near, area, cursor)
  style = Style { color: :green, bold: true }
  frame.put(column, row, "[", style)
  frame.put(column + Zoom.near.columns - 1, row, "]", style)
}

fn corner(zoom: Zoom, area: Area, spot: Spot) -> (Int, Int) {
  ((spot.x - area.low.x) * zoom.columns, (area.high.y - spot.y) * zoom.rows)
}

// Returns how many rows have been danced once this mark is made, which is how a scene tells time.
fn moment(mark: Mark) -> Size {
  if mark.label is some(:row(number, _)) { number } else { 0 }
}

// Returns the moment of the mark where this foot is now.
fn Scene.latest_moment(self, foot: Foot) -> Size? {
  moment(try @marks.last_where(mark => mark.foot == foot and moment(mark) <= @now))
}

fn Scene.emphasis(self, mark: Mark, is_latest: Bool) -> Emphasis {
  if is_latest {
    return if mark.foot == @weight { :standing_foot } else { :free_foot }
  }

  if @first_lit <= moment(mark) <= @now { :lit } else { :faint }
}

// Draws the marks that share a square: the top one, and then the calls of all of them.
fn draw_pile(
  edit frame: Frame,
  zoom: Zoom,
  column: Int,
  row: Int,
  pile: [(Mark, Emphasis)],
  has_tune: Bool,
) {
  (top, top_emphasis) =
    pile.max_by(((mark, emphasis)) => (Int(emphasis), moment(mark))) else panic("a pile has a mark")
  color: Color = if top.is_flagged { :red } else { foot_color(top.foot) }
  style = Style {
    color,
    dim: top_emphasis is :faint,
    bold: top_emphasis is :free_foot | :standing_foot,
    reverse: top_emphasis is :standing_foot,
  }

  glyph = "{top.foot.letter}{top.facing.arrow}"
  if zoom is :far { return frame.put(column, row, glyph, style) }

  initial = if top.move is some(move) { move.name[..1] } else { " " }
  frame.put(column + 1, row, "{glyph}{initial}", style)
  calls = call_list(pile.map(((mark, _)) => mark), top, has_tune)
  frame.put(column + 1, row + 1, calls, Style { color, dim: top_emphasis is :faint })
}

// If the calls don't all fit, this gives the top one's and a sign that there are more. With a tune
// that can't be a plus, which would say that the row is too quick.
fn call_list(pile: [Mark], top: Mark, has_tune: Bool) -> Text {
  labels = pile.filter(mark => mark.move is not none).map(mark => call_label(mark))
  all = labels.join(",")
  if labels.size == 1 or all.size < Zoom.near.columns { return all }
  call_label(top) + if has_tune { "…" } else { "+" }
}

fn call_label(mark: Mark) -> Text {
  some(:row(_, call)) = mark.label else return ""
  if mark.is_flagged { "{call}!" } else { "{call}" }
}
