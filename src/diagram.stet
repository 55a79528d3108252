// Lays footprints out on a floor grid as SVG, for paper, so that every number and call can be read.
import markup
import ./callouts { Callout, Obstacle, Point, Sheet, margin_for, whole_squares }
import ./floor { Spot }
import ./marks { Area, Mark }
import ./symbols { Slot, font_size, footprint, label_text, square }

// The side of a square on paper, if there's room.
const square_mm = 16

// A chart has at least this many squares each way, so that the floor around the feet shows.
const min_squares = 5

// The style shrinks a drawing to fit its figure's width, and this height.
pub table Width | mm: F64 {
  half          | 88.0
  wide          | 182.0
}

const max_height_mm = 140.0

// A chart with more columns than this takes the whole width of the page.
const half_page_columns = 7

// A number or a call is never printed in smaller type than this.
const min_type_mm = 3.0
const callout_type_mm = 3.5

// How far a foot reaches from the middle of its square, as a share of the side. The sole's tip is
// about 54 of 120 away. Since that's under a half, a line can pass between neighboring squares.
const foot_reach = 0.45

// Returns the squares that a diagram of these spots covers.
pub fn diagram_area(spots: [Spot]) -> Area {
  claim every spot in spots {
    result.low.x <= spot.x <= result.high.x and result.low.y <= spot.y <= result.high.y
  }

  used = Area.around(spots)
  Area.centered(used.center(), max(used.columns(), min_squares), max(used.rows(), min_squares))
}

pub fn figure_width(area: Area) -> Width {
  if area.columns() > half_page_columns { :wide } else { :half }
}

// Draws a chart. A call that would be too small on its footprint goes in a callout. If there isn't
// room for those near their footprints, every call goes in one at the side.
pub fn chart_diagram(area: Area, marks: [Mark], trails: [List<Spot>]) -> Html {
  drawing = Drawing.new(area, marks, trails)
  if drawing.is_legible() { return drawing.plain() }

  var sheet = drawing.sheet(), ringed = drawing.too_small(sheet.square)
  obstacles = drawing.slots.map(slot => slot_obstacle(slot, sheet.square))
  placed = sheet.place_callouts(centers(obstacles, ringed), obstacles) else {
    ringed = drawing.labeled()
    sheet.line_up(centers(obstacles, ringed))
  }

  // The lines go over the footprints, so that each is seen to end on its own.
  drawing.with_callouts(sheet, ringed, placed, :over_feet)
}

// Draws a floor plan. If any number would be too small on its footprint, they all go in callouts.
// Returns none if there isn't room for those.
pub fn plan_diagram(area: Area, marks: [Mark], trails: [List<Spot>]) -> Html? {
  drawing = Drawing.new(area, marks, trails)
  if drawing.is_legible() { return drawing.plain() }

  (sheet, ringed) = (drawing.sheet(), drawing.labeled())
  obstacles = whole_squares(sheet.feet, sheet.square)
  placed = try sheet.place_callouts(centers(obstacles, ringed), obstacles)
  drawing.with_callouts(sheet, ringed, placed, :under_feet)
}

// A line may brush past a footprint that shares its square, or none could reach the middle one of
// nine. Such a footprint is too small to have its call on it.
fn slot_obstacle(slot: Slot, side_mm: F64) -> Obstacle {
  size_mm = side_mm * F64(slot.size) / F64(square)
  Obstacle {
    center: on_paper((slot.x + slot.size / 2, slot.y + slot.size / 2), side_mm),
    clearance: if slot.size == square { foot_reach * size_mm } else { size_mm / 3.0 },
  }
}

// Each mark is an obstacle to the others' lines, and its own line ends in the middle of that.
fn centers(obstacles: [Obstacle], positions: [Int]) -> List<Point> {
  positions.map(i => obstacles[i].center)
}

// A floor and what's on it. Each mark has a slot, and each trail is a dotted line through those
// squares, under the footprints.
type Drawing { area: Area, marks: [Mark], slots: List<Slot>, trails: [List<Spot>] }

fn Drawing.new(area: Area, marks: [Mark], trails: [List<Spot>]) -> Drawing {
  Drawing { area, marks, slots: slots(area, marks), trails }
}

// Returns the positions of the marks that have a number or a call.
fn Drawing.labeled(self) -> List<Int> {
  List.filled_by(@marks.size, i => Int(i)).filter(i => @marks[i].label is not none)
}

// Returns the positions of the marks whose labels would be too small, on squares of this side.
fn Drawing.too_small(self, side_mm: F64) -> List<Int> {
  shrink = side_mm / F64(square * square)
  @labeled()
    .filter(i => F64(font_size(label_text(@marks[i])) * @slots[i].size) * shrink < min_type_mm)
}

// Whether every label can stay on its footprint, which leaves no need for a margin.
fn Drawing.is_legible(self) -> Bool { @too_small(printed_square_mm(@area, 0.0)).is_empty() }

// Returns the floor on paper, with a margin that has room for a ring around the longest label.
fn Drawing.sheet(self) -> Sheet {
  digits = @marks.map(mark => label_text(mark).size).max() else panic("a drawing has a mark")
  radius = F64(max(digits, 2) + 1)  // A digit is about 2 mm wide.
  margin = margin_for(radius)
  side = printed_square_mm(@area, margin)
  Sheet {
    low: Point { x: -margin, y: -margin },
    high: Point { x: F64(@area.columns()) * side + margin, y: F64(@area.rows()) * side + margin },
    feet: @marks.map(mark => on_paper(middle(@area, mark.spot), side)),
    square: side,
    radius,
  }
}

// The style shrinks this drawing to fit its figure, if it has to.
fn Drawing.plain(self) -> Html {
  (columns, rows) = (@area.columns(), @area.rows())
  view_box = "0 0 {columns * square} {rows * square}"
  @svg(view_box, "{columns * square_mm}", "{rows * square_mm}", @footprints([]))
}

type Layer = over_feet | under_feet

// This drawing is made to fit its figure, so the style doesn't shrink it. There's a callout for the
// mark at each of the `ringed` positions.
fn Drawing.with_callouts(
  self,
  sheet: Sheet,
  ringed: [Int],
  placed: [Callout],
  layer: Layer,
) -> Html {
  per_mm = F64(square) / sheet.square
  feet = @footprints(ringed)
  drawn = List.filled_by(placed.size, i => {
    callout(placed[i], label_text(@marks[ringed[i]]), sheet.radius, per_mm)
  })

  (width, height) = (sheet.high.x - sheet.low.x, sheet.high.y - sheet.low.y)
  view_box = [sheet.low.x, sheet.low.y, width, height].map(length => units(length, per_mm))
  layers = if layer is :over_feet { feet + drawn } else { drawn + feet }
  @svg(view_box.join(" "), width.to_fixed(2), height.to_fixed(2), layers)
}

// A footprint whose label is in a ring has just its foot's letter.
fn Drawing.footprints(self, ringed: [Int]) -> List<Html> {
  List.filled_by(@marks.size, i => {
    mark = @marks[i]
    footprint(mark, @slots[i], if ringed.has(i) { mark.foot.letter } else { label_text(mark) })
  })
}

// Draws the grid and the trails, and then the layers on top.
fn Drawing.svg(self, view_box: Str, width_mm: Str, height_mm: Str, layers: [Html]) -> Html {
  floor = grid(@area.columns() * square, @area.rows() * square)
  lines = @trails.map(spots => trail(@area, spots))
  """
    <svg class="floor" viewBox="{view_box}" width="{width_mm}mm" height="{height_mm}mm">
    {floor}{lines}{Html.join(layers)}</svg>
    """
}

// Returns the side of a square on paper, once the floor and a margin around it fit their figure.
fn printed_square_mm(area: Area, margin: F64) -> F64 {
  across = (figure_width(area).mm - 2.0 * margin) / F64(area.columns())
  down = (max_height_mm - 2.0 * margin) / F64(area.rows())
  min(F64(square_mm), min(across, down))
}

fn on_paper(at: (Int, Int), side_mm: F64) -> Point {
  per_mm = F64(square) / side_mm
  Point { x: F64(at.0) / per_mm, y: F64(at.1) / per_mm }
}

// Returns a length on paper in the drawing's units.
fn units(mm: F64, per_mm: F64) -> Text { (mm * per_mm).to_fixed(1) }

// The line ends in a dot, which shows even if the footprint is too small to. The ring has units of
// its own, in tenths of a millimeter.
fn callout(placed: Callout, text: Str, radius: F64, per_mm: F64) -> Html {
  Callout { center, tail, target } = placed
  (x, y) = (units(target.x, per_mm), units(target.y, per_mm))
  (size, half) = (units(2.0 * radius, per_mm), 10.0 * radius)
  """
    <g class="callout"><line x1="{units(tail.x, per_mm)}" y1="{units(tail.y, per_mm)}" x2="{x}" y2="{y}" stroke="#111111" stroke-width="{units(0.25, per_mm)}"/><circle cx="{x}" cy="{y}" r="{units(0.6, per_mm)}" fill="#111111" stroke="#ffffff" stroke-width="{units(0.2, per_mm)}"/>
    <svg viewBox="{-half} {-half} {2.0 * half} {2.0 * half}" x="{units(center.x - radius, per_mm)}" y="{units(center.y - radius, per_mm)}" width="{size}" height="{size}"><circle r="{half - 1.0}" fill="#ffffff" stroke="#111111" stroke-width="2"/>
    <text y="12" font-size="{10.0 * callout_type_mm}" font-weight="bold" text-anchor="middle" fill="#111111">{text}</text></svg></g>

    """
}

// A dashed line that's as thick as the floor rules all of the lines across it, however many.
fn grid(width: Int, height: Int) -> Html {
  """
    <g stroke="#d5d5d0" stroke-dasharray="2 {square - 2}">
    <line x1="0" y1="{height / 2}" x2="{width}" y2="{height / 2}" stroke-width="{height}"/>
    <line x1="{width / 2}" y1="0" x2="{width / 2}" y2="{height}" stroke-width="{width}"/></g>
    <rect width="{width}" height="{height}" fill="none" stroke="#999999" stroke-width="4"/>

    """
}

fn corner(area: Area, spot: Spot) -> (Int, Int) {
  ((spot.x - area.low.x) * square, (area.high.y - spot.y) * square)
}

fn middle(area: Area, spot: Spot) -> (Int, Int) {
  (x, y) = corner(area, spot)
  (x + square / 2, y + square / 2)
}

fn trail(area: Area, spots: [Spot]) -> Html {
  points = spots.map(spot => {
    (x, y) = middle(area, spot)
    "{x},{y}"
  })

  """
    <polyline points="{points.join(" ")}" fill="none" stroke="#999999" stroke-width="4" stroke-dasharray="4 9"/>

    """
}

// Returns a slot for each mark. Marks on one square share it out in rows, so none hides another.
fn slots(area: Area, marks: [Mark]) -> List<Slot> {
  var totals = Map<Spot, Int>(), placed = Map<Spot, Int>(), found = List<Slot>()
  for mark in marks { totals.increment(mark.spot) }

  for mark in marks {
    total = totals.get(mark.spot) else panic("every mark's square was counted")
    position = placed.get(mark.spot) else 0
    placed.increment(mark.spot)

    columns = (total - 1).isqrt() + 1
    size = square / columns
    (x, y) = corner(area, mark.spot)
    top = y + (square - total.ceil_div(columns) * size) / 2
    found.push(Slot { x: x + position % columns * size, y: top + position / columns * size, size })
  }

  found
}
