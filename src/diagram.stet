// Draws footprints on a floor grid as SVG, for paper. Feet and movements differ in shape and shade,
// so that a chart survives a black-and-white photocopy.
import markup
import ./callouts { Callout, Obstacle, Point, Sheet, margin_for, whole_squares }
import ./floor { Spot }
import ./marks { Area, Mark }
import ./phrase { Foot, Move }

// The side of a square in the drawing's units, and on paper if there's room.
const square = 120
const square_mm = 16

// A chart has at least this many squares each way, so that the floor around the feet shows.
const min_squares = 5

// The style shrinks a drawing to fit its figure's width, and this height.
pub table Width | mm: F64 {
  half          | 88.0
  wide          | 182.0
}

const max_height_mm = 140.0

// A chart with more columns than this takes the whole width of the page.
const half_page_columns = 7

// A number or a call is never printed in smaller type than this.
const min_type_mm = 3.0
const callout_type_mm = 3.5

const red = "#c4161c"

// The outlines are of a right foot that points up, in a square that's centered on (0, 0).
const sole = "M-8,-52 C14,-54 28,-34 27,-14 C26,0 20,8 18,16 L-15,16 C-16,6 -27,-4 -27,-22 C-27,-40 -20,-51 -8,-52Z"
const heel = "M-15,23 L18,23 L18,35 C18,56 -15,56 -15,35Z"
const toe = "M-3,-58 C12,-44 29,-22 27,-6 C24,16 -24,16 -27,-6 C-28,-24 -16,-44 -3,-58Z"

table Shade | fill: Str | ink: Str  | outline: Str | dashes: Str {
  light     | "#ffffff" | "#111111" | "#111111"    | "none"
  dark      | "#14532d" | "#ffffff" | "#14532d"    | "none"
  ghost     | "#f1f1ee" | "#666666" | "#888888"    | "7 5"
}

// The part of a square that one mark has, by its top left corner.
data Slot { x: Int, y: Int, size: Int }

// A line may brush past a footprint that shares its square, or none could reach the middle one of
// nine. Such a footprint is too small to have its call on it.
fn Slot.obstacle(self, side_mm: F64) -> Obstacle {
  size_mm = side_mm * F64(@size) / F64(square)
  Obstacle {
    center: on_paper((@x + @size / 2, @y + @size / 2), side_mm),
    clearance: if @size == square { 0.45 * size_mm } else { size_mm / 3.0 },
  }
}

// Returns the squares that a diagram of these spots covers.
pub fn diagram_area(spots: [Spot]) -> Area {
  claim every spot in spots {
    result.low.x <= spot.x <= result.high.x and result.low.y <= spot.y <= result.high.y
  }

  used = Area.around(spots)
  Area.centered(used.center(), max(used.columns(), min_squares), max(used.rows(), min_squares))
}

pub fn figure_width(area: Area) -> Width {
  if area.columns() > half_page_columns { :wide } else { :half }
}

// Each trail is a dotted line through those squares, under the footprints.
fn diagram(area: Area, marks: [Mark], trails: [List<Spot>]) -> Html {
  (width, height) = (area.columns() * square, area.rows() * square)
  lines = trails.map(spots => trail(area, spots))
  """
    <svg class="floor" viewBox="0 0 {width} {height}" width="{area.columns() * square_mm}mm" height="{area.rows() * square_mm}mm">
    {grid(width, height)}{lines}{footprints(area, marks)}</svg>
    """
}

// Draws a chart. A call that would be too small on its footprint goes in a callout. If there isn't
// room for those near their footprints, every call goes in one at the side.
pub fn chart_diagram(area: Area, marks: [Mark], trails: [List<Spot>]) -> Html {
  if all_are_legible(area, marks) { return diagram(area, marks, trails) }

  var sheet = sheet_for(area, marks)
  sheet.obstacles = slots(area, marks).map(slot => slot.obstacle(sheet.square))
  var ringed = too_small(area, marks, sheet.square)
  placed = sheet.place_callouts(ringed.map(i => sheet.obstacles[i].center)) else {
    ringed = numbered_marks(marks)
    sheet.line_up(ringed.map(i => sheet.obstacles[i].center))
  }

  // The lines go over the footprints, so that each is seen to end on its own.
  lines = trails.map(spots => trail(area, spots))
  feet = footprints(area, without_numbers(marks, ringed))
  on_sheet(area, sheet, lines + feet + drawn_callouts(sheet, placed, ringed.map(i => marks[i])))
}

// Draws a floor plan. If any number would be too small on its footprint, they all go in callouts.
// Returns none if there isn't room for those.
pub fn plan_diagram(area: Area, marks: [Mark], path: List<Spot>) -> Html? {
  if all_are_legible(area, marks) { return diagram(area, marks, [path]) }

  (sheet, ringed) = (sheet_for(area, marks), numbered_marks(marks))
  placed = try sheet.place_callouts(ringed.map(i => sheet.feet[i]))
  var layers: List<Html> = [trail(area, path)]
  layers.append(drawn_callouts(sheet, placed, ringed.map(i => marks[i])))
  layers.append(footprints(area, without_numbers(marks, ringed)))
  on_sheet(area, sheet, layers)
}

fn all_are_legible(area: Area, marks: [Mark]) -> Bool {
  too_small(area, marks, printed_square_mm(area, 0.0)).is_empty()
}

// Returns the positions of the marks whose labels would be too small, on squares of this side.
fn too_small(area: Area, marks: [Mark], side_mm: F64) -> List<Int> {
  found = slots(area, marks)
  shrink = side_mm / F64(square * square)
  numbered_marks(marks).filter(i => F64(font_size(marks[i]) * found[i].size) * shrink < min_type_mm)
}

// Returns the positions of the marks that have a number or a call.
fn numbered_marks(marks: [Mark]) -> List<Int> {
  List.filled_by(marks.size, i => Int(i)).filter(i => marks[i].number > 0)
}

fn without_numbers(marks: [Mark], positions: [Int]) -> List<Mark> {
  var bare = copy marks
  for i in positions { (bare[i].number, bare[i].call) = (0, none) }
  bare
}

// Returns the side of a square on paper, once the floor and a margin around it fit their figure.
fn printed_square_mm(area: Area, margin: F64) -> F64 {
  across = (figure_width(area).mm - 2.0 * margin) / F64(area.columns())
  down = (max_height_mm - 2.0 * margin) / F64(area.rows())
  min(F64(square_mm), min(across, down))
}

// Returns the floor on paper, with a margin that has room for a ring around the longest label.
fn sheet_for(area: Area, marks: [Mark]) -> Sheet {
  digits = marks.map(mark => label(mark).size).max() else panic("a drawing has a mark")
  radius = F64(max(digits, 2) + 1)  // A digit is about 2 mm wide.
  margin = margin_for(radius)
  side = printed_square_mm(area, margin)
  feet = marks.map(mark => on_paper(middle(area, mark.spot), side))
  Sheet {
    low: Point { x: -margin, y: -margin },
    high: Point { x: F64(area.columns()) * side + margin, y: F64(area.rows()) * side + margin },
    feet,
    square: side,
    radius,
    obstacles: whole_squares(feet, side),
  }
}

// This drawing is made to fit its figure, so the style doesn't shrink it.
fn on_sheet(area: Area, sheet: Sheet, layers: [Html]) -> Html {
  per_mm = F64(square) / sheet.square
  (width, height) = (sheet.high.x - sheet.low.x, sheet.high.y - sheet.low.y)
  view_box = [sheet.low.x, sheet.low.y, width, height].map(length => units(length, per_mm))
  """
    <svg class="floor" viewBox="{view_box.join(" ")}" width="{width.to_fixed(2)}mm" height="{height.to_fixed(2)}mm">
    {grid(area.columns() * square, area.rows() * square)}{Html.join(layers)}</svg>
    """
}

fn on_paper(at: (Int, Int), side_mm: F64) -> Point {
  per_mm = F64(square) / side_mm
  Point { x: F64(at.0) / per_mm, y: F64(at.1) / per_mm }
}

// Returns a length on paper in the drawing's units.
fn units(mm: F64, per_mm: F64) -> Text { (mm * per_mm).to_fixed(1) }

fn drawn_callouts(sheet: Sheet, placed: [Callout], marks: [Mark]) -> List<Html> {
  per_mm = F64(square) / sheet.square
  List.filled_by(placed.size, i => callout(placed[i], label(marks[i]), sheet.radius, per_mm))
}

// The line ends in a dot, which shows even if the footprint is too small to. The ring has units of
// its own, in tenths of a millimeter.
fn callout(placed: Callout, text: Str, radius: F64, per_mm: F64) -> Html {
  Callout { center, tail, target } = placed
  (x, y) = (units(target.x, per_mm), units(target.y, per_mm))
  (size, half) = (units(2.0 * radius, per_mm), 10.0 * radius)
  """
    <g class="callout"><line x1="{units(tail.x, per_mm)}" y1="{units(tail.y, per_mm)}" x2="{x}" y2="{y}" stroke="#111111" stroke-width="{units(0.25, per_mm)}"/><circle cx="{x}" cy="{y}" r="{units(0.6, per_mm)}" fill="#111111" stroke="#ffffff" stroke-width="{units(0.2, per_mm)}"/>
    <svg viewBox="{-half} {-half} {2.0 * half} {2.0 * half}" x="{units(center.x - radius, per_mm)}" y="{units(center.y - radius, per_mm)}" width="{size}" height="{size}"><circle r="{half - 1.0}" fill="#ffffff" stroke="#111111" stroke-width="2"/>
    <text y="12" font-size="{10.0 * callout_type_mm}" font-weight="bold" text-anchor="middle" fill="#111111">{text}</text></svg></g>

    """
}

// Returns one footprint by itself, for the key.
pub fn symbol(mark: Mark) -> Html {
  drawn = footprint(mark, Slot { x: 0, y: 0, size: square })
  """
    <svg viewBox="0 0 {square} {square}" width="9mm" height="9mm">{drawn}</svg>
    """
}

// A dashed line that's as thick as the floor rules all of the lines across it, however many.
fn grid(width: Int, height: Int) -> Html {
  """
    <g stroke="#d5d5d0" stroke-dasharray="2 {square - 2}">
    <line x1="0" y1="{height / 2}" x2="{width}" y2="{height / 2}" stroke-width="{height}"/>
    <line x1="{width / 2}" y1="0" x2="{width / 2}" y2="{height}" stroke-width="{width}"/></g>
    <rect width="{width}" height="{height}" fill="none" stroke="#999999" stroke-width="4"/>

    """
}

fn corner(area: Area, spot: Spot) -> (Int, Int) {
  ((spot.x - area.low.x) * square, (area.high.y - spot.y) * square)
}

fn middle(area: Area, spot: Spot) -> (Int, Int) {
  (x, y) = corner(area, spot)
  (x + square / 2, y + square / 2)
}

fn trail(area: Area, spots: [Spot]) -> Html {
  points = spots.map(spot => {
    (x, y) = middle(area, spot)
    "{x},{y}"
  })

  """
    <polyline points="{points.join(" ")}" fill="none" stroke="#999999" stroke-width="4" stroke-dasharray="4 9"/>

    """
}

// Returns a slot for each mark. Marks on one square share it out in rows, so none hides another.
fn slots(area: Area, marks: [Mark]) -> List<Slot> {
  var totals = Map<Spot, Int>(), placed = Map<Spot, Int>(), found = List<Slot>()
  for mark in marks { totals.increment(mark.spot) }

  for mark in marks {
    total = totals.get(mark.spot) else panic("every mark's square was counted")
    position = placed.get(mark.spot) else 0
    placed.increment(mark.spot)

    columns = (total - 1).isqrt() + 1
    size = square / columns
    (x, y) = corner(area, mark.spot)
    top = y + (square - total.ceil_div(columns) * size) / 2
    found.push(Slot { x: x + position % columns * size, y: top + position / columns * size, size })
  }

  found
}

fn footprints(area: Area, marks: [Mark]) -> List<Html> {
  var prints = List<Html>()
  for i, slot in slots(area, marks) { prints.push(footprint(marks[i], slot)) }
  prints
}

fn footprint(mark: Mark, slot: Slot) -> Html {
  shade: Shade = if mark.move is none {
    :ghost
  } else if mark.foot is :left {
    :light
  } else {
    :dark
  }

  angle = 90 * Int(mark.facing)
  flip = if mark.foot is :left { -1 } else { 1 }

  // The label is turned back, so that it's upright whichever way the foot points.
  """
    <svg x="{slot.x}" y="{slot.y}" width="{slot.size}" height="{slot.size}" viewBox="-60 -60 120 120">{flag(mark)}{hop_circle(mark)}
    <path transform="rotate({angle}) scale({flip} 1)" d="{outline(mark.move)}" fill="{shade.fill}" stroke="{shade.outline}" stroke-width="3" stroke-dasharray="{shade.dashes}"/>
    <text transform="rotate({angle}) translate(0 -16) rotate({-angle})" y="12" font-size="{font_size(mark)}" font-weight="bold" text-anchor="middle" fill="{shade.ink}">{label(mark)}</text></svg>

    """
}

fn label(mark: Mark) -> Text {
  if mark.call is some(call) { return "{call}" }
  if mark.number == 0 { mark.foot.letter } else { "{mark.number}" }
}

// Returns the size of the label on a footprint that has a square to itself.
fn font_size(mark: Mark) -> Int {
  characters = label(mark).size
  if characters > 2 { 84 / characters } else { 38 }
}

fn outline(move: Move?) -> Text {
  match move {
    none | some(:step) | some(:hop) => sole + heel
    some(:touch) => sole
    some(:point) => toe
  }
}

fn hop_circle(mark: Mark) -> Html {
  if mark.move != :hop { return "" }
  `<circle r="57" fill="none" stroke="#111111" stroke-width="4"/>`
}

fn flag(mark: Mark) -> Html {
  if not mark.is_flagged { return "" }
  """
    <rect x="-56" y="-56" width="112" height="112" fill="#fde8e8" stroke="{red}" stroke-width="7"/><text x="32" y="46" font-size="44" font-weight="bold" fill="{red}">!</text>
    """
}
