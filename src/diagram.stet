// Draws footprints on a floor grid as SVG, for paper. Feet and movements differ in shape and shade,
// so that a chart survives a black-and-white photocopy.
import markup
import ./floor { Spot }
import ./marks { Area, Mark }
import ./phrase { Foot, Move }

// The side of a square in the drawing's units, and on paper if there's room.
const square = 120
const square_mm = 16

// A chart has at least this many squares each way, so that the floor around the feet shows.
const min_squares = 5

const red = "#c4161c"

// The outlines are of a right foot that points up, in a square that's centered on (0, 0).
const sole = "M-8,-52 C14,-54 28,-34 27,-14 C26,0 20,8 18,16 L-15,16 C-16,6 -27,-4 -27,-22 C-27,-40 -20,-51 -8,-52Z"
const heel = "M-15,23 L18,23 L18,35 C18,56 -15,56 -15,35Z"
const toe = "M-3,-58 C12,-44 29,-22 27,-6 C24,16 -24,16 -27,-6 C-28,-24 -16,-44 -3,-58Z"

table Shade | fill: Str | ink: Str  | outline: Str | dashes: Str {
  light     | "#ffffff" | "#111111" | "#111111"    | "none"
  dark      | "#14532d" | "#ffffff" | "#14532d"    | "none"
  ghost     | "#f1f1ee" | "#666666" | "#888888"    | "7 5"
}

// The part of a square that one mark has, by its top left corner.
data Slot { x: Int, y: Int, size: Int }

// Returns the squares that a diagram of these spots covers.
pub fn diagram_area(spots: [Spot]) -> Area {
  claim every spot in spots {
    result.low.x <= spot.x <= result.high.x and result.low.y <= spot.y <= result.high.y
  }

  used = Area.around(spots)
  Area.centered(used.center(), max(used.columns(), min_squares), max(used.rows(), min_squares))
}

// Each trail is a dotted line through those squares, under the footprints.
pub fn diagram(area: Area, marks: [Mark], trails: [List<Spot>]) -> Html {
  (width, height) = (area.columns() * square, area.rows() * square)
  lines = trails.map(spots => trail(area, spots))
  var prints = List<Html>()
  for i, slot in slots(area, marks) { prints.push(footprint(marks[i], slot)) }

  """
    <svg class="floor" viewBox="0 0 {width} {height}" width="{area.columns() * square_mm}mm" height="{area.rows() * square_mm}mm">
    {grid(width, height)}{lines}{prints}</svg>
    """
}

// Returns one footprint by itself, for the key.
pub fn symbol(mark: Mark) -> Html {
  drawn = footprint(mark, Slot { x: 0, y: 0, size: square })
  """
    <svg viewBox="0 0 {square} {square}" width="9mm" height="9mm">{drawn}</svg>
    """
}

// A dashed line that's as thick as the floor rules all of the lines across it, however many.
fn grid(width: Int, height: Int) -> Html {
  """
    <g stroke="#d5d5d0" stroke-dasharray="2 {square - 2}">
    <line x1="0" y1="{height / 2}" x2="{width}" y2="{height / 2}" stroke-width="{height}"/>
    <line x1="{width / 2}" y1="0" x2="{width / 2}" y2="{height}" stroke-width="{width}"/></g>
    <rect width="{width}" height="{height}" fill="none" stroke="#999999" stroke-width="4"/>

    """
}

fn corner(area: Area, spot: Spot) -> (Int, Int) {
  ((spot.x - area.low.x) * square, (area.high.y - spot.y) * square)
}

fn trail(area: Area, spots: [Spot]) -> Html {
  points = spots.map(spot => {
    (x, y) = corner(area, spot)
    "{x + square / 2},{y + square / 2}"
  })

  """
    <polyline points="{points.join(" ")}" fill="none" stroke="#999999" stroke-width="4" stroke-dasharray="4 9"/>

    """
}

// Returns a slot for each mark. Marks on one square share it out in rows, so none hides another.
fn slots(area: Area, marks: [Mark]) -> List<Slot> {
  var totals = Map<Spot, Int>(), placed = Map<Spot, Int>(), found = List<Slot>()
  for mark in marks { totals.increment(mark.spot) }

  for mark in marks {
    total = totals.get(mark.spot) else panic("every mark's square was counted")
    position = placed.get(mark.spot) else 0
    placed.increment(mark.spot)

    columns = (total - 1).isqrt() + 1
    size = square / columns
    (x, y) = corner(area, mark.spot)
    top = y + (square - total.ceil_div(columns) * size) / 2
    found.push(Slot { x: x + position % columns * size, y: top + position / columns * size, size })
  }

  found
}

fn footprint(mark: Mark, slot: Slot) -> Html {
  shade: Shade = if mark.move is none {
    :ghost
  } else if mark.foot is :left {
    :light
  } else {
    :dark
  }

  label: Text = if mark.number == 0 { mark.foot.letter } else { "{mark.number}" }
  angle = 90 * Int(mark.facing)
  flip = if mark.foot is :left { -1 } else { 1 }

  // The label is turned back, so that it's upright whichever way the foot points.
  """
    <svg x="{slot.x}" y="{slot.y}" width="{slot.size}" height="{slot.size}" viewBox="-60 -60 120 120">{flag(mark)}{ring(mark)}
    <path transform="rotate({angle}) scale({flip} 1)" d="{outline(mark.move)}" fill="{shade.fill}" stroke="{shade.outline}" stroke-width="3" stroke-dasharray="{shade.dashes}"/>
    <text transform="rotate({angle}) translate(0 -16) rotate({-angle})" y="12" font-size="{if label.size > 2 { 84 / label.size } else { 38 }}" font-weight="bold" text-anchor="middle" fill="{shade.ink}">{label}</text></svg>

    """
}

fn outline(move: Move?) -> Text {
  match move {
    none | some(:step) | some(:hop) => sole + heel
    some(:touch) => sole
    some(:point) => toe
  }
}

fn ring(mark: Mark) -> Html {
  if mark.move != :hop { return "" }
  `<circle r="57" fill="none" stroke="#111111" stroke-width="4"/>`
}

fn flag(mark: Mark) -> Html {
  if not mark.is_flagged { return "" }
  """
    <rect x="-56" y="-56" width="112" height="112" fill="#fde8e8" stroke="{red}" stroke-width="7"/><text x="32" y="46" font-size="44" font-weight="bold" fill="{red}">!</text>
    """
}
