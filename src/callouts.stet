// Finds room on the paper for callouts, which are ringed numbers with a line to what they name.
// Lengths are in millimeters, and y grows down the page.

pub data Point { x: F64, y: F64 }

pub data Callout { center: Point, target: Point }

// The space that the callouts have to share with a floor's footprints.
pub data Sheet {
  low: Point,
  high: Point,
  // The center of each footprint's square, and the side of a square.
  feet: List<Point>,
  square: F64,
  // The radius of a callout's ring.
  radius: F64,
}

// The least blank paper around a ring.
const gap = 0.5

// Two places that are any closer than this look like one.
const resolution = 2.0

// A ring is tried this many ways around its target, and at this many distances from it.
const directions = 24
const distances = 3

// With this much room around a floor, a ring of this radius fits beside any square at its edge.
pub fn margin_for(radius: F64) -> F64 { 2.0 * radius + 4.0 }

// Returns a callout for each target, or none if they can't all be told apart on this sheet.
pub fn Sheet.place_callouts(self, targets: [Point]) -> List<Callout>? {
  var placed = List<Callout>()
  for target in targets {
    if placed.any(other => 0.0 < other.target.distance_to(target) < resolution) { return none }
    placed.push(try @candidates(target).first_where(callout => {
      @has_room_for(callout) and placed.all(other => @are_apart(callout, other))
    }))
  }

  placed
}

// The nearest come first, clockwise from the right.
fn Sheet.candidates(self, target: Point) -> List<Callout> {
  List.filled_by(distances * directions, i => {
    reach = @foot_clearance() + gap + F64(i / directions) * 2.0 * (@radius + gap)
    angle = (360.0 * F64(i % directions) / F64(directions)).to_radians()
    center = Point { x: target.x + reach * angle.cos(), y: target.y + reach * angle.sin() }
    Callout { center, target }
  })
}

// A ring whose center is this far from a square's doesn't touch even its corners.
fn Sheet.foot_clearance(self) -> F64 { @square / 2.0.sqrt() + gap + @radius }

// Whether the ring is on the sheet and covers no footprint, and the line runs through none on its
// way. The line can't keep farther from a footprint than its own end is.
fn Sheet.has_room_for(self, callout: Callout) -> Bool {
  Callout { center, target } = callout
  line_clearance = max(@square, resolution) / 2.0
  @low.x + @radius <= center.x <= @high.x - @radius
    and @low.y + @radius <= center.y <= @high.y - @radius
    and @feet.all(
      foot => foot.distance_to(center) >= @foot_clearance()
        and foot.distance_to_line(callout) >= min(line_clearance, foot.distance_to(target))
    )
}

// Whether neither ring touches the other, or the other's line.
fn Sheet.are_apart(self, a: Callout, b: Callout) -> Bool {
  a.center.distance_to(b.center) >= 2.0 * @radius + gap
    and a.center.distance_to_line(b) >= @radius + gap
    and b.center.distance_to_line(a) >= @radius + gap
}

fn Point.distance_to(self, other: Point) -> F64 { (@x - other.x).hypot(@y - other.y) }

fn Point.distance_to_line(self, callout: Callout) -> F64 {
  Callout { center, target } = callout
  (across, down) = (center.x - target.x, center.y - target.y)
  along = ((@x - target.x) * across + (@y - target.y) * down) / (across * across + down * down)
  share = along.clamp(0.0, 1.0)
  @distance_to(Point { x: target.x + share * across, y: target.y + share * down })
}
