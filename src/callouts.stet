// Finds room on the paper for callouts, which are ringed numbers with a line to what they name.
// Lengths are in millimeters, and y grows down the page.

pub data Point { x: F64, y: F64 }

// The ring is around `center`, and the line runs from `tail` to `target`.
pub data Callout { center: Point, tail: Point, target: Point }

// The middle of a footprint, and how far from it the lines to other footprints have to keep.
pub data Obstacle { center: Point, clearance: F64 }

// The space that the callouts have to share with a floor's footprints.
pub data Sheet {
  low: Point,
  high: Point,
  // The center of each footprint's square, and the side of a square.
  feet: List<Point>,
  square: F64,
  // The radius of a callout's ring.
  radius: F64,
}

// The least blank paper around a ring.
const gap = 0.5

// Two places that are any closer than this look like one.
const resolution = 2.0

// The middles of two squares side by side are a whole side apart. This share of a side leaves them
// out, even if rounding has brought them a little closer.
const within_a_square = 0.99

// A ring is tried this many ways around its target, and at this many distances from it.
const directions = 24
const distances = 3

// With this much room around a floor, a ring of this radius fits beside any square at its edge.
pub fn margin_for(radius: F64) -> F64 { 2.0 * radius + 4.0 }

// Keeps the lines out of these squares altogether.
pub fn whole_squares(feet: [Point], square: F64) -> List<Obstacle> {
  feet.map(center => Obstacle { center, clearance: max(square, resolution) / 2.0 })
}

// Returns a callout for each target, or none if they can't all be told apart on this sheet.
pub fn Sheet.place_callouts(self, targets: [Point], obstacles: [Obstacle]) -> List<Callout>? {
  var placed = List<Callout>()
  for target in targets {
    if placed.any(other => 0.0 < other.target.distance_to(target) < resolution) { return none }
    placed.push(try @candidates(target, obstacles).first_where(callout => {
      @has_room_for(callout, obstacles) and placed.all(other => @are_apart(callout, other))
    }))
  }

  placed
}

// Returns a callout for each target, in a column down the right margin. There's always room, since
// the sheet is lengthened if it has to be.
pub fn Sheet.line_up(edit self, targets: [Point]) -> List<Callout> {
  spacing = max(2.0 * @radius + gap, (@high.y - @low.y) / F64(targets.size))
  @high.y = max(@high.y, @low.y + spacing * F64(targets.size))

  var waiting = List.filled_by(targets.size, i => i), placed = Map<Int, Callout>()
  for row in 0..targets.size {
    center = Point { x: @high.x - @radius, y: @low.y + (F64(row) + 0.5) * spacing }

    // A line that leaves from the ring's left edge meets no other ring. It goes to the target that
    // looks highest from there, so no later line crosses it.
    tail = Point { x: center.x - @radius, y: center.y }
    highest = waiting.find_min_by(i => (targets[i].y - tail.y) / (tail.x - targets[i].x))
    chosen = waiting.remove(highest else panic("each row has a target"))
    placed[chosen] = Callout { center, tail, target: targets[chosen] }
  }

  List.filled_by(targets.size, i => placed[i])
}

// Those that lead away from footprints that share the square come first. Otherwise the nearest do,
// clockwise from the right.
fn Sheet.candidates(self, target: Point, obstacles: [Obstacle]) -> List<Callout> {
  around = List.filled_by(distances * directions, i => {
    reach = @foot_clearance() + gap + F64(i / directions) * 2.0 * (@radius + gap)
    angle = (360.0 * F64(i % directions) / F64(directions)).to_radians()
    center = Point { x: target.x + reach * angle.cos(), y: target.y + reach * angle.sin() }
    Callout { center, tail: center, target }
  })

  middles = obstacles.map(obstacle => obstacle.center)
  neighbors = middles.filter(middle => 0.0 < middle.distance_to(target) < within_a_square * @square)
  if neighbors.is_empty() { return around }
  around.sorted_by(callout => crowding(callout, neighbors))
}

// Returns how squarely the line heads for a neighbor, from -100 to 100. It's rounded so that rings
// in the same direction tie.
fn crowding(callout: Callout, neighbors: [Point]) -> F64 {
  Callout { center, target, .. } = callout
  (across, down) = (center.x - target.x, center.y - target.y)
  var most = -1.0
  for other in neighbors {
    along = (other.x - target.x) * across + (other.y - target.y) * down
    most = max(most, along / (other.distance_to(target) * center.distance_to(target)))
  }

  (100.0 * most).round()
}

// A ring whose center is this far from a square's doesn't touch even its corners.
fn Sheet.foot_clearance(self) -> F64 { @square / 2.0.sqrt() + gap + @radius }

// Whether the ring is on the sheet and covers no footprint, and the line runs through none on its
// way. The line can't keep farther from a footprint than its own end is.
fn Sheet.has_room_for(self, callout: Callout, obstacles: [Obstacle]) -> Bool {
  Callout { center, target, .. } = callout
  @low.x + @radius <= center.x <= @high.x - @radius
    and @low.y + @radius <= center.y <= @high.y - @radius
    and @feet.all(foot => foot.distance_to(center) >= @foot_clearance())
    and obstacles.all(
      obstacle => obstacle.center.distance_to_line(callout)
        >= min(obstacle.clearance, obstacle.center.distance_to(target))
    )
}

// Whether neither ring touches the other, or the other's line.
fn Sheet.are_apart(self, a: Callout, b: Callout) -> Bool {
  a.center.distance_to(b.center) >= 2.0 * @radius + gap
    and a.center.distance_to_line(b) >= @radius + gap
    and b.center.distance_to_line(a) >= @radius + gap
}

fn Point.distance_to(self, other: Point) -> F64 { (@x - other.x).hypot(@y - other.y) }

fn Point.distance_to_line(self, callout: Callout) -> F64 {
  Callout { tail, target, .. } = callout
  (across, down) = (tail.x - target.x, tail.y - target.y)
  along = ((@x - target.x) * across + (@y - target.y) * down) / (across * across + down * down)
  share = along.clamp(0.0, 1.0)
  @distance_to(Point { x: target.x + share * across, y: target.y + share * down })
}
