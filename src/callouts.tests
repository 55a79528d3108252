type Near = Int where 0 <= it <= 12
type Side = Int where 1 <= it <= 160
type Radius = Int where 3 <= it <= 7

fn sheet_for(squares: [(Near, Near)], tenths: Side, radius: Radius) -> Sheet {
  (square, margin) = (F64(tenths) / 10.0, margin_for(F64(radius)))
  feet = squares.map(((x, y)) => Point { x: (F64(x) + 0.5) * square, y: (F64(y) + 0.5) * square })
  Sheet {
    low: Point { x: -margin, y: -margin },
    high: Point { x: 13.0 * square + margin, y: 13.0 * square + margin },
    feet,
    square,
    radius: F64(radius),
  }
}

// Keeps the lines out of every footprint's square, as on a floor plan.
fn place(sheet: Sheet, targets: [Point]) -> List<Callout>? {
  sheet.place_callouts(targets, whole_squares(sheet.feet, sheet.square))
}

fn points_along(callout: Callout) -> List<Point> {
  List.filled_by(51, i => Point {
    x: callout.target.x + (callout.center.x - callout.target.x) * F64(i) / 50.0,
    y: callout.target.y + (callout.center.y - callout.target.y) * F64(i) / 50.0,
  })
}

test "no ring covers a footprint, and no line runs through another ring or footprint" (
  squares: List<(Near, Near)>,
  tenths: Side,
  radius: Radius,
) {
  sheet = sheet_for(squares, tenths, radius)
  placed = place(sheet, sheet.feet) else return
  expect placed.map(callout => callout.target) == sheet.feet
  for callout in placed {
    expect sheet.feet.all(
      foot => foot.distance_to(callout.center) > sheet.radius + sheet.square / 2.0
    )
    for point in points_along(callout) {
      for other in placed {
        expect other == callout or point.distance_to(other.center) > sheet.radius
        expect other.target == callout.target
          or point.distance_to(other.target) > 0.49 * sheet.square
      }
    }
  }
}

test "a long number has room in the corner of a vast floor" {
  sheet = sheet_for([(0, 0), (1, 0)], 1, 6)
  expect place(sheet, sheet.feet[..1]) is not none
}

test "there's always room for one number, wherever its part ends" (
  start: (Near, Near),
  finish: (Near, Near),
  tenths: Side,
  radius: Radius,
) {
  sheet = sheet_for([start, finish], tenths, radius)
  expect place(sheet, sheet.feet[..1]) is not none
}

// Positive on one side of the callout's line, and negative on the other.
fn side_of(point: Point, callout: Callout) -> F64 {
  Callout { tail, target, .. } = callout
  (target.x - tail.x) * (point.y - tail.y) - (target.y - tail.y) * (point.x - tail.x)
}

fn straddles(a: Callout, b: Callout) -> Bool { side_of(a.tail, b) * side_of(a.target, b) < -0.001 }

test "callouts that are lined up are apart and off the floor, and their lines don't cross" (
  squares: List<(Near, Near)>,
  tenths: Side,
  radius: Radius,
) {
  var sheet = sheet_for(squares + [(12, 12)], tenths, radius)
  placed = sheet.line_up(sheet.feet)
  expect placed.map(callout => callout.target) == sheet.feet
  for i, callout in placed {
    expect callout.center.x - sheet.radius > 13.0 * sheet.square
    expect sheet.low.y + sheet.radius <= callout.center.y <= sheet.high.y - sheet.radius
    for other in placed[..i] {
      expect callout.center.distance_to(other.center) > 2.0 * sheet.radius
      expect not (straddles(callout, other) and straddles(other, callout))
    }
  }
}
