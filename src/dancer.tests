import ./phrase { Move }
import ./samples { corner, hold, put, threes }

fn flags(rows: List<Row>) -> List<Bool> {
  rehearse(Phrase { name: "Test", starts_on: :left, rows }).rows.map(row => row.is_flagged())
}

test "steps transfer the weight, and a hop keeps it" {
  passage = rehearse(threes())
  expect passage.rows.map(row => row.after.weight) == [:left, :right, :left, :right]
  expect passage.end.left == Spot { x: 0, y: 1 } and passage.end.right == Spot { x: 0, y: 3 }
  expect passage.flag_count() == 0
}

test "a point and a hold leave the weight alone, and a turn lasts" {
  var longer = corner()
  longer.rows.push(put(:right, :touch, 0, 1))
  passage = rehearse(longer)
  expect passage.rows.all(row => row.after.weight is :left)
  expect passage.rows.map(row => row.after.facing) == [:front, :front, :right, :right]
}

test "the standing foot can only hop, even on its own square" {
  move = each(Move.all)
  expect flags([put(:left, move, each(-1, 3), 0)]) == [move is not :hop]
  expect flags([put(:right, move, 1, 2)]) == [false]
}

test "a foot is free again after a transfer, but not after a touch or a hold" {
  again = put(:left, :step, -1, 2)
  expect flags([put(:right, :step, 1, 1), again]) == [false, false]
  expect flags([put(:right, :hop, 1, 1), again]) == [false, false]
  expect flags([put(:right, :touch, 1, 1), again]) == [false, true]
  expect flags([hold, again]) == [false, true]
}

test "one mistake doesn't flag the rows after it" {
  expect flags([put(:left, :point, -1, 2), put(:right, :step, 1, 1)]) == [true, false]
}

test "on its own grid, each foot lands where it was placed" (written: Phrase) {
  for row in rehearse(written).rows {
    if row.footprint is some(made) { expect row.after.spot_of(made.foot) == made.at.spot() }
  }
}

test "an empty phrase ends as it starts" {
  expect rehearse(Phrase { name: "Empty", starts_on: :right }).end == Dancer.at_home(:right)
}
