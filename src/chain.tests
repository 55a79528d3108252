import ./floor { Spot }
import ./samples { corner, put, threes }

test "a phrase that changes feet joins its other side, and not itself" {
  expect joins(threes(), threes().mirrored()) and not joins(threes(), threes())
  expect joins(corner(), corner()) and not joins(corner(), corner().mirrored())
}

test "each phrase sets off from the standing foot" {
  passages = chain([threes(), threes().mirrored(), threes()])
  expect passages.map(passage => passage.end.standing_spot())
    == [Spot { x: 0, y: 3 }, Spot { x: -1, y: 6 }, Spot { x: 0, y: 9 }]
}

test "a phrase that follows a turn goes the new way" {
  passages = chain([corner(), threes()])
  expect passages[1].end == Dancer {
    left: Spot { x: 0, y: 0 },
    right: Spot { x: 2, y: 0 },
    weight: :right,
    facing: :right,
  }
}

test "four corners come back to the start" {
  end = chain([corner(), corner(), corner(), corner()])[3].end
  expect end.left == Spot { x: -1, y: 0 } and end.facing is :front
}

test "a chain stops at the first bad join, even if later phrases would fit" {
  expect chain([threes(), threes(), threes().mirrored()]).size == 1
  expect chain([]).is_empty()
}

test "a closing point doesn't change the foot that a phrase ends on" {
  var pointed = threes()
  pointed.rows.push(put(:left, :point, -1, 4))
  expect ending_foot(pointed) is :right
}

test "a phrase keeps its shape and its flags wherever it's danced" (lead: Phrase, next: Phrase) {
  second = if joins(lead, next) { next } else { next.mirrored() }
  (chained, alone) = (chain([lead, second])[1], rehearse(second))
  for i, row in chained.rows {
    expect row.is_flagged() == alone.rows[i].is_flagged()
    made = row.footprint else continue
    expect chained.start.standing_spot()
        .stride_to(row.after.spot_of(made.foot), chained.start.facing)
      == alone.start.standing_spot().stride_to(made.at.spot(), :front)
  }
}
