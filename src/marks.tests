import ./danced { DancedDance }
import ./dancer { rehearse }
import ./samples { corner, threes }
import ./timing { numbered }

test "marks show both feet, and then each footprint by its row" {
  passage = rehearse(corner())
  expect chart_marks(passage.start, passage.rows, numbered(3, 9)) == [
    Mark { spot: Spot { x: -1, y: 0 }, foot: :left, facing: :front },
    Mark { spot: Spot { x: 1, y: 0 }, foot: :right, facing: :front },
    Mark {
      spot: Spot { x: 1, y: 2 },
      foot: :right,
      facing: :front,
      move: :point,
      label: :row(1, Call { count: 9 }),
    },
    Mark {
      spot: Spot { x: -1, y: 1 },
      foot: :left,
      facing: :right,
      move: :hop,
      label: :row(3, Call { count: 11 }),
    },
  ]
}

test "a floor plan marks where each part begins, and where the last one ends" {
  expect plan_marks(DancedDance.new([corner(), threes()]).parts, 1) == [
    Mark { spot: Spot { x: -1, y: 0 }, foot: :left, facing: :front, move: :step, label: :part(1) },
    Mark { spot: Spot { x: -1, y: 1 }, foot: :left, facing: :right, move: :step, label: :part(2) },
    Mark { spot: Spot { x: 2, y: 0 }, foot: :right, facing: :right },
  ]
}

test "an area is the same when it's rebuilt from its center" (x: i8, y: i8, columns: u8, rows: u8) {
  area = Area.centered(Spot { x, y }, columns, rows)
  expect area.center() == Spot { x, y } and area.columns() == columns and area.rows() == rows
}
