import ./dancer { rehearse }
import ./marks { chart_marks }
import ./paper { between }
import ./phrase { Phrase, Row }
import ./samples { put }
import ./timing { numbered }

fn mark_at(x: Int, y: Int) -> Mark { Mark { spot: Spot { x, y }, foot: :left, facing: :front } }

fn overlap(a: Slot, b: Slot) -> Bool {
  a.x < b.x + b.size and b.x < a.x + a.size and a.y < b.y + b.size and b.y < a.y + a.size
}

type Near = Int where -1 <= it <= 1

test "each footprint is inside its own square, and none hides another" (
  places: List<(Near, Near)>,
) {
  marks = [mark_at(0, 0)] + places.map(((x, y)) => mark_at(x, y))
  area = diagram_area(marks.map(mark => mark.spot))
  found = slots(area, marks)
  expect found.size == marks.size
  for i, slot in found {
    (x, y) = corner(area, marks[i].spot)
    expect area.has(marks[i].spot) and slot.size > 0
    expect x <= slot.x <= x + square - slot.size and y <= slot.y <= y + square - slot.size
    expect not found[..i].any(other => overlap(slot, other))
  }
}

test "the front of the room is at the top, and the right wall on the right" {
  marks = [mark_at(-2, 4), mark_at(2, 0)]
  expect slots(diagram_area(marks.map(mark => mark.spot)), marks)
    == [Slot { x: 0, y: 0, size: 120 }, Slot { x: 480, y: 480, size: 120 }]
}

test "footprints that share a square are in the order that they're danced, line by line" {
  marks = List.filled(3, mark_at(0, 0))
  expect slots(Area { low: marks[0].spot, high: marks[0].spot }, marks) == [
    Slot { x: 0, y: 0, size: 60 },
    Slot { x: 60, y: 0, size: 60 },
    Slot { x: 0, y: 60, size: 60 },
  ]
}

test "the grid's lines are one square apart" {
  dashes = between(grid(600, 600).text(), `stroke-dasharray="`, `"`)[0]
  expect dashes.words().filter_map(length => length.to_int()).sum() == square
}

test "a drawing of the whole floor is still small" {
  rows: List<Row> = [put(:right, :step, 9999, 9999), put(:left, :step, -9999, -9999)]
  passage = rehearse(Phrase { name: "Far", rows })
  marks = chart_marks(passage.start, passage.rows, numbered(2, 1))
  area = diagram_area(marks.map(mark => mark.spot))
  expect Drawing.new(area, marks, []).plain().text().size < 4000
  expect chart_diagram(area, marks, []).text().size < 4000
}
