import ./samples { corner, hold, hops, put, threes }

fn after(take written: Phrase, strokes: [Stroke]) -> Phrase {
  var pen = Pen {}, draft = written
  for stroke in strokes { pen.apply(edit draft, stroke) }
  draft
}

test "a footprint is placed at the cursor, and then marked and turned" {
  strokes: [Stroke] = [
    :move_cursor(:front),
    :move_cursor(:left),
    :place(:left),
    :mark(:hop),
    :turn(1),
  ]
  expect after(Phrase { name: "New" }, strokes).rows == [put(:left, :hop, -1, 1, turn: 1)]
}

test "a new row goes after the selected one" {
  rows = corner().rows
  expect after(corner(), [:next, :place(:left), :hold]).rows
    == [rows[0], put(:left, :step, 1, 2), hold, rows[1], rows[2]]
}

test "erasing a row closes the gap, and selects the one before" {
  expect after(threes(), [:last, :previous, :erase, :erase]).rows
    == [threes().rows[0], threes().rows[3]]
}

test "a footprint that's moved keeps its mark, and a held row gets the free foot" {
  moved = after(corner(), [:last, :move_cursor(:back), :move_here, :previous, :move_here])
  expect moved.rows[1..] == [put(:right, :step, -1, 0), put(:left, :hop, -1, 0, turn: 1)]
}

test "swapping changes a row's foot, or at the start the foot that's required" {
  expect after(corner(), [:next, :swap_foot]).rows[0] == put(:left, :point, 1, 2)
  expect after(corner(), [:swap_foot]) == Phrase { ..corner(), starts_on: :right }
}

test "a stroke that makes no sense is refused" {
  expect after(corner(), [:mark(:hop)]) fails :no_footprint
  expect after(corner(), [:next, :next, :turn(1)]) fails :no_footprint
  expect after(corner(), [each(Stroke.erase, Stroke.move_here)]) fails :no_row
  expect after(corner(), [:last, :turn(4)]) fails :full_turn

  far = Phrase { name: "Far", rows: [put(:right, :step, 9999, -9999)] }
  expect after(far, [:next, :move_cursor(each(Facing.right, Facing.back))]) fails :edge
}

test "the tunes go round, and the marks are kept while there's none" {
  var pen = Pen {}, draft = hops(none, "ix&")
  for tune in [Tune.reel, :jig, :slip_jig, :hornpipe] {
    pen.apply(edit draft, :next_tune)
    expect draft == hops(tune, "ix&")
  }

  expect after(draft, [:next_tune]) == hops(none, "ix&")
}

test "a quick row and a lead-in need a tune, and Start can't be quick" {
  expect after(hops(none, "x"), [
    each(Stroke.first, Stroke.last),
    each(Stroke.toggle_quick, Stroke.toggle_lead_in),
  ]) fails :no_tune
  expect after(hops(:jig, "x"), [:toggle_quick]) fails :no_row
  expect after(hops(:jig, "xx"), [:toggle_lead_in, :last, :toggle_quick]) == hops(:jig, "ix&")
  expect after(hops(:jig, "ix&"), [:last, :toggle_quick, :toggle_lead_in]) == hops(:jig, "xx")
}

test "a new row is whole, and a quick hold that's given a footprint is still quick" {
  strokes: [Stroke] = [:last, :hold, :toggle_quick, :move_here, :place(:left), :hold]
  expect after(hops(:jig, "&"), strokes).rows.map(row => row.is_quick) == [true, true, false, false]
}

test "no strokes move the selection off the phrase" (written: Phrase, strokes: List<Stroke>) {
  var pen = Pen {}, draft = written
  for stroke in strokes {
    pen.apply(edit draft, stroke) catch Refusal(_) {}
    expect pen.selected <= draft.rows.size
  }
}
