import extra/term_ui as ui
import ./dancer { rehearse }
import ./marks { chart_marks }
import ./phrase { Phrase }
import ./samples { put, threes }
import ./timing { phrase_calls }

fn drawn(written: Phrase, now: Size, zoom: Zoom) -> Frame {
  passage = rehearse(written)
  marks = chart_marks(passage.start, passage.rows, phrase_calls(written))
  var frame = Frame.new((3 * zoom.columns, 4 * zoom.rows))
  area = visible_area(frame, zoom, Spot { x: 0, y: 2 })
  weight = passage.dancer_after(now).weight
  draw_floor(edit frame, zoom, area, Scene { marks, now, weight, has_tune: written.tune != none })
  frame
}

fn rows(frame: Frame) -> List<Text> { frame.text().lines().map(line => "{line.trim_end()}") }

test "a footprint shows its foot, facing, movement and call" {
  expect rows(drawn(threes(), 4, :near)) == [
    "  ·   R↑s   ·",
    "      4",
    "  ·   R↑s   ·",
    "      2",
    "  ·   L↑s   ·",
    "      3",
    " L↑h   ·   R↑",
    " 1",
  ]
  expect rows(drawn(threes(), 4, :far)) == ["· R↑·", "· R↑·", "· L↑·", "L↑· R↑"]
}

test "the standing foot is highlighted" {
  expect ui.highlighted_text(drawn(threes(), 3, :near)).trim() == "L↑s"
  expect ui.highlighted_text(drawn(threes(), 4, :near)).trim() == "R↑s"
}

test "a shared square lists its calls while they fit, with any flags" {
  var written = Phrase { name: "Spot", rows: [put(:left, :hop, 0, 3), put(:left, :step, 0, 3)] }
  expect rows(drawn(written, 1, :near))[..2] == ["  ·   L↑h   ·", "      1,2!"]
  written.rows.push(put(:left, :hop, 0, 3))
  expect rows(drawn(written, 2, :near))[..2] == ["  ·   L↑s   ·", "      2!+"]
}

test "with a tune, footprints show their calls, and a shared square doesn't look too quick" {
  var written = Phrase { ..threes(), tune: :reel, has_lead_in: true }
  written.rows.append([put(:right, :hop, 0, 3), put(:right, :hop, 0, 3)])
  shown = rows(drawn(written, 6, :near))
  expect shown[1] == "      5…" and shown[7] == " (4)"
}
