// The screen on which a phrase is made up: its floor, its rows, and the selected row in words.
import extra/term_ui as ui
import extra/tui { Frame, Style }
import ./app { App }
import ./danced { DancedPhrase }
import ./dancer { DancedRow }
import ./floor { Spot }
import ./floor_view { Scene, draw_cursor, draw_floor, foot_color, visible_area }
import ./marks { Area, chart_marks }
import ./pen { Pen }
import ./warning_view { red, too_quick_total }
import ./words

// Most phrases travel forward, so the view rests a little ahead of the start.
const resting_center = Spot { x: 0, y: 2 }

// A panel's title has a corner and a space on each side.
const title_margins = 4

pub fn show(app: App) {
  shown = app.shown_phrase()
  (danced, pen) = (DancedPhrase.alone(shown), app.place.pen)
  ui.row(height: :fill, () => {
    ui.with_size((columns, _) => {
      title = words.keeping_end(shown.name, ", {app.place.side.words}", columns - title_margins)
      ui.panel(title, () => {
        ui.canvas((edit frame) => draw_phrase(edit frame, danced, pen))
      })
    })

    ui.panel("Counts", width: :fixed(30), () => row_list(danced, pen.selected))
  })

  // A tune takes a line, and so may a row that's too quick.
  ui.column(height: :fixed(if danced.has_tune { 5 } else { 3 }), padding: (1, 0), () => {
    if words.phrase_summary(shown) is some(summary) { ui.label(summary) }
    caption(danced, pen.selected)
  })
}

fn draw_phrase(edit frame: Frame, danced: DancedPhrase, pen: Pen) {
  passage = danced.passage
  cursor = pen.cursor.spot()
  resting = visible_area(frame, :near, resting_center)
  area = visible_area(frame, :near, scrolled_center(resting, cursor))
  scene = Scene {
    marks: chart_marks(passage.start, passage.rows, danced.timing.calls),
    now: pen.selected,
    weight: passage.dancer_after(pen.selected).weight,
    has_tune: danced.has_tune,
  }

  draw_floor(edit frame, :near, area, scene)
  draw_cursor(edit frame, area, cursor)
}

// Returns the center of the area once it has moved just far enough to take in the cursor.
fn scrolled_center(area: Area, cursor: Spot) -> Spot {
  center = area.center()
  Spot {
    x: center.x + overshoot(cursor.x, area.low.x, area.high.x),
    y: center.y + overshoot(cursor.y, area.low.y, area.high.y),
  }
}

fn overshoot(value: Int, low: Int, high: Int) -> Int {
  if value < low { value - low } else if value > high { value - high } else { 0 }
}

fn row_list(danced: DancedPhrase, selected: Size) {
  passage = danced.passage
  call_width = if danced.has_tune { "(4&)".size } else { 3 }
  indent = " ".repeat(call_width)
  _ = ui.list("rows", passage.rows.size + 1, selected, number => {
    if number == 0 {
      return ui.label("{indent} Start on the {passage.start.weight.name}")
    }

    call = danced.timing.calls[number - 1]
    list_item("{call}".pad_start(call_width), passage.rows[number - 1])
    if call.is_too_quick() { ui.label("{indent} ♪ too quick", style: red) }
  })

  ui.separator()
  ui.label("Ends on the {passage.end.weight.name} {passage.end.facing.arrow}")
  flags = passage.flag_count()
  if flags > 0 {
    ui.label("! {flags.with_noun("count", "counts")} flagged", style: red)
  }

  too_quick_total(danced.too_quick_count())
}

fn list_item(call: Str, row: DancedRow) {
  footprint = row.footprint else return ui.label("{call} hold")
  action = "{footprint.foot.letter} {footprint.move.name}".pad_end(7)
  state = "on {row.after.weight.letter} {row.after.facing.arrow}"
  if row.is_flagged() {
    ui.label("{call} {action} {state} ! stuck", style: red)
  } else {
    ui.label("{call} {action} {state}", style: Style { color: foot_color(footprint.foot) })
  }
}

fn caption(danced: DancedPhrase, selected: Size) {
  if selected == 0 {
    stance = words.stance(danced.passage.start)
    return ui.text("Start {stance}. Press f to start on the other foot.")
  }

  (row, call) = (danced.passage.rows[selected - 1], danced.timing.calls[selected - 1])
  ui.text("{call}. {words.movement(row)}")
  for warning in words.row_warnings(row, call) { ui.text(warning, style: red) }
}
