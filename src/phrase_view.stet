// The screen on which a phrase is made up: its floor, its counts, and the selected count in words.
import extra/term_ui as ui
import extra/tui { Frame, Style }
import ./app { App }
import ./dancer { Beat, Passage, rehearse }
import ./floor { Spot }
import ./floor_view { Scene, draw_cursor, draw_floor, foot_color, visible_area }
import ./marks { Area, chart_marks }
import ./pen { Pen }
import ./words

// Most phrases travel forward, so the view rests a little ahead of the start.
const resting_center = Spot { x: 0, y: 2 }

// A panel's title has a corner and a space on each side.
const title_margins = 4

pub fn show(app: App) {
  shown = app.shown_phrase()
  passage = rehearse(shown)
  ui.row(height: :fill, () => {
    ui.with_size((columns, _) => {
      title = words.keeping_end(shown.name, ", {app.place.side.words}", columns - title_margins)
      ui.panel(title, () => {
        ui.canvas((edit frame) => draw_phrase(edit frame, passage, app.place.pen))
      })
    })

    ui.panel("Counts", width: :fixed(30), () => count_list(passage, app.place.pen.selected))
  })

  ui.column(height: :fixed(3), padding: (1, 0), () => caption(passage, app.place.pen.selected))
}

fn draw_phrase(edit frame: Frame, passage: Passage, pen: Pen) {
  cursor = pen.cursor.spot()
  resting = visible_area(frame, :near, resting_center)
  area = visible_area(frame, :near, scrolled_center(resting, cursor))
  scene = Scene {
    marks: chart_marks(passage.start, passage.beats, 1),
    now: pen.selected,
    weight: passage.dancer_after(pen.selected).weight,
  }

  draw_floor(edit frame, :near, area, scene)
  draw_cursor(edit frame, area, cursor)
}

// Returns the center of the area once it has moved just far enough to take in the cursor.
fn scrolled_center(area: Area, cursor: Spot) -> Spot {
  center = area.center()
  Spot {
    x: center.x + overshoot(cursor.x, area.low.x, area.high.x),
    y: center.y + overshoot(cursor.y, area.low.y, area.high.y),
  }
}

fn overshoot(value: Int, low: Int, high: Int) -> Int {
  if value < low { value - low } else if value > high { value - high } else { 0 }
}

fn count_list(passage: Passage, selected: Size) {
  _ = ui.list("counts", passage.beats.size + 1, selected, row => {
    if row == 0 {
      ui.label("    Start on the {passage.start.weight.name}")
    } else {
      count_row(row, passage.beats[row - 1])
    }
  })

  ui.separator()
  ui.label("Ends on the {passage.end.weight.name} {passage.end.facing.arrow}")
  flags = passage.flag_count()
  if flags > 0 {
    ui.label("! {flags.with_noun("count", "counts")} flagged", style: Style { color: :red })
  }
}

fn count_row(number: Size, beat: Beat) {
  count = "{number}".pad_start(3)
  footprint = beat.footprint else return ui.label("{count} hold")
  action = "{footprint.foot.letter} {footprint.move.name}".pad_end(7)
  state = "on {beat.after.weight.letter} {beat.after.facing.arrow}"
  if beat.is_flagged() {
    ui.label("{count} {action} {state} ! stuck", style: Style { color: :red })
  } else {
    ui.label("{count} {action} {state}", style: Style { color: foot_color(footprint.foot) })
  }
}

fn caption(passage: Passage, selected: Size) {
  if selected == 0 {
    return ui.text("Start {words.stance(passage.start)}. Press f to start on the other foot.")
  }

  beat = passage.beats[selected - 1]
  ui.text("{selected}. {words.movement(beat)}")
  if words.warning(beat) is some(warning) { ui.text(warning, style: Style { color: :red }) }
}
