// The screen on which phrases are chained into a dance.
import extra/term_ui as ui
import extra/tui { Frame, Style }
import ./app { App }
import ./arranger { Arranger }
import ./chain { chain, ending_foot }
import ./dancer { Passage }
import ./floor { Spot }
import ./floor_view { Scene, Zoom, draw_floor, visible_area }
import ./marks { Area, chart_marks }
import ./phrase { Phrase }
import ./timing { numbered }
import ./words

const red = Style { color: :red }

pub fn show(app: App) {
  arranger = app.place.arranger
  dance = app.book.dances[arranger.dance]
  phrases = app.book.phrases_in(dance)
  passages = chain(phrases)
  ui.row(height: :fill, () => {
    ui.panel(dance.name, width: :fill, () => {
      if passages.is_empty() {
        ui.text("Press a to add the first phrase.", align: :center)
      } else {
        ui.canvas((edit frame) => draw_dance(edit frame, passages, arranger))
      }
    })

    ui.panel("Parts", width: :fixed(30), () => part_list(phrases, passages, arranger.selected))
  })

  ui.column(height: :fixed(3), padding: (1, 0), () => caption(phrases, passages, arranger.selected))
}

// If the whole dance doesn't fit, this draws it smaller, and then follows the selected part.
fn draw_dance(edit frame: Frame, passages: [Passage], arranger: Arranger) {
  reached = passages.first_items(arranger.selected)
  last: read Passage? = reached.last()
  now = reached.sum(passage => passage.beats.size)
  dancer = last?.end else passages[0].start
  beats = passages.flat_map(passage => passage.beats)
  scene = Scene {
    marks: chart_marks(passages[0].start, beats, numbered(beats.size, 1)),
    first_lit: now + 1 - (last?.beats.size else 0),
    now,
    weight: dancer.weight,
    has_tune: false,
  }

  whole = Area.around(scene.marks.map(mark => mark.spot))
  zoom: Zoom = if fits(frame, :near, whole) { :near } else { :far }
  center = if fits(frame, zoom, whole) { whole.center() } else { dancer.standing_spot() }
  scrolled = Spot { x: center.x + arranger.scroll.x, y: center.y + arranger.scroll.y }
  draw_floor(edit frame, zoom, visible_area(frame, zoom, scrolled), scene)
}

fn fits(frame: Frame, zoom: Zoom, area: Area) -> Bool {
  visible = visible_area(frame, zoom, area.center())
  visible.has(area.low) and visible.has(area.high)
}

fn part_list(phrases: [Phrase], passages: [Passage], selected: Size) {
  _ = ui.list("parts", phrases.size + 1, selected, row => {
    if row == 0 { return ui.label("    Start") }
    phrase = phrases[row - 1]
    title = "{"{row}".pad_start(3)} {feet(phrase)}"
    if passages.get(row - 1) is some(passage) and passage.flag_count() > 0 {
      ui.label("{title} ! {phrase.name}", style: red)
    } else if row == passages.size + 1 {
      ui.label("{title} ✗ {phrase.name}", style: red)
    } else {
      ui.label("{title} {phrase.name}", style: Style { dim: row > passages.size })
    }
  })

  ui.separator()
  if passages.size < phrases.size {
    ui.label("✗ Part {passages.size + 1} doesn't join", style: red)
  } else {
    ui.label(passages.sum(passage => passage.beats.size).with_noun("count", "counts"))
  }
}

// The foot that the phrase requires, and the one that it ends on.
fn feet(phrase: Phrase) -> Text { "{phrase.starts_on.letter}→{ending_foot(phrase).letter}" }

fn caption(phrases: [Phrase], passages: [Passage], selected: Size) {
  if selected == 0 {
    return ui.text("Press a to add a phrase at the start of the dance.")
  }

  if selected > passages.size {
    ui.text(words.short_bad_join(phrases[passages.size - 1], phrases[passages.size]), style: red)
    return ui.text("Mirror part {passages.size + 1} with m, or add a phrase before it.")
  }

  passage = passages[selected - 1]
  ui.text("Starts {words.stance(passage.start)}.")
  ui.text("Ends {words.stance(passage.end)}.")
  flags = passage.flag_count()
  if flags > 0 {
    ui.text("It has {flags.with_noun("flagged count", "flagged counts")}.", style: red)
  }
}

// Lists both sides of every phrase, and dims those that can't follow the selected part.
pub fn part_dialog(edit app: App, chosen: Size) {
  ui.dialog("parts", "Add a phrase", width: :fixed(60), () => {
    choices = app.book.all_parts()
    row = ui.list("choices", choices.size, chosen, height: :fixed(min(choices.size, 12)), i => {
      phrase = app.book.phrase_for(choices[i])
      joins = app.can_add(choices[i])
      ending = ", {choices[i].side.words}{if joins { "" } else { " (wrong foot)" }}"
      ui.with_size(height: :fixed(1), (columns, _) => {
        title = words.keeping_end("{feet(phrase)} {phrase.name}", ending, columns)
        ui.label(title, style: Style { dim: not joins })
      })
    })

    app.dialog = :choosing_part(row)
    if ui.is_pressed(:enter, help: "add") { app.apply(:add_chosen_part) }
    if ui.is_pressed(:escape, help: "cancel") { app.dialog = none }
    ui.key_help()
  })
}
