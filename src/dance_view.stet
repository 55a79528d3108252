// The screen on which phrases are chained into a dance.
import extra/term_ui as ui
import extra/tui { Frame, Style }
import ./app { App }
import ./arranger { Arranger }
import ./chain { chain, ending_foot }
import ./dance_timing { DanceTiming, PartTiming, time_dance }
import ./dancer { Passage }
import ./floor { Spot }
import ./floor_view { Scene, Zoom, draw_floor, visible_area }
import ./keys
import ./marks { Area, chart_marks }
import ./phrase { Phrase }
import ./timing { too_quick_count }
import ./warning_view { red, red_if, too_quick_total }
import ./words

pub fn show(app: App) {
  arranger = app.place.arranger
  dance = app.book.dances[arranger.dance]
  phrases = app.book.phrases_in(dance)
  passages = chain(phrases)
  timed = time_dance(phrases, passages.size)
  ui.row(height: :fill, () => {
    ui.panel(dance.name, width: :fill, () => {
      if passages.is_empty() {
        ui.text("Press a to add the first phrase.", align: :center)
      } else {
        ui.canvas((edit frame) => draw_dance(edit frame, passages, timed, arranger))
      }
    })

    ui.panel(
      "Parts",
      width: :fixed(30),
      () => part_list(phrases, passages, timed, arranger.selected),
    )
  })

  // A tune takes a line, and so does the selected part's bar.
  ui.column(height: :fixed(if timed.music is :no_tune { 3 } else { 5 }), padding: (1, 0), () => {
    if words.dance_summary(timed) is some(summary) {
      ui.label(summary, style: red_if(timed.music is :mixed))
    }

    caption(phrases, passages, timed, arranger.selected)
  })
}

// If the whole dance doesn't fit, this draws it smaller, and then follows the selected part.
fn draw_dance(edit frame: Frame, passages: [Passage], timed: DanceTiming, arranger: Arranger) {
  reached = passages.first_items(arranger.selected)
  last: read Passage? = reached.last()
  now = reached.sum(passage => passage.rows.size)
  dancer = last?.end else passages[0].start
  rows = passages.flat_map(passage => passage.rows)
  scene = Scene {
    marks: chart_marks(passages[0].start, rows, timed.parts.flat_map(part => part.calls)),
    first_lit: now + 1 - (last?.rows.size else 0),
    now,
    weight: dancer.weight,
    has_tune: timed.music is :tune(_),
  }

  whole = Area.around(scene.marks.map(mark => mark.spot))
  zoom: Zoom = if fits(frame, :near, whole) { :near } else { :far }
  center = if fits(frame, zoom, whole) { whole.center() } else { dancer.standing_spot() }
  scrolled = Spot { x: center.x + arranger.scroll.x, y: center.y + arranger.scroll.y }
  draw_floor(edit frame, zoom, visible_area(frame, zoom, scrolled), scene)
}

fn fits(frame: Frame, zoom: Zoom, area: Area) -> Bool {
  visible = visible_area(frame, zoom, area.center())
  visible.has(area.low) and visible.has(area.high)
}

fn part_list(phrases: [Phrase], passages: [Passage], timed: DanceTiming, selected: Size) {
  _ = ui.list("parts", phrases.size + 1, selected, row => {
    if row == 0 { return ui.label("    Start") }
    phrase = phrases[row - 1]
    title = "{"{row}".pad_start(3)} {feet(phrase)}"
    signs: Text = if row > passages.size {
      ""
    } else {
      warning_signs(passages[row - 1], timed.parts[row - 1])
    }

    if not signs.is_empty() {
      ui.label("{title} {signs} {phrase.name}", style: red)
    } else if row == passages.size + 1 {
      ui.label("{title} ✗ {phrase.name}", style: red)
    } else {
      ui.label("{title} {phrase.name}", style: Style { dim: row > passages.size })
    }
  })

  ui.separator()
  if passages.size < phrases.size {
    ui.label("✗ Part {passages.size + 1} doesn't join", style: red)
  } else {
    ui.label(timed.length.with_noun("count", "counts"))
  }

  off = timed.parts.count(part => part.is_off_the_bar())
  if off > 0 {
    ui.label("♪ {off.with_noun("part", "parts")} off the bar", style: red)
  }

  too_quick_total(timed.parts.sum(part => too_quick_count(part.calls)))
}

// Timing has a sign of its own, so that it doesn't hide a weight flag.
fn warning_signs(passage: Passage, part: PartTiming) -> Text {
  var signs = ""
  if passage.flag_count() > 0 { signs.add("!") }
  if part.is_off_the_bar() or too_quick_count(part.calls) > 0 { signs.add("♪") }
  signs
}

// The foot that the phrase requires, and the one that it ends on.
fn feet(phrase: Phrase) -> Text { "{phrase.starts_on.letter}→{ending_foot(phrase).letter}" }

fn caption(phrases: [Phrase], passages: [Passage], timed: DanceTiming, selected: Size) {
  if selected == 0 {
    return ui.text("Press a to add a phrase at the start of the dance.")
  }

  if selected > passages.size {
    joined = passages.size
    ui.text(words.short_bad_join(phrases[joined - 1], phrases[joined]), style: red)
    return ui.text(
      "Select part {joined + 1} to mirror it with m, or part {joined} to add a phrase with a."
    )
  }

  part_caption(passages[selected - 1], timed.parts[selected - 1])
}

fn part_caption(passage: Passage, part: PartTiming) {
  ui.text("Starts {words.stance(passage.start)}.")
  ui.text("Ends {words.stance(passage.end)}.")
  if part.count_one is some(place) {
    ui.text(words.count_one(place), style: red_if(part.is_off_the_bar()))
  }

  var faults = List<Text>()
  flags = passage.flag_count()
  if flags > 0 {
    faults.push(flags.with_noun("flagged count", "flagged counts"))
  }

  too_quick = part.calls.filter(call => call.is_too_quick()).map(call => "{call}")
  if too_quick.size > 0 {
    faults.push("{too_quick.size.with_noun("row", "rows")} too quick: {too_quick.join(" ")}")
  }

  if faults.size > 0 { ui.label("It has {faults.join(", and ")}.", style: red) }
}

// Lists both sides of every phrase, and dims those that can't follow the selected part.
pub fn part_dialog(edit app: App, chosen: Size) {
  ui.dialog("parts", "Add a phrase", width: :fixed(60), () => {
    choices = app.book.all_parts()
    row = ui.list("choices", choices.size, chosen, height: :fixed(min(choices.size, 12)), i => {
      phrase = app.book.phrase_for(choices[i])
      joins = app.can_add(choices[i])
      ending = ", {choices[i].side.words}{if joins { "" } else { " (wrong foot)" }}"
      ui.with_size(height: :fixed(1), (columns, _) => {
        title = words.keeping_end("{feet(phrase)} {phrase.name}", ending, columns)
        ui.label(title, style: Style { dim: not joins })
      })
    })

    app.dialog = :choosing_part(row)
    keys.handle_part_dialog(edit app)
    ui.key_help()
  })
}
