// The screen on which phrases are chained into a dance.
import extra/term_ui as ui
import extra/tui { Frame, Style }
import ./app { App }
import ./arranger { Arranger }
import ./chain { ending_foot }
import ./danced { BadJoin, DancedDance, DancedPhrase }
import ./floor { Spot }
import ./floor_view { Scene, Zoom, draw_floor, visible_area }
import ./keys
import ./marks { Area, chart_marks }
import ./phrase { Phrase }
import ./warning_view { red, red_if, too_quick_total }
import ./words

pub fn show(app: App) {
  arranger = app.place.arranger
  dance = app.book.dances[arranger.dance]
  danced = DancedDance.new(app.book.phrases_in(dance))
  ui.row(height: :fill, () => {
    ui.panel(dance.name, width: :fill, () => {
      if danced.parts.is_empty() {
        ui.text("Press a to add the first phrase.", align: :center)
      } else {
        ui.canvas((edit frame) => draw_dance(edit frame, danced, arranger))
      }
    })

    ui.panel("Parts", width: :fixed(30), () => part_list(danced, arranger.selected))
  })

  // A tune takes a line, and so does the selected part's bar.
  ui.column(height: :fixed(if danced.music is :no_tune { 3 } else { 5 }), padding: (1, 0), () => {
    if words.dance_summary(danced.music, danced.length) is some(summary) {
      ui.label(summary, style: red_if(danced.music is :mixed))
    }

    caption(danced, arranger.selected)
  })
}

// If the whole dance doesn't fit, this draws it smaller, and then follows the selected part.
fn draw_dance(edit frame: Frame, danced: DancedDance, arranger: Arranger) {
  start = danced.parts[0].passage.start
  reached = danced.parts.first_items(arranger.selected)
  last: read DancedPhrase? = reached.last()
  now = reached.sum(part => part.passage.rows.size)
  dancer = last?.passage.end else start
  rows = danced.parts.flat_map(part => part.passage.rows)
  scene = Scene {
    marks: chart_marks(start, rows, danced.parts.flat_map(part => part.timing.calls)),
    first_lit: now + 1 - (last?.passage.rows.size else 0),
    now,
    weight: dancer.weight,
    has_tune: danced.music is :tune(_),
  }

  whole = Area.around(scene.marks.map(mark => mark.spot))
  zoom: Zoom = if fits(frame, :near, whole) { :near } else { :far }
  center = if fits(frame, zoom, whole) { whole.center() } else { dancer.standing_spot() }
  scrolled = Spot { x: center.x + arranger.scroll.x, y: center.y + arranger.scroll.y }
  draw_floor(edit frame, zoom, visible_area(frame, zoom, scrolled), scene)
}

fn fits(frame: Frame, zoom: Zoom, area: Area) -> Bool {
  visible = visible_area(frame, zoom, area.center())
  visible.has(area.low) and visible.has(area.high)
}

fn part_list(danced: DancedDance, selected: Size) {
  _ = ui.list("parts", danced.phrases.size + 1, selected, number => {
    if number == 0 { ui.label("    Start") } else { list_item(danced, number) }
  })

  ui.separator()
  if danced.bad_join() is some(join) {
    ui.label("✗ Part {join.part} doesn't join", style: red)
  } else {
    ui.label(danced.length.with_noun("count", "counts"))
  }

  off = danced.off_the_bar_count()
  if off > 0 {
    ui.label("♪ {off.with_noun("part", "parts")} off the bar", style: red)
  }

  too_quick_total(danced.parts.sum(part => part.too_quick_count()))
}

fn list_item(danced: DancedDance, number: Size) {
  phrase = danced.phrases[number - 1]
  title = "{"{number}".pad_start(3)} {feet(phrase)}"
  if danced.bad_join() is some(join) {
    if number == join.part { return ui.label("{title} ✗ {phrase.name}", style: red) }
    if number > join.part {
      return ui.label("{title} {phrase.name}", style: Style { dim: true })
    }
  }

  signs = warning_signs(danced.parts[number - 1])
  if signs.is_empty() {
    ui.label("{title} {phrase.name}")
  } else {
    ui.label("{title} {signs} {phrase.name}", style: red)
  }
}

// Timing has a sign of its own, so that it doesn't hide a weight flag.
fn warning_signs(part: DancedPhrase) -> Text {
  var signs = ""
  if part.passage.flag_count() > 0 { signs.add("!") }
  if part.timing.is_off_the_bar() or part.too_quick_count() > 0 { signs.add("♪") }
  signs
}

// The foot that the phrase requires, and the one that it ends on.
fn feet(phrase: Phrase) -> Text { "{phrase.starts_on.letter}→{ending_foot(phrase).letter}" }

fn caption(danced: DancedDance, selected: Size) {
  if selected == 0 {
    ui.text("Press a to add a phrase at the start of the dance.")
  } else if danced.bad_join() is some(join) and selected >= join.part {
    bad_join_caption(join)
  } else {
    part_caption(danced.parts[selected - 1])
  }
}

fn bad_join_caption(join: BadJoin) {
  ui.text(words.short_bad_join(join.previous_phrase, join.phrase), style: red)
  ui.text(
    "Select part {join.part} to mirror it with m, "
      + "or part {join.previous_part} to add a phrase with a."
  )
}

fn part_caption(part: DancedPhrase) {
  DancedPhrase { passage, timing, .. } = part
  ui.text("Starts {words.stance(passage.start)}.")
  ui.text("Ends {words.stance(passage.end)}.")
  if timing.count_one is some(place) {
    ui.text(words.count_one(place), style: red_if(timing.is_off_the_bar()))
  }

  var faults = List<Text>()
  flags = passage.flag_count()
  if flags > 0 {
    faults.push(flags.with_noun("flagged count", "flagged counts"))
  }

  too_quick = timing.calls.filter(call => call.is_too_quick()).map(call => "{call}")
  if too_quick.size > 0 {
    faults.push("{too_quick.size.with_noun("row", "rows")} too quick: {too_quick.join(" ")}")
  }

  if faults.size > 0 { ui.label("It has {faults.join(", and ")}.", style: red) }
}

// Lists both sides of every phrase, and dims those that can't follow the selected part.
pub fn part_dialog(edit app: App, chosen: Size) {
  ui.dialog("parts", "Add a phrase", width: :fixed(60), () => {
    choices = app.book.all_parts()
    row = ui.list("choices", choices.size, chosen, height: :fixed(min(choices.size, 12)), i => {
      phrase = app.book.phrase_for(choices[i])
      joins = app.can_add(choices[i])
      ending = ", {choices[i].side.words}{if joins { "" } else { " (wrong foot)" }}"
      ui.with_size(height: :fixed(1), (columns, _) => {
        title = words.keeping_end("{feet(phrase)} {phrase.name}", ending, columns)
        ui.label(title, style: Style { dim: not joins })
      })
    })

    app.dialog = :choosing_part(row)
    keys.handle_part_dialog(edit app)
    ui.key_help()
  })
}
