// Puts the screen together, and hands keys to the app.
import extra/term_ui as ui
import extra/tui { Style }
import ./app { App }
import ./dance_view
import ./keys
import ./phrase_view
import ./words

// This runs again after every key, so change the state only inside a handler.
pub fn show(edit app: App) {
  if app.dialog is some(:deleting) { answer_question(edit app) }
  ignore_alt()
  if app.dialog is none { handle_keys(edit app) }
  header(app)
  match app.place.screen {
    :phrases => phrase_view.show(app)
    :dances => dance_view.show(app)
  }

  footer_rows = max(2, app.notice.lines().size)
  ui.column(height: :fixed(footer_rows), padding: (1, 0), () => footer(app))

  match app.dialog {
    none => {}
    some(:help) => help_dialog(edit app)
    some(:naming(name)) => name_dialog(edit app, name)
    some(:choosing_part(row)) => dance_view.part_dialog(edit app, row)
    some(:deleting) => delete_dialog(app)
  }
}

// Any key but y just closes the question, though Ctrl-C and Ctrl-Z still stop the program.
fn answer_question(edit app: App) {
  ui.intercept_keys(event => {
    if event is :key(:char('y'), :plain) { app.apply(:confirm_delete) } else { app.dialog = none }
    event is not :key(_, :ctrl)
  })
}

// Some Macs send Option with an arrow as Alt with a letter.
fn ignore_alt() {
  ui.intercept_keys(event => event is :key(_, mods) and mods.has_alt)
}

// These keys are taken before the lists see them, since the arrows belong to the floor.
fn handle_keys(edit app: App) {
  ui.intercept_keys(event => {
    :key(key, :plain) = event else return false
    app.apply(keys.action(app.place.screen, key) else return false)
    true
  })

  if ui.is_pressed(:char('q')) { ui.quit() }
}

fn header(app: App) {
  alarm = Style { color: :red, bold: true }
  if app.save_problem is some(problem) {
    file: Text = if app.rescue_name is some(name) { " in {name}" } else { "" }
    return ui.label(" Not saved{file}: {problem}", style: alarm)
  }

  (phrase, dance) = (app.place.phrase + 1, app.place.arranger.dance + 1)
  ui.row(gap: 1, () => {
    tab(" Phrase {phrase} of {app.book.phrases.size} ", app.place.screen is :phrases)
    tab(" Dance {dance} of {app.book.dances.size} ", app.place.screen is :dances)
    if app.rescue_name is some(name) { ui.label("Now saving to {name}", style: alarm) }
  })
}

fn tab(title: Str, is_open: Bool) {
  ui.label(title, style: Style { reverse: is_open, dim: not is_open })
}

fn footer(app: App) {
  if not app.notice.is_empty() { return ui.text(app.notice, style: Style { bold: true }) }
  for line in keys.hints(app.place.screen) { ui.label(line, style: Style { dim: true }) }
}

fn help_dialog(edit app: App) {
  ui.dialog("help", "Keys", width: :fixed(78), () => {
    for (names, meaning) in keys.help(app.place.screen) { ui.label("{names.pad_end(17)}{meaning}") }
    ui.separator()
    for (names, meaning) in keys.common_help { ui.label("{names.pad_end(17)}{meaning}") }
    if ui.is_pressed(:escape, help: "close") or ui.is_pressed(:char('?')) { app.dialog = none }
    ui.key_help()
  })
}

fn delete_dialog(app: App) {
  kind = if app.place.screen is :phrases { "phrase" } else { "dance" }
  ui.dialog("deleting", "Delete", width: :fixed(78), () => {
    ui.text("Delete the {kind} {words.short_name(app.page_name())}?")
    ui.text("Press y to delete it, or any other key to keep it.")
  })
}

fn name_dialog(edit app: App, take name: Text) {
  ui.dialog("naming", "Name", () => {
    is_entered = ui.text_input("name", edit name, placeholder: app.page_name())
    app.dialog = :naming(name)
    if is_entered { app.apply(:rename(name)) }
    if ui.is_pressed(:escape, help: "keep the old name") { app.dialog = none }
    ui.key_help()
  })
}
