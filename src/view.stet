// Puts the screen together.
import extra/term_ui as ui
import extra/tui { Style }
import ./app { App }
import ./dance_view
import ./keys
import ./phrase_view
import ./words

// This runs again after every key, so change the state only inside a handler. Returns what that key
// asks of the caller, if anything.
pub fn show(edit app: App) -> keys.Request? {
  request = keys.handle(edit app)
  header(app)
  match app.place.screen {
    :phrases => phrase_view.show(app)
    :dances => dance_view.show(app)
  }

  footer_rows = max(2, app.notice.lines().size)
  ui.column(height: :fixed(footer_rows), padding: (1, 0), () => footer(app))

  match app.dialog {
    none => {}
    some(:help) => help_dialog(edit app)
    some(:naming(name)) => name_dialog(edit app, name)
    some(:choosing_part(row)) => dance_view.part_dialog(edit app, row)
    some(:deleting) => delete_dialog(app)
  }

  request
}

fn header(app: App) {
  alarm = Style { color: :red, bold: true }
  if app.save_problem is some(problem) {
    file: Text = if app.rescue_name is some(name) { " in {name}" } else { "" }
    return ui.label(" Not saved{file}: {problem}", style: alarm)
  }

  (phrase, dance) = (app.place.phrase + 1, app.place.arranger.dance + 1)
  ui.row(gap: 1, () => {
    tab(" Phrase {phrase} of {app.book.phrases.size} ", app.place.screen is :phrases)
    tab(" Dance {dance} of {app.book.dances.size} ", app.place.screen is :dances)
    if app.rescue_name is some(name) { ui.label("Now saving to {name}", style: alarm) }
  })
}

fn tab(title: Str, is_open: Bool) {
  ui.label(title, style: Style { reverse: is_open, dim: not is_open })
}

fn footer(app: App) {
  if not app.notice.is_empty() { return ui.text(app.notice, style: Style { bold: true }) }
  for line in keys.hints(app.place.screen) { ui.label(line, style: Style { dim: true }) }
}

fn help_dialog(edit app: App) {
  ui.dialog("help", "Keys", width: :fixed(words.line_columns), () => {
    for (names, meaning) in keys.help(app.place.screen) { ui.label("{names.pad_end(17)}{meaning}") }
    ui.separator()
    for (names, meaning) in keys.common_help { ui.label("{names.pad_end(17)}{meaning}") }
    keys.handle_help_dialog(edit app)
    ui.key_help()
  })
}

fn delete_dialog(app: App) {
  kind = app.place.page().kind.name
  ui.dialog("deleting", "Delete", width: :fixed(words.line_columns), () => {
    ui.text("Delete the {kind} {words.short_name(app.page_name())}?")
    ui.text("Press y to delete it, or any other key to keep it.")
  })
}

fn name_dialog(edit app: App, take name: Text) {
  ui.dialog("naming", "Name", () => {
    is_entered = ui.text_input("name", edit name, placeholder: app.page_name())
    app.dialog = :naming(name)
    keys.handle_name_dialog(edit app, if is_entered { name } else { none })
    ui.key_help()
  })
}
