// Puts the screen together, and hands keys to the app.
import extra/term_ui as ui
import extra/tui { Style }
import ./app { App }
import ./keys
import ./phrase_view

// This runs again after every key, so change the state only inside a handler.
pub fn show(edit app: App) {
  handle_keys(edit app)
  phrase_view.show(app)
  ui.column(height: :fixed(2), padding: (1, 0), () => footer(app))
}

// These keys are taken before the lists see them, since the arrows belong to the floor.
fn handle_keys(edit app: App) {
  ui.intercept_keys(event => {
    :key(key, :plain) = event else return false
    app.apply(keys.phrase_action(key) else return false)
    true
  })

  if ui.is_pressed(:char('q')) { ui.quit() }
}

fn footer(app: App) {
  if not app.notice.is_empty() { return ui.text(app.notice, style: Style { bold: true }) }
  for line in keys.phrase_hints { ui.label(line, style: Style { dim: true }) }
}
