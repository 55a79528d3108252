// Helpers for the tests that run the view with no terminal, and read its screen back.
import extra/term_ui as ui
import extra/tui { Style }
import ./app { App }
import ./book { Book }
import ./view

// Types the keys, and returns the text on the screen.
pub fn press(edit app: App, typed: Str, size: (Int, Int) = (80, 24)) -> Text {
  frame_after(edit app, typed, size).text()
}

fn frame_after(edit app: App, typed: Str, size: (Int, Int) = (80, 24)) -> tui.Frame {
  var session = ui.Session.new(size)
  session.send_keys(typed)
  render(edit session, edit app)
}

pub fn render(edit session: ui.Session, edit app: App) -> tui.Frame {
  session.render((edit provider) => with ui.View = edit provider { _ = view.show(edit app) })
}

pub fn screen_after(typed: Str) -> Text {
  var app = App.new(Book.new())
  press(edit app, typed)
}

// Returns the rows inside the floor's panel, or the list's, that have more than the grid's dots.
pub fn panel_rows(screen: Str, panel: Size) -> List<Text> {
  rows = screen.lines().filter_map(line => line.split_text("│").get(1 + 2 * panel))
  rows.map(row => "{row.replace("·", " ").replace("─", "").trim_end()}").filter(row => row.size > 0)
}

// Returns the words on the screen that are drawn in a style that passes the test.
pub fn styled_after(typed: Str, is_wanted: fn(Style) -> Bool) -> List<Text> {
  var app = App.new(Book.new())
  runs =
    frame_after(edit app, typed).runs().flat_map(row => row.filter(run => is_wanted(run.style)))
  runs.flat_map(run => run.text.words().map(word => "{word}"))
}

// Returns the first word of each row in the list.
pub fn calls_in(screen: Str) -> Text {
  cells = panel_rows(screen, 1).map(row => "{row.trim().cut(' ').0}")
  cells.filter(cell => cell.get(0) is some('(' | '0'..='9')).join(" ")
}

// Returns the words under the panels, however they're wrapped.
pub fn message_in(screen: Str) -> Text {
  screen.lines().last_items(5).flat_map(line => line.words().list()).join(" ")
}
