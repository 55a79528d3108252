// What each key does, and how the screen lists it. Only typing a name, choosing from a list, Ctrl-C
// and Ctrl-L are left to the widgets' library.
import extra/term_ui as ui
import extra/tui { Key }
import ./app { Action, App, Screen }

// What a key may ask for that needs the disk, and so is left to the caller.
pub type Request = save | print

// Call this once each time that the view runs.
pub fn handle(edit app: App) -> Request? {
  var request: Request? = none
  ui.intercept_keys(event => {
    // Ctrl-Z stops the autosave's timer along with the program. It's passed on, and still suspends.
    if event is :key(:char('z'), :ctrl) { request = :save }
    take_key(edit app, event)
  })

  if app.dialog is none {
    if ui.is_pressed(:char('P')) { request = :print }
    if ui.is_pressed(:char('q')) { ui.quit() }
  }

  request
}

// Returns false to pass the key on to the widgets. The order of these steps matters.
fn take_key(edit app: App, event: tui.Event) -> Bool {
  // The question comes first, so that even a key with Alt closes it, and then does nothing else.
  if app.dialog is some(:deleting) { return answer_question(edit app, event) }

  // Some Macs send Option with an arrow as Alt with a letter, so no dialog may see that either.
  if event is :key(_, mods) and mods.has_alt { return true }

  // A dialog has keys of its own, and in a name, letters aren't commands.
  if app.dialog is not none { return false }

  // The rest are taken before the screen's list sees them, since the arrows belong to the floor.
  :key(key, :plain) = event else return false
  app.apply(action(app.place.screen, key) else return false)
  true
}

// Any key but y just closes the question, though Ctrl-C and Ctrl-Z still stop the program.
fn answer_question(edit app: App, event: tui.Event) -> Bool {
  if event is :key(:char('y'), :plain) { app.apply(:confirm_delete) } else { app.dialog = none }
  event is not :key(_, :ctrl)
}

fn action(screen: Screen, key: Key) -> Action? {
  own = if screen is :phrases { phrase_action(key) } else { dance_action(key) }
  own else common_action(key)
}

table phrase_action(key: Key) -> Action? {
  :up                      => :draw(:move_cursor(:front))
  :down                    => :draw(:move_cursor(:back))
  :left                    => :draw(:move_cursor(:left))
  :right                   => :draw(:move_cursor(:right))
  :char(',')               => :draw(:previous)
  :char('.')               => :draw(:next)
  :home                    => :draw(:first)
  :end                     => :draw(:last)
  :char('l')               => :draw(:place(:left))
  :char('r')               => :draw(:place(:right))
  :char('o')               => :draw(:hold)
  :char('s')               => :draw(:mark(:step))
  :char('h')               => :draw(:mark(:hop))
  :char('p')               => :draw(:mark(:point))
  :char('t')               => :draw(:mark(:touch))
  :char('[')               => :draw(:turn(-1))
  :char(']')               => :draw(:turn(1))
  :char('f')               => :draw(:swap_foot)
  :enter                   => :draw(:move_here)
  :char('x') or :backspace => :draw(:erase)
  :char('T')               => :draw(:next_tune)
  :char('&')               => :draw(:toggle_quick)
  :char('i')               => :draw(:toggle_lead_in)
  :char('m')               => :mirror
  else                     => none
}

table dance_action(key: Key) -> Action? {
  :up                      => :arrange(:scroll(:front))
  :down                    => :arrange(:scroll(:back))
  :left                    => :arrange(:scroll(:left))
  :right                   => :arrange(:scroll(:right))
  :char(',')               => :arrange(:previous)
  :char('.')               => :arrange(:next)
  :home                    => :arrange(:first)
  :end                     => :arrange(:last)
  :char('m')               => :arrange(:mirror)
  :char('x') or :backspace => :arrange(:remove)
  :char('R')               => :arrange(:repeat)
  :char('a')               => :ask_part
  else                     => none
}

table common_action(key: Key) -> Action? {
  :tab       => :switch_screen
  :page_up   => :previous_page
  :page_down => :next_page
  :char('n') => :new_page
  :char('N') => :ask_name
  :char('D') => :ask_delete
  :char('u') => :undo
  :char('U') => :redo
  :char('?') => :help
  else       => none
}

// Each of the other dialogs calls one of the next three from inside itself, since only there does a
// shortcut count, and get listed.
pub fn handle_help_dialog(edit app: App) {
  if ui.is_pressed(:escape, help: "close") or ui.is_pressed(:char('?')) { app.dialog = none }
}

// The input takes Enter itself, so `entered` is the name if that was just pressed.
pub fn handle_name_dialog(edit app: App, entered: Str?) {
  if entered is some(name) { app.apply(:rename(name)) }
  if ui.is_pressed(:escape, help: "keep the old name") { app.dialog = none }
}

pub fn handle_part_dialog(edit app: App) {
  if ui.is_pressed(:enter, help: "add") { app.apply(:add_chosen_part) }
  if ui.is_pressed(:escape, help: "cancel") { app.dialog = none }
}

const phrase_hints = [
  "arrows cursor  l r foot  s h p t step hop point touch  [ ] turn  T & i timing",
  ", . count  x erase  m mirror  u undo  Tab dances  P print  ? keys  q quit",
]

const phrase_help = [
  ("arrows", "move the cursor on the floor"),
  ("l  r", "place a left or right footprint, after the selected count"),
  ("o", "hold for a count, after the selected one"),
  ("s  h  p  t", "mark the footprint as a step, hop, point or touch"),
  ("[  ]", "turn a quarter left or right on this count"),
  (",  .  Home  End", "select a count"),
  ("Enter", "move this count's footprint to the cursor"),
  ("f", "swap this count's foot, or at Start the standing foot"),
  ("x", "erase this count"),
  ("T", "change the tune: none, reel, jig, slip jig, hornpipe"),
  ("&", "make this row quick, as in 2&, or whole again"),
  ("i", "turn the lead-in before count 1 on or off"),
  ("m", "mirror: go over to the other side, or back"),
]

const dance_hints = [
  "a add a phrase  , . part  m mirror it  x remove it  R repeat  arrows scroll",
  "u undo  Tab phrases  P print  ? keys  q quit",
]

const dance_help = [
  ("a", "add a phrase, after the selected part"),
  (",  .  Home  End", "select a part"),
  ("m", "dance this part on its other side"),
  ("x", "remove this part from the dance"),
  ("R", "repeat the whole dance on the other foot"),
  ("arrows", "scroll the floor"),
]

pub const common_help = [
  ("Tab", "switch between phrases and dances"),
  ("PgUp  PgDn", "go to the previous or next phrase or dance"),
  ("n  N  D", "make a new one, name this one, or delete it"),
  ("u  U", "undo, redo"),
  ("P", "print the charts of every phrase and dance"),
  ("q", "quit (your work is saved as you go)"),
]

pub fn hints(screen: Screen) -> [Str] {
  if screen is :phrases { phrase_hints } else { dance_hints }
}

pub fn help(screen: Screen) -> [(Str, Str)] {
  if screen is :phrases { phrase_help } else { dance_help }
}
