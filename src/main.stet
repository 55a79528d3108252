// footprints FOLDER
//
// Makes up dance steps on a floor grid, on the terminal, and keeps them in FOLDER.
import cli
import io
import json
import screen_io { ScreenIo }
import sockets
import tasks
import terminal
import unix
import extra/term_ui as ui
import ./advice { rescue_notice, tell_of_rescue }
import ./app { App }
import ./failure { Failure }
import ./folder { lock_folder, without_dots }
import ./handout { Handout }
import ./keyboard { Joiner, Pieces, WholeKeys }
import ./storage { Storage }
import ./view

// Makes footprint charts for dance steps, and keeps them in FOLDER. Press ? for the keys.
data Options { folder: cli.File }

Options is cli.Cli { folder as "FOLDER" }

// The signals that ask the program to stop. Closing the window sends SIGHUP.
const stop_signals: List<unix.SignalKind> = [:hup, :int, :quit, :term]

// How long it then has to finish. That's the minute that a stalled disk is promised, and time for
// the rest of the save.
const time_to_stop = 90s

// A crash may cost a quarter of a second. That has to cover this wait and two saves, since a key
// can arrive just as one begins.
const save_delay = 100ms

const screen_options = ui.Options { uses_mouse: false }

type State { app: App, storage: Storage }

fn save_now(edit state: State) {
  state.app.save_problem = none
  state.storage.save(state.app.book) catch e { state.app.save_problem = "{e}" }
  state.app.rescue_name = state.storage.rescue_name
}

fn autosave(edit state: State) {
  // The timer only runs while there's something to save, so a save that fails is tried again.
  if state.storage.is_behind(state.app.book) and ui.every("save", save_delay) {
    save_now(edit state)
  }
}

// Returns what to tell the teacher.
fn print_charts(state: State) -> Text {
  handout = Handout.new(state.app.book)
  if handout.chart_count == 0 { return "There's nothing to print yet." }

  path = state.storage.save_charts(handout.page().text()) catch e {
    return "Can't print the charts: {e}"
  }

  var summary = handout.chart_count.with_noun("chart", "charts")
  if handout.warning_count > 0 {
    summary.add(" with {handout.warning_count.with_noun("warning", "warnings")}")
  }

  "Printed {summary}. To put them on paper, open {path.display()} in a browser."
}

fn show(edit state: State) {
  match view.show(edit state.app) {
    none => {}
    some(:save) => save_now(edit state)
    some(:print) => {
      save_now(edit state)  // The timer can't run while a large book is being laid out.
      state.app.notice = print_charts(state)
    }
  }

  autosave(edit state)
}

// Takes over the terminal, runs the view until it ends, and then puts the terminal back.
fn run_on_screen(edit state: State) -> ui.Ending {
  (ending, _) = terminal.full_screen(time_to_stop, screen => {
    with ScreenIo = screen.io(), Pieces = Joiner.new(), ScreenIo = WholeKeys {} {
      ui.run(edit state, screen_options, (edit draft, edit provider) => {
        with ui.View = edit provider { show(edit draft) }
      })
    }
  })

  ending
}

// Fails unless the book ends up in steps.json, and says where it is instead.
fn last_save(edit state: State) {
  spec book = old state.app.book
  claim Storage.save(book: book) called
  claim after Storage.save failed _ { Storage.rescue(book: book) called }
  claim (Console.print called) == not (Storage.save returned _ or Storage.rescue returned _)
  claim succeeds == (Storage.save returned _ and state.storage.rescue_name is none)

  state.storage.save(state.app.book) catch e {
    state.storage.rescue(state.app.book) catch _ {
      Console.print(storage.encode(state.app.book))
      fail Failure { message: "can't save the steps, so they're printed above: {e}" }
    }
  }

  if state.storage.rescue_name is not none {
    path = state.storage.path().display()
    fail Failure {
      message: "steps.json was changed or couldn't be saved, so your work is in {path}",
    }
  }
}

// No signal cancels this save. Ctrl-C is ignored, since a second one would end the program at once.
fn save_to_the_end(edit state: State) {
  sockets.ignore_signals([:int], () => tasks.uncanceled(forever, () => last_save(edit state)))
}

fn run(folder: Path) -> ui.Ending {
  // However the screen closes, the work is saved afterward.
  claim after run_on_screen returned _ { last_save called }
  claim after run_on_screen failed _ { last_save called }
  claim if succeeds { last_save returned _ }

  // Whatever is wrong with steps.json, she's told of the highest rescue.
  claim not Storage.open failed _ or storage.highest_rescue returned none or tell_of_rescue called
  claim before tell_of_rescue(name) { last storage.highest_rescue returned found and found == name }

  _lock = lock_folder(folder)
  rescued = storage.highest_rescue(folder)
  opened = Storage.open(folder) catch e {
    if rescued is some(name) { tell_of_rescue(name) }
    match e {
      json.Error(problem) => fail Failure {
        message: "steps.json isn't a valid book of steps: {problem}",
      }
      io.Error(problem) => fail problem
    }
  }

  var state = State { app: App.new(opened.saved), storage: opened }
  if rescued is some(name) { state.app.notice = rescue_notice(name) }

  // The screen only catches signals while it's open, and the last save comes after that.
  (ending, received) = sockets.until_signal(stop_signals, time_to_stop, () => {
    closed = run_on_screen(edit state) catch e {
      save_to_the_end(edit state)
      fail Failure { message: "can't use the terminal: {e}" }
    }

    save_to_the_end(edit state)
    closed
  })

  // If a signal stopped the program, it exits by that signal once main has returned.
  if received is some(signal) { Signals.exit_with_signal(signal) }
  ending
}

fn main() -> u8 {
  options = cli.read<Options>("footprints") catch e { return cli.report(e) }
  ending = run(without_dots(options.folder.setting())) catch e {
    return match e {
      Failure(failure) => io.report(1, "footprints: {failure.message}")
      io.Error(problem) => io.report(1, "footprints: {problem}")
    }
  }

  match ending {
    :quit => 0
    :interrupted => 130  // as a shell reports Ctrl-C
  }
}
