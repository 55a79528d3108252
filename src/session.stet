// One run of the program, from locking the folder to the last save, with its terminal and signals.
import screen_io { ScreenIo }
import sockets
import tasks
import terminal
import unix
import extra/term_ui as ui
import ./failure { Failure }
import ./folder { lock_folder }
import ./keyboard { Joiner, Pieces, WholeKeys }
import ./workspace { Workspace }

// The signals that ask the program to stop. Closing the window sends SIGHUP.
const stop_signals: List<unix.SignalKind> = [:hup, :int, :quit, :term]

// How long it then has to finish. That's the minute that a stalled disk is promised, and time for
// the rest of the save.
const time_to_stop = 90s

const screen_options = ui.Options { uses_mouse: false }

pub fn run(folder: Path) -> ui.Ending {
  // However the screen closes, the work is saved afterward.
  claim after run_on_screen returned _ { Workspace.last_save called }
  claim after run_on_screen failed _ { Workspace.last_save called }
  claim if succeeds { Workspace.last_save returned _ }

  _lock = lock_folder(folder)
  var workspace = Workspace.open(folder)

  // The screen only catches signals while it's open, and the last save comes after that.
  (ending, received) = sockets.until_signal(stop_signals, time_to_stop, () => {
    closed = run_on_screen(edit workspace) catch e {
      save_to_the_end(edit workspace)
      fail Failure { message: "can't use the terminal: {e}" }
    }

    save_to_the_end(edit workspace)
    closed
  })

  // If a signal stopped the program, it exits by that signal once main has returned.
  if received is some(signal) { Signals.exit_with_signal(signal) }
  ending
}

// Takes over the terminal, runs the view until it ends, and then puts the terminal back.
fn run_on_screen(edit workspace: Workspace) -> ui.Ending {
  (ending, _) = terminal.full_screen(time_to_stop, screen => {
    // ScreenIo is bound twice, because WholeKeys is a filter. It reads from the real terminal in
    // the outer binding, and the view reads from it in the inner one.
    with ScreenIo = screen.io(), Pieces = Joiner.new() {
      with ScreenIo = WholeKeys {} {
        ui.run(edit workspace, screen_options, (edit draft, edit provider) => {
          with ui.View = edit provider { draft.show() }
        })
      }
    }
  })

  ending
}

// No signal cancels this save. Ctrl-C is ignored, since a second one would end the program at once.
fn save_to_the_end(edit workspace: Workspace) {
  sockets.ignore_signals([:int], () => tasks.uncanceled(forever, () => workspace.last_save()))
}
