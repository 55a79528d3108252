// These tests run the real main on a fake terminal. Time is simulated, so waiting takes no time.
import file_details
import sockets { FakeSignals }
import system { FakeDisk, FakeEnv, FakeLog, FakeStdin, FakeStdout }
import unix { FakeTerminal }
import extra/tui
import ./key_codes { leave_screen }

with Env = FakeEnv { vars: Map(), arguments: ["class"] },
  Fs, Disk, FileInfo, FileControl = FakeDisk.new(),
  Log = FakeLog.new(),
  Signals = FakeSignals.new(),
  Stdin = FakeStdin { input: [], stays_open: true },
  Stdout, Console = FakeStdout.new(),
  Terminal = FakeTerminal.new()

// Only the cells that change are sent, so this plays the output on a terminal emulator, up to where
// the program leaves the full screen.
fn last_screen() -> Text {
  var pane = tui.Pane.new(80, 24, 0)
  _ = pane.push(Stdout.out.cut_bytes(leave_screen).0)
  pane.frame(0).text()
}

test "q quits, and the terminal is put back" {
  // If the q were lost, the program would rightly keep running.
  run_as_written()
  Stdin.after(1s, "r")
  Stdin.after(2s, "q")
  expect main() == 0 and Terminal.mode is :normal
  expect last_screen().contains("1. Step onto the right foot")
}

test "Ctrl-C isn't a success" {
  run_as_written()
  Stdin.after(1s, "\x03")
  expect main() == 130
}

test "the terminal is put back after SIGTERM" {
  run_as_written()  // If the signal were lost, the program would rightly keep running.
  Signals.after(1s, :term)
  _ = main()
  expect Terminal.mode is :normal and Signals.exit_signal == :term
}

test "it says so if there's no terminal" {
  Terminal.attached = false
  expect main() == 1 and Log.lines.any(line => line.contains("can't use the terminal"))
}

test "steps that can't be saved are warned about, and printed at the end" {
  run_as_written()
  io.make_folders("class")
  Fs.free_bytes = 0
  Stdin.after(1s, "rp")
  Stdin.after(2s, "q")
  expect main() == 1
  expect last_screen().contains("Not saved") and Stdout.out.contains(`"move": "point"`)
}

test "P prints the charts, and says where they are and whether any row is flagged" {
  run_as_written()
  Stdin.after(1s, "rrP")
  Stdin.after(2s, "q")
  expect main() == 0
  expect last_screen().contains("Printed 2 charts with 2 warnings")
  expect last_screen().contains("class/charts.html")
  expect io.read_text("class/charts.html").contains("Chart 2. Phrase 1, other side")
}

test "P prints nothing for an empty book, or when it's typed in a name" {
  run_as_written()
  Stdin.after(1s, each("P", "rNP\r"))
  Stdin.after(2s, "q")
  expect main() == 0 and not io.exists("class/charts.html")
}

test "a steps.json that's a link is saved through, however the folder is spelled" {
  run_as_written()
  Env.arguments = [each("class", "class/.", "./class/./.")]
  io.make_folders("class")
  file_details.make_symlink("reel.json", "class/steps.json")
  Stdin.after(1s, "rq")
  expect main() == 0 and io.read_text("class/reel.json").contains(`"foot": "right"`)
}

test "it says so if the charts can't be written" {
  run_as_written()
  io.make_folders("class/charts.html")
  Stdin.after(1s, "rP")
  Stdin.after(2s, "q")
  expect main() == 0 and last_screen().contains("Can't print the charts")
}

test "a start that's refused for steps.json names the highest rescue, and changes no file" {
  run_as_written()
  io.make_folders("class")
  has_rescues = each(true, false)
  if has_rescues {
    for number in [1, 3] { io.save("class/steps-rescued-{number}.json", "rescued") }
  }

  problem = match each(0..4) {
    0 => {
      io.make_folders("class/steps.json")
      "it's a folder"
    }
    1 => {
      io.save("class/steps.json", "theirs")
      Fs.denied = ["class/steps.json"]
      "access is denied"
    }
    2 => {
      io.save("class/steps.json", "theirs")
      Fs.read.answer_next(:failed(:other))
      "the system reported an error"
    }
    else => {
      io.save("class/steps.json", "\{")
      "isn't a valid book"
    }
  }

  had = copy Fs.files
  expect main() == 1 and Fs.files == had
  expect Log.lines.any(line => line.contains("steps.json") and line.contains(problem))

  said = Log.lines.join("\n")
  expect said.contains("rescue") == has_rescues and not said.contains("steps-rescued-1.json")
  if has_rescues {
    expect said.contains("there's rescued work in steps-rescued-3.json")
    expect said.contains("first move steps.json to an unused name")
  }
}
