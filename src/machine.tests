// Helpers for the tests that run the real main on a simulated machine, in the folder "class".
import json
import extra/tui
import server/scenarios {
  HostProcess, becomes_true, main_host, read_file, start_command, wait, write_file,
}
import ./book { Book }
import ./paper { Section, read_page }
import ./samples { reel }

// The limit comes from rule 6 in NOTES.md, and it includes the time that the disk takes.
pub const most_lost = 250ms

pub fn open_class() -> HostProcess {
  program = start_command("class", has_terminal: true)
  expect shows(program, "Counts")
  program
}

pub fn open_reel() -> HostProcess {
  write_file("class/steps.json", reel)
  open_class()
}

pub type Stop = quit | interrupt | terminate | close_window

// Returns the exit code, or none if the program is still running a second later.
pub fn stop(program: HostProcess, how: Stop) -> Int? {
  match how {
    :quit => program.type_text("q")
    :interrupt => program.type_text("\x03")
    :terminate => program.signal(:term)
    :close_window => program.signal(:hup)
  }

  program.wait_for_exit(1s)
}

pub fn screen(program: HostProcess) -> Text {
  var pane = tui.Pane.new(80, 24, 0)
  _ = pane.push(program.terminal_output().bytes)
  pane.frame(0).text()
}

pub fn top_row(program: HostProcess) -> Text { screen(program).lines()[0] }

pub fn shows(program: HostProcess, text: Str) -> Bool {
  becomes_true(2s, () => screen(program).contains(text))
}

// Types the keys, and returns the screen once they've been handled and saved.
pub fn type_keys(program: HostProcess, keys: Str) -> Text {
  program.type_text(keys)
  wait(most_lost)
  screen(program)
}

pub fn names_in_folder(folder: Str = "class") -> List<Text> {
  paths = main_host().edit_disk((edit disk) => disk.files.keys())
  paths.filter_map(path => path.strip_prefix("{folder}/").map(name => "{name}")).sorted()
}

// A missing file stands for a new book, as it does in the program.
pub fn saved_book(name: Str = "steps.json") -> Book {
  json.decode_saved<Book>(read_file("class/{name}") else return Book.new())
}

// Returns how many rows the file's first phrase has.
pub fn saved_rows(name: Str = "steps.json") -> Size { saved_book(name).phrases[0].rows.size }

pub fn printed_sections() -> List<Section> {
  read_page(read_file("class/charts.html") else panic("it wasn't printed"))
}
