// These tests run the real main while something else meddles with the teacher's folder.
import json
import server/scenarios {
  HostProcess, main_host, read_file, remove_file, set_disk_fault, wait, write_file,
}
import ./book { Book }
import ./main
import ./saving { most_lost, open_class, reel }

table File      | path: Str {
  steps         | "class/steps.json"
  first_rescue  | "class/steps-rescued-1.json"
  second_rescue | "class/steps-rescued-2.json"
}

// What the teacher, another program or the disk may do while the folder is open.
type Happening =
  | add_count
  | pause(u8)
  | put_back(File)
  | scribble(File)
  | remove(File)
  | fill_disk
  | fail_syncs(u8)
  | mend_disk

type Happenings = List<Happening> where it.size <= 12

type Stop = quit | interrupt | terminate | close_window

fn stop(program: HostProcess, how: Stop) -> Int? {
  match how {
    :quit => program.type_text("q")
    :interrupt => program.type_text("\x03")
    :terminate => program.signal(:term)
    :close_window => program.signal(:hup)
  }

  program.wait_for_exit(10s)
}

// Returns how many counts the first phrase has, in each file of the folder that's a book.
fn counts_in_folder() -> List<Size> {
  files = main_host().edit_disk((edit disk) => copy disk.files)
  files.filter_map((path, contents) => if path.starts_with("class/steps") {
    json.decode_saved<Book>(contents).phrases[0].counts.size catch _ { none }
  } else {
    none
  })
}

test "however it's stopped, the latest work is in a file, and nobody else's is touched" (
  happenings: Happenings,
  how: Stop,
) with scenarios {
  scenarios.run(main.main, autostart: false, () => {
    write_file("class/steps.json", reel)
    program = open_class()
    program.type_text("o")
    wait(most_lost)

    var counts = 5, theirs = Map<Text, List<u8>>()
    for happening in happenings {
      match happening {
        :add_count => {
          program.type_text("o")
          counts += 1
        }
        :pause(ms) => wait(Duration.from_ms(ms))
        :put_back(file) => theirs[file.path] = copy reel
        :scribble(file) => theirs[file.path] = copy "theirs".bytes
        :remove(file) => {
          remove_file(file.path)
          _ = theirs.swap_remove(file.path)
        }
        :fill_disk => set_disk_fault(:full, optional: true)
        :fail_syncs(left) => set_disk_fault(:error_after(left % 3), optional: true)
        :mend_disk => set_disk_fault(:ok)
      }

      if happening is :put_back(file) | :scribble(file) { write_file(file.path, theirs[file.path]) }
      wait(10ms)  // This lets the program read a key before any signal.
    }

    set_disk_fault(:ok)
    expect stop(program, how) is not none
    expect counts_in_folder().has(counts)
    for path, contents in theirs { expect read_file(path) == contents.utf8() }
  })
}
