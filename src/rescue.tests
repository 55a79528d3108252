// These tests run the real main while something else meddles with the teacher's folder.
import json
import server/scenarios {
  DiskFault, HostProcess, main_host, power_loss, read_file, remove_file, start_command,
  set_disk_fault, wait, write_file,
}
import ./machine {
  Stop, most_lost, names_in_folder, open_class, open_reel, saved_rows, screen, shows, stop, top_row,
}
import ./main
import ./samples { reel }

fn was_printed(program: HostProcess) -> Bool { program.terminal_output().contains(`"phrases"`) }

test "if something else changes the file, neither its work nor the teacher's is lost"
    with scenarios {
  scenarios.run(main.main, autostart: false, () => {
    program = open_class()
    program.type_text(each("", "r"))
    wait(1s)
    write_file("class/steps.json", "theirs")
    program.type_text("lp")
    expect shows(program, "steps-rescued-1.json")

    expect stop(program, :quit) == 1 and read_file("class/steps.json") == "theirs"
    expect read_file("class/steps-rescued-1.json")?.contains(`"move": "point"`) == true
  })
}

test "steps that were saved aren't dropped in silence if an older file is put back" with scenarios {
  scenarios.run(main.main, autostart: false, () => {
    program = open_class()
    program.type_text("r")
    wait(1s)
    older = read_file("class/steps.json") else panic("it wasn't saved")
    program.type_text("lp")
    wait(1s)
    write_file("class/steps.json", older)

    expect stop(program, :quit) == 1 and read_file("class/steps.json") == older
    expect read_file("class/steps-rescued-1.json")?.contains(`"move": "point"`) == true
  })
}

test "closing the window rescues the work if an older file was put back" with scenarios {
  scenarios.run(main.main, autostart: false, () => {
    program = open_reel()
    program.type_text("l")
    wait(1s)
    write_file("class/steps.json", reel)

    _ = stop(program, :close_window)
    expect read_file("class/steps.json") == reel.utf8()
    expect saved_rows("steps-rescued-1.json") == 5
  })
}

test "a signal ends the program even after a rescue, which it still names" with scenarios {
  scenarios.run(main.main, autostart: false, () => {
    program = open_reel()
    remove_file("class/steps.json")
    program.type_text("l")
    wait(1s)

    expect stop(program, :terminate) == 143  // as a shell reports SIGTERM
    expect program.terminal_output().contains("your work is in class/steps-rescued-1.json")
    expect names_in_folder() == ["steps-rescued-1.json"] and saved_rows("steps-rescued-1.json") == 5
  })
}

test "edits go on in a rescue file after the highest, and the top row names it" with scenarios {
  scenarios.run(main.main, autostart: false, () => {
    write_file("class/steps-rescued-1.json", "one")
    write_file("class/steps-rescued-3.json", "three")
    program = open_reel()
    expect shows(program, "rescued work in steps-rescued-3.json")

    remove_file("class/steps.json")
    program.type_text("l")
    wait(1s)
    program.type_text("r")
    wait(most_lost)
    expect top_row(program).contains("steps-rescued-4.json")

    if each(false, true) {
      program.signal(:kill)
    } else {
      expect stop(program, each(Stop.quit, Stop.interrupt)) == 1 and not was_printed(program)
      expect program.terminal_output().contains("your work is in class/steps-rescued-4.json")
    }

    expect saved_rows("steps-rescued-4.json") == 6
    expect read_file("class/steps-rescued-1.json") == "one"
    expect read_file("class/steps-rescued-3.json") == "three"
    expect names_in_folder()
      == ["steps-rescued-1.json", "steps-rescued-3.json", "steps-rescued-4.json"]
  })
}

test "the next start names the newest rescue" with scenarios {
  scenarios.run(main.main, autostart: false, () => {
    write_file("class/steps-rescued-1.json", "one")
    write_file("class/steps-rescued-3.json", "three")
    program = open_reel()
    remove_file("class/steps.json")
    program.type_text("l")
    expect stop(program, :quit) == 1 and saved_rows("steps-rescued-4.json") == 5
    expect shows(open_class(), "rescued work in steps-rescued-4.json")
  })
}

test "a start names the rescued work, until it's renamed to steps.json" with scenarios {
  scenarios.run(main.main, autostart: false, () => {
    first = open_reel()
    first.type_text("l")
    wait(1s)
    write_file("class/steps.json", reel)
    _ = stop(first, :close_window)

    second = open_class()
    expect shows(second, "4. Step onto") and shows(second, "steps-rescued-1.json")
    expect shows(second, "rename the rescue to steps.json") and stop(second, :quit) == 0

    write_file("class/steps.json", read_file("class/steps-rescued-1.json") else panic("no rescue"))
    remove_file("class/steps-rescued-1.json")
    third = open_class()
    expect shows(third, "5. Step onto") and not screen(third).contains("rescued")
  })
}

test "rescued work is named even if steps.json can't be opened" with scenarios {
  scenarios.run(main.main, autostart: false, () => {
    write_file("class/steps.json", "theirs")
    write_file("class/steps-rescued-1.json", reel)
    program = start_command("class", has_terminal: true)
    expect program.wait_for_exit(1s) == 1 and shows(program, "steps-rescued-1.json")
  })
}

test "a power cut a quarter of a second after a key doesn't lose it from a rescue" with scenarios {
  scenarios.run(main.main, autostart: false, () => {
    program = open_reel()
    write_file("class/steps.json", "theirs")
    set_disk_fault(:slow(20ms))
    keys = each(1..=3)
    for _ in 0..keys {
      program.type_text("o")
      wait(most_lost)
    }

    power_loss()
    expect saved_rows("steps-rescued-1.json") == 4 + keys
  })
}

test "closing the window in the middle of a rescue makes just the one file" with scenarios {
  scenarios.run(main.main, autostart: false, () => {
    program = open_reel()
    remove_file("class/steps.json")
    set_disk_fault(:slow(20ms))
    program.type_text("o")
    wait(90ms + 10ms * each(0..8))
    _ = stop(program, :close_window)
    expect names_in_folder() == ["steps-rescued-1.json"]
    expect saved_rows("steps-rescued-1.json") == 5
  })
}

test "a rescue that fails is shown, and tried again in the same file" with scenarios {
  scenarios.run(main.main, autostart: false, () => {
    program = open_reel()
    remove_file("class/steps.json")
    set_disk_fault(each(DiskFault.full, DiskFault.error_after(0), DiskFault.error_after(1)))
    program.type_text("l")
    wait(1s)
    expect top_row(program).starts_with(" Not saved in steps-rescued-1.json")

    set_disk_fault(:ok)
    expect shows(program, "Now saving to steps-rescued-1.json")
    expect names_in_folder() == ["steps-rescued-1.json"]
    power_loss()
    expect saved_rows("steps-rescued-1.json") == 5
  })
}

test "a rescue file that something else changes is left for a new one" with scenarios {
  scenarios.run(main.main, autostart: false, () => {
    program = open_reel()
    remove_file("class/steps.json")
    program.type_text("l")
    expect shows(program, "steps-rescued-1.json")

    write_file("class/steps-rescued-1.json", "theirs")
    program.type_text("r")
    expect shows(program, "steps-rescued-2.json") and saved_rows("steps-rescued-2.json") == 6
    expect read_file("class/steps-rescued-1.json") == "theirs"
  })
}

test "the work is rescued if the last save fails, though nothing changed the file" with scenarios {
  scenarios.run(main.main, autostart: false, () => {
    program = open_reel()
    main_host().edit_disk((edit disk) => disk.denied = ["class/steps.json"])
    program.type_text("l")
    expect shows(program, "Not saved") and names_in_folder() == ["steps.json"]

    expect stop(program, :quit) == 1 and not was_printed(program)
    expect program.terminal_output().contains("class/steps-rescued-1.json")
    expect saved_rows("steps-rescued-1.json") == 5
  })
}

test "the book is printed if the rescue fails too" with scenarios {
  scenarios.run(main.main, autostart: false, () => {
    program = open_class()
    set_disk_fault(each(DiskFault.full, DiskFault.error))
    program.type_text("r")
    expect stop(program, :quit) == 1 and program.terminal_output().contains(`"foot": "right"`)
    expect not program.terminal_output().contains("your work is in")
  })
}

table File      | path: Str {
  steps         | "class/steps.json"
  first_rescue  | "class/steps-rescued-1.json"
  second_rescue | "class/steps-rescued-2.json"
}

// What the teacher, another program or the disk may do while the folder is open.
type Happening =
  | add_row
  | pause(u8)
  | put_back(File)
  | scribble(File)
  | remove(File)
  | fill_disk
  | fail_syncs(u8)
  | mend_disk

type Happenings = List<Happening> where it.size <= 12

// Returns how many rows the first phrase has, in each file of the folder that's a book.
fn rows_in_folder() -> List<Size> {
  names = names_in_folder().filter(name => name.starts_with("steps"))
  names.filter_map(name => saved_rows(name) catch json.Error(_) { none })
}

// How long the simulated disk takes over one operation, such as the rename that ends a save.
const instant = 2ms

// Writes the file as another program would. Returns false if that met README.md's limit on rule 6:
// a save was under way, and its very next operation put the teacher's book in that place.
fn write_theirs(file: File, contents: [u8]) -> Bool {
  is_saving = names_in_folder().any(name => name.ends_with(".saving~"))
  write_file(file.path, contents)
  if not is_saving { return true }

  wait(instant)
  if read_file(file.path) == contents.utf8() { return true }
  expect saved_rows(file.path.trim_prefix("class/")) >= 5
  false
}

fn check_nothing_is_lost(happenings: [Happening], how: Stop) {
  program = open_reel()
  program.type_text("o")
  wait(most_lost)

  var rows = 5, theirs = Map<Text, List<u8>>()
  for happening in happenings {
    match happening {
      :add_row => {
        program.type_text("o")
        rows += 1

        // A signal could overtake a key that's still unread.
        expect shows(program, "{rows}. Hold")
      }
      :pause(ms) => wait(Duration.from_ms(ms))
      :put_back(file) => theirs[file.path] = copy reel
      :scribble(file) => theirs[file.path] = copy "theirs".bytes
      :remove(file) => {
        remove_file(file.path)
        _ = theirs.swap_remove(file.path)
      }
      :fill_disk => set_disk_fault(:full, optional: true)
      :fail_syncs(left) => set_disk_fault(:error_after(left % 3), optional: true)
      :mend_disk => set_disk_fault(:ok)
    }

    if happening is :put_back(file) | :scribble(file)
        and not write_theirs(file, theirs[file.path]) {
      _ = theirs.swap_remove(file.path)
    }
  }

  set_disk_fault(:ok)
  expect stop(program, how) is not none
  expect rows_in_folder().has(rows)
  for path, contents in theirs { expect read_file(path) == contents.utf8() }
}

test "however it's stopped, the latest work is in a file, and nobody else's is touched" (
  happenings: Happenings,
  how: Stop,
) with scenarios {
  scenarios.run(main.main, autostart: false, () => check_nothing_is_lost(happenings, how))
}

// A long search found that a pause of 9 ms ends in the instant of the save.
test "the latest work is kept if an older file is put back as a save is tried again"
    with scenarios {
  scenarios.run(main.main, autostart: false, () => {
    pause = Happening.pause(u8(each(0..=12)))
    check_nothing_is_lost(
      [:fill_disk, :add_row, :mend_disk, pause, :put_back(:steps)],
      :close_window,
    )
  })
}

test "in the whole of a save, there's just one instant when an outside change is lost"
    with scenarios {
  scenarios.run(main.main, autostart: false, () => {
    file = each(File.steps, File.first_rescue)
    var lost = List<Duration>()
    for ms in 90..130 {
      delay = Duration.from_ms(ms)
      for name in names_in_folder() { remove_file("class/{name}") }
      program = open_reel()
      if file is :first_rescue { remove_file("class/steps.json") }
      program.type_text("o")
      wait(1s)

      program.type_text("o")
      wait(delay)
      is_kept = write_theirs(file, "theirs")
      if not is_kept { lost.push(delay) }
      expect stop(program, :quit) is not none and rows_in_folder().has(6)
      expect (read_file(file.path) == "theirs") == is_kept
    }

    // These are the two milliseconds of one operation.
    expect lost.size == 2 and lost[1] == lost[0] + 1ms
  })
}
