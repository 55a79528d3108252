// These tests run the real main, on a folder that's new, spelled oddly, already open or renamed.
import io
import json
import server/scenarios { main_host, read_file, run_command, start_command, write_file }
import ./book { Book }
import ./key_codes { leave_screen }
import ./machine { names_in_folder, open_class, open_reel, saved_rows, shows, stop, type_keys }
import ./main
import ./samples { reel }

test "a folder can be written with a dot at its end" with scenarios {
  scenarios.run(main.main, autostart: false, () => {
    write_file("class/steps.json", reel)
    expect run_command("class/.", input: "lq", has_terminal: true).exit_code == 0
    expect saved_rows() == 5
  })
}

test "however a folder is spelled, it's locked, saved, printed and rescued in" with scenarios {
  scenarios.run(main.main, autostart: false, () => {
    if each(false, true) {
      write_file("class/notes.txt", "The folder is there already.")
    }

    spelling = each("", "./", "/here/") + "class" + each("", "/", "/.", "/./", "//.", "/./.")
    program = start_command(spelling, has_terminal: true)
    program.type_text("rP")
    expect shows(program, "Printed 2 charts") and read_file("class/charts.html") is not none
    expect saved_rows() == 1

    second = start_command("class", has_terminal: true)
    expect second.wait_for_exit(1s) == 1 and shows(second, "already open")

    write_file("class/steps.json", reel)
    program.type_text("l")
    expect stop(program, :quit) == 1 and saved_rows("steps-rescued-1.json") == 2
    expect shows(start_command(spelling, has_terminal: true), "steps-rescued-1.json")
  })
}

test "a second copy is turned away while the first is open" with scenarios {
  scenarios.run(main.main, autostart: false, () => {
    first = open_class()
    second = start_command("class", has_terminal: true)
    first.type_text("r")
    second.type_text("rlrq")
    expect second.wait_for_exit(1s) == 1 and shows(second, "already open")
    expect stop(first, :quit) == 0 and saved_rows() == 1
  })
}

test "a new folder has nothing to print, mirror or remove, and is left empty" with scenarios {
  scenarios.run(main.main, autostart: false, () => {
    program = open_class()
    expect type_keys(program, "P").contains("There's nothing to print yet.")
    expect type_keys(program, "\t").contains("Press a to add the first phrase.")
    expect type_keys(program, each("m", "x")).contains("Select a part first, or add one with a.")
    expect stop(program, :quit) == 0 and names_in_folder().is_empty()
  })
}

test "if the folder is renamed, the book is printed, and neither folder is written" with scenarios {
  scenarios.run(main.main, autostart: false, () => {
    program = open_reel()
    main_host().run_function(() => io.rename("class", "moved"))
    expect type_keys(program, "l").starts_with(" Not saved")
    expect stop(program, :quit) == 1

    (_, some(after_screen)) =
      program.terminal_output().cut_text(leave_screen) else panic("the screen wasn't closed")
    (printed, some(message)) = after_screen.cut_text("footprints: ") else panic("it said nothing")
    expect json.decode_saved<Book>(printed).phrases[0].rows.size == 5
    expect message.starts_with("can't save the steps, so they're printed above")

    expect not main_host().edit_disk((edit disk) => disk.is_folder("class"))
    expect names_in_folder("moved") == ["steps.json"]
    expect read_file("moved/steps.json") == reel.utf8()
  })
}
