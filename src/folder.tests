// These tests run the real main, on a folder that's spelled oddly or is already open.
import server/scenarios { read_file, run_command, start_command, write_file }
import ./machine { open_class, saved_rows, shows, stop }
import ./main
import ./samples { reel }

test "a folder can be written with a dot at its end" with scenarios {
  scenarios.run(main.main, autostart: false, () => {
    write_file("class/steps.json", reel)
    expect run_command("class/.", input: "lq", has_terminal: true).exit_code == 0
    expect saved_rows() == 5
  })
}

test "however a folder is spelled, it's locked, saved, printed and rescued in" with scenarios {
  scenarios.run(main.main, autostart: false, () => {
    if each(false, true) {
      write_file("class/notes.txt", "The folder is there already.")
    }

    spelling = each("", "./", "/here/") + "class" + each("", "/", "/.", "/./", "//.", "/./.")
    program = start_command(spelling, has_terminal: true)
    program.type_text("rP")
    expect shows(program, "Printed 2 charts") and read_file("class/charts.html") is not none
    expect saved_rows() == 1

    second = start_command("class", has_terminal: true)
    expect second.wait_for_exit(1s) == 1 and shows(second, "already open")

    write_file("class/steps.json", reel)
    program.type_text("l")
    expect stop(program, :quit) == 1 and saved_rows("steps-rescued-1.json") == 2
    expect shows(start_command(spelling, has_terminal: true), "steps-rescued-1.json")
  })
}

test "a second copy is turned away while the first is open" with scenarios {
  scenarios.run(main.main, autostart: false, () => {
    first = open_class()
    second = start_command("class", has_terminal: true)
    first.type_text("r")
    second.type_text("rlrq")
    expect second.wait_for_exit(1s) == 1 and shows(second, "already open")
    expect stop(first, :quit) == 0 and saved_rows() == 1
  })
}
