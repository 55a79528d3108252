// These tests run the real main on a simulated machine, whose disk and power can fail.
import server/scenarios {
  DiskFault, power_loss, read_file, run_command, set_disk_fault, wait, write_file,
}
import ./machine { Stop, most_lost, open_class, saved_rows, shows, stop }
import ./main

test "work survives a power cut, without being asked to save" with scenarios {
  scenarios.run(main.main, autostart: false, () => {
    open_class().type_text("rlr")
    wait(1s)
    power_loss()
    expect shows(open_class(), "3. Step onto the right foot")
  })
}

test "timing is saved, even while there's no tune, and P counts its warnings" with scenarios {
  scenarios.run(main.main, autostart: false, () => {
    first = open_class()
    first.type_text("Trl&r&lP")
    expect shows(first, "Printed 2 charts with 2 warnings")
    first.type_text("TTTT")
    expect stop(first, :quit) == 0

    second = open_class()
    expect shows(second, "4. Step onto")
    second.type_text("T")
    expect shows(second, "1& L step") and shows(second, "1+ R step") and shows(second, "2. Step")
  })
}

test "a crash a quarter of a second after a key doesn't lose it" with scenarios {
  scenarios.run(main.main, autostart: false, () => {
    program = open_class()
    set_disk_fault(each(DiskFault.ok, DiskFault.slow(20ms)), optional: true)

    // The teacher may have gone on to the other screen, or to a dialog.
    program.type_text("r" + each("", "\t", "?", "N", "\ta"))
    wait(most_lost)
    if each(false, true) { power_loss() } else { program.signal(:kill) }
    expect saved_rows() == 1
  })
}

test "steady typing doesn't put the saving off" with scenarios {
  scenarios.run(main.main, autostart: false, () => {
    program = open_class()
    set_disk_fault(:slow(20ms))
    keys = each(5..=20)
    for _ in 0..keys {
      program.type_text("o")
      wait(most_lost / 5)
    }

    power_loss()
    expect saved_rows() >= keys - 4
  })
}

test "the last keys are saved before Ctrl-Z or printing can hold the timer up" with scenarios {
  scenarios.run(main.main, autostart: false, () => {
    open_class().type_text(each("r\x1a", "r?\x1a", "rN\x1a", "rP"))
    wait(50ms)  // That is long enough for one save, and too soon for the timer.
    power_loss()
    expect saved_rows() == 1
  })
}

test "the last keys are saved however the program is stopped" with scenarios {
  scenarios.run(main.main, autostart: false, () => {
    program = open_class()
    program.type_text("rl")
    wait(50ms)
    _ = stop(program, each(Stop.all))
    expect saved_rows() == 2
  })
}

test "whatever fails, the file holds the old steps or the new" with scenarios {
  scenarios.run(main.main, autostart: false, () => {
    first = open_class()
    first.type_text("r")
    expect stop(first, :quit) == 0

    result = simulate(() => run_command("class", input: "lrq", has_terminal: true))
    expect saved_rows() == 3 or result.exit_code != 0 and saved_rows() == 1
  })
}

test "a save that fails is shown, and tried again with no more keys" with scenarios {
  scenarios.run(main.main, autostart: false, () => {
    program = open_class()
    set_disk_fault(each(DiskFault.full, DiskFault.error))
    program.type_text("rl")
    expect shows(program, "Not saved")

    set_disk_fault(:ok)
    wait(most_lost)
    expect shows(program, "Phrase 1 of 1")
    power_loss()
    expect saved_rows() == 2
  })
}

// A save can fail after its file has taken the old one's place.
test "an undo is saved even if the step that it undid was only partly saved" with scenarios {
  scenarios.run(main.main, autostart: false, () => {
    program = open_class()
    program.type_text("r")
    wait(1s)
    set_disk_fault(:error_after(each(0..2)))
    program.type_text("l")
    expect shows(program, "Not saved")

    program.type_text("u")
    wait(1s)  // Otherwise a retry could save the step in full before it's undone.
    set_disk_fault(:ok)
    expect stop(program, :quit) == 0 and saved_rows() == 1
    power_loss()
    expect saved_rows() == 1
  })
}

test "a file that isn't a book is left alone" with scenarios {
  scenarios.run(main.main, autostart: false, () => {
    write_file("class/steps.json", "shopping list")
    result = run_command("class", input: "rq", has_terminal: true)
    expect result.exit_code == 1 and read_file("class/steps.json") == "shopping list"
  })
}
