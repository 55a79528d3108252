// These tests run the real main, and try to delete phrases and dances.
import server/scenarios { read_file, wait }
import ./machine { Stop, open_class, open_reel, saved_book, screen, shows, stop }
import ./main
import ./samples { first_reel, reel }

test "D asks first, and only y deletes" with scenarios {
  scenarios.run(main.main, autostart: false, () => {
    program = open_reel()
    program.type_text("D")
    expect shows(program, "Skip threes is part of First reel")
    expect not screen(program).contains("Delete")

    program.type_text("\tD")
    expect shows(program, "Delete the dance First reel?")
    program.type_text("xu")
    expect shows(program, "nothing to undo") and screen(program).contains("6 R→L Skip threes")

    program.type_text("Dy")
    expect shows(program, "Deleted First reel") and screen(program).contains("╭ Dance 1")
    program.type_text("u")
    expect stop(program, :quit) == 0
    expect saved_book() == first_reel()
  })
}

test "stopping the program at the question deletes nothing" with scenarios {
  scenarios.run(main.main, autostart: false, () => {
    program = open_reel()
    program.type_text("\tD")
    wait(1s)
    expect stop(program, each(Stop.interrupt, Stop.close_window)) is not none

    next = open_class()
    next.type_text("\t")
    expect shows(next, "╭ First reel")
  })
}

test "the D of a left arrow that comes far too late deletes nothing" with scenarios {
  scenarios.run(main.main, autostart: false, () => {
    program = open_reel()
    program.type_text("\t\x1b[")
    wait(2s)
    program.type_text("D\x1b[D")
    expect stop(program, :quit) == 0 and read_file("class/steps.json") == reel.utf8()
  })
}

test "a phrase that no dance uses is deleted with D and y" with scenarios {
  scenarios.run(main.main, autostart: false, () => {
    program = open_reel()
    program.type_text("n\rlD")
    expect shows(program, "Delete the phrase Phrase 4?")
    program.type_text("y")
    expect shows(program, "Deleted Phrase 4") and screen(program).contains("Phrase 3 of 3")
  })
}
