// These tests run the real main, and try to delete phrases and dances.
import json
import server/scenarios { read_file, wait }
import ./book { Book }
import ./main
import ./samples { first_reel }
import ./saving { open_class, open_reel, reel, screen, shows }

test "D asks first, and only y deletes" with scenarios {
  scenarios.run(main.main, autostart: false, () => {
    program = open_reel()
    program.type_text("D")
    expect shows(program, "Skip threes is part of First reel")
    expect not screen(program).contains("Delete")

    program.type_text("\tD")
    expect shows(program, "Delete the dance First reel?")
    program.type_text("xu")
    expect shows(program, "nothing to undo") and screen(program).contains("6 R→L Skip threes")

    program.type_text("Dy")
    expect shows(program, "Deleted First reel") and screen(program).contains("╭ Dance 1")
    program.type_text("uq")
    expect program.wait_for_exit(1s) == 0
    expect json.decode_saved<Book>(read_file("class/steps.json") else "") == first_reel()
  })
}

test "stopping the program at the question deletes nothing" with scenarios {
  scenarios.run(main.main, autostart: false, () => {
    program = open_reel()
    program.type_text("\tD")
    wait(1s)
    if each(false, true) { program.signal(:hup) } else { program.type_text("\x03") }
    expect program.wait_for_exit(1s) is not none

    next = open_class()
    next.type_text("\t")
    expect shows(next, "╭ First reel")
  })
}

test "the D of a left arrow that comes far too late deletes nothing" with scenarios {
  scenarios.run(main.main, autostart: false, () => {
    program = open_reel()
    program.type_text("\t\x1b[")
    wait(2s)
    program.type_text("D\x1b[Dq")
    expect program.wait_for_exit(1s) == 0 and read_file("class/steps.json") == reel.utf8()
  })
}

test "a phrase that no dance uses is deleted with D and y" with scenarios {
  scenarios.run(main.main, autostart: false, () => {
    program = open_reel()
    program.type_text("n\rlD")
    expect shows(program, "Delete the phrase Phrase 4?")
    program.type_text("y")
    expect shows(program, "Deleted Phrase 4") and screen(program).contains("Phrase 3 of 3")
  })
}
