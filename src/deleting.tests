// These tests try to delete phrases and dances, first in the view alone, and then in the real main.
import extra/term_ui as ui
import server/scenarios { read_file, wait }
import ./app { App }
import ./book { Book }
import ./key_codes { drawn_key, escape, left, page_down, page_up }
import ./machine { Stop, open_class, open_reel, saved_book, screen, shows, stop, type_keys }
import ./main
import ./samples { first_reel, reel }
import ./screens { press, render, screen_after }

test "a phrase that's in a dance isn't deleted" {
  expect screen_after("r\ta\r\tD").contains("Phrase 1 is part of Dance 1")
  expect screen_after("r\ta\rx\tDy").contains("Deleted Phrase 1")
}

test "deleting a page that's only put back as it was doesn't offer an undo" {
  screen = screen_after(each("rl\tD", "rDyD"))
  expect screen.contains("is already empty") and not screen.contains("bring it back")
  expect not screen.contains("Delete")
}

test "any key but y just closes the question" {
  other = each("Y", "D", "n", "q", "u", "l", "x", "?", "\r", "\t", left, page_down, escape, "\x1by")
  page = each("n\rr", "r\ta\r")
  var app = App.new(Book.new()), session = ui.Session.new((80, 24))
  (before, had) = (press(edit app, page), app.book)
  session.send_keys("D{other}")
  after = render(edit session, edit app)
  expect after.text() == before and not session.has_quit()
  expect press(edit app, "y") == before and app.book == had
}

fn page_names(book: Book) -> List<Text> {
  book.phrases.map(phrase => "the phrase {phrase.name}")
    + book.dances.map(dance => "the dance {dance.name}")
}

test "whatever is pressed, a phrase or a dance only goes at a y to a question that names it" (
  choices: List<u8>,
) {
  var book = first_reel()
  book.add_phrase()
  var app = App.new(book), screen = press(edit app, each("", page_up, "\t"))
  for key in choices.map(choice => drawn_key(choice)) + ["D", "y"] {
    (had, asked, is_naming) = (app.book, screen, app.dialog is some(:naming(_)))
    screen = press(edit app, key)

    // These may take back a new page or change a name, and redo only repeats what she has done.
    if is_naming or key is "u" | "U" { continue }
    for name in page_names(had) {
      if not page_names(app.book).has(name) { expect key == "y" and asked.contains("{name}?") }
    }
  }
}

test "D asks first, and only y deletes" with scenarios {
  scenarios.run(main.main, autostart: false, () => {
    program = open_reel()
    program.type_text("D")
    expect shows(program, "Skip threes is part of First reel")
    expect not screen(program).contains("Delete")

    program.type_text("\tD")
    expect shows(program, "Delete the dance First reel?")
    program.type_text("xu")
    expect shows(program, "nothing to undo") and screen(program).contains("6 R→L Skip threes")

    program.type_text("Dy")
    expect shows(program, "Deleted First reel") and screen(program).contains("╭ Dance 1")
    program.type_text("u")
    expect stop(program, :quit) == 0
    expect saved_book() == first_reel()
  })
}

test "a y that's pasted only closes the question" with scenarios {
  scenarios.run(main.main, autostart: false, () => {
    program = open_reel()
    before = type_keys(program, "\t")
    expect type_keys(program, "D").contains("Delete the dance First reel?")
    expect type_keys(program, "\x1b[200~y\x1b[201~") == before
    expect type_keys(program, "y") == before and before.contains("╭ First reel")
    expect type_keys(program, "u").contains("There's nothing to undo.")
    expect saved_book() == first_reel()
  })
}

test "stopping the program at the question deletes nothing" with scenarios {
  scenarios.run(main.main, autostart: false, () => {
    program = open_reel()
    program.type_text("\tD")
    wait(1s)
    expect stop(program, each(Stop.interrupt, Stop.close_window)) is not none

    next = open_class()
    next.type_text("\t")
    expect shows(next, "╭ First reel")
  })
}

test "the D of a left arrow that comes far too late deletes nothing" with scenarios {
  scenarios.run(main.main, autostart: false, () => {
    program = open_reel()
    program.type_text("\t\x1b[")
    wait(2s)
    program.type_text("D\x1b[D")
    expect stop(program, :quit) == 0 and read_file("class/steps.json") == reel.utf8()
  })
}

test "a phrase that no dance uses is deleted with D and y" with scenarios {
  scenarios.run(main.main, autostart: false, () => {
    program = open_reel()
    program.type_text("n\rlD")
    expect shows(program, "Delete the phrase Phrase 4?")
    program.type_text("y")
    expect shows(program, "Deleted Phrase 4") and screen(program).contains("Phrase 3 of 3")
  })
}
