// These tests name phrases and dances, and check that a long name hides nothing.
import extra/tui
import server/scenarios
import ./app { App }
import ./book { Book }
import ./key_codes { erase_line, escape, threes_keys, up }
import ./machine { open_reel, printed_sections, saved_book, saved_rows, type_keys }
import ./main
import ./phrase { Phrase }
import ./samples { first_reel, threes }
import ./screens { message_in, press, screen_after }

test "a new phrase asks for its name, in which letters aren't commands" {
  expect screen_after("nq leap \r").contains("q leap, as written")
  expect screen_after("n  \r").contains("Phrase 2, as written")

  var app = App.new(Book.new())
  _ = press(edit app, "Nxyz{escape}")
  expect press(edit app, "r") == screen_after("r")
}

test "renaming the other side doesn't mirror the phrase" {
  expect screen_after("rmN!\rm") == screen_after("rN!\r")
}

test "dances are made, named and deleted as phrases are" {
  expect screen_after("\tnReel\r").contains("╭ Reel")
  expect screen_after("\tnReel\rDy").contains("Dance 1 of 1")
}

test "two phrases with one name are both printed, and one is deleted alone" with scenarios {
  scenarios.run(main.main, autostart: false, () => {
    program = open_reel()
    expect type_keys(program, "nSkip threes\rrP").contains("Printed 14 charts. ")
    sections = printed_sections()
    expect sections.count(section => section.title == "Skip threes") == 2
    expect saved_book().phrases.size == 4

    expect type_keys(program, "Dy").contains("Deleted Skip threes.")
    expect saved_rows() == 4 and saved_book() == first_reel()
  })
}

const long_name = "Beginners' reel, second step, rising and grinding"

fn title_of(screen: Str) -> Text {
  screen.lines()[1].cut_text("╮").0.replace("╭", "").replace("─", "").trim()
}

// Returns the rows of the list in "Add a phrase".
fn choices_in(screen: Str) -> List<Text> {
  cells = screen.lines().flat_map(line => line.split_text("│").map(cell => "{cell.trim()}"))
  cells.filter(
    cell => cell.contains("→") and cell.contains(", ") and cell.get(0) is some('L' | 'R')
  )
}

test "a long name is shortened, so that the side and the wrong foot still show" {
  named = "{threes_keys}N{erase_line}{long_name}\r"
  expect title_of(screen_after(named)) == "Beginners' reel, second step, ris…, as written"
  expect title_of(screen_after("{named}m")).ends_with("…, other side")

  choices = choices_in(screen_after("{named}\ta\ra\ra"))
  expect choices[0].ends_with("…, as written")
    and choices[1].ends_with("…, other side (wrong foot)")
}

type NameWidth = Int where 1 <= it <= 200
type Columns = Int where 80 <= it <= 160

test "no name hides the words that follow it" (repeats: NameWidth, columns: Columns) {
  name: Text = each("x", "舞", "jig ", "\x07").repeat(repeats).trim()
  var book = Book.new()
  book.set_phrase(0, Phrase { ..threes(), name })
  book.rename_dance(0, name)
  for _ in 0..each(0, 7) { book.add_phrase() }  // With this many, the list has a scroll bar.
  var app = App.new(book)
  size = (Int(columns), 24)

  // A name is only shortened if it has to be.
  for side in ["other side", "as written"] {
    title = title_of(press(edit app, "m", size))
    expect title.ends_with(", {side}")
    expect not title.contains("…") or tui.display_width("{name}, {side}") > columns - 34
  }

  choices = choices_in(press(edit app, "\ta\ra", size))
  expect choices[0].contains(", as written (wrong foot)") and choices[1].contains(", other side")
  expect message_in(press(edit app, "{up}\r", size)).ends_with("Its other side would join.")
  expect message_in(press(edit app, "a\rm", size)).contains("or part 1 to add a phrase with a.")
  expect message_in(press(edit app, "\tD", size)).ends_with("take it out of that first.")
  expect press(edit app, "\tD", size)
    .lines()
    .any(line => line.contains("Delete the dance ") and line.contains("? "))
  expect message_in(press(edit app, "y", size)).ends_with("Press u to bring it back.")
}
