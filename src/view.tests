import ./book { Book, Part }
import ./counting { Rhythms, phrases_of }
import ./handout { Handout }
import ./key_codes {
  down, end, erase_line, escape, home, left, page_down, page_up, right, threes_keys, turning_keys,
  up,
}
import ./paper { read_page }
import ./phrase { Phrase, Row, Tune }
import ./samples { first_reel, hold, put, threes }
import ./screens { calls_in, message_in, panel_rows, press, render, screen_after, styled_after }

fn rows_after(typed: Str) -> List<Row> {
  var app = App.new(Book.new())
  _ = press(edit app, typed)
  app.shown_phrase().rows
}

test "each key makes the edit that the help says" {
  expect rows_after(turning_keys) == [
    put(:left, :step, -1, 1, turn: 1),
    put(:right, :touch, 1, 2, turn: 1),
    hold,
    put(:left, :point, -1, 2, turn: 1),
  ]
  expect rows_after("rhs[[") == [put(:right, :step, 0, 0, turn: -2)]
  expect rows_after("rf{up}\r") == [put(:left, :step, 0, 1)]
  expect rows_after("r{home}l{end}o") == [put(:left, :step, 0, 0), put(:right, :step, 0, 0), hold]
  expect rows_after("rlo,,.{each("x", "\x7f")}") == [put(:right, :step, 0, 0), hold]
}

test "a mark, a turn or a swap leaves the rest of the footprint, wherever the cursor is" {
  expect rows_after("r]{up}h") == [put(:right, :hop, 0, 0, turn: 1)]
  expect rows_after("r]{up}f") == [put(:left, :step, 0, 0, turn: 1)]
  expect rows_after("r]{up}f]") == [put(:left, :step, 0, 0, turn: 2)]
}

test "Enter on a held count steps with the foot that's free at that count" {
  expect rows_after("or,\r") == [put(:right, :step, 0, 0), put(:right, :step, 0, 0)]
  expect panel_rows(screen_after("or,\r"), 1)[1..3]
    == ["  1 R step  on R ↑", "  2 R step  on R ↑ ! stuck"]
}

test "an edit to the other side reaches the original" {
  expect screen_after("m{left}l]m") == screen_after("{right}r[")
}

test "a timing key works from either side, and is undone and redone" {
  key = each("T", "&", "i")
  var app = App.new(Book.new()), other = App.new(Book.new())
  _ = press(edit app, "Trl")
  had = app.book
  _ = press(edit app, key)
  _ = press(edit other, "Trlm{key}")
  expect app.book == other.book and app.book != had

  _ = press(edit app, "u")
  expect app.book == had
  _ = press(edit app, "U")
  expect app.book == other.book
}

test "the timing keys are listed, and those that need a tune name T" {
  expect screen_after("").contains("T & i timing")
  expect screen_after("?").contains(each("change the tune", "make this row quick", "the lead-in"))
  expect screen_after(each("r&", "ri")).contains("Choose a tune first, with T.")
}

test "a refusal is explained until the next key" {
  expect screen_after("h").contains("Select a count") and not screen_after("hr").contains("Select")
}

test "a new phrase asks for its name, in which letters aren't commands" {
  expect screen_after("nq leap \r").contains("q leap, as written")
  expect screen_after("n  \r").contains("Phrase 2, as written")

  var app = App.new(Book.new())
  _ = press(edit app, "Nxyz{escape}")
  expect press(edit app, "r") == screen_after("r")
}

test "renaming the other side doesn't mirror the phrase" {
  expect screen_after("rmN!\rm") == screen_after("rN!\r")
}

test "pages wrap around, and open at the last count" {
  screen = screen_after("{threes_keys},,n\r{page_down}")
  expect screen.contains("Phrase 1 of 2") and screen.contains("4. Step onto")
  expect screen_after("n\rn\r{page_up}").contains("Phrase 2 of 3")
}

test "undo brings back an erased count or a deleted phrase, and redo reverses it" {
  expect screen_after("{threes_keys}{each("x", "Dy")}u") == screen_after(threes_keys)
  expect screen_after("{threes_keys}uuUU") == screen_after(threes_keys)
  expect screen_after("rulU").contains("nothing to redo")
  expect screen_after("m{up}u").contains("nothing to undo")
}

test "undo and redo show the phrase that they change, wherever the teacher has been since" {
  typed = "n\r{page_up}rl"
  expect screen_after("{typed}r{page_down}uU") == screen_after("{typed}r")
  expect screen_after("{typed}ru{page_down}Uu") == screen_after(typed)
}

test "R repeats the whole dance after its last part, whichever is selected" {
  var app = App.new(first_reel())
  expect press(edit app, "\tx").contains("32 counts")
  screen = press(edit app, "{home}{".".repeat(each(0..=5))}R")
  expect screen.contains("64 counts") and app.place.arranger.selected == 10
  expect screen.contains("Ends on the left foot, facing the front.")
  expect panel_rows(screen, 1)[6..11] == [
    "  6 R→L Skip threes",
    "  7 L→R Skip threes",
    "  8 R→L Point and turn",
    "  9 L→R Side sevens",
    " 10 R→L Point and turn",
  ]
  expect press(edit app, ",,,,").contains("Starts on the right foot, facing the back.")
  expect app.book.phrases == first_reel().phrases
}

test "a repeat is one step for undo and redo" {
  var app = App.new(first_reel())
  (once, twice) = (press(edit app, "\tx{home}"), press(edit app, "R"))
  expect press(edit app, "u") == once and app.place.arranger.selected == 0
  expect press(edit app, "U") == twice and app.place.arranger.selected == 10
}

test "R is listed and works only on the dance screen, where it needs a part" {
  expect screen_after("R") == screen_after("")
    and screen_after("r\ta\r\tR\t") == screen_after("r\ta\r")
  expect screen_after("\t").contains("x remove it  R repeat  arrows scroll")
  expect screen_after("\t?").contains("R                repeat the whole dance on the other foot")
  expect screen_after("\tR").contains("There's nothing to repeat yet. Add a part with a.")
  expect screen_after("\tRu").contains("nothing to undo")
}

test "R is refused if the repeat would start on the wrong foot" {
  var app = App.new(first_reel())
  screen = press(edit app, "\t{home}R")
  expect screen.contains(
    "The dance ends on the left foot, but its repeat would start on the right."
  )
  expect screen.contains("Add or remove a part, so that it ends on the right.")
  expect app.book == first_reel() and app.place.arranger.selected == 0
  expect press(edit app, "u").contains("nothing to undo")

  again = screen_after("fl\ta\rRR")
  expect again.contains("ends on the right foot, but its repeat would start on the left.")
  expect again.contains("2 counts")
}

test "R is refused until a bad join is mended" {
  var app = App.new(first_reel())
  _ = press(edit app, "\tx,,m")
  had = app.book
  expect press(edit app, "R").contains("Part 3 doesn't join, so mend that") and app.book == had
  expect press(edit app, "mR").contains("64 counts")
}

test "the screen and the page agree on calls, lengths, bars and warnings" (
  tune: Tune,
  rhythms: Rhythms,
) {
  phrases = phrases_of(tune, rhythms).filter(written => not written.rows.is_empty())
  if phrases.is_empty() { return }

  var made = Book.new()
  for i, written in phrases {
    made.set_phrase(i, written)
    made.insert_part(0, i, Part { phrase: i, side: :as_written })
    made.add_phrase()
  }

  var app = App.new(made)
  sections = read_page(Handout.new(made).page().text())
  for side in ["other side", "as written"] {
    screen = press(edit app, "m", (80, 40))  // This is tall enough to list every row.
    charts = sections[0].figures.filter(chart => chart.heading.ends_with(side))
    rows = charts.flat_map(chart => chart.rows)
    expect calls_in(screen) == rows.map(row => row.0).join(" ")
    expect screen.count("♪ too quick") == rows.count(row => row.1.contains("too quick"))
    expect charts.all(chart => screen.contains(chart.sentences[0]))
  }

  dance = sections[phrases.size]
  expect press(edit app, "\t{home}").contains(dance.notes[0])
  for part in 1..=phrases.size {
    screen = press(edit app, ".")
    charts = dance.figures.filter(chart => chart.heading.contains("Part {part},"))
    bars = charts[0].sentences.filter(sentence => sentence.contains("Count 1"))
    expect screen.count("Count 1") == bars.size
    expect bars.all(bar => screen.contains(bar.trim_prefix("! ")))

    too_quick = charts.flat_map(chart => chart.rows).filter(row => row.1.contains("too quick"))
    expect screen.contains("too quick: {too_quick.map(row => row.0).join(" ")}")
      == (too_quick.size > 0)
    is_warned_of = too_quick.size > 0 or bars.any(bar => bar.starts_with("!"))
    expect panel_rows(screen, 1)[part].contains("♪") == is_warned_of
  }
}

const long_name = "Beginners' reel, second step, rising and grinding"

fn title_of(screen: Str) -> Text {
  screen.lines()[1].cut_text("╮").0.replace("╭", "").replace("─", "").trim()
}

// Returns the rows of the list in "Add a phrase".
fn choices_in(screen: Str) -> List<Text> {
  cells = screen.lines().flat_map(line => line.split_text("│").map(cell => "{cell.trim()}"))
  cells.filter(
    cell => cell.contains("→") and cell.contains(", ") and cell.get(0) is some('L' | 'R')
  )
}

test "a long name is shortened, so that the side and the wrong foot still show" {
  named = "{threes_keys}N{erase_line}{long_name}\r"
  expect title_of(screen_after(named)) == "Beginners' reel, second step, ris…, as written"
  expect title_of(screen_after("{named}m")).ends_with("…, other side")

  choices = choices_in(screen_after("{named}\ta\ra\ra"))
  expect choices[0].ends_with("…, as written")
    and choices[1].ends_with("…, other side (wrong foot)")
}

type NameWidth = Int where 1 <= it <= 200
type Columns = Int where 80 <= it <= 160

test "no name hides the words that follow it" (repeats: NameWidth, columns: Columns) {
  name: Text = each("x", "舞", "jig ", "\x07").repeat(repeats).trim()
  var book = Book.new()
  book.set_phrase(0, Phrase { ..threes(), name })
  book.rename_dance(0, name)
  for _ in 0..each(0, 7) { book.add_phrase() }  // With this many, the list has a scroll bar.
  var app = App.new(book)
  size = (Int(columns), 24)

  // A name is only shortened if it has to be.
  for side in ["other side", "as written"] {
    title = title_of(press(edit app, "m", size))
    expect title.ends_with(", {side}")
    expect not title.contains("…") or tui.display_width("{name}, {side}") > columns - 34
  }

  choices = choices_in(press(edit app, "\ta\ra", size))
  expect choices[0].contains(", as written (wrong foot)") and choices[1].contains(", other side")
  expect message_in(press(edit app, "{up}\r", size)).ends_with("Its other side would join.")
  expect message_in(press(edit app, "a\rm", size)).contains("or part 1 to add a phrase with a.")
  expect message_in(press(edit app, "\tD", size)).ends_with("take it out of that first.")
  expect press(edit app, "\tD", size)
    .lines()
    .any(line => line.contains("Delete the dance ") and line.contains("? "))
  expect message_in(press(edit app, "y", size)).ends_with("Press u to bring it back.")
}

test "a phrase that's in a dance isn't deleted" {
  expect screen_after("r\ta\r\tD").contains("Phrase 1 is part of Dance 1")
  expect screen_after("r\ta\rx\tDy").contains("Deleted Phrase 1")
}

test "dances are made, named and deleted as phrases are" {
  expect screen_after("\tnReel\r").contains("╭ Reel")
  expect screen_after("\tnReel\rDy").contains("Dance 1 of 1")
}

test "deleting a page that's only put back as it was doesn't offer an undo" {
  screen = screen_after(each("rl\tD", "rDyD"))
  expect screen.contains("is already empty") and not screen.contains("bring it back")
  expect not screen.contains("Delete")
}

test "any key but y just closes the question" {
  other = each("Y", "D", "n", "q", "u", "l", "x", "?", "\r", "\t", left, page_down, escape, "\x1by")
  page = each("n\rr", "r\ta\r")
  var app = App.new(Book.new()), session = ui.Session.new((80, 24))
  (before, had) = (press(edit app, page), app.book)
  session.send_keys("D{other}")
  after = render(edit session, edit app)
  expect after.text() == before and not session.has_quit()
  expect press(edit app, "y") == before and app.book == had
}

test "the help fits the screen, and closes" {
  expect screen_after("?").contains("undo, redo") and not screen_after("?").contains("…")
  expect screen_after("?r?") == screen_after("")
}

test "a screen of any size can be drawn" (columns: u8, rows: u8) {
  var app = App.new(Book.new())
  size = (Int(columns), Int(rows))
  _ = press(edit app, threes_keys, size)
  _ = press(edit app, "\ta\ra\ra", size)
}

fn drawn_key(choice: u8) -> Text {
  pool: List<Str> = [
    up,
    down,
    left,
    right,
    home,
    end,
    escape,
    page_up,
    page_down,
    "\t",
    "\r",
    "a\r",
    "n\r",
  ]
  letters = "lroshpt[]f,.xmaDNuU?T&iRyY".char_list().map(char => "{char}")
  all = pool.map(key => "{key}") + letters
  all[choice % all.size]
}

test "no keys on any screen lead to a panic" (choices: List<u8>) {
  var app = App.new(Book.new())
  _ = press(edit app, choices.map(choice => drawn_key(choice)).join(""))
}

fn page_names(book: Book) -> List<Text> {
  book.phrases.map(phrase => "the phrase {phrase.name}")
    + book.dances.map(dance => "the dance {dance.name}")
}

test "whatever is pressed, a phrase or a dance only goes at a y to a question that names it" (
  choices: List<u8>,
) {
  var book = first_reel()
  book.add_phrase()
  var app = App.new(book), screen = press(edit app, each("", page_up, "\t"))
  for key in choices.map(choice => drawn_key(choice)) + ["D", "y"] {
    (had, asked, is_naming) = (app.book, screen, app.dialog is some(:naming(_)))
    screen = press(edit app, key)

    // These may take back a new page or change a name, and redo only repeats what she has done.
    if is_naming or key is "u" | "U" { continue }
    for name in page_names(had) {
      if not page_names(app.book).has(name) { expect key == "y" and asked.contains("{name}?") }
    }
  }
}
