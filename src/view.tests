import ./book { Book, Part }
import ./chain { chain }
import ./counting { Rhythms, phrases_of }
import ./handout { Handout }
import ./key_codes {
  down, end, erase_line, escape, home, left, page_down, page_up, right, threes_keys, turning_keys,
  up,
}
import ./paper { read_page }
import ./phrase { Phrase, Row, Tune }
import ./samples { first_reel, hold, put, threes }
import ./screens { calls_in, message_in, panel_rows, press, render, screen_after, styled_after }

fn rows_after(typed: Str) -> List<Row> {
  var app = App.new(Book.new())
  _ = press(edit app, typed)
  app.shown_phrase().rows
}

test "the threes are typed in, drawn and written out" {
  var app = App.new(Book.new())
  screen = press(edit app, threes_keys)
  expect app.shown_phrase().rows == threes().rows
  expect screen.contains("[R↑s]") and screen.contains("Ends on the right")
  expect screen.contains("4. Step onto the right foot, 1 forward, in front of the left.")
}

test "each key makes the edit that the help says" {
  expect rows_after(turning_keys) == [
    put(:left, :step, -1, 1, turn: 1),
    put(:right, :touch, 1, 2, turn: 1),
    hold,
    put(:left, :point, -1, 2, turn: 1),
  ]
  expect rows_after("rhs[[") == [put(:right, :step, 0, 0, turn: -2)]
  expect rows_after("rf{up}\r") == [put(:left, :step, 0, 1)]
  expect rows_after("r{home}l{end}o") == [put(:left, :step, 0, 0), put(:right, :step, 0, 0), hold]
  expect rows_after("rlo,,.{each("x", "\x7f")}") == [put(:right, :step, 0, 0), hold]
}

test "a mark, a turn or a swap leaves the rest of the footprint, wherever the cursor is" {
  expect rows_after("r]{up}h") == [put(:right, :hop, 0, 0, turn: 1)]
  expect rows_after("r]{up}f") == [put(:left, :step, 0, 0, turn: 1)]
  expect rows_after("r]{up}f]") == [put(:left, :step, 0, 0, turn: 2)]
}

test "Enter on a held count steps with the foot that's free at that count" {
  expect rows_after("or,\r") == [put(:right, :step, 0, 0), put(:right, :step, 0, 0)]
  expect panel_rows(screen_after("or,\r"), 1)[1..3]
    == ["  1 R step  on R ↑", "  2 R step  on R ↑ ! stuck"]
}

test "a phrase's screen shows the weight, the facing and any flag on every count" {
  screen = screen_after(turning_keys)
  expect panel_rows(screen, 0) == [
    "               [L←p]      R↓t",
    "                4!        2",
    "                L→s",
    "                1",
    "                L↑        R↑",
  ]
  expect panel_rows(screen, 1) == [
    "    Start on the right",
    "  1 L step  on L →",
    "  2 R touch on L ↓",
    "  3 hold",
    "  4 L point on L ← ! stuck",
    "Ends on the left ←",
    "! 1 count flagged",
  ]

  red = styled_after(turning_keys, style => style.color == :red)
  expect red.has("L←p") and red.has("stuck") and not red.has("L→s") and not red.has("touch")
}

test "selecting a count shows its words, and the foot that bears the weight then" {
  expect screen_after("{turning_keys},").contains("3. Hold on the left foot.")
  expect styled_after("{turning_keys},", style => style.reverse).has("L→s")
  expect styled_after("{turning_keys}{home}", style => style.reverse).has("R↑")
}

test "a stuck foot is flagged until it's marked as a hop" {
  flagged = screen_after("l")
  expect flagged.contains("! stuck") and flagged.contains("1 count flagged")
  expect flagged.contains("The left foot bears the weight")
  expect not screen_after("lh").contains("!")
}

test "mirroring shows the other side, and mirroring again restores the screen" {
  expect screen_after("{threes_keys}m").contains("4. Step onto the left foot")
  expect screen_after("{threes_keys}{left}mm") == screen_after("{threes_keys}{left}")
}

test "an edit to the other side reaches the original" {
  expect screen_after("m{left}l]m") == screen_after("{right}r[")
}

test "a row with no room is too quick, until the tune has room or there's none" {
  typed = "Trl&r&l"
  reel = screen_after(typed)
  expect reel.contains("Tune: reel. Length: 2 counts.")
  expect panel_rows(reel, 1) == [
    "     Start on the left",
    "   1 R step  on R ↑",
    "  1& L step  on L ↑",
    "  1+ R step  on R ↑",
    "     ♪ too quick",
    "   2 L step  on L ↑",
    "Ends on the left ↑",
    "♪ 1 row too quick",
  ]

  jig = screen_after("{typed}T")
  expect calls_in(jig) == "1 1& 1a 2" and jig.contains("Tune: jig. Length: 1 bar.")
  expect not jig.contains("too quick")
  expect screen_after("{typed}TTTT") == screen_after("rlrl")
}

test "calls follow the edits, and a row keeps its timing" {
  var app = App.new(Book.new())
  expect calls_in(press(edit app, "Trl&rl&r")) == "1 1& 2 2& 3"
  expect calls_in(press(edit app, ",,x")) == "1 1& 1+ 2"
  expect panel_rows(press(edit app, "."), 1)[3..5]
    == ["  1+ L step  on L ↑ ! stuck", "     ♪ too quick"]
  expect calls_in(press(edit app, "u")) == "1 1& 2 2& 3"
  for key in [",", "h", "]", "f", "\r"] { expect press(edit app, key).contains("\n 1&. ") }
  expect calls_in(press(edit app, "m&m")) == "1 2 3 3& 4"
}

test "too quick doesn't hide a weight flag, even in a long list and after a long sentence" {
  screen = screen_after("T{"o".repeat(20)}rl&{up}{left}l]]]&")
  expect screen.contains(" 21+ L step  on L ← ! stuck") and screen.contains("♪ too quick")
  expect screen.contains("so it needs a hop or a transfer to move.")
  expect screen.contains("This is too quick, since the tune has no more room after that count.")
}

test "a timing key works from either side, and is undone and redone" {
  key = each("T", "&", "i")
  var app = App.new(Book.new()), other = App.new(Book.new())
  _ = press(edit app, "Trl")
  had = app.book
  _ = press(edit app, key)
  _ = press(edit other, "Trlm{key}")
  expect app.book == other.book and app.book != had

  _ = press(edit app, "u")
  expect app.book == had
  _ = press(edit app, "U")
  expect app.book == other.book
}

test "the timing keys are listed, and those that need a tune name T" {
  expect screen_after("").contains("T & i timing")
  expect screen_after("?").contains(each("change the tune", "make this row quick", "the lead-in"))
  expect screen_after(each("r&", "ri")).contains("Choose a tune first, with T.")
}

test "the floor scrolls to keep the cursor in sight" {
  expect screen_after(each(up, down, left).repeat(40) + "r").contains("[R↑s]")
}

test "a refusal is explained until the next key" {
  expect screen_after("h").contains("Select a count") and not screen_after("hr").contains("Select")
}

test "a new phrase asks for its name, in which letters aren't commands" {
  expect screen_after("nq leap \r").contains("q leap, as written")
  expect screen_after("n  \r").contains("Phrase 2, as written")

  var app = App.new(Book.new())
  _ = press(edit app, "Nxyz{escape}")
  expect press(edit app, "r") == screen_after("r")
}

test "renaming the other side doesn't mirror the phrase" {
  expect screen_after("rmN!\rm") == screen_after("rN!\r")
}

test "pages wrap around, and open at the last count" {
  screen = screen_after("{threes_keys},,n\r{page_down}")
  expect screen.contains("Phrase 1 of 2") and screen.contains("4. Step onto")
  expect screen_after("n\rn\r{page_up}").contains("Phrase 2 of 3")
}

test "undo brings back an erased count or a deleted phrase, and redo reverses it" {
  expect screen_after("{threes_keys}{each("x", "Dy")}u") == screen_after(threes_keys)
  expect screen_after("{threes_keys}uuUU") == screen_after(threes_keys)
  expect screen_after("rulU").contains("nothing to redo")
  expect screen_after("m{up}u").contains("nothing to undo")
}

test "undo and redo show the phrase that they change, wherever the teacher has been since" {
  typed = "n\r{page_up}rl"
  expect screen_after("{typed}r{page_down}uU") == screen_after("{typed}r")
  expect screen_after("{typed}ru{page_down}Uu") == screen_after(typed)
}

test "a dance offers the side that joins, and crosses the floor" {
  screen = screen_after("{threes_keys}\ta\ra\r")
  expect screen.contains("1 L→R Phrase 1") and screen.contains("2 R→L Phrase 1")
  expect screen.contains("8 counts") and screen.contains("Ends on the left foot")
}

test "a dance's screen shows every part's footprints and flags" {
  typed = "{turning_keys}\ta\ra\r"
  screen = screen_after(typed)
  expect panel_rows(screen, 0) == [
    "           R↑p  R↓s",
    "           8!   5",
    "           L→t       L←p       R↓t",
    "           6         4!        2",
    "                     L→s",
    "                     1",
    "                     L↑        R↑",
  ]
  expect panel_rows(screen, 1)
    == ["    Start", "  1 R→L ! Phrase 1", "  2 L→R ! Phrase 1", "8 counts"]
  expect screen.contains("Starts on the left foot, facing the left wall.")
  expect screen.contains("Ends on the right foot, facing the front.")
  expect screen.contains("It has 1 flagged count.")

  expect styled_after(typed, style => style.reverse).has("R↑p")
  expect styled_after("{typed}{home}.", style => style.reverse).has("L←p")
  expect screen_after("{typed}{home}{end}") == screen
  expect panel_rows(screen_after("{typed}{right}"), 0)[0] == "      R↑p  R↓s"
}

test "a dance is offered the phrase that's open, and gets the one that's chosen" {
  two = "rnJig\rr\ta"
  expect panel_rows(screen_after("{two}\r"), 1)[1] == "  1 L→R Jig"
  expect panel_rows(screen_after("{two}{up}\r"), 1)[1] == "  1 R→L Phrase 1"
}

test "the side that doesn't join is marked, and refused with the reason" {
  expect screen_after("{threes_keys}\ta\ra").contains("as written (wrong foot)")
  screen = screen_after("{threes_keys}\ta\ra{up}\r")
  expect screen.contains("ends on the right foot, but the next phrase starts on the left.")
  expect screen.contains("4 counts")
}

test "an edit that spoils a join is shown, and mirroring the part mends it" {
  spoiled = "{threes_keys}\ta\ra\r\tl\t"
  expect screen_after(spoiled).contains("Part 2 doesn't join")
  expect screen_after(spoiled).contains("Select part 2 to mirror it with m")
  expect screen_after("{spoiled}m").contains("10 counts")
}

test "the advice at a bad join says which part to select" {
  var app = App.new(first_reel())
  screen = press(edit app, "\t{home}.m{end}")
  expect screen.contains("Part 2 doesn't join") and app.place.arranger.selected == 6
  expect screen.contains("Select part 2 to mirror it with m, or part 1 to add a phrase with a.")

  later = copy app.book.dances[0].parts[2..]
  expect press(edit app, "{home}..m").contains("Part 3 doesn't join")
  expect app.book.dances[0].parts[2..] == later
  expect press(edit app, end).contains("Select part 3 to mirror it with m, or part 2 to add")
}

// Returns the keys for the selection that the advice asks for before this step, if it asks for one.
fn selection_for(screen: Str, step: Str) -> Text {
  (_, some(advice)) = message_in(screen).cut_text("Select ") else return ""
  number = advice.cut_text(step).0.words().filter_map(word => word.to_int()).last()
  home + ".".repeat(number else panic("it names no part"))
}

test "wherever the selection is, the advice at a bad join changes that join and nothing else" (
  mirrored: [Bool; 6],
) {
  var book = first_reel()
  for at, is_mirrored in mirrored {
    if is_mirrored { book.mirror_part(0, at) }
  }

  parts = copy book.dances[0].parts
  joined = chain(book.phrases_in(book.dances[0])).size
  if joined == parts.size { return }

  // A tune on one phrase takes another row, for "Mixed tunes".
  var app = App.new(book)
  screen = press(edit app, each("", "T") + "\t{home}" + ".".repeat(each(joined + 1..=parts.size)))
  is_adding = each(false, true)
  (step, keys) = if is_adding { ("add a phrase", "a\r") } else { ("mirror", "m") }
  _ = press(edit app, selection_for(screen, step) + keys)

  now = app.book.dances[0]
  expect chain(app.book.phrases_in(now)).size > joined and now.parts[..joined] == parts[..joined]
  expect now.parts[joined + 1..] == parts[if is_adding { joined } else { joined + 1 }..]
}

test "the example is given its tunes, a phrase at a time" {
  var app = App.new(first_reel())
  expect not press(edit app, "&i").contains("Tune:") and app.book == first_reel()
  for typed in ["Ti", "m"] {
    screen = press(edit app, typed)
    expect calls_in(screen) == "(4) 1 2 3" and screen.contains("Length: 1 bar.")
  }

  mixed = press(edit app, "\t")
  expect mixed.contains("Mixed tunes")
    and mixed.contains("are numbered.")
    and mixed.contains("36 counts")
  expect calls_in(press(edit app, "\t{page_down}Ti")) == "(4) 1 2 3 4 5 6 7"

  tuned = press(edit app, "{page_down}T\t{home}")
  expect tuned.contains("Tune: reel. Length: 9 bars, 4 counts over 8 bars.")
  expect panel_rows(tuned, 1).filter(row => row.contains("♪"))
    == ["  3 L→R ♪ Point and turn", "  5 L→R ♪ Point and turn", "♪ 2 parts off the bar"]
  for place in [
    "begins bar 1",
    "begins bar 2",
    "falls on count 4 of bar 2",
    "begins bar 5",
    "falls on count 4 of bar 6",
    "begins bar 9",
  ] {
    expect press(edit app, ".").contains("Count 1 {place}.")
  }

  mended = press(edit app, "\ti\t{home}")
  expect mended.contains("9 bars, 4 counts over 8 bars.") and not mended.contains("♪")
  for bar in [1, 2, 3, 5, 7, 9] {
    expect press(edit app, ".").contains("Count 1 begins bar {bar}.")
  }
}

test "a dance's length is given up to any bad join" {
  var app = App.new(first_reel())
  expect press(edit app, "Ti\tn\r" + "a\r".repeat(7)).contains(" 7 bars, 4 counts short of 8 bars.")
  expect press(edit app, "a\r").contains("Length: 8 bars.")
  expect press(edit app, "a\r".repeat(4)).contains(" 12 bars, 16 counts short of 16 bars.")
  expect press(edit app, "{home}...m").contains(" 2 bars, 24 counts short of 8 bars.")
}

test "a dance's screen shows a row that's too quick only at a join, beside any weight flag" {
  typed = "Tr&{up}lrlrl&\ta\ra\r"
  screen = screen_after(typed)
  expect panel_rows(screen, 0).any(row => row.contains("(4+)"))
  expect panel_rows(screen, 1)[1..]
    == ["  1 L→L Phrase 1", "  2 L→L ♪ Phrase 1", "8 counts", "♪ 1 row too quick"]
  expect screen.contains("Count 1 begins bar 2.")
    and screen.contains("It has 1 row too quick: (4+).")

  both = screen_after("{typed}\t{home}.r\t")
  expect both.contains("2 L→L !♪ Phrase 1")
  expect both.contains("It has 1 flagged count, and 1 row too quick: (4+).")
}

test "R repeats the whole dance after its last part, whichever is selected" {
  var app = App.new(first_reel())
  expect press(edit app, "\tx").contains("32 counts")
  screen = press(edit app, "{home}{".".repeat(each(0..=5))}R")
  expect screen.contains("64 counts") and app.place.arranger.selected == 10
  expect screen.contains("Ends on the left foot, facing the front.")
  expect panel_rows(screen, 1)[6..11] == [
    "  6 R→L Skip threes",
    "  7 L→R Skip threes",
    "  8 R→L Point and turn",
    "  9 L→R Side sevens",
    " 10 R→L Point and turn",
  ]
  expect press(edit app, ",,,,").contains("Starts on the right foot, facing the back.")
  expect app.book.phrases == first_reel().phrases
}

test "a repeat is one step for undo and redo" {
  var app = App.new(first_reel())
  (once, twice) = (press(edit app, "\tx{home}"), press(edit app, "R"))
  expect press(edit app, "u") == once and app.place.arranger.selected == 0
  expect press(edit app, "U") == twice and app.place.arranger.selected == 10
}

test "R is listed and works only on the dance screen, where it needs a part" {
  expect screen_after("R") == screen_after("")
    and screen_after("r\ta\r\tR\t") == screen_after("r\ta\r")
  expect screen_after("\t").contains("x remove it  R repeat  arrows scroll")
  expect screen_after("\t?").contains("R                repeat the whole dance on the other foot")
  expect screen_after("\tR").contains("There's nothing to repeat yet. Add a part with a.")
  expect screen_after("\tRu").contains("nothing to undo")
}

test "R is refused if the repeat would start on the wrong foot" {
  var app = App.new(first_reel())
  screen = press(edit app, "\t{home}R")
  expect screen.contains(
    "The dance ends on the left foot, but its repeat would start on the right."
  )
  expect screen.contains("Add or remove a part, so that it ends on the right.")
  expect app.book == first_reel() and app.place.arranger.selected == 0
  expect press(edit app, "u").contains("nothing to undo")

  again = screen_after("fl\ta\rRR")
  expect again.contains("ends on the right foot, but its repeat would start on the left.")
  expect again.contains("2 counts")
}

test "R is refused until a bad join is mended" {
  var app = App.new(first_reel())
  _ = press(edit app, "\tx,,m")
  had = app.book
  expect press(edit app, "R").contains("Part 3 doesn't join, so mend that") and app.book == had
  expect press(edit app, "mR").contains("64 counts")
}

test "the screen and the page agree on calls, lengths, bars and warnings" (
  tune: Tune,
  rhythms: Rhythms,
) {
  phrases = phrases_of(tune, rhythms).filter(written => not written.rows.is_empty())
  if phrases.is_empty() { return }

  var made = Book.new()
  for i, written in phrases {
    made.set_phrase(i, written)
    made.insert_part(0, i, Part { phrase: i, side: :as_written })
    made.add_phrase()
  }

  var app = App.new(made)
  sections = read_page(Handout.new(made).page().text())
  for side in ["other side", "as written"] {
    screen = press(edit app, "m", (80, 40))  // This is tall enough to list every row.
    charts = sections[0].figures.filter(chart => chart.heading.ends_with(side))
    rows = charts.flat_map(chart => chart.rows)
    expect calls_in(screen) == rows.map(row => row.0).join(" ")
    expect screen.count("♪ too quick") == rows.count(row => row.1.contains("too quick"))
    expect charts.all(chart => screen.contains(chart.sentences[0]))
  }

  dance = sections[phrases.size]
  expect press(edit app, "\t{home}").contains(dance.notes[0])
  for part in 1..=phrases.size {
    screen = press(edit app, ".")
    charts = dance.figures.filter(chart => chart.heading.contains("Part {part},"))
    bars = charts[0].sentences.filter(sentence => sentence.contains("Count 1"))
    expect screen.count("Count 1") == bars.size
    expect bars.all(bar => screen.contains(bar.trim_prefix("! ")))

    too_quick = charts.flat_map(chart => chart.rows).filter(row => row.1.contains("too quick"))
    expect screen.contains("too quick: {too_quick.map(row => row.0).join(" ")}")
      == (too_quick.size > 0)
    is_warned_of = too_quick.size > 0 or bars.any(bar => bar.starts_with("!"))
    expect panel_rows(screen, 1)[part].contains("♪") == is_warned_of
  }
}

const long_name = "Beginners' reel, second step, rising and grinding"

fn title_of(screen: Str) -> Text {
  screen.lines()[1].cut_text("╮").0.replace("╭", "").replace("─", "").trim()
}

// Returns the rows of the list in "Add a phrase".
fn choices_in(screen: Str) -> List<Text> {
  cells = screen.lines().flat_map(line => line.split_text("│").map(cell => "{cell.trim()}"))
  cells.filter(
    cell => cell.contains("→") and cell.contains(", ") and cell.get(0) is some('L' | 'R')
  )
}

test "a long name is shortened, so that the side and the wrong foot still show" {
  named = "{threes_keys}N{erase_line}{long_name}\r"
  expect title_of(screen_after(named)) == "Beginners' reel, second step, ris…, as written"
  expect title_of(screen_after("{named}m")).ends_with("…, other side")

  choices = choices_in(screen_after("{named}\ta\ra\ra"))
  expect choices[0].ends_with("…, as written")
    and choices[1].ends_with("…, other side (wrong foot)")
}

type NameWidth = Int where 1 <= it <= 200
type Columns = Int where 80 <= it <= 160

test "no name hides the words that follow it" (repeats: NameWidth, columns: Columns) {
  name: Text = each("x", "舞", "jig ", "\x07").repeat(repeats).trim()
  var book = Book.new()
  book.set_phrase(0, Phrase { ..threes(), name })
  book.rename_dance(0, name)
  for _ in 0..each(0, 7) { book.add_phrase() }  // With this many, the list has a scroll bar.
  var app = App.new(book)
  size = (Int(columns), 24)

  // A name is only shortened if it has to be.
  for side in ["other side", "as written"] {
    title = title_of(press(edit app, "m", size))
    expect title.ends_with(", {side}")
    expect not title.contains("…") or tui.display_width("{name}, {side}") > columns - 34
  }

  choices = choices_in(press(edit app, "\ta\ra", size))
  expect choices[0].contains(", as written (wrong foot)") and choices[1].contains(", other side")
  expect message_in(press(edit app, "{up}\r", size)).ends_with("Its other side would join.")
  expect message_in(press(edit app, "a\rm", size)).contains("or part 1 to add a phrase with a.")
  expect message_in(press(edit app, "\tD", size)).ends_with("take it out of that first.")
  expect press(edit app, "\tD", size)
    .lines()
    .any(line => line.contains("Delete the dance ") and line.contains("? "))
  expect message_in(press(edit app, "y", size)).ends_with("Press u to bring it back.")
}

test "a phrase that's in a dance isn't deleted" {
  expect screen_after("r\ta\r\tD").contains("Phrase 1 is part of Dance 1")
  expect screen_after("r\ta\rx\tDy").contains("Deleted Phrase 1")
}

test "dances are made, named and deleted as phrases are" {
  expect screen_after("\tnReel\r").contains("╭ Reel")
  expect screen_after("\tnReel\rDy").contains("Dance 1 of 1")
}

test "deleting a page that's only put back as it was doesn't offer an undo" {
  screen = screen_after(each("rl\tD", "rDyD"))
  expect screen.contains("is already empty") and not screen.contains("bring it back")
  expect not screen.contains("Delete")
}

test "any key but y just closes the question" {
  other = each("Y", "D", "n", "q", "u", "l", "x", "?", "\r", "\t", left, page_down, escape, "\x1by")
  page = each("n\rr", "r\ta\r")
  var app = App.new(Book.new()), session = ui.Session.new((80, 24))
  (before, had) = (press(edit app, page), app.book)
  session.send_keys("D{other}")
  after = render(edit session, edit app)
  expect after.text() == before and not session.has_quit()
  expect press(edit app, "y") == before and app.book == had
}

test "the help fits the screen, and closes" {
  expect screen_after("?").contains("undo, redo") and not screen_after("?").contains("…")
  expect screen_after("?r?") == screen_after("")
}

test "a screen of any size can be drawn" (columns: u8, rows: u8) {
  var app = App.new(Book.new())
  size = (Int(columns), Int(rows))
  _ = press(edit app, threes_keys, size)
  _ = press(edit app, "\ta\ra\ra", size)
}

fn drawn_key(choice: u8) -> Text {
  pool: List<Str> = [
    up,
    down,
    left,
    right,
    home,
    end,
    escape,
    page_up,
    page_down,
    "\t",
    "\r",
    "a\r",
    "n\r",
  ]
  letters = "lroshpt[]f,.xmaDNuU?T&iRyY".char_list().map(char => "{char}")
  all = pool.map(key => "{key}") + letters
  all[choice % all.size]
}

test "no keys on any screen lead to a panic" (choices: List<u8>) {
  var app = App.new(Book.new())
  _ = press(edit app, choices.map(choice => drawn_key(choice)).join(""))
}

fn page_names(book: Book) -> List<Text> {
  book.phrases.map(phrase => "the phrase {phrase.name}")
    + book.dances.map(dance => "the dance {dance.name}")
}

test "whatever is pressed, a phrase or a dance only goes at a y to a question that names it" (
  choices: List<u8>,
) {
  var book = first_reel()
  book.add_phrase()
  var app = App.new(book), screen = press(edit app, each("", page_up, "\t"))
  for key in choices.map(choice => drawn_key(choice)) + ["D", "y"] {
    (had, asked, is_naming) = (app.book, screen, app.dialog is some(:naming(_)))
    screen = press(edit app, key)

    // These may take back a new page or change a name, and redo only repeats what she has done.
    if is_naming or key is "u" | "U" { continue }
    for name in page_names(had) {
      if not page_names(app.book).has(name) { expect key == "y" and asked.contains("{name}?") }
    }
  }
}
