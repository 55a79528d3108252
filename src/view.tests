// A Session runs the view with no terminal.
import ./book { Book }
import ./samples { threes }

const up = "\x1b[A"
const down = "\x1b[B"
const left = "\x1b[D"
const escape = "\x1b"
const page_down = "\x1b[6~"
const threes_keys = "{left}lh{up}{up}\x1b[Cr{down}l{up}{up}r"

// Types the keys, and returns the text on the screen.
fn press(edit app: App, typed: Str, size: (Int, Int) = (80, 24)) -> Text {
  var session = ui.Session.new(size)
  session.send_keys(typed, uses_alt: false)
  session.render((edit provider) => with ui.View = edit provider { show(edit app) }).text()
}

fn screen_after(typed: Str) -> Text {
  var app = App.new(Book.new())
  press(edit app, typed)
}

test "the threes are typed in, drawn and written out" {
  var app = App.new(Book.new())
  screen = press(edit app, threes_keys)
  expect app.shown_phrase().counts == threes().counts
  expect screen.contains("[R↑s]") and screen.contains("Ends on the right")
  expect screen.contains("4. Step onto the right foot, 1 forward, in front of the left.")
}

test "a stuck foot is flagged until it's marked as a hop" {
  flagged = screen_after("l")
  expect flagged.contains("! stuck") and flagged.contains("1 count flagged")
  expect flagged.contains("The left foot bears the weight")
  expect not screen_after("lh").contains("!")
}

test "mirroring shows the other side, and mirroring again restores the screen" {
  expect screen_after("{threes_keys}m").contains("4. Step onto the left foot")
  expect screen_after("{threes_keys}{left}mm") == screen_after("{threes_keys}{left}")
}

test "an edit to the other side reaches the original" {
  expect screen_after("m{left}l]m") == screen_after("\x1b[Cr[")
}

test "the floor scrolls to keep the cursor in sight" {
  expect screen_after(each(up, down, left).repeat(40) + "r").contains("[R↑s]")
}

test "a refusal is explained until the next key" {
  expect screen_after("h").contains("Select a count") and not screen_after("hr").contains("Select")
}

test "a new phrase asks for its name, in which letters aren't commands" {
  expect screen_after("nq leap \r").contains("q leap, as written")
  expect screen_after("n  \r").contains("Phrase 2, as written")
  expect screen_after("Nxyz{escape}r").contains("Phrase 1, as written")
}

test "renaming the other side doesn't mirror the phrase" {
  expect screen_after("rmN!\rm") == screen_after("rN!\r")
}

test "pages wrap around, and open at the last count" {
  screen = screen_after("{threes_keys},,n\r{page_down}")
  expect screen.contains("Phrase 1 of 2") and screen.contains("4. Step onto")
}

test "undo brings back an erased count or a deleted phrase, and redo reverses it" {
  expect screen_after("{threes_keys}{each("x", "D")}u") == screen_after(threes_keys)
  expect screen_after("{threes_keys}uuUU") == screen_after(threes_keys)
  expect screen_after("rulU").contains("nothing to redo")
  expect screen_after("m{up}u").contains("nothing to undo")
}

test "a dance offers the side that joins, and crosses the floor" {
  screen = screen_after("{threes_keys}\ta\ra\r")
  expect screen.contains("1 L→R Phrase 1") and screen.contains("2 R→L Phrase 1")
  expect screen.contains("8 counts") and screen.contains("Ends on the left foot")
}

test "the side that doesn't join is marked, and refused with the reason" {
  expect screen_after("{threes_keys}\ta\ra").contains("as written (wrong foot)")
  screen = screen_after("{threes_keys}\ta\ra{up}\r")
  expect screen.contains("ends on the right foot, but the next phrase starts on the left.")
  expect screen.contains("4 counts")
}

test "an edit that spoils a join is shown, and mirroring the part mends it" {
  spoiled = "{threes_keys}\ta\ra\r\tl\t"
  expect screen_after(spoiled).contains("Part 2 doesn't join")
  expect screen_after(spoiled).contains("Mirror part 2 with m")
  expect screen_after("{spoiled}m").contains("10 counts")
}

test "a phrase that's in a dance isn't deleted" {
  expect screen_after("r\ta\r\tD").contains("Phrase 1 is part of Dance 1")
  expect screen_after("r\ta\rx\tD").contains("Deleted Phrase 1")
}

test "dances are made, named and deleted as phrases are" {
  expect screen_after("\tnReel\r").contains("╭ Reel")
  expect screen_after("\tnReel\rD").contains("Dance 1 of 1")
}

test "the help fits the screen, and closes" {
  expect screen_after("?").contains("undo, redo") and not screen_after("?").contains("…")
  expect screen_after("?r?") == screen_after("")
}

test "a screen of any size can be drawn" (columns: u8, rows: u8) {
  var app = App.new(Book.new())
  size = (Int(columns), Int(rows))
  _ = press(edit app, threes_keys, size)
  _ = press(edit app, "\ta\ra\ra", size)
}

test "no keys on any screen lead to a panic" (choices: List<u8>) {
  pool: List<Str> = [up, down, left, escape, page_down, "\t", "\r", "a\r", "n\r"]
  letters = "lrohpt[]f,.xmaDNuU?".char_list().map(char => "{char}")
  all = pool.map(key => "{key}") + letters
  var app = App.new(Book.new())
  _ = press(edit app, choices.map(choice => all[choice % all.size]).join(""))
}
