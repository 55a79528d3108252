import ./app { App }
import ./book { Book }
import ./key_codes { drawn_key, end, home, left, right, turning_keys, up }
import ./phrase { Row }
import ./samples { first_reel, hold, put }
import ./screens { message_in, panel_rows, press, screen_after }

fn rows_after(typed: Str) -> List<Row> {
  var app = App.new(Book.new())
  _ = press(edit app, typed)
  app.shown_phrase().rows
}

test "each key makes the edit that the help says" {
  expect rows_after(turning_keys) == [
    put(:left, :step, -1, 1, turn: 1),
    put(:right, :touch, 1, 2, turn: 1),
    hold,
    put(:left, :point, -1, 2, turn: 1),
  ]
  expect rows_after("rhs[[") == [put(:right, :step, 0, 0, turn: -2)]
  expect rows_after("rf{up}\r") == [put(:left, :step, 0, 1)]
  expect rows_after("r{home}l{end}o") == [put(:left, :step, 0, 0), put(:right, :step, 0, 0), hold]
  expect rows_after("rlo,,.{each("x", "\x7f")}") == [put(:right, :step, 0, 0), hold]
}

test "a mark, a turn or a swap leaves the rest of the footprint, wherever the cursor is" {
  expect rows_after("r]{up}h") == [put(:right, :hop, 0, 0, turn: 1)]
  expect rows_after("r]{up}f") == [put(:left, :step, 0, 0, turn: 1)]
  expect rows_after("r]{up}f]") == [put(:left, :step, 0, 0, turn: 2)]
}

test "a row turns up to a full turn, and the turn that's refused isn't one to undo" {
  var app = App.new(first_reel())
  full = message_in(press(edit app, "]]]]"))
  expect full.contains("4. Step onto") and full.contains("a full turn right to face the front.")
  expect press(edit app, "]").contains("One count can't have more than a full turn.")
  expect message_in(press(edit app, "u"))
    .contains("a three-quarter turn right to face the left wall.")
}

test "Enter on a held row steps with the foot that's free at that row" {
  expect rows_after("or,\r") == [put(:right, :step, 0, 0), put(:right, :step, 0, 0)]
  expect panel_rows(screen_after("or,\r"), 1)[1..3]
    == ["  1 R step  on R ↑", "  2 R step  on R ↑ ! stuck"]
}

test "an edit to the other side reaches the original" {
  expect screen_after("m{left}l]m") == screen_after("{right}r[")
}

test "a timing key works from either side, and is undone and redone" {
  key = each("T", "&", "i")
  var app = App.new(Book.new()), other = App.new(Book.new())
  _ = press(edit app, "Trl")
  had = app.book
  _ = press(edit app, key)
  _ = press(edit other, "Trlm{key}")
  expect app.book == other.book and app.book != had

  _ = press(edit app, "u")
  expect app.book == had
  _ = press(edit app, "U")
  expect app.book == other.book
}

test "the timing keys are listed, and those that need a tune name T" {
  expect screen_after("").contains("T & i timing")
  expect screen_after("?").contains(each("change the tune", "make this row quick", "the lead-in"))
  expect screen_after(each("r&", "ri")).contains("Choose a tune first, with T.")
}

test "the help fits the screen, and closes" {
  expect screen_after("?").contains("undo, redo") and not screen_after("?").contains("…")
  expect screen_after("?r?") == screen_after("")
}

test "no keys on any screen lead to a panic" (choices: List<u8>) {
  var app = App.new(Book.new())
  _ = press(edit app, choices.map(choice => drawn_key(choice)).join(""))
}
