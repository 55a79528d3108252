import server/scenarios { wait }
import ./chain { chain }
import ./key_codes { down, end, escape, home, page_down, right, threes_keys, turning_keys, up }
import ./machine { open_reel, type_keys }
import ./main
import ./samples { first_reel }
import ./screens { calls_in, message_in, panel_rows, press, screen_after, styled_after }

test "a dance's screen shows every part's footprints and flags" {
  typed = "{turning_keys}\ta\ra\r"
  screen = screen_after(typed)
  expect panel_rows(screen, 0) == [
    "           R↑p  R↓s",
    "           8!   5",
    "           L→t       L←p       R↓t",
    "           6         4!        2",
    "                     L→s",
    "                     1",
    "                     L↑        R↑",
  ]
  expect panel_rows(screen, 1)
    == ["    Start", "  1 R→L ! Phrase 1", "  2 L→R ! Phrase 1", "8 counts"]
  expect screen.contains("Starts on the left foot, facing the left wall.")
  expect screen.contains("Ends on the right foot, facing the front.")
  expect screen.contains("It has 1 flagged count.")

  expect styled_after(typed, style => style.reverse).has("R↑p")
  expect styled_after("{typed}{home}.", style => style.reverse).has("L←p")
  expect screen_after("{typed}{home}{end}") == screen
  expect panel_rows(screen_after("{typed}{right}"), 0)[0] == "      R↑p  R↓s"
}

test "a dance that's too long for the floor's panel is shown around the selected part" {
  var app = App.new(first_reel())
  screen = press(edit app, "\tn\r" + "a\r".repeat(12))
  expect screen.contains("48 counts")

  // Part 12 ends on the top footprint, and the trail runs off the bottom of the panel.
  expect panel_rows(screen, 0) == [
    "                        L↑",
    "                        L↑",
    "                        R↑",
    "                          R↑",
    "                          R↑",
    "                          L↑",
    "                        L↑",
    "                        L↑",
    "                        R↑",
  ]

  // Both starting feet are on the bottom row, and the trail runs off the top.
  expect panel_rows(press(edit app, "{home}."), 0) == [
    "                      R↑",
    "                        R↑",
    "                        R↑",
    "                        L↑",
    "                      L↑",
    "                      L↑",
    "                      R↑",
    "                        R↑",
    "                        R↑",
    "                        L↑",
    "                      L↑  R↑",
  ]
}

test "a dance offers the side that joins, and crosses the floor" {
  screen = screen_after("{threes_keys}\ta\ra\r")
  expect screen.contains("1 L→R Phrase 1") and screen.contains("2 R→L Phrase 1")
  expect screen.contains("8 counts") and screen.contains("Ends on the left foot")
}

test "a dance is offered the phrase that's open, and gets the one that's chosen" {
  two = "rnJig\rr\ta"
  expect panel_rows(screen_after("{two}\r"), 1)[1] == "  1 L→R Jig"
  expect panel_rows(screen_after("{two}{up}\r"), 1)[1] == "  1 R→L Phrase 1"
}

test "Esc leaves the dance as it was, whichever phrase was chosen" with scenarios {
  scenarios.run(main.main, autostart: false, () => {
    program = open_reel()
    before = type_keys(program, "\t{home}")
    expect before.contains("Press a to add a phrase at the start of the dance.")
    expect type_keys(program, "a{down}{down}").contains("Add a phrase")

    program.type_text(escape)
    wait(1s)
    expect machine.screen(program) == before
    expect type_keys(program, "u").contains("There's nothing to undo.")
  })
}

test "the side that doesn't join is marked, and refused with the reason" {
  expect screen_after("{threes_keys}\ta\ra").contains("as written (wrong foot)")
  screen = screen_after("{threes_keys}\ta\ra{up}\r")
  expect screen.contains("ends on the right foot, but the next phrase starts on the left.")
  expect screen.contains("4 counts")
}

test "an edit that spoils a join is shown, and mirroring the part mends it" {
  spoiled = "{threes_keys}\ta\ra\r\tl\t"
  expect screen_after(spoiled).contains("Part 2 doesn't join")
  expect screen_after(spoiled).contains("Select part 2 to mirror it with m")
  expect screen_after("{spoiled}m").contains("10 counts")
}

test "the advice at a bad join says which part to select" {
  var app = App.new(first_reel())
  screen = press(edit app, "\t{home}.m{end}")
  expect screen.contains("Part 2 doesn't join") and app.place.arranger.selected == 6
  expect screen.contains("Select part 2 to mirror it with m, or part 1 to add a phrase with a.")

  later = copy app.book.dances[0].parts[2..]
  expect press(edit app, "{home}..m").contains("Part 3 doesn't join")
  expect app.book.dances[0].parts[2..] == later
  expect press(edit app, end).contains("Select part 3 to mirror it with m, or part 2 to add")
}

// Returns the keys for the selection that the advice asks for before this step, if it asks for one.
fn selection_for(screen: Str, step: Str) -> Text {
  (_, some(advice)) = message_in(screen).cut_text("Select ") else return ""
  number = advice.cut_text(step).0.words().filter_map(word => word.to_int()).last()
  home + ".".repeat(number else panic("it names no part"))
}

test "wherever the selection is, the advice at a bad join changes that join and nothing else" (
  mirrored: [Bool; 6],
) {
  var book = first_reel()
  for at, is_mirrored in mirrored {
    if is_mirrored { book.mirror_part(0, at) }
  }

  parts = copy book.dances[0].parts
  joined = chain(book.phrases_in(book.dances[0])).size
  if joined == parts.size { return }

  // A tune on one phrase takes another row, for "Mixed tunes".
  var app = App.new(book)
  screen = press(edit app, each("", "T") + "\t{home}" + ".".repeat(each(joined + 1..=parts.size)))
  is_adding = each(false, true)
  (step, keys) = if is_adding { ("add a phrase", "a\r") } else { ("mirror", "m") }
  _ = press(edit app, selection_for(screen, step) + keys)

  now = app.book.dances[0]
  expect chain(app.book.phrases_in(now)).size > joined and now.parts[..joined] == parts[..joined]
  expect now.parts[joined + 1..] == parts[if is_adding { joined } else { joined + 1 }..]
}

test "the example is given its tunes, a phrase at a time" {
  var app = App.new(first_reel())
  expect not press(edit app, "&i").contains("Tune:") and app.book == first_reel()
  for typed in ["Ti", "m"] {
    screen = press(edit app, typed)
    expect calls_in(screen) == "(4) 1 2 3" and screen.contains("Length: 1 bar.")
  }

  mixed = press(edit app, "\t")
  expect mixed.contains("Mixed tunes")
    and mixed.contains("are numbered.")
    and mixed.contains("36 counts")
  expect calls_in(press(edit app, "\t{page_down}Ti")) == "(4) 1 2 3 4 5 6 7"

  tuned = press(edit app, "{page_down}T\t{home}")
  expect tuned.contains("Tune: reel. Length: 9 bars, 4 counts over 8 bars.")
  expect panel_rows(tuned, 1).filter(row => row.contains("♪"))
    == ["  3 L→R ♪ Point and turn", "  5 L→R ♪ Point and turn", "♪ 2 parts off the bar"]
  for place in [
    "begins bar 1",
    "begins bar 2",
    "falls on count 4 of bar 2",
    "begins bar 5",
    "falls on count 4 of bar 6",
    "begins bar 9",
  ] {
    expect press(edit app, ".").contains("Count 1 {place}.")
  }

  mended = press(edit app, "\ti\t{home}")
  expect mended.contains("9 bars, 4 counts over 8 bars.") and not mended.contains("♪")
  for bar in [1, 2, 3, 5, 7, 9] {
    expect press(edit app, ".").contains("Count 1 begins bar {bar}.")
  }
}

test "a dance's length is given up to any bad join" {
  var app = App.new(first_reel())
  expect press(edit app, "Ti\tn\r" + "a\r".repeat(7)).contains(" 7 bars, 4 counts short of 8 bars.")
  expect press(edit app, "a\r").contains("Length: 8 bars.")
  expect press(edit app, "a\r".repeat(4)).contains(" 12 bars, 16 counts short of 16 bars.")
  expect press(edit app, "{home}...m").contains(" 2 bars, 24 counts short of 8 bars.")
}

test "a dance's screen shows a row that's too quick only at a join, beside any weight flag" {
  typed = "Tr&{up}lrlrl&\ta\ra\r"
  screen = screen_after(typed)
  expect panel_rows(screen, 0).any(row => row.contains("(4+)"))
  expect panel_rows(screen, 1)[1..]
    == ["  1 L→L Phrase 1", "  2 L→L ♪ Phrase 1", "8 counts", "♪ 1 row too quick"]
  expect screen.contains("Count 1 begins bar 2.")
    and screen.contains("It has 1 row too quick: (4+).")

  both = screen_after("{typed}\t{home}.r\t")
  expect both.contains("2 L→L !♪ Phrase 1")
  expect both.contains("It has 1 flagged count, and 1 row too quick: (4+).")
}
