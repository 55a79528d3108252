// These tests repeat a dance, first in the view alone, and then in the real main, whose file and
// pages they read back too.
import server/scenarios { HostProcess, power_loss }
import ./app { App }
import ./key_codes { home, page_down }
import ./machine { open_class, open_reel, printed_sections, saved_book, stop, type_keys }
import ./main
import ./paper { Section }
import ./samples { first_reel }
import ./screens { panel_rows, press, screen_after }

test "R repeats the whole dance after its last part, whichever is selected" {
  var app = App.new(first_reel())
  expect press(edit app, "\tx").contains("32 counts")
  screen = press(edit app, "{home}{".".repeat(each(0..=5))}R")
  expect screen.contains("64 counts") and app.place.arranger.selected == 10
  expect screen.contains("Ends on the left foot, facing the front.")
  expect panel_rows(screen, 1)[6..11] == [
    "  6 R→L Skip threes",
    "  7 L→R Skip threes",
    "  8 R→L Point and turn",
    "  9 L→R Side sevens",
    " 10 R→L Point and turn",
  ]
  expect press(edit app, ",,,,").contains("Starts on the right foot, facing the back.")
  expect app.book.phrases == first_reel().phrases
}

test "a repeat is one step for undo and redo" {
  var app = App.new(first_reel())
  (once, twice) = (press(edit app, "\tx{home}"), press(edit app, "R"))
  expect press(edit app, "u") == once and app.place.arranger.selected == 0
  expect press(edit app, "U") == twice and app.place.arranger.selected == 10
}

test "R is listed and works only on the dance screen, where it needs a part" {
  expect screen_after("R") == screen_after("")
    and screen_after("r\ta\r\tR\t") == screen_after("r\ta\r")
  expect screen_after("\t").contains("x remove it  R repeat  arrows scroll")
  expect screen_after("\t?").contains("R                repeat the whole dance on the other foot")
  expect screen_after("\tR").contains("There's nothing to repeat yet. Add a part with a.")
  expect screen_after("\tRu").contains("nothing to undo")
}

test "R is refused if the repeat would start on the wrong foot" {
  var app = App.new(first_reel())
  screen = press(edit app, "\t{home}R")
  expect screen.contains(
    "The dance ends on the left foot, but its repeat would start on the right."
  )
  expect screen.contains("Add or remove a part, so that it ends on the right.")
  expect app.book == first_reel() and app.place.arranger.selected == 0
  expect press(edit app, "u").contains("nothing to undo")

  again = screen_after("fl\ta\rRR")
  expect again.contains("ends on the right foot, but its repeat would start on the left.")
  expect again.contains("2 counts")
}

test "R is refused until a bad join is mended" {
  var app = App.new(first_reel())
  _ = press(edit app, "\tx,,m")
  had = app.book
  expect press(edit app, "R").contains("Part 3 doesn't join, so mend that") and app.book == had
  expect press(edit app, "mR").contains("64 counts")
}

// Opens the example, removes First reel's last part and repeats the rest.
fn open_repeated_reel() -> HostProcess {
  program = open_reel()
  expect type_keys(program, "\tx").contains("32 counts")
  expect type_keys(program, "{home}R").contains("64 counts")
  program
}

fn saved_part_count() -> Size { saved_book().dances[0].parts.size }

fn printed_dance() -> Section {
  sections = printed_sections()
  sections[sections.size - 1]
}

// Returns the numbers or calls under the charts of this part.
fn printed_calls(part: Int) -> Text {
  charts = printed_dance().figures.filter(chart => chart.heading.contains("Part {part},"))
  charts.flat_map(chart => chart.rows.map(row => row.0)).join(" ")
}

test "a repeated dance is counted and printed to its new end" with scenarios {
  scenarios.run(main.main, autostart: false, () => {
    program = open_repeated_reel()
    expect type_keys(program, "P").contains("Printed 16 charts. ")
      and saved_book().phrases.size == 3

    charts = printed_dance().figures.last_items(5)
    expect charts.map(chart => chart.heading) == [
      "Chart 12. Part 6, Skip threes, other side",
      "Chart 13. Part 7, Skip threes, as written",
      "Chart 14. Part 8, Point and turn, other side",
      "Chart 15. Part 9, Side sevens, as written",
      "Chart 16. Part 10, Point and turn, other side",
    ]
    expect printed_calls(6) == "33 34 35 36" and printed_calls(10).ends_with(" 64")
    expect charts[0].sentences.has("Start on the right foot, facing the back.")
    expect charts[4].sentences.has("End on the left foot, facing the front.")
  })
}

test "a repeat is saved like any edit, and so are its undo and redo" with scenarios {
  scenarios.run(main.main, autostart: false, () => {
    program = open_repeated_reel()
    expect saved_part_count() == 10
    expect type_keys(program, "u").contains("32 counts") and saved_part_count() == 5
    expect type_keys(program, "U").contains("64 counts")
    if each(false, true) { power_loss() } else { expect stop(program, :quit) == 0 }

    expect type_keys(open_class(), "\t").contains("64 counts") and saved_part_count() == 10
  })
}

test "a change to a phrase reaches both halves" with scenarios {
  scenarios.run(main.main, autostart: false, () => {
    program = open_repeated_reel()
    flagged = type_keys(program, "\t{page_down}{home}.s\t")
    expect flagged.contains("4 R→L ! Side sevens") and flagged.contains("9 L→R ! Side sevens")
    expect flagged.count("!") == 2
    for keys in [",", ",,,,,"] {
      expect type_keys(program, keys).contains("It has 1 flagged count.")
    }

    expect type_keys(program, "P").contains("Printed 16 charts with 4 warnings.")

    expect not type_keys(program, "u\t").contains("!")
    expect type_keys(program, "P").contains("Printed 16 charts. ")
  })
}

test "the bars run on through a repeat, whose parts are ordinary ones" with scenarios {
  scenarios.run(main.main, autostart: false, () => {
    program = open_repeated_reel()
    tuned = type_keys(program, "\tTi{page_down}Ti{page_down}Ti\t{home}.....")
    expect tuned.contains("Length: 16 bars.") and not tuned.contains("♪")
    for bar in [9, 10, 11, 13, 15] {
      expect type_keys(program, ".").contains("Count 1 begins bar {bar}.")
    }

    expect type_keys(program, "P").contains("Printed 16 charts. ")

    had = saved_book().dances[0].parts
    expect type_keys(program, "m").contains("Part 10 doesn't join")
    expect saved_book().dances[0].parts[..9] == had[..9]
    expect type_keys(program, "x").contains("5 L→R Point and turn")
    expect saved_book().dances[0].parts == had[..9]
  })
}

test "a repeat that's off the bar is warned of" with scenarios {
  scenarios.run(main.main, autostart: false, () => {
    program = open_class()
    repeated = type_keys(program, "Trlr\ta\rR")
    expect saved_part_count() == 2
    expect repeated.contains("Length: 1 bar and 2 counts, 26 counts short of 8 bars.")
    expect repeated.contains("Count 1 falls on count 4 of bar 1.")
    expect type_keys(program, "P").contains("Printed 4 charts with 1 warning.")
  })
}

test "quick rows share their room across the join with the repeat" with scenarios {
  scenarios.run(main.main, autostart: false, () => {
    program = open_class()
    repeated = type_keys(program, "Tr&lrlro&\ta\rR")
    expect repeated.contains("Length: 2 bars,")
    expect repeated.contains("It has 1 row too quick: (4+).")
    expect type_keys(program, "P").contains("Printed 4 charts with 1 warning.")
    expect printed_calls(1) == "(4&) 1 2 3 4 4&" and printed_calls(2) == "(4+) 1 2 3 4 4&"
  })
}
