// These tests are about what the two screens share. Each has tests of its own, beside its view.
import ./book { Book, Part }
import ./counting { Rhythms, phrases_of }
import ./handout { Handout }
import ./key_codes { home, page_down, page_up, threes_keys, up }
import ./paper { read_page }
import ./phrase { Phrase, Tune }
import ./screens { calls_in, panel_rows, press, screen_after }

test "a refusal is explained until the next key" {
  expect screen_after("h").contains("Select a count") and not screen_after("hr").contains("Select")
}

test "pages wrap around, and open at the last row" {
  screen = screen_after("{threes_keys},,n\r{page_down}")
  expect screen.contains("Phrase 1 of 2") and screen.contains("4. Step onto")
  expect screen_after("n\rn\r{page_up}").contains("Phrase 2 of 3")
}

test "undo brings back an erased row or a deleted phrase, and redo reverses it" {
  expect screen_after("{threes_keys}{each("x", "Dy")}u") == screen_after(threes_keys)
  expect screen_after("{threes_keys}uuUU") == screen_after(threes_keys)
  expect screen_after("rulU").contains("nothing to redo")
  expect screen_after("m{up}u").contains("nothing to undo")
}

test "undo and redo show the phrase that they change, wherever the teacher has been since" {
  typed = "n\r{page_up}rl"
  expect screen_after("{typed}r{page_down}uU") == screen_after("{typed}r")
  expect screen_after("{typed}ru{page_down}Uu") == screen_after(typed)
}

test "the screen and the page agree on calls, lengths, bars and warnings" (
  tune: Tune,
  rhythms: Rhythms,
) {
  phrases = phrases_of(tune, rhythms).filter(written => not written.rows.is_empty())
  if phrases.is_empty() { return }

  var made = Book.new()
  for i, written in phrases {
    made.set_phrase(i, written)
    made.insert_part(0, i, Part { phrase: i, side: :as_written })
    made.add_phrase()
  }

  var app = App.new(made)
  sections = read_page(Handout.new(made).page().text())
  for side in ["other side", "as written"] {
    screen = press(edit app, "m", (80, 40))  // This is tall enough to list every row.
    charts = sections[0].figures.filter(chart => chart.heading.ends_with(side))
    rows = charts.flat_map(chart => chart.rows)
    expect calls_in(screen) == rows.map(row => row.0).join(" ")
    expect screen.count("♪ too quick") == rows.count(row => row.1.contains("too quick"))
    expect charts.all(chart => screen.contains(chart.sentences[0]))
  }

  dance = sections[phrases.size]
  expect press(edit app, "\t{home}").contains(dance.notes[0])
  for part in 1..=phrases.size {
    screen = press(edit app, ".")
    charts = dance.figures.filter(chart => chart.heading.contains("Part {part},"))
    bars = charts[0].sentences.filter(sentence => sentence.contains("Count 1"))
    expect screen.count("Count 1") == bars.size
    expect bars.all(bar => screen.contains(bar.trim_prefix("! ")))

    too_quick = charts.flat_map(chart => chart.rows).filter(row => row.1.contains("too quick"))
    expect screen.contains("too quick: {too_quick.map(row => row.0).join(" ")}")
      == (too_quick.size > 0)
    is_warned_of = too_quick.size > 0 or bars.any(bar => bar.starts_with("!"))
    expect panel_rows(screen, 1)[part].contains("♪") == is_warned_of
  }
}

test "a screen of any size can be drawn" (columns: u8, rows: u8) {
  var app = App.new(Book.new())
  size = (Int(columns), Int(rows))
  _ = press(edit app, threes_keys, size)
  _ = press(edit app, "\ta\ra\ra", size)
}
