import ./book { Part }
import ./dancer { rehearse }
import ./floor { Facing }
import ./paper { between, read_page }
import ./samples { first_reel, hold, put, threes, two_phrases }

fn book_of(written: Phrase) -> Book {
  var book = Book.new()
  book.set_phrase(0, written)
  book
}

fn printed(book: Book) -> Text { Handout.new(book).page().into_text() }

// Returns the numbers that are on footprints or in rings, from the lowest in each drawing.
fn drawn_numbers(html: Str) -> List<Int> {
  between(html, `<svg class="floor"`, "<figcaption>").flat_map(drawing => {
    between(drawing, "<text ", "</text>").filter_map(tag => tag.cut_last('>').1?.to_int()).sorted()
  })
}

fn written_numbers(html: Str) -> List<Int> {
  between(html, "<li value=", ">").filter_map(value => value.trim_chars(ascii_set(`'"`)).to_int())
}

test "a phrase is printed for both sides, with the words under each drawing" {
  page = printed(book_of(threes()))
  expect between(page, "<h2>", "</h2>")
    == ["Chart 1. Threes, as written", "Chart 2. Threes, other side"]
  captions = between(page, "</svg>\n<figcaption>", "</figcaption>")
  expect captions[0].contains("Step onto the right foot, 2 forward and 1 left.")
  expect captions[1].contains("Step onto the left foot, 2 forward and 1 right.")
  expect captions[1].starts_with("<p>Start on the right foot, facing the front.")
  expect captions[1].ends_with("End on the left foot, facing the front.</p>")
}

test "every footprint is drawn, every row is written, and every flag is on both" (written: Phrase) {
  numbered = printed(book_of(Phrase { ..written, tune: none }))
  all = List.filled_by(written.rows.size, i => i + 1)
  placed = all.filter(number => written.rows[number - 1].footprint is not none)
  expect written_numbers(numbered) == all + all and drawn_numbers(numbered) == placed + placed

  page = printed(book_of(written))
  flags = 2 * rehearse(written).flag_count()
  expect page.count("<b class='warning'>! The") == flags and page.count(">!</text>") == flags
}

test "a footprint has its foot's shape, and points the way that the dancer faces" {
  (turn, facing) = each((0, Facing.front), (1, Facing.right), (2, Facing.back), (-1, Facing.left))
  foot = each(Foot.all)
  rows = [put(foot, each(Move.all), 0, 2, turn: turn)]
  prints = read_page(printed(book_of(Phrase { name: "Turn", rows })))[0].figures[0].prints
  expect prints.map(print => (print.label[..], print.foot, print.facing))
    == [("L", :left, :front), ("R", :right, :front), ("1", foot, facing)]
}

test "a foot's start is outlined, unless its first movement is in place" {
  first_chart = between(printed(book_of(threes())), "<figure", "</figure>")[0]
  expect first_chart.contains(">R</text>") and not first_chart.contains(">L</text>")
}

test "a long phrase carries on in another chart, from where the last ended" {
  rows = threes().rows + List.filled(4, hold) + [put(:left, :step, 0, 4)]
  charts = between(printed(book_of(Phrase { name: "Long", rows })), "<figure", "</figure>")
  expect charts.size == 4 and drawn_numbers(charts[0]) == [1, 2, 3, 4]
  expect drawn_numbers(charts[1]) == [9] and written_numbers(charts[1]) == [9]
  expect charts[1].contains("Start on the right foot")
}

test "a dance has a floor plan, and its numbers run on from part to part" {
  var book = two_phrases()
  book.insert_part(0, 0, Part { phrase: 1, side: :as_written })
  book.insert_part(0, 1, Part { phrase: 0, side: :as_written })
  dance = between(printed(book), "<h1>Dance 1", "</section>")[0]
  expect between(dance, "<h2>", "</h2>")
    == ["Floor plan", "Chart 5. Part 1, Corner, as written", "Chart 6. Part 2, Threes, as written"]
  expect drawn_numbers(dance) == [1, 2, 1, 3, 4, 5, 6, 7]
  expect written_numbers(dance) == [1, 2, 3, 4, 5, 6, 7]
  expect dance.contains("End on the right foot, facing the right wall.")

  book.mirror_part(0, 1)
  broken = between(printed(book), "<h1>Dance 1", "</section>")[0]
  expect written_numbers(broken) == [1, 2, 3] and broken.contains("part 2 of 2")
  expect Handout.new(book).warning_count == 1
}

test "a dance of empty phrases isn't printed" {
  var book = Book.new()
  book.insert_part(0, 0, Part { phrase: 0, side: :as_written })
  expect between(printed(book), "<h1>", "</h1>").is_empty()
}

test "a name can't add markup" {
  page = printed(book_of(Phrase { ..threes(), name: "Síle & <script>" }))
  expect page.contains("<h1>Síle &amp; &lt;script&gt;</h1>") and not page.contains("<script>")
}

test "the example prints with no warnings" {
  handout = Handout.new(first_reel())
  expect handout.chart_count == 12 and handout.warning_count == 0
}
