import ./samples { corner, threes, two_phrases }

test "a part is only added where it joins the one before" {
  var book = two_phrases()
  book.insert_part(0, 0, Part { phrase: 0, side: :as_written })
  expect book.insert_part(0, 1, Part { phrase: 1, side: :as_written }) fails WrongFoot { .. }

  book.insert_part(0, 1, Part { phrase: 1, side: :mirrored })
  expect book.phrases_in(book.dances[0]) == [threes(), corner().mirrored()]
}

test "a correction to a phrase reaches its dances" {
  var book = two_phrases()
  book.insert_part(0, 0, Part { phrase: 0, side: :mirrored })
  book.set_phrase(0, corner())
  expect book.phrases_in(book.dances[0]) == [corner().mirrored()]
}

test "a phrase can be removed only if no dance uses it" {
  var book = two_phrases()
  book.insert_part(0, 0, Part { phrase: 1, side: :as_written })
  expect book.remove_phrase(1) fails PhraseInUse { dance: "Dance 1" }
  book.remove_phrase(0)
  expect book.phrases == [Frozen.of(corner())] and book.phrases_in(book.dances[0]) == [corner()]
}

test "removing everything leaves a new book" {
  var book = two_phrases()
  book.rename_dance(0, "Reel")
  book.remove_dance(0)
  book.remove_phrase(0)
  book.remove_phrase(0)
  expect book == Book.new()
}

test "a new phrase gets a name that's free" {
  var book = Book.new()
  book.add_phrase()
  book.remove_phrase(0)
  book.add_phrase()
  expect book.phrases.map(phrase => phrase.name) == ["Phrase 2", "Phrase 3"]
}

// Has these parts of the two sample phrases in its second dance, whether or not they join.
fn with_parts(parts: [(Bool, Side)]) -> Book {
  second = parts.map(((is_corner, side)) => Part { phrase: if is_corner { 1 } else { 0 }, side })
  first: List<Part> = [Part { phrase: 0, side: :as_written }]
  Book {
    phrases: two_phrases().phrases,
    dances: [Dance { name: "First", parts: first }, Dance { name: "Second", parts: second }],
  }
}

test "a repeat adds the same phrases in the same order, each on the other side" {
  var book = with_parts([(true, :as_written), (false, :as_written), (true, :mirrored)])
  book.repeat_dance(1)
  expect book == with_parts([
    (true, :as_written),
    (false, :as_written),
    (true, :mirrored),
    (true, :mirrored),
    (false, :mirrored),
    (true, :as_written),
  ])
}

test "a repeat that's refused says why" {
  var empty = with_parts([])
  expect empty.repeat_dance(1) fails Unrepeatable.no_parts

  var there_and_back = with_parts([(false, :mirrored), (false, :as_written)])
  expect there_and_back.repeat_dance(1) fails Unrepeatable.same_foot(:right)

  // Its last part would join the repeat's first.
  var broken = with_parts([(true, :as_written), (false, :as_written), (false, :as_written)])
  expect broken.repeat_dance(1) fails Unrepeatable.bad_join(3)
}

// Adds the repeat as the teacher used to, a part at a time.
fn repeat_by_hand(edit book: Book, dance: Size) {
  parts = book.dances[dance].parts
  for i, part in parts {
    side: Side = if part.side is :mirrored { :as_written } else { :mirrored }
    book.insert_part(dance, parts.size + i, Part { phrase: part.phrase, side })
  }
}

test "a repeat is what adding each part by hand gives, or nothing if one would be refused" {
  parts = List.filled_by(each(0..=4), _ => (each(false, true), each(Side.all)))
  var book = with_parts(parts), by_hand = with_parts(parts)
  repeat_by_hand(edit by_hand, 1) catch _ { by_hand = with_parts(parts) }
  book.repeat_dance(1) catch _ {}
  expect book == by_hand
}
