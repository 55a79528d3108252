import ./samples { corner, threes, two_phrases }

test "a part is only added where it joins the one before" {
  var book = two_phrases()
  book.insert_part(0, 0, Part { phrase: 0, side: :as_written })
  expect book.insert_part(0, 1, Part { phrase: 1, side: :as_written }) fails WrongFoot { .. }

  book.insert_part(0, 1, Part { phrase: 1, side: :mirrored })
  expect book.phrases_in(book.dances[0]) == [threes(), corner().mirrored()]
}

test "a correction to a phrase reaches its dances" {
  var book = two_phrases()
  book.insert_part(0, 0, Part { phrase: 0, side: :mirrored })
  book.set_phrase(0, corner())
  expect book.phrases_in(book.dances[0]) == [corner().mirrored()]
}

test "a phrase can be removed only if no dance uses it" {
  var book = two_phrases()
  book.insert_part(0, 0, Part { phrase: 1, side: :as_written })
  expect book.remove_phrase(1) fails PhraseInUse { dance: "Dance 1" }
  book.remove_phrase(0)
  expect book.phrases == [Frozen.of(corner())] and book.phrases_in(book.dances[0]) == [corner()]
}

test "removing everything leaves a new book" {
  var book = two_phrases()
  book.rename_dance(0, "Reel")
  book.remove_dance(0)
  book.remove_phrase(0)
  book.remove_phrase(0)
  expect book == Book.new()
}

test "a new phrase gets a name that's free" {
  var book = Book.new()
  book.add_phrase()
  book.remove_phrase(0)
  book.add_phrase()
  expect book.phrases.map(phrase => phrase.name) == ["Phrase 2", "Phrase 3"]
}
