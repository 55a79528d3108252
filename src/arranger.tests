import ./samples { two_phrases }

const threes = Part { phrase: 0, side: :as_written }
const other_threes = Part { phrase: 0, side: :mirrored }
const corner = Part { phrase: 1, side: :as_written }
const other_corner = Part { phrase: 1, side: :mirrored }

// Returns a book whose second dance has three different parts, and that dance with the middle one
// selected.
fn at_middle_part() -> (Book, Arranger) {
  var book = two_phrases()
  book.add_dance()
  var arranger = Arranger.open(book, 1)
  for part in [corner, threes, other_threes] { arranger.add(edit book, part) }
  arranger.apply(edit book, :previous)
  (book, arranger)
}

test "a part is added right after the selected one, and only if it joins that one" {
  var (book, arranger) = at_middle_part()
  expect arranger.add(edit book, corner) fails _  // It would join the last part.
  arranger.add(edit book, other_corner)
  expect book.dances.map(dance => dance.parts) == [[], [corner, threes, other_corner, other_threes]]
  expect arranger.selected == 3
}

test "the selected part is the one that's removed" {
  var (book, arranger) = at_middle_part()
  arranger.apply(edit book, :remove)
  expect book.dances[1].parts == [corner, other_threes] and arranger.selected == 1
}

test "the selected part is the one that's mirrored" {
  var (book, arranger) = at_middle_part()
  arranger.apply(edit book, :mirror)
  expect book.dances[1].parts == [corner, other_threes, other_threes] and arranger.selected == 2
}

test "at the start of a dance, there's no part to mirror or remove" {
  var (book, arranger) = at_middle_part()
  arranger.apply(edit book, :first)
  expect arranger.apply(edit book, each(Change.mirror, Change.remove)) fails NoPartSelected {}
  expect book == at_middle_part().0
}
