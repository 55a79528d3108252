import ./samples { two_phrases }

test "whatever is done, undo leads back to the start, and redo to the end" (actions: List<Action>) {
  var app = App.new(two_phrases())
  for action in actions { app.apply(action) }

  (last, changes) = (app.book, app.earlier.size)
  for _ in 0..changes { app.apply(:undo) }
  expect app.book == two_phrases()
  for _ in 0..changes { app.apply(:redo) }
  expect app.book == last
}
