import ./samples { two_phrases }

// Has two phrases that are in no dance and one that is, and two dances with different parts.
fn busy_book() -> Book {
  var made = two_phrases()
  made.add_phrase()
  made.add_dance()
  for at, side in [Side.as_written, Side.mirrored] {
    made.insert_part(1, at, Part { phrase: 0, side })
  }

  made.insert_part(0, 0, Part { phrase: 0, side: :mirrored })
  made
}

// Drawn actions would seldom answer the question about deleting, so this does.
fn App.carry_out(edit self, action: Action) {
  @apply(action)
  if @dialog is some(:deleting) { @apply(:confirm_delete) }
}

test "whatever is done, undo leads back to the start, and redo to the end" (actions: List<Action>) {
  var app = App.new(two_phrases())
  for action in actions { app.carry_out(action) }

  (last, changes) = (app.book, app.earlier.size)
  for _ in 0..changes { app.apply(:undo) }
  expect app.book == two_phrases()
  for _ in 0..changes { app.apply(:redo) }
  expect app.book == last
}

test "undo and redo go through every version of the book, one at a time" (actions: List<Action>) {
  var app = App.new(busy_book()), versions: List<Book> = [busy_book()], at = 0
  for action in actions + [:undo, :undo, :redo] {
    app.carry_out(action)
    match action {
      :undo => at = max(at - 1, 0)
      :redo => at = min(at + 1, versions.size - 1)
      else => if app.book != versions[at] {
        at += 1
        versions.truncate(at)
        versions.push(app.book)
      }
    }

    expect app.book == versions[at]
    expect app.place.pen.selected <= app.shown_phrase().rows.size
    expect app.place.arranger.selected <= app.book.dances[app.place.arranger.dance].parts.size
  }
}

// Returns whether the lists are the same, apart from what the action may do to the open page.
fn spares_other_pages<T: Equal + Copy>(now: [T], had: [T], open: Size, action: Action) -> Bool {
  (earlier, later) = (had[..open], had[open + 1..])
  match action {
    :new_page => now[..now.size - 1] == had
    :ask_delete => now == had or had.size == 1 or now[..open] == earlier and now[open..] == later
    :draw(_) | :arrange(_) | :add_chosen_part | :rename(_) =>
      now[..open] == earlier and now[open + 1..] == later
    else => now == had
  }
}

test "an action changes no page but the one that's open" (actions: List<Action>) {
  var app = App.new(busy_book())
  for action in actions {
    (had, place) = (app.book, app.place)
    is_for_dance = match action {
      :undo | :redo => continue
      :draw(_) => false
      :arrange(_) | :add_chosen_part => true
      else => place.screen is :dances
    }

    app.carry_out(action)
    if is_for_dance {
      expect spares_other_pages(app.book.dances, had.dances, place.arranger.dance, action)
      expect app.book.phrases == had.phrases
    } else {
      expect spares_other_pages(app.book.phrases, had.phrases, place.phrase, action)
      expect app.book.dances == had.dances or action is :ask_delete
    }
  }
}

// The keys only offer an action on the screen that it's for.
fn App.apply_on_its_screen(edit self, action: Action) {
  screen: Screen = match action {
    :draw(_) | :mirror => :phrases
    :arrange(_) | :ask_part | :add_chosen_part => :dances
    else => @place.screen
  }

  if screen != @place.screen { @apply(:switch_screen) }
  @carry_out(action)
}

// Returns whether the lists differ only in the open page, or by one that's gone.
fn is_in_sight<T: Equal + Copy>(now: [T], had: [T], open: Size) -> Bool {
  if now.size < had.size { return true }
  later = now[open + 1..]
  now[..open] == had[..open] and later == had.last_items(later.size)
}

test "undo and redo never change a page that's out of sight" (actions: List<Action>) {
  var app = App.new(busy_book())
  back_and_forth: List<Action> = [:next_page, :undo, :undo, :switch_screen, :redo, :redo, :undo]
  for action in actions + back_and_forth {
    had = app.book
    app.apply_on_its_screen(action)
    if action is not :undo | :redo or app.book == had { continue }

    if app.book.phrases == had.phrases {
      expect app.place.screen is :dances
      expect is_in_sight(app.book.dances, had.dances, app.place.arranger.dance)
    } else {
      expect app.place.screen is :phrases
      expect is_in_sight(app.book.phrases, had.phrases, app.place.phrase)
    }
  }
}

test "whenever a notice offers an undo, that undoes just the last action" (actions: List<Action>) {
  var app = App.new(Book.new())
  for action in actions + [:ask_delete] {
    had = app.book
    app.carry_out(action)
    if not app.notice.ends_with("Press u to bring it back.") { continue }

    var following = copy app
    following.apply(:undo)
    expect app.book != had and following.book == had
  }
}

test "the page that's open is the one that's renamed or deleted" {
  var app = App.new(busy_book())
  for action in [Action.next_page, :rename("Jig"), :switch_screen, :previous_page, :rename("Set")] {
    app.carry_out(action)
  }

  expect app.book.phrases.map(phrase => phrase.name) == ["Threes", "Jig", "Phrase 3"]
  expect app.book.dances.map(dance => dance.name) == ["Dance 1", "Set"]

  for action in [Action.ask_delete, :switch_screen, :ask_delete] { app.carry_out(action) }
  expect app.book.phrases.map(phrase => phrase.name) == ["Threes", "Phrase 3"]
  expect app.book.dances.map(dance => dance.name) == ["Dance 1"]
}
