// The state of the interface, and what the teacher can do to it. This module knows nothing about
// keys or the screen.
import unicode
import ./book { Book, Part }
import ./pen { Pen, Stroke }
import ./phrase { Phrase, Side }

// Where the teacher is in the book.
pub data Place { phrase: Size = 0, side: Side = :as_written, pen: Pen = Pen {} }

pub type Dialog = help | naming(Text)

data Version { book: Book, place: Place }

pub type App {
  pub readonly book: Book,
  pub readonly place: Place = Place {},
  pub dialog: Dialog? = none,
  // What to tell the teacher about her last action.
  pub notice: Text = "",
  pub save_problem: Text? = none,
  earlier: List<Frozen<Version>> = [],
  undone: List<Frozen<Version>> = [],
}

pub type Action =
  | draw(Stroke)
  | mirror
  | previous_page
  | next_page
  | new_page
  | delete_page
  | ask_name
  | rename(Text)
  | undo
  | redo
  | help

pub fn App.new(take book: Book) -> App {
  var app = App { book }
  app.open_phrase(0)
  app
}

pub fn App.shown_phrase(self) -> Phrase {
  @book.phrase_for(Part { phrase: @place.phrase, side: @place.side })
}

pub fn App.apply(edit self, action: Action) {
  @notice.clear()
  @dialog = none
  before = Version { book: @book, place: @place }
  match action {
    :undo => return @undo()
    :redo => return @redo()
    :draw(stroke) => @draw(stroke)
    :mirror => @mirror()
    :previous_page => @turn_page(-1)
    :next_page => @turn_page(1)
    :new_page => @new_page()
    :delete_page => @delete_page()
    :ask_name => @dialog = :naming(@shown_phrase().name)
    :rename(name) => @rename(unicode.trim(name))
    :help => @dialog = :help
  }

  if @book != before.book {
    @earlier.push(Frozen.of(before))
    @undone.clear()
  }
}

fn App.undo(edit self) {
  version = @earlier.pop() else return @notice.add("There's nothing to undo.")
  @undone.push(Frozen.of(Version { book: @book, place: @place }))
  (@book, @place) = (version.book, version.place)
}

fn App.redo(edit self) {
  version = @undone.pop() else return @notice.add("There's nothing to redo.")
  @earlier.push(Frozen.of(Version { book: @book, place: @place }))
  (@book, @place) = (version.book, version.place)
}

// Either side can be edited, since mirroring the result again gives the side that's kept.
fn App.draw(edit self, stroke: Stroke) {
  var shown = @shown_phrase()
  @place.pen.apply(edit shown, stroke) catch refusal { return @notice.add(refusal.message) }
  @book.set_phrase(@place.phrase, shown.on(@place.side))
}

fn App.mirror(edit self) {
  @place.side = @place.side.other()
  @place.pen.cursor = @place.pen.cursor.mirrored()
}

// Opens it at its last count, ready for the next.
fn App.open_phrase(edit self, index: Size) {
  @place = Place { phrase: index }
  opened = @shown_phrase()
  @place.pen.select(opened, opened.counts.size)
}

fn App.turn_page(edit self, pages: Int) {
  @open_phrase((@place.phrase + pages).floor_mod(@book.phrases.size))
}

fn App.new_page(edit self) {
  @book.add_phrase()
  @open_phrase(@book.phrases.size - 1)
  @dialog = :naming("")
}

fn App.delete_page(edit self) {
  name = @shown_phrase().name
  @book.remove_phrase(@place.phrase) catch in_use {
    return @notice.add("{name} is part of {in_use.dance}, so take it out of that first.")
  }

  @open_phrase(min(@place.phrase, @book.phrases.size - 1))
  @notice = "Deleted {name}. Press u to bring it back."
}

// A blank name leaves the old one.
fn App.rename(edit self, name: Str) {
  if name.is_empty() { return }
  @book.set_phrase(@place.phrase, Phrase { ..@book.phrases[@place.phrase].value, name })
}
