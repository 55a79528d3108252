// The state of the interface, and what the teacher can do to it. This module knows nothing about
// keys or the screen.
import unicode
import ./arranger { Arranger, Change }
import ./book { Book, Part, Unrepeatable }
import ./page { Page }
import ./pen { Pen, Stroke }
import ./phrase { Phrase, Side }
import ./words

pub type Screen = phrases | dances

// Where the teacher is in the book.
pub data Place {
  screen: Screen = :phrases,
  phrase: Size = 0,
  side: Side = :as_written,
  pen: Pen = Pen {},
  arranger: Arranger = Arranger {},
}

// The page that's open.
pub fn Place.page(self) -> Page {
  match @screen {
    :phrases => Page { kind: :phrase, index: @phrase }
    :dances => Page { kind: :dance, index: @arranger.dance }
  }
}

pub type Dialog = help | naming(Text) | choosing_part(Size) | deleting

data Version { book: Book, place: Place }

// Undo and redo go back to where the edit was made, so that the teacher sees what they change.
data Edit { before: Version, after: Version }

pub type App {
  pub readonly book: Book,
  pub readonly place: Place = Place {},
  pub dialog: Dialog? = none,
  // What to tell the teacher about her last action.
  pub notice: Text = "",
  pub save_problem: Text? = none,
  // The file that her work goes to, if that's no longer steps.json.
  pub rescue_name: Text? = none,
  earlier: List<Frozen<Edit>> = [],
  undone: List<Frozen<Edit>> = [],
}

pub type Action =
  | draw(Stroke)
  | mirror
  | arrange(Change)
  | ask_part
  | add_chosen_part
  | switch_screen
  | previous_page
  | next_page
  | new_page
  | ask_delete
  | confirm_delete
  | ask_name
  | rename(Text)
  | undo
  | redo
  | help

pub fn App.new(take book: Book) -> App {
  var app = App { book }
  app.open_phrase(0)
  app.open_dance(0)
  app
}

pub fn App.shown_phrase(self) -> Phrase {
  @book.phrase_for(Part { phrase: @place.phrase, side: @place.side })
}

pub fn App.page_name(self) -> Text { @place.page().name(@book) }

pub fn App.can_add(self, part: Part) -> Bool {
  @book.misfit(@place.arranger.dance, @place.arranger.selected, part) is none
}

pub fn App.apply(edit self, action: Action) {
  // Asking changes nothing, and nor does a yes to a question that isn't open.
  spec is_confirmed = action is :confirm_delete and old @dialog is some(:deleting)
  claim if action is :ask_delete | :confirm_delete and not is_confirmed { @book == old @book }

  // Nothing else leaves her with fewer phrases or dances, short of going back over her own edits.
  claim if not is_confirmed and action is not :undo | :redo {
    @book.phrases.size >= old @book.phrases.size and @book.dances.size >= old @book.dances.size
  }

  @notice.clear()
  closed = @dialog.take()
  before = Version { book: @book, place: @place }
  match action {
    :undo => return @undo()
    :redo => return @redo()
    :draw(stroke) => @draw(stroke)
    :mirror => @mirror()
    :arrange(change) => @arrange(change)
    :ask_part => @ask_part()
    :add_chosen_part => if closed is some(:choosing_part(row)) { @add_part(@book.all_parts()[row]) }
    :switch_screen => @place.screen = if @place.screen is :phrases { :dances } else { :phrases }
    :previous_page => @open(@place.page().turned(@book, -1))
    :next_page => @open(@place.page().turned(@book, 1))
    :new_page => @new_page()
    :ask_delete => @ask_delete()
    :confirm_delete => if closed is some(:deleting) { @delete_page() }
    :ask_name => @dialog = :naming(@page_name())
    :rename(name) => @rename(unicode.trim(name))
    :help => @dialog = :help
  }

  if @book != before.book {
    @earlier.push(Frozen.of(Edit { before, after: Version { book: @book, place: @place } }))
    @undone.clear()
  }
}

fn App.undo(edit self) {
  last = @earlier.pop() else return @notice.add("There's nothing to undo.")
  (@book, @place) = (last.before.book, last.before.place)
  @undone.push(last)
}

fn App.redo(edit self) {
  next = @undone.pop() else return @notice.add("There's nothing to redo.")
  (@book, @place) = (next.after.book, next.after.place)
  @earlier.push(next)
}

// Either side can be edited, since mirroring the result again gives the side that's kept.
fn App.draw(edit self, stroke: Stroke) {
  var shown = @shown_phrase()
  @place.pen.apply(edit shown, stroke) catch refusal { return @notice.add(refusal.message) }
  @book.set_phrase(@place.phrase, shown.on(@place.side))
}

fn App.mirror(edit self) {
  @place.side = @place.side.other()
  @place.pen.cursor = @place.pen.cursor.mirrored()
}

fn App.arrange(edit self, change: Change) {
  @place.arranger.apply(edit @book, change) catch e {
    @notice = match e {
      arranger.NoPartSelected(_) => "Select a part first, or add one with a."
      Unrepeatable(reason) => repeat_refusal(reason)
    }
  }
}

fn repeat_refusal(reason: Unrepeatable) -> Text {
  match reason {
    :no_parts => "There's nothing to repeat yet. Add a part with a."
    :bad_join(part) => "Part {part} doesn't join, so mend that before you repeat the dance."
    :same_foot(foot) => "The dance ends on the {foot.name} foot, but its repeat would start on the "
      + "{foot.other().name}.\nAdd or remove a part, so that it ends on the {foot.other().name}."
  }
}

// Offers the phrase that's open, on the side that joins.
fn App.ask_part(edit self) {
  row = @book.all_parts().find_where(part => part.phrase == @place.phrase and @can_add(part))
  @dialog = :choosing_part(row else panic("one side of a phrase always joins"))
}

fn App.add_part(edit self, part: Part) {
  @place.arranger.add(edit @book, part) catch wrong {
    @notice = "{words.short_bad_join(wrong.first, wrong.second)} Its other side would join."
  }
}

fn App.open(edit self, page: Page) {
  match page.kind {
    :phrase => @open_phrase(page.index)
    :dance => @open_dance(page.index)
  }
}

// Opens it at its last row, ready for the next.
fn App.open_phrase(edit self, index: Size) {
  @place = Place { ..@place, phrase: index, side: :as_written, pen: Pen {} }
  opened = @shown_phrase()
  @place.pen.select(opened, opened.rows.size)
}

fn App.open_dance(edit self, index: Size) { @place.arranger = Arranger.open(@book, index) }

fn App.new_page(edit self) {
  added = Page.add(edit @book, @place.page().kind)
  @open(added)
  @dialog = :naming("")
}

fn App.ask_delete(edit self) {
  if @delete_refusal() is some(reason) { @notice = reason } else { @dialog = :deleting }
}

// Says why the open page can't be deleted, if it can't.
fn App.delete_refusal(self) -> Text? {
  name = words.short_name(@page_name())
  var remaining = @book
  _ = @place.page().remove(edit remaining) catch in_use {
    advice = words.keeping_end(in_use.dance, ", so take it out of that first.", words.line_columns)
    return "{name} is part of {advice}"
  }

  // The only page is replaced by an empty one, which may leave nothing to undo.
  if remaining == @book { "{name} is already empty." } else { none }
}

fn App.delete_page(edit self) {
  name = words.short_name(@page_name())
  next = @place.page().remove(edit @book) catch _ {
    panic("the question is only asked of a page that can go, and any edit closes it")
  }

  @open(next)
  @notice = "Deleted {name}. Press u to bring it back."
}

// A blank name leaves the old one.
fn App.rename(edit self, name: Str) {
  if not name.is_empty() { @place.page().rename(edit @book, name) }
}
