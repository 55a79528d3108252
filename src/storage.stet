// Keeps the book in steps.json, and its charts in charts.html, in the teacher's folder.
import io
import json
import ./book { Book }

pub type Storage {
  folder: Path,
  pub readonly saved: Book,
  // What the file may hold without someone else having changed it, where none is no file. There
  // can be two, since a save that reports a failure may still have been written.
  own_contents: List<List<u8>?>,
  has_failed: Bool = false,
}
  // However many saves fail, it keeps no more than an old version of the file and a new one.
  claim @own_contents.size <= 2

// A file that can't be read is a failure, since starting afresh would overwrite it.
pub fn Storage.open(take folder: Path) -> Storage {
  contents = read_if_there(book_path(folder))
  saved = if contents is some(bytes) { json.decode_saved<Book>(bytes) } else { Book.new() }
  Storage { folder, saved, own_contents: [contents] }
}

pub fn Storage.is_behind(self, book: Book) -> Bool { book != @saved or @has_failed }

// With nothing new to write, this still fails if something else has changed the file, since the
// book may then be the only copy of the teacher's work.
pub fn Storage.save(edit self, book: Book) {
  // A book only counts as saved once the file has been written, so a failure is always tried again.
  claim if succeeds { @saved == book and not @is_behind(book) }
  claim if succeeds and book != old @saved { io.update returned _ }
  claim if fails { @saved == old @saved and @is_behind(book) }

  needs_writing = @is_behind(book)
  @has_failed = true  // This stays if anything below fails.
  if needs_writing { @write(book) } else { @check_own(read_if_there(book_path(@folder))) }
  (@saved, @has_failed) = (book, false)
}

fn Storage.write(edit self, book: Book) {
  contents = encode(book).into_bytes()
  io.update(book_path(@folder), found => {
    @check_own(found)
    @own_contents = [found.map(bytes => copy bytes), contents]
    contents
  })

  @own_contents = [contents]
}

fn Storage.check_own(self, found: [u8]?) {
  if not @own_contents.any(own => own == found) { fail io.error(book_path(@folder), :changed) }
}

// Returns where they were saved.
pub fn Storage.save_charts(self, page: Str) -> Path {
  path: Path = "{@folder}/charts.html"
  io.save(path, page)
  path
}

pub fn encode(book: Book) -> Text { json.pretty(json.encode(book)) + "\n" }

fn book_path(folder: Path) -> Path { "{folder}/steps.json" }

fn read_if_there(path: Path) -> List<u8>? {
  io.read(path) catch io.Error { reason: :missing, .. } { none }
}
