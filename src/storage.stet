// Keeps the book in steps.json, and its charts in charts.html, in the teacher's folder.
import io
import json
import ./book { Book }

pub type Storage {
  folder: Path,
  pub readonly saved: Book,
  // What the file may hold without someone else having changed it, where none is no file. There
  // can be several, since a save that reports a failure may still have been written.
  own_contents: List<List<u8>?>,
}

// A file that can't be read is a failure, since starting afresh would overwrite it.
pub fn Storage.open(take folder: Path) -> Storage {
  contents = io.read(book_path(folder)) catch io.Error { reason: :missing, .. } {
    return Storage { folder, saved: Book.new(), own_contents: [none] }
  }

  Storage { folder, saved: json.decode_saved<Book>(contents), own_contents: [contents] }
}

pub fn Storage.is_behind(self, book: Book) -> Bool { book != @saved or @own_contents.size > 1 }

pub fn Storage.save(edit self, book: Book) {
  // A book only counts as saved once the file has been written, so a failure is always tried again.
  claim if succeeds { @saved == book and not @is_behind(book) }
  claim if succeeds and book != old @saved { io.update returned _ }
  claim if fails { @saved == old @saved and @is_behind(book) }

  if not @is_behind(book) { return }

  path = book_path(@folder)
  contents = encode(book).into_bytes()
  @own_contents.push_unique(contents)
  io.update(path, found => {
    if not @own_contents.any(own => own == found) { fail io.error(path, :changed) }
    contents
  })

  (@saved, @own_contents) = (book, [contents])
}

// Returns where they were saved.
pub fn Storage.save_charts(self, page: Str) -> Path {
  path: Path = "{@folder}/charts.html"
  io.save(path, page)
  path
}

pub fn encode(book: Book) -> Text { json.pretty(json.encode(book)) + "\n" }

fn book_path(folder: Path) -> Path { "{folder}/steps.json" }
