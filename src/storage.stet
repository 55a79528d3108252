// Keeps the book in steps.json, and its charts in charts.html, in the teacher's folder. If
// steps.json can't have the book, a rescue file takes its place for the rest of the run.
import io
import json
import ./book { Book }

pub type Storage {
  folder: Path,
  pub readonly saved: Book,
  // The rescue file that has taken the place of steps.json, if one has.
  pub readonly rescue_name: Text? = none,
  // What the file may hold without someone else having changed it, where none is no file. There
  // can be two, since a save that reports a failure may still have been written.
  own_contents: List<List<u8>?>,
  has_failed: Bool = false,
}
  // However many saves fail, it keeps no more than an old version of the file and a new one.
  claim @own_contents.size <= 2

// A file that can't be read is a failure, since starting afresh would overwrite it.
pub fn Storage.open(take folder: Path) -> Storage {
  contents = read_if_there("{folder}/steps.json")
  saved = if contents is some(bytes) { json.decode_saved<Book>(bytes) } else { Book.new() }
  Storage { folder, saved, own_contents: [contents] }
}

pub fn Storage.is_behind(self, book: Book) -> Bool { book != @saved or @has_failed }

// The file that the book is being kept in.
pub fn Storage.path(self) -> Path {
  if @rescue_name is some(name) { "{@folder}/{name}" } else { "{@folder}/steps.json" }
}

// If something else has changed the file, this rescues the book. It does so even with nothing new
// to write, since the book may then be the only copy of the teacher's work.
pub fn Storage.save(edit self, book: Book) {
  // A book only counts as saved once a file has been written, so a failure is always tried again.
  claim if succeeds { @saved == book and not @is_behind(book) }
  claim if succeeds and book != old @saved { io.update returned _ or io.save_new returned _ }
  claim if fails { @saved == old @saved and @is_behind(book) }

  needs_writing = @is_behind(book)
  @has_failed = true  // This stays if anything below fails.
  {
    if needs_writing { @write(book) } else { @check_own(read_if_there(@path())) }
  } catch io.Error { reason: :changed | :is_folder, .. } {
    return @rescue(book)
  }

  (@saved, @has_failed) = (book, false)
}

// Saves the book in a new rescue file. Later saves go there too.
pub fn Storage.rescue(edit self, book: Book) {
  claim if succeeds { io.save_new returned _ and @rescue_name is not none }
  claim if succeeds { @saved == book and not @is_behind(book) }
  claim if fails { @saved == old @saved and @is_behind(book) }

  // It replaces and removes nothing.
  claim never uses files except [files.read, io.save_new]

  @has_failed = true
  number = next_rescue_number(@folder)

  // This comes first, so that a retry takes up a file that was made but not synced.
  contents = encode(book).into_bytes()
  (@rescue_name, @own_contents) = (rescue_name(number), [contents])
  io.save_new(@path(), contents)
  (@saved, @has_failed) = (book, false)
}

fn rescue_name(number: Int) -> Text { "steps-rescued-{number}.json" }

// Returns the name of the folder's rescue file with the highest number, if it has any.
pub fn highest_rescue(folder: Path) -> Text? {
  highest_rescue_number(folder).map(number => rescue_name(number))
}

fn highest_rescue_number(folder: Path) -> Int? {
  io.list_names(folder).filter_map(name => rescue_number(name)).max()
}

// Returns the number after the folder's highest. If that can't be had, the work still has to be
// kept, so it's the lowest that's free.
fn next_rescue_number(folder: Path) -> Int {
  highest = highest_rescue_number(folder) catch io.Error { reason: :denied, .. } { none }
  var number = (highest else 0).checked_add(1) else 1
  while io.exists("{folder}/{rescue_name(number)}") { number += 1 }
  number
}

fn rescue_number(name: Str) -> Int? {
  number = try name.trim_prefix("steps-rescued-").trim_suffix(".json").to_int()
  if number >= 1 and name == rescue_name(number) { number } else { none }
}

fn Storage.write(edit self, book: Book) {
  contents = encode(book).into_bytes()
  io.update(@path(), found => {
    @check_own(found)
    @own_contents = [found.map(bytes => copy bytes), contents]
    contents
  })

  @own_contents = [contents]
}

fn Storage.check_own(self, found: [u8]?) {
  if not @own_contents.any(own => own == found) { fail io.error(@path(), :changed) }
}

// Returns where they were saved.
pub fn Storage.save_charts(self, page: Str) -> Path {
  path: Path = "{@folder}/charts.html"
  io.save(path, page)
  path
}

pub fn encode(book: Book) -> Text { json.pretty(json.encode(book)) + "\n" }

fn read_if_there(path: Path) -> List<u8>? {
  io.read(path) catch io.Error { reason: :missing, .. } { none }
}
