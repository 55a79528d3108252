import file_details
import system { FakeDisk }
import ./book { Part }
import ./phrase { Phrase }
import ./samples { corner, two_phrases }

with Fs, Disk, FileInfo, FileControl = FakeDisk.new()

fn opened() -> Storage {
  io.make_folders("class")
  Storage.open("class")
}

test "a book is the same after it's saved and opened again" (written: Phrase) {
  run_as_written()
  var book = two_phrases(), storage = opened()
  book.set_phrase(1, written)
  book.insert_part(0, 0, Part { phrase: 1, side: :mirrored })
  storage.save(book)
  expect opened().saved == book
}

test "a book that was saved before phrases had rows still opens" {
  run_as_written()
  io.make_folders("class")
  counts = `{"foot":"left","move":"point","at":{"x":-1,"y":2},"turn":0},null,`
    + `{"foot":"right","move":"hop","at":{"x":1,"y":1},"turn":-1}`
  written = `{"name":"Corner","starts_on":"right","counts":[` + counts + `]}`
  io.save("class/steps.json", `{"phrases":[` + written + `],"dances":[{"name":"Reel"}]}`)
  expect opened().saved.phrases[0].value == corner().mirrored()
}

test "a file that someone else has changed isn't overwritten" {
  var storage = opened()
  storage.save(two_phrases())
  io.save("class/steps.json", "theirs")
  storage.save(Book.new())
  expect io.read_text("class/steps.json") == "theirs"
  expect io.read_text("class/steps-rescued-1.json") == encode(Book.new())
}

test "a rescue takes no name that's in use, even for the same book, a folder or a dead link" {
  run_as_written()
  var storage = opened()
  io.save("class/steps-rescued-1.json", encode(two_phrases()))
  io.make_folders("class/steps-rescued-2.json")
  file_details.make_symlink("nowhere", "class/steps-rescued-3.json")
  storage.rescue(two_phrases())
  expect storage.rescue_name == "steps-rescued-4.json"
}

test "the work is rescued even if no number comes after the highest" {
  run_as_written()
  var storage = opened()
  for number in [1, Int.max_value()] { io.save("class/steps-rescued-{number}.json", "theirs") }
  storage.rescue(two_phrases())
  expect io.read_text("class/steps-rescued-2.json") == encode(two_phrases())
}

test "the work is rescued even if the folder may not be listed" {
  run_as_written()
  var storage = opened()
  Fs.list.answer_next(:failed(:denied))
  storage.rescue(two_phrases())
  expect Fs.list called
  expect io.read_text("class/steps-rescued-1.json") == encode(two_phrases())
}

test "the highest rescue goes by its number, and other names don't count" {
  run_as_written()
  io.make_folders("class")
  for number in ["0", "-20", "+20", "020", "x", "", "20.json"] {
    io.save("class/steps-rescued-{number}.json", "")
  }

  for name in ["20", "20.json", "steps-rescued-20"] { io.save("class/{name}", "") }
  expect highest_rescue("class") is none
  for number in [1, 9, 10] { io.save("class/steps-rescued-{number}.json", "") }
  expect highest_rescue("class") == "steps-rescued-10.json"
}

test "a folder in the place of steps.json counts as a change" {
  run_as_written()
  var storage = opened()
  io.make_folders("class/steps.json")
  storage.save(each(Book.new(), two_phrases()))
  expect storage.rescue_name == "steps-rescued-1.json"
}

test "saves that keep failing don't pile up copies of the book" {
  run_as_written()
  var book = two_phrases(), storage = opened()
  storage.save(book)
  if each(false, true) { io.save("class/steps.json", "theirs") }
  if each(false, true) { Fs.free_bytes = 0 } else { Fs.syncs_before_failure = 0 }

  for number in 0..50 {
    book.rename_dance(0, "Reel {number}")
    expect storage.save(book) fails io.Error { .. }
  }

  expect storage.own_contents.size <= 2
}

test "a file that can't be read isn't taken for a new book" {
  io.make_folders("class/steps.json")
  expect Storage.open("class") fails io.Error { .. }
}

test "a file that's damaged, off the floor or inconsistent is refused" {
  var book = two_phrases()
  book.insert_part(0, 0, Part { phrase: 1, side: :mirrored })
  (good, bad) = each(
    (`"hop"`, `"skip"`),
    (`"y": 3`, `"y": 10000`),
    (`"turn": 1`, `"turn": 5`),
    (`"phrase": 1`, `"phrase": 2`),
    (`"starts_on"`, `"start_on"`),
    ("]", ""),
  )

  io.make_folders("class")
  io.save("class/steps.json", encode(book).replace(good, bad))
  expect Storage.open("class") fails json.Error { .. }
}

// What the teacher, the disk or another program may do while the folder is open.
type Happening = save | change | put_back(u8) | scribble | remove | syncs_left(u8?)

fn on_disk(path: Str) -> List<u8>? { Fs.files.get(path) }

test "a save succeeds only if its file then holds that book" (happenings: List<Happening>) {
  run_as_written()
  var book = two_phrases(), storage = opened(), copies = List<List<u8>>()
  var ours = on_disk("class/steps.json")
  for happening in [Happening.save] + happenings + [:save] {
    path = storage.path().display()
    match happening {
      :save => {
        had = copy Fs.files
        is_saved = {
          storage.save(book)
          true
        } catch _ {
          false
        }

        // It only goes to another file if something else has been at this one, and then the new
        // file is the only change.
        now = storage.path().display()
        if now != path { expect had.get(path) != ours or ours is none }
        if now != path or had.get(path) == "theirs".bytes { expect not had.has(now) }
        expect had.all((name, contents) => name == now or on_disk(name) == contents)
        if not had.has(now) or had.get(now) == ours or is_saved { ours = on_disk(now) }

        if is_saved {
          copies.push(ours else panic("there's no file"))
          expect json.decode_saved<Book>(copies[copies.size - 1]) == book
        } else {
          // It needs a reason to fail, and it has to be tried again.
          expect Fs.syncs_before_failure is not none and storage.is_behind(book)
        }
      }
      :change => book.rename_dance(0, "{book.dances[0].name}!")
      :put_back(which) => Fs.files[path] = copies[which % copies.size]
      :scribble => Fs.files[path] = copy "theirs".bytes
      :remove => _ = Fs.files.swap_remove(path)
      :syncs_left(count) => Fs.syncs_before_failure = count.map(left => Int(left % 3))
    }
  }
}
