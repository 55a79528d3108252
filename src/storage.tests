import system { FakeDisk }
import ./book { Part }
import ./phrase { Phrase }
import ./samples { two_phrases }

with Fs, Disk, FileInfo, FileControl = FakeDisk.new()

fn opened() -> Storage {
  io.make_folders("class")
  Storage.open("class")
}

test "a book is the same after it's saved and opened again" (written: Phrase) {
  run_as_written()
  var book = two_phrases(), storage = opened()
  book.set_phrase(1, written)
  book.insert_part(0, 0, Part { phrase: 1, side: :mirrored })
  storage.save(book)
  expect opened().saved == book
}

test "a file that someone else has changed isn't overwritten" {
  var storage = opened()
  storage.save(two_phrases())
  io.save("class/steps.json", "theirs")
  expect storage.save(Book.new()) fails io.Error { reason: :changed, .. }
  expect io.read_text("class/steps.json") == "theirs"
}

test "saves that keep failing don't pile up copies of the book" {
  run_as_written()
  var book = two_phrases(), storage = opened()
  storage.save(book)
  match each(0..3) {
    0 => io.save("class/steps.json", "theirs")
    1 => Fs.free_bytes = 0
    else => Fs.syncs_before_failure = 0
  }

  for number in 0..50 {
    book.rename_dance(0, "Reel {number}")
    expect storage.save(book) fails io.Error { .. }
  }

  expect storage.own_contents.size <= 2
}

test "a file that can't be read isn't taken for a new book" {
  io.make_folders("class/steps.json")
  expect Storage.open("class") fails io.Error { .. }
}

test "a file that's damaged, off the floor or inconsistent is refused" {
  var book = two_phrases()
  book.insert_part(0, 0, Part { phrase: 1, side: :mirrored })
  (good, bad) = each(
    (`"hop"`, `"skip"`),
    (`"y": 3`, `"y": 10000`),
    (`"turn": 1`, `"turn": 5`),
    (`"phrase": 1`, `"phrase": 2`),
    (`"starts_on"`, `"start_on"`),
    ("]", ""),
  )

  io.make_folders("class")
  io.save("class/steps.json", encode(book).replace(good, bad))
  expect Storage.open("class") fails json.Error { .. }
}

// What the teacher, the disk or another program may do while the folder is open.
type Happening = save | change | put_back(u8) | scribble | remove | syncs_left(u8?)

fn on_disk() -> List<u8>? { Fs.files.get("class/steps.json") }

test "a save succeeds only if the folder then opens as that book" (happenings: List<Happening>) {
  run_as_written()
  var book = two_phrases(), storage = opened(), copies = List<List<u8>>(), ours = on_disk()
  for happening in [Happening.save] + happenings + [:save] {
    match happening {
      :save => {
        had = on_disk()
        storage.save(book) catch _ {
          // It needs a reason to fail, and it has to be tried again.
          expect had != ours or Fs.syncs_before_failure is not none
          expect storage.is_behind(book)
          if had == ours { ours = on_disk() }
          if had == "theirs".bytes { expect on_disk() == had }
          continue
        }

        expect had != "theirs".bytes and Storage.open("class").saved == book
        ours = on_disk()
        copies.push(ours else panic("there's no file"))
      }
      :change => book.rename_dance(0, "{book.dances[0].name}!")
      :put_back(which) => Fs.files["class/steps.json"] = copies[which % copies.size]
      :scribble => Fs.files["class/steps.json"] = copy "theirs".bytes
      :remove => _ = Fs.files.swap_remove("class/steps.json")
      :syncs_left(count) => Fs.syncs_before_failure = count.map(left => Int(left % 3))
    }
  }
}
