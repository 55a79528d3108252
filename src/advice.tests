// These tests run the real main, and do as it says about rescued work.
import server/scenarios {
  HostProcess, main_host, read_file, remove_file, start_command, write_file,
}
import ./machine { open_class, open_reel, saved_rows, screen, shows, stop }
import ./main
import ./phrase { Phrase }
import ./samples { first_reel, hold }
import ./storage

// Returns the example, with this many rows in Skip threes.
fn reel_of(rows: Size) -> Text {
  var book = first_reel()
  book.set_phrase(0, Phrase { ..book.phrases[0].value, rows: List.filled(rows, hold) })
  storage.encode(book)
}

fn rename(from: Str, to: Str) {
  write_file("class/{to}", read_file("class/{from}") else return)
  remove_file("class/{from}")
}

// Returns the words on the screen, however they're wrapped.
fn words_on(program: HostProcess) -> Text { screen(program).words().list().join(" ") }

fn gives_all_the_advice(program: HostProcess, name: Str) -> Bool {
  words_on(program).ends_with(
    "There's rescued work in {name}. "
      + "It may be older than the open book. An unwanted rescue can be deleted. "
      + "To use it, quit, and first give steps.json an unused name. "
      + "Then rename the rescue to steps.json."
  )
}

test "the notice warns that a rescue may be older, and has her keep the newer book" with scenarios {
  scenarios.run(main.main, autostart: false, () => {
    first = open_reel()
    write_file("class/steps.json", reel_of(6))
    expect stop(first, :quit) == 1

    second = open_class()
    expect shows(second, "6. Hold") and gives_all_the_advice(second, "steps-rescued-1.json")
    expect stop(second, :quit) == 0

    rename("steps.json", "kept.json")
    rename("steps-rescued-1.json", "steps.json")
    expect shows(open_class(), "4. Step onto") and saved_rows("kept.json") == 6
  })
}

test "the notice names the highest rescue, and shows whole" with scenarios {
  scenarios.run(main.main, autostart: false, () => {
    highest = "steps-rescued-{each(12, Int.max_value())}.json"
    for name in ["steps-rescued-1.json", highest] { write_file("class/{name}", reel_of(5)) }
    expect gives_all_the_advice(open_reel(), highest)
  })
}

test "the advice of a refused start gets the rescue back, and keeps steps.json" with scenarios {
  scenarios.run(main.main, autostart: false, () => {
    write_file("class/steps.json", "\{")
    write_file("class/steps-rescued-3.json", reel_of(6))
    refused = start_command("class", has_terminal: true)
    expect refused.wait_for_exit(1s) == 1
    expect follow_advice(words_on(refused), "kept.json") == "steps-rescued-3.json"
    expect shows(open_class(), "6. Hold") and read_file("class/kept.json") == "\{"
  })
}

// Takes the program at its word, and does no more than it says. Returns the rescue that it named.
fn follow_advice(said: Str, unused_name: Str) -> Text? {
  number = try said.cut_text("steps-rescued-").1
  rescue = "steps-rescued-{number.cut('.').0}.json"
  (earlier, some(_)) = said.cut_text(" to steps.json") else panic("it doesn't say how to use it")
  if earlier.contains("unused name") { rename("steps.json", unused_name) }
  rename(rescue, "steps.json")
  rescue
}

type RescueNumbers = List<u8> where it.size <= 4

test "following the advice at every start uses each rescue, highest first, and loses no book" (
  drawn: RescueNumbers,
) with scenarios {
  scenarios.run(main.main, autostart: false, () => {
    numbers = Set.of(drawn.map(number => Int(number) + 1)).keys().sorted().reversed()
    books = List.filled_by(numbers.size + 1, rows => reel_of(rows))
    write_file("class/steps.json", books[0])
    for i, number in numbers {
      write_file("class/steps-rescued-{number}.json", books[i + 1])
    }

    for start in 0..=numbers.size {
      program = open_class()
      said = words_on(program)
      expect stop(program, :quit) == 0
      expect follow_advice(said, "kept-{start}.json")
        == numbers.get(start).map(number => "steps-rescued-{number}.json")
    }

    in_folder = main_host().edit_disk((edit disk) => disk.files.values())
    for book in books { expect in_folder.any(contents => contents == book.bytes) }
  })
}
