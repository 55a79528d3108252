// Footprints and phrases for the other tests to use.
import json
import ./book { Book }
import ./floor { Turn }
import ./phrase { Coordinate, Foot, Footprint, Move, Phrase, Row, Square, Tune }

pub fn put(foot: Foot, move: Move, x: Coordinate, y: Coordinate, turn: Turn = 0) -> Row {
  Row { footprint: Footprint { foot, move, at: Square { x, y }, turn } }
}

pub const hold = Row {}

// Starts on the left foot, and ends on the right.
pub fn threes() -> Phrase {
  Phrase {
    name: "Threes",
    rows: [
      put(:left, :hop, -1, 0),
      put(:right, :step, 0, 2),
      put(:left, :step, 0, 1),
      put(:right, :step, 0, 3),
    ],
  }
}

// Starts and ends on the left foot, and turns to face the right wall.
pub fn corner() -> Phrase {
  Phrase {
    name: "Corner",
    rows: [put(:right, :point, 1, 2), hold, put(:left, :hop, -1, 1, turn: 1)],
  }
}

// Hops on the spot, with a whole row for each x in the rhythm and a quick one for each &. An i
// gives it a lead-in.
pub fn hops(tune: Tune?, rhythm: Str) -> Phrase {
  rows = rhythm.trim_prefix("i").bytes
    .map(sign => Row { ..put(:left, :hop, -1, 0), is_quick: sign == '&' })
  Phrase { name: "Hops", rows, tune, has_lead_in: rhythm.starts_with("i") }
}

// Has the threes and then the corner, and an empty dance.
pub fn two_phrases() -> Book {
  var book = Book.new()
  book.add_phrase()
  book.set_phrase(0, threes())
  book.set_phrase(1, corner())
  book
}

// The example, which was saved before phrases had tunes.
pub const reel: [u8] = embed "../examples/reel/steps.json"

pub fn first_reel() -> Book { json.decode_saved<Book>(reel) }
