// A phrase as the teacher writes it down, and its mirror image for the other foot.
import json { Json }
import ./floor { Spot, Turn }

pub table Foot | letter: Str {
  left         | "L"
  right        | "R"
}

pub fn Foot.other(self) -> Foot {
  claim result != self

  if self is :left { :right } else { :left }
}

pub type Move = step | hop | point | touch

// The floor is far larger than any hall. It only has an edge so that sums of distances can't
// overflow.
pub type Coordinate = Int where -9999 <= it <= 9999

// A square of a phrase's own grid, on which the dancer starts at the center, facing the front.
pub data Square { x: Coordinate, y: Coordinate }

pub fn Square.spot(self) -> Spot { Spot { x: @x, y: @y } }

pub fn Square.mirrored(self) -> Square { Square { x: -@x, y: @y } }

// Where this foot is before the first row, to one side of the center line.
pub fn Foot.home(self) -> Square {
  Square { x: if self is :left { -1 } else { 1 }, y: 0 }
}

// The dancer makes the turn as the foot lands.
pub data Footprint { foot: Foot, move: Move = :step, at: Square, turn: Turn = 0 }

pub fn Footprint.mirrored(self) -> Footprint {
  Footprint { foot: @foot.other(), move: @move, at: @at.mirrored(), turn: -@turn }
}

// `room` is how many quick rows fit after a count.
pub table Tune | words: Str | counts_per_bar: Size | room: Size {
  reel         | "reel"     | 4                    | 1
  jig          | "jig"      | 2                    | 2
  slip_jig     | "slip jig" | 3                    | 2
  hornpipe     | "hornpipe" | 4                    | 2
}

// A row with no footprint is a hold. A whole row takes a count, and a quick one doesn't.
pub data Row { footprint: Footprint? = none, is_quick: Bool = false }

fn Row.mirrored(self) -> Row {
  Row { ..self, footprint: @footprint.map(footprint => footprint.mirrored()) }
}

pub data Phrase {
  name: Text,
  // The foot that has to bear the weight before the first row.
  starts_on: Foot = :left,
  rows: List<Row> = [],
  // With no tune, the lead-in and the quick rows are kept, but ignored.
  tune: Tune? = none,
  // Whether the first whole row comes before count 1.
  has_lead_in: Bool = false,
}

pub Phrase is Json {
  version = 2
  rows as "counts"

  fn upgrade(take old: PhraseV1) -> Phrase {
    rows = old.counts.map(footprint => Row { footprint })
    Phrase { name: old.name, starts_on: old.starts_on, rows }
  }
}

// A phrase as it was saved before it had any timing.
data PhraseV1 { name: Text, starts_on: Foot = :left, counts: List<Footprint?> = [] }

pub PhraseV1 is Json

pub fn Phrase.mirrored(self) -> Phrase {
  // Each row keeps its movement, on the other foot and with the opposite turn.
  claim result.starts_on != @starts_on and result.rows.size == @rows.size
  claim every i, row in @rows {
    if row.footprint is some(made) {
      result.rows[i].footprint is some(other)
        and other.foot != made.foot
        and other.move == made.move
        and other.turn + made.turn == 0
    } else {
      result.rows[i].footprint is none
    }
  }

  // The timing is the same.
  claim result.tune == @tune and result.has_lead_in == @has_lead_in
  claim every i, row in @rows { result.rows[i].is_quick == row.is_quick }

  Phrase { ..self, starts_on: @starts_on.other(), rows: @rows.map(row => row.mirrored()) }
}

pub proof fn mirroring_twice_restores(phrase: Phrase) {
  claim phrase.mirrored().mirrored() == phrase
}

pub table Side | words: Str {
  as_written   | "as written"
  mirrored     | "other side"
}

pub fn Side.other(self) -> Side {
  if self is :as_written { :mirrored } else { :as_written }
}

pub fn Phrase.on(self, side: Side) -> Phrase {
  match side {
    :as_written => self
    :mirrored => @mirrored()
  }
}
