// A phrase as the teacher writes it down, and its mirror image for the other foot.
import ./floor { Spot, Turn }

pub table Foot | letter: Str {
  left         | "L"
  right        | "R"
}

pub fn Foot.other(self) -> Foot {
  claim result != self

  if self is :left { :right } else { :left }
}

pub type Move = step | hop | point | touch

// The floor is far larger than any hall. It only has an edge so that sums of distances can't
// overflow.
pub type Coordinate = Int where -9999 <= it <= 9999

// A square of a phrase's own grid, on which the dancer starts at the center, facing the front.
pub data Square { x: Coordinate, y: Coordinate }

pub fn Square.spot(self) -> Spot { Spot { x: @x, y: @y } }

pub fn Square.mirrored(self) -> Square { Square { x: -@x, y: @y } }

// Where this foot is before count 1, to one side of the center line.
pub fn Foot.home(self) -> Square {
  Square { x: if self is :left { -1 } else { 1 }, y: 0 }
}

// The dancer makes the turn as the foot lands.
pub data Footprint { foot: Foot, move: Move = :step, at: Square, turn: Turn = 0 }

pub fn Footprint.mirrored(self) -> Footprint {
  Footprint { foot: @foot.other(), move: @move, at: @at.mirrored(), turn: -@turn }
}

pub data Phrase {
  name: Text,
  // The foot that has to bear the weight before count 1.
  starts_on: Foot = :left,
  // A count with no footprint is held.
  counts: List<Footprint?> = [],
}

pub fn Phrase.mirrored(self) -> Phrase {
  // Each count keeps its movement, on the other foot and with the opposite turn.
  claim result.starts_on != @starts_on and result.counts.size == @counts.size
  claim every i, count in @counts {
    if count is some(made) {
      result.counts[i] is some(other)
        and other.foot != made.foot
        and other.move == made.move
        and other.turn + made.turn == 0
    } else {
      result.counts[i] is none
    }
  }

  Phrase {
    name: @name,
    starts_on: @starts_on.other(),
    counts: @counts.map(count => count.map(footprint => footprint.mirrored())),
  }
}

pub proof fn mirroring_twice_restores(phrase: Phrase) {
  claim phrase.mirrored().mirrored() == phrase
}

pub table Side | words: Str {
  as_written   | "as written"
  mirrored     | "other side"
}

pub fn Side.other(self) -> Side {
  if self is :as_written { :mirrored } else { :as_written }
}

pub fn Phrase.on(self, side: Side) -> Phrase {
  match side {
    :as_written => self
    :mirrored => @mirrored()
  }
}
