// Editing one phrase: the cursor on its floor, the selected count, and what the teacher can do
// there.
import ./dancer { rehearse, weight_after }
import ./floor { Facing, Stride, Turn }
import ./phrase { Coordinate, Foot, Footprint, Move, Phrase, Square }

pub data Pen {
  // The number of the selected count, where 0 is the stance before count 1.
  selected: Size = 0,
  cursor: Square = Square { x: 0, y: 0 },
}

pub type Stroke =
  | move_cursor(Facing)
  | previous
  | next
  | first
  | last
  | place(Foot)
  | hold
  | mark(Move)
  | turn(Turn)
  | swap_foot
  | move_here
  | erase

pub table Refusal | message: Str {
  no_footprint    | "Select a count that has a footprint, or place one with l or r."
  no_count        | "Select a count first, with , and ."
  full_turn       | "One count can't have more than a full turn."
  edge            | "That's the edge of the floor."
}

pub fn Pen.apply(edit self, edit phrase: Phrase, stroke: Stroke) {
  require @selected <= phrase.counts.size

  claim @selected <= phrase.counts.size
  claim if fails { phrase == old phrase }

  // A stroke changes the selected count, or adds one after it, and leaves the rest as they were.
  spec had = (old phrase).counts
  spec at = old @selected
  claim phrase.name == (old phrase).name
  claim phrase.starts_on == (old phrase).starts_on or stroke is :swap_foot and at == 0
  claim if succeeds {
    match stroke {
      :move_cursor(_) | :previous | :next | :first | :last => phrase.counts == had
      :place(foot) =>
        phrase.counts == had[..at] + [some(Footprint { foot, at: old @cursor })] + had[at..]
      :hold => phrase.counts == had[..at] + [none] + had[at..]
      :erase => at > 0 and phrase.counts == had.without(at - 1)
      :mark(_) | :turn(_) | :swap_foot | :move_here => phrase.counts.size == had.size
        and every i, count in had { i == at - 1 or phrase.counts[i] == count }
    }
  }

  // On the selected footprint, a stroke changes only what it names.
  claim if succeeds and at > 0 and had[at - 1] is some(was) {
    match stroke {
      :mark(move) => phrase.counts[at - 1] == Footprint { ..was, move }
      :turn(more) => phrase.counts[at - 1] is some(now)
        and now.turn == was.turn + more
        and Footprint { ..now, turn: was.turn } == was
      :swap_foot => phrase.counts[at - 1] == Footprint { ..was, foot: was.foot.other() }
      :move_here => phrase.counts[at - 1] == Footprint { ..was, at: old @cursor }
      else => true
    }
  }

  // A held count can only be moved, which makes it a step of the foot that's free at that count.
  claim if at > 0 and had[at - 1] is none {
    match stroke {
      :mark(_) | :turn(_) | :swap_foot => fails
      :move_here => succeeds
        and phrase.counts[at - 1] == Footprint {
          foot: weight_after((old phrase).starts_on, had[..at]).other(),
          move: :step,
          at: old @cursor,
          turn: 0,
        }
      else => true
    }
  }

  match stroke {
    :move_cursor(toward) => @move_cursor(toward)
    :previous => if @selected > 0 { @select(phrase, @selected - 1) }
    :next => if @selected < phrase.counts.size { @select(phrase, @selected + 1) }
    :first => @select(phrase, 0)
    :last => @select(phrase, phrase.counts.size)
    :place(foot) => @insert(edit phrase, Footprint { foot, at: @cursor })
    :hold => @insert(edit phrase, none)
    :mark(move) => @rewrite(edit phrase, Footprint { ..@footprint(phrase), move })
    :turn(more) => @turn(edit phrase, more)
    :swap_foot => @swap_foot(edit phrase)
    :move_here => @move_here(edit phrase)
    :erase => @erase(edit phrase)
  }
}

// The cursor goes to the count's footprint, if it has one.
pub fn Pen.select(edit self, phrase: Phrase, count: Size) {
  require count <= phrase.counts.size

  @selected = count
  if count > 0 and phrase.counts[count - 1] is some(footprint) { @cursor = footprint.at }
}

fn Pen.move_cursor(edit self, toward: Facing) {
  spot = @cursor.spot().moved(Stride { right: 0, forward: 1 }, toward)
  x = Coordinate.of(spot.x) else fail Refusal.edge
  y = Coordinate.of(spot.y) else fail Refusal.edge
  @cursor = Square { x, y }
}

fn Pen.insert(edit self, edit phrase: Phrase, count: Footprint?) {
  phrase.counts.insert(@selected, count)
  @selected += 1
}

fn Pen.footprint(self, phrase: Phrase) -> Footprint {
  if @selected == 0 { fail Refusal.no_footprint }
  phrase.counts[@selected - 1] else fail Refusal.no_footprint
}

fn Pen.rewrite(self, edit phrase: Phrase, footprint: Footprint) {
  phrase.counts[@selected - 1] = footprint
}

fn Pen.turn(self, edit phrase: Phrase, more: Turn) {
  footprint = @footprint(phrase)
  turn = Turn.of(footprint.turn + more) else fail Refusal.full_turn
  @rewrite(edit phrase, Footprint { ..footprint, turn })
}

fn Pen.swap_foot(self, edit phrase: Phrase) {
  if @selected == 0 {
    phrase.starts_on = phrase.starts_on.other()
    return
  }

  footprint = @footprint(phrase)
  @rewrite(edit phrase, Footprint { ..footprint, foot: footprint.foot.other() })
}

// A held count has no footprint to move, so it gets a step of the free foot.
fn Pen.move_here(self, edit phrase: Phrase) {
  if @selected == 0 { fail Refusal.no_count }
  free = rehearse(phrase).dancer_after(@selected).weight.other()
  footprint = phrase.counts[@selected - 1] else Footprint { foot: free, at: @cursor }
  @rewrite(edit phrase, Footprint { ..footprint, at: @cursor })
}

fn Pen.erase(edit self, edit phrase: Phrase) {
  if @selected == 0 { fail Refusal.no_count }
  phrase.counts.remove(@selected - 1)
  @select(phrase, @selected - 1)
}
