// Editing one phrase: the cursor on its floor, the selected row, and what the teacher can do there.
import ./dancer { rehearse, weight_after }
import ./floor { Facing, Stride, Turn }
import ./phrase { Coordinate, Foot, Footprint, Move, Phrase, Row, Square, Tune }

pub data Pen {
  // The number of the selected row, where 0 is the stance before the first.
  selected: Size = 0,
  cursor: Square = Square { x: 0, y: 0 },
}

pub type Stroke =
  | move_cursor(Facing)
  | previous
  | next
  | first
  | last
  | place(Foot)
  | hold
  | mark(Move)
  | turn(Turn)
  | swap_foot
  | move_here
  | erase
  | next_tune
  | toggle_quick
  | toggle_lead_in

// To the teacher, any row is a count.
pub table Refusal | message: Str {
  no_footprint    | "Select a count that has a footprint, or place one with l or r."
  no_row          | "Select a count first, with , and ."
  full_turn       | "One count can't have more than a full turn."
  edge            | "That's the edge of the floor."
  no_tune         | "Choose a tune first, with T."
}

pub fn Pen.apply(edit self, edit phrase: Phrase, stroke: Stroke) {
  require @selected <= phrase.rows.size

  claim @selected <= phrase.rows.size
  claim if fails { phrase == old phrase }

  // A stroke changes the selected row, or adds one after it, and leaves the rest as they were.
  spec had = (old phrase).rows
  spec at = old @selected
  claim phrase.name == (old phrase).name
  claim phrase.starts_on == (old phrase).starts_on or stroke is :swap_foot and at == 0
  claim if succeeds {
    match stroke {
      :move_cursor(_) | :previous | :next | :first | :last | :next_tune | :toggle_lead_in =>
        phrase.rows == had
      :place(foot) => phrase.rows
        == had[..at] + [Row { footprint: Footprint { foot, at: old @cursor } }] + had[at..]
      :hold => phrase.rows == had[..at] + [Row {}] + had[at..]
      :erase => at > 0 and phrase.rows == had.without(at - 1)
      :mark(_) | :turn(_) | :swap_foot | :move_here | :toggle_quick => phrase.rows.size == had.size
        and every i, row in had { i == at - 1 or phrase.rows[i] == row }
    }
  }

  // Timing is changed only by its own strokes, and they change no footprint.
  claim (phrase.tune != (old phrase).tune) == (stroke is :next_tune)
  claim (phrase.has_lead_in != (old phrase).has_lead_in) == (succeeds and stroke is :toggle_lead_in)
  claim if succeeds and at > 0 and stroke is not :erase {
    (phrase.rows[at - 1].is_quick != had[at - 1].is_quick) == (stroke is :toggle_quick)
  }

  claim if stroke is :toggle_lead_in { succeeds == (phrase.tune is not none) }
  claim if stroke is :toggle_quick {
    succeeds == (phrase.tune is not none and at > 0)
      and (fails or phrase.rows[at - 1].footprint == had[at - 1].footprint)
  }

  // On the selected footprint, a stroke changes only what it names.
  claim if succeeds and at > 0 and had[at - 1].footprint is some(was) {
    match stroke {
      :mark(move) => phrase.rows[at - 1].footprint == Footprint { ..was, move }
      :turn(more) => phrase.rows[at - 1].footprint is some(now)
        and now.turn == was.turn + more
        and Footprint { ..now, turn: was.turn } == was
      :swap_foot => phrase.rows[at - 1].footprint == Footprint { ..was, foot: was.foot.other() }
      :move_here => phrase.rows[at - 1].footprint == Footprint { ..was, at: old @cursor }
      else => true
    }
  }

  // A held row can only be moved, which makes it a step of the foot that's free at that row.
  claim if at > 0 and had[at - 1].footprint is none {
    match stroke {
      :mark(_) | :turn(_) | :swap_foot => fails
      :move_here => succeeds
        and phrase.rows[at - 1].footprint == Footprint {
          foot: weight_after((old phrase).starts_on, had[..at]).other(),
          move: :step,
          at: old @cursor,
          turn: 0,
        }
      else => true
    }
  }

  match stroke {
    :move_cursor(toward) => @move_cursor(toward)
    :previous => if @selected > 0 { @select(phrase, @selected - 1) }
    :next => if @selected < phrase.rows.size { @select(phrase, @selected + 1) }
    :first => @select(phrase, 0)
    :last => @select(phrase, phrase.rows.size)
    :place(foot) => @insert(edit phrase, Footprint { foot, at: @cursor })
    :hold => @insert(edit phrase, none)
    :mark(move) => @rewrite(edit phrase, Footprint { ..@footprint(phrase), move })
    :turn(more) => @turn(edit phrase, more)
    :swap_foot => @swap_foot(edit phrase)
    :move_here => @move_here(edit phrase)
    :erase => @erase(edit phrase)
    :next_tune => phrase.tune = tune_after(phrase.tune)
    :toggle_quick => @toggle_quick(edit phrase)
    :toggle_lead_in => toggle_lead_in(edit phrase)
  }
}

// The cursor goes to the row's footprint, if it has one.
pub fn Pen.select(edit self, phrase: Phrase, row: Size) {
  require row <= phrase.rows.size

  @selected = row
  if row > 0 and phrase.rows[row - 1].footprint is some(footprint) { @cursor = footprint.at }
}

fn Pen.move_cursor(edit self, toward: Facing) {
  spot = @cursor.spot().moved(Stride { right: 0, forward: 1 }, toward)
  x = Coordinate.of(spot.x) else fail Refusal.edge
  y = Coordinate.of(spot.y) else fail Refusal.edge
  @cursor = Square { x, y }
}

fn Pen.insert(edit self, edit phrase: Phrase, footprint: Footprint?) {
  phrase.rows.insert(@selected, Row { footprint })
  @selected += 1
}

fn Pen.footprint(self, phrase: Phrase) -> Footprint {
  if @selected == 0 { fail Refusal.no_footprint }
  phrase.rows[@selected - 1].footprint else fail Refusal.no_footprint
}

fn Pen.rewrite(self, edit phrase: Phrase, footprint: Footprint) {
  phrase.rows[@selected - 1].footprint = footprint
}

fn Pen.turn(self, edit phrase: Phrase, more: Turn) {
  footprint = @footprint(phrase)
  turn = Turn.of(footprint.turn + more) else fail Refusal.full_turn
  @rewrite(edit phrase, Footprint { ..footprint, turn })
}

fn Pen.swap_foot(self, edit phrase: Phrase) {
  if @selected == 0 {
    phrase.starts_on = phrase.starts_on.other()
    return
  }

  footprint = @footprint(phrase)
  @rewrite(edit phrase, Footprint { ..footprint, foot: footprint.foot.other() })
}

// A held row has no footprint to move, so it gets a step of the free foot.
fn Pen.move_here(self, edit phrase: Phrase) {
  if @selected == 0 { fail Refusal.no_row }
  free = rehearse(phrase).dancer_after(@selected).weight.other()
  footprint = phrase.rows[@selected - 1].footprint else Footprint { foot: free, at: @cursor }
  @rewrite(edit phrase, Footprint { ..footprint, at: @cursor })
}

fn Pen.erase(edit self, edit phrase: Phrase) {
  if @selected == 0 { fail Refusal.no_row }
  phrase.rows.remove(@selected - 1)
  @select(phrase, @selected - 1)
}

table tune_after(tune: Tune?) -> Tune? {
  none            => :reel
  some(:reel)     => :jig
  some(:jig)      => :slip_jig
  some(:slip_jig) => :hornpipe
  some(:hornpipe) => none
}

fn Pen.toggle_quick(self, edit phrase: Phrase) {
  if phrase.tune is none { fail Refusal.no_tune }
  if @selected == 0 { fail Refusal.no_row }
  edit row = phrase.rows[@selected - 1]
  row.is_quick = not row.is_quick
}

fn toggle_lead_in(edit phrase: Phrase) {
  if phrase.tune is none { fail Refusal.no_tune }
  phrase.has_lead_in = not phrase.has_lead_in
}
