// Follows the dancer's feet, weight and facing through a phrase, and flags what can't be danced.
import ./floor {
  Facing, Spot, Stride, turned_clockwise, turning_keeps_differences, turning_keeps_strides,
}
import ./phrase { Foot, Footprint, Phrase, Row, Square }

pub data Dancer { left: Spot, right: Spot, weight: Foot, facing: Facing }

// The dancer before the first row, on a phrase's own grid.
pub fn Dancer.at_home(weight: Foot) -> Dancer {
  Dancer { left: Foot.left.home().spot(), right: Foot.right.home().spot(), weight, facing: :front }
}

pub fn Dancer.spot_of(self, foot: Foot) -> Spot {
  if foot is :left { @left } else { @right }
}

pub fn Dancer.standing_spot(self) -> Spot { @spot_of(@weight) }

// Returns where a phrase's square lies for a dancer who begins the phrase like this. Its grid is
// laid down under her standing foot, and turned the way that she faces.
pub fn Dancer.locate(self, square: Square) -> Spot {
  home = @weight.home()
  stride = Stride { right: square.x - home.x, forward: square.y - home.y }
  @standing_spot().moved(stride, @facing)
}

// A flagged row is followed as it's written, so that the rows after it still make sense.
fn Dancer.after(self, made: Footprint?, start: Dancer) -> Dancer {
  footprint = made else return self
  landing = start.locate(footprint.at)
  Dancer {
    left: if footprint.foot is :left { landing } else { @left },
    right: if footprint.foot is :right { landing } else { @right },
    weight: match footprint.move {
      :step | :hop => footprint.foot
      :point | :touch => @weight
    },
    facing: @facing.turned(footprint.turn),
  }
}

// One row as it's danced, whether it's whole or quick.
pub data DancedRow { footprint: Footprint?, before: Dancer, after: Dancer }

pub fn DancedRow.is_flagged(self) -> Bool {
  claim result
    == (@footprint is some(made)
      and made.foot == @before.weight
      and made.move is :step | :point | :touch)

  footprint = @footprint else return false
  footprint.foot == @before.weight and footprint.move is not :hop
}

// A phrase as it's danced from some place on the floor.
pub data Passage { start: Dancer, rows: List<DancedRow>, end: Dancer }

// Returns the dancer once this many rows are done.
pub fn Passage.dancer_after(self, rows: Size) -> Dancer {
  require rows <= @rows.size

  if rows == 0 { @start } else { @rows[rows - 1].after }
}

pub fn Passage.flag_count(self) -> Size { @rows.count(row => row.is_flagged()) }

pub fn follow(phrase: Phrase, start: Dancer) -> Passage {
  proved require start.weight == phrase.starts_on

  // Every row is danced, in order, and each begins where the one before it ended.
  claim result.start == start and result.rows.size == phrase.rows.size
  claim result.end == result.dancer_after(phrase.rows.size)
  claim result.end.weight == weight_after(phrase.starts_on, phrase.rows)
  claim every i, row in result.rows {
    row.after.weight == weight_after(phrase.starts_on, phrase.rows[..i + 1])
  }

  claim every i, row in result.rows {
    row.footprint == phrase.rows[i].footprint and row.before == result.dancer_after(i)
  }

  // The proofs about mirroring and chaining rest on this one.
  claim every row in result.rows { row.after == row.before.after(row.footprint, start) }

  claim every row in result.rows { follows_weight_and_facing(row) }
  claim every row in result.rows { row.is_flagged() or standing_foot_stays_or_hops(row) }
  claim every row in result.rows { only_the_marked_foot_moves(row) }
  claim every row in result.rows { lands_on_its_square(row, start) }

  var rows = List<DancedRow>(), dancer = start
  for row in phrase.rows {
    next = dancer.after(row.footprint, start)
    rows.push(DancedRow { footprint: row.footprint, before: dancer, after: next })
    dancer = next
  }

  Passage { start, rows, end: dancer }
}

// Dances the phrase by itself, on its own grid.
pub fn rehearse(phrase: Phrase) -> Passage {
  claim is_at_center(result.start)
  claim result == follow(phrase, result.start) and result.start.weight == phrase.starts_on

  // Each foot lands where the teacher placed it.
  claim every i, row in phrase.rows {
    if row.footprint is some(made) {
      result.rows[i].after.spot_of(made.foot) == Spot { x: made.at.x, y: made.at.y }
    }
  }

  follow(phrase, Dancer.at_home(phrase.starts_on))
}

// The feet are one square to each side of the center, facing the front.
pub spec fn is_at_center(dancer: Dancer) -> Bool {
  dancer.left == Spot { x: -1, y: 0 }
    and dancer.right == Spot { x: 1, y: 0 }
    and dancer.facing is :front
}

// The weight is on the foot that last stepped or hopped.
pub spec fn weight_after(starts_on: Foot, rows: [Row]) -> Foot {
  last = rows.last() else return starts_on
  if last.footprint is some(footprint) and footprint.move is :step | :hop { return footprint.foot }
  weight_after(starts_on, rows[..rows.size - 1])
}

spec fn follows_weight_and_facing(row: DancedRow) -> Bool {
  footprint = row.footprint else return row.after == row.before
  takes_weight = footprint.move is :step | :hop
  row.after.weight == (if takes_weight { footprint.foot } else { row.before.weight })
    and Int(row.after.facing) == (Int(row.before.facing) + footprint.turn).floor_mod(4)
}

spec fn standing_foot_stays_or_hops(row: DancedRow) -> Bool {
  stays = match row.before.weight {
    :left => row.after.left == row.before.left
    :right => row.after.right == row.before.right
  }

  stays or row.footprint is some(made) and made.move is :hop and made.foot == row.before.weight
}

spec fn only_the_marked_foot_moves(row: DancedRow) -> Bool {
  (row.after.left == row.before.left or row.footprint?.foot == :left)
    and (row.after.right == row.before.right or row.footprint?.foot == :right)
}

// Whether the row's foot lands on its square of the phrase's grid, once that's laid under the
// foot that the dancer starts on, and turned the way that she faces. This works it out afresh, so
// that a slip in `locate`, `home` or `moved` can't change it too.
pub spec fn lands_on_its_square(row: DancedRow, start: Dancer) -> Bool {
  made = row.footprint else return true
  (anchor, anchor_x) = if start.weight is :left { (start.left, -1) } else { (start.right, 1) }
  landing = if made.foot is :left { row.after.left } else { row.after.right }
  (landing.x - anchor.x, landing.y - anchor.y)
    == turned_clockwise(made.at.x - anchor_x, made.at.y, Int(start.facing))
}

// Whether one dancer is the other's reflection in the center line.
spec fn is_reflection(a: Dancer, b: Dancer) -> Bool {
  a.left.x == -b.right.x
    and a.left.y == b.right.y
    and a.right.x == -b.left.x
    and a.right.y == b.left.y
    and a.weight != b.weight
    and (Int(a.facing) + Int(b.facing)) % 4 == 0
}

// After any row, the dancer on the other side is the reflection of the first, and that row is
// flagged on both sides or on neither.
pub proof fn other_side_is_a_reflection(phrase: Phrase, rows: Size) {
  require rows <= phrase.rows.size

  claim is_reflection(
    rehearse(phrase).dancer_after(rows),
    rehearse(phrase.mirrored()).dancer_after(rows),
  )
  claim if rows > 0 {
    rehearse(phrase).rows[rows - 1].is_flagged()
      == rehearse(phrase.mirrored()).rows[rows - 1].is_flagged()
  }

  if rows > 0 { other_side_is_a_reflection(phrase, rows - 1) }
}

// Wherever a phrase is danced, it's the step that was taught. After any row, the weight is on the
// same foot as on its own chart, she has turned as far, and that row has the same flag.
pub proof fn is_the_same_step_anywhere(phrase: Phrase, start: Dancer, rows: Size) {
  require start.weight == phrase.starts_on and rows <= phrase.rows.size

  spec here = follow(phrase, start)
  spec alone = rehearse(phrase)
  claim here.dancer_after(rows).weight == alone.dancer_after(rows).weight
  claim Int(here.dancer_after(rows).facing)
    == (Int(start.facing) + Int(alone.dancer_after(rows).facing)) % 4
  claim if rows > 0 {
    here.rows[rows - 1].is_flagged() == alone.rows[rows - 1].is_flagged()
  }

  if rows > 0 { is_the_same_step_anywhere(phrase, start, rows - 1) }
}

// Nor is it ever stretched or flipped. Seen from either of any two footprints, the other is as far
// forward and as far to the right as on the phrase's own chart.
pub proof fn keeps_its_shape_anywhere(phrase: Phrase, start: Dancer, i: Size, j: Size) {
  require start.weight == phrase.starts_on and i < phrase.rows.size and j < phrase.rows.size

  spec here = follow(phrase, start)
  spec alone = rehearse(phrase)
  claim if phrase.rows[i].footprint is some(from) and phrase.rows[j].footprint is some(to) {
    here.rows[i].after.spot_of(from.foot)
        .stride_to(here.rows[j].after.spot_of(to.foot), here.rows[i].after.facing)
      == from.at.spot().stride_to(to.at.spot(), alone.rows[i].after.facing)
  }

  is_the_same_step_anywhere(phrase, start, i + 1)
  if phrase.rows[i].footprint is some(from) and phrase.rows[j].footprint is some(to) {
    turning_keeps_differences(
      (from.at.x - start.weight.home().x, from.at.y),
      (to.at.x - start.weight.home().x, to.at.y),
      Int(start.facing),
    )
    turning_keeps_strides(
      from.at.spot(),
      to.at.spot(),
      alone.rows[i].after.facing,
      here.rows[i].after.spot_of(from.foot),
      here.rows[j].after.spot_of(to.foot),
      here.rows[i].after.facing,
      start.facing,
    )
  }
}

// Whether the phrases are the same, apart from their names and their timing.
pub spec fn have_the_same_steps(a: Phrase, b: Phrase) -> Bool {
  a.starts_on == b.starts_on
    and a.rows.size == b.rows.size
    and every i, row in a.rows { b.rows[i].footprint == row.footprint }
}

// After any row, the feet, the weight and the facing are the same whatever the timing, and so is
// that row's flag.
pub proof fn timing_changes_no_step(a: Phrase, b: Phrase, start: Dancer, rows: Size) {
  require have_the_same_steps(a, b) and start.weight == a.starts_on and rows <= a.rows.size

  spec one = follow(a, start)
  spec other = follow(b, start)
  claim one.dancer_after(rows) == other.dancer_after(rows)
  claim if rows > 0 {
    one.rows[rows - 1].is_flagged() == other.rows[rows - 1].is_flagged()
  }

  if rows > 0 { timing_changes_no_step(a, b, start, rows - 1) }
}
