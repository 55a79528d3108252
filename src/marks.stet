// The numbered footprints that a chart shows, whether on the screen or on paper.
import ./danced { DancedPhrase }
import ./dancer { DancedRow, Dancer }
import ./floor { Facing, Spot }
import ./phrase { Foot, Move }
import ./timing { Call }

// What a mark stands for: one of a chart's rows, or where one of a dance's parts begins. Both are
// numbered from 1.
pub type Label = row(number: Size, call: Call) | part(number: Size)

pub data Mark {
  spot: Spot,
  foot: Foot,
  facing: Facing,
  // The movement and the label are none for a foot that's just standing there, as a chart begins or
  // a floor plan ends.
  move: Move? = none,
  label: Label? = none,
  is_flagged: Bool = false,
}

// Returns where both feet begin, and then a mark for each footprint, in order. Each row has a
// call, even if it's held.
pub fn chart_marks(start: Dancer, rows: [DancedRow], calls: [Call]) -> List<Mark> {
  require calls.size == rows.size

  claim result.size == 2 + rows.count(row => row.footprint is not none)
  claim result[0] == Mark { spot: start.left, foot: :left, facing: start.facing }
  claim result[1] == Mark { spot: start.right, foot: :right, facing: start.facing }
  claim every i, row in rows {
    if row.footprint is not none {
      any mark in result { shows(mark, row, i + 1, calls[i]) }
    }
  }

  var marks = Foot.all.map(foot => Mark { spot: start.spot_of(foot), foot, facing: start.facing })
  for i, row in rows {
    footprint = row.footprint else continue
    marks.push(Mark {
      spot: row.after.spot_of(footprint.foot),
      foot: footprint.foot,
      facing: row.after.facing,
      move: footprint.move,
      label: :row(i + 1, calls[i]),
      is_flagged: row.is_flagged(),
    })
  }

  marks
}

// Whether the mark is this row's footprint, with this number and call, and any flag.
pub spec fn shows(mark: Mark, row: DancedRow, number: Int, call: Call) -> Bool {
  made = row.footprint else return false
  mark.label is some(:row(row_number, row_call))
    and row_number == number
    and row_call == call
    and mark.foot == made.foot
    and mark.move == made.move
    and mark.spot == (if made.foot is :left { row.after.left } else { row.after.right })
    and mark.facing == row.after.facing
    and mark.is_flagged == row.is_flagged()
}

// Returns the marks that go on paper. A foot whose first movement is in place needs no outline of
// its start, which would only make the footprint smaller.
pub fn without_retraced(marks: [Mark]) -> List<Mark> {
  claim every mark in marks {
    if mark.move is not none { result.has(mark) }
  }

  claim every mark in result { marks.has(mark) }

  marks.filter(mark => not is_retraced(mark, marks))
}

fn is_retraced(mark: Mark, marks: [Mark]) -> Bool {
  if mark.move is not none { return false }
  first = marks.first_where(other => other.foot == mark.foot and other.move is not none)
  first?.spot == mark.spot
}

// Returns a floor plan's marks: a numbered one where each part begins, and then the finish.
pub fn plan_marks(parts: [DancedPhrase], first_number: Size) -> List<Mark> {
  require parts.size > 0

  claim result.size == parts.size + 1
  claim every i, part in parts {
    stands_as(result[i], part.passage.start) and result[i].label == :part(first_number + i)
  }

  claim stands_as(result[parts.size], parts[parts.size - 1].passage.end)

  var marks = List<Mark>()
  for i, part in parts {
    marks.push(Mark {
      ..standing_mark(part.passage.start),
      move: :step,
      label: :part(first_number + i),
    })
  }

  marks.push(standing_mark(parts[parts.size - 1].passage.end))
  marks
}

fn standing_mark(dancer: Dancer) -> Mark {
  Mark { spot: dancer.standing_spot(), foot: dancer.weight, facing: dancer.facing }
}

spec fn stands_as(mark: Mark, dancer: Dancer) -> Bool {
  mark.foot == dancer.weight
    and mark.spot == (if dancer.weight is :left { dancer.left } else { dancer.right })
    and mark.facing == dancer.facing
}

// A rectangle of squares, which includes both corners.
pub data Area { low: Spot, high: Spot }

// Returns the smallest area that has all of the spots in it.
pub fn Area.around(spots: [Spot]) -> Area {
  require spots.size > 0

  claim every spot in spots { result.has(spot) }

  var low = spots[0], high = low
  for spot in spots {
    low = Spot { x: min(low.x, spot.x), y: min(low.y, spot.y) }
    high = Spot { x: max(high.x, spot.x), y: max(high.y, spot.y) }
  }

  Area { low, high }
}

pub fn Area.centered(center: Spot, columns: Size, rows: Size) -> Area {
  low = Spot { x: center.x - columns / 2, y: center.y - rows / 2 }
  Area { low, high: Spot { x: low.x + columns - 1, y: low.y + rows - 1 } }
}

pub fn Area.has(self, spot: Spot) -> Bool {
  @low.x <= spot.x <= @high.x and @low.y <= spot.y <= @high.y
}

pub fn Area.columns(self) -> Size { @high.x - @low.x + 1 }

pub fn Area.rows(self) -> Size { @high.y - @low.y + 1 }

pub fn Area.center(self) -> Spot { Spot { x: @low.x + @columns() / 2, y: @low.y + @rows() / 2 } }
