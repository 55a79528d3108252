// The numbered footprints that a chart shows, whether on the screen or on paper.
import ./dancer { Beat, Dancer }
import ./floor { Facing, Spot }
import ./phrase { Foot, Move }

pub data Mark {
  spot: Spot,
  foot: Foot,
  facing: Facing,
  // This is none for a foot that's just standing there as the chart begins.
  move: Move? = none,
  number: Size = 0,
  is_flagged: Bool = false,
}

// Returns where both feet begin, and then a mark for each footprint, in order. The beats are
// numbered from `first_number`, and a held count uses up its number.
pub fn chart_marks(start: Dancer, beats: [Beat], first_number: Size) -> List<Mark> {
  var marks = Foot.all.map(foot => Mark { spot: start.spot_of(foot), foot, facing: start.facing })
  for i, beat in beats {
    footprint = beat.footprint else continue
    marks.push(Mark {
      spot: beat.after.spot_of(footprint.foot),
      foot: footprint.foot,
      facing: beat.after.facing,
      move: footprint.move,
      number: first_number + i,
      is_flagged: beat.is_flagged(),
    })
  }

  marks
}

// A rectangle of squares, which includes both corners.
pub data Area { low: Spot, high: Spot }

// Returns the smallest area that has all of the spots in it.
pub fn Area.around(spots: [Spot]) -> Area {
  require spots.size > 0

  claim every spot in spots { result.has(spot) }

  var low = spots[0], high = low
  for spot in spots {
    low = Spot { x: min(low.x, spot.x), y: min(low.y, spot.y) }
    high = Spot { x: max(high.x, spot.x), y: max(high.y, spot.y) }
  }

  Area { low, high }
}

pub fn Area.centered(center: Spot, columns: Size, rows: Size) -> Area {
  low = Spot { x: center.x - columns / 2, y: center.y - rows / 2 }
  Area { low, high: Spot { x: low.x + columns - 1, y: low.y + rows - 1 } }
}

pub fn Area.has(self, spot: Spot) -> Bool {
  @low.x <= spot.x <= @high.x and @low.y <= spot.y <= @high.y
}

pub fn Area.columns(self) -> Size { @high.x - @low.x + 1 }

pub fn Area.rows(self) -> Size { @high.y - @low.y + 1 }

pub fn Area.center(self) -> Spot { Spot { x: @low.x + @columns() / 2, y: @low.y + @rows() / 2 } }
