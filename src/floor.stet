// Places and directions on the floor, measured in squares of the grid.

// The way that the dancer faces. The front of the room is at the top of a chart.
pub table Facing | words: Str       | arrow: Str {
  front          | "the front"      | "↑"
  right          | "the right wall" | "→"
  back           | "the back"       | "↓"
  left           | "the left wall"  | "←"
}

// Quarter turns to the dancer's right, up to a full turn. A turn to the left is negative.
pub type Turn = Int where -4 <= it <= 4

pub fn Facing.turned(self, turn: Turn) -> Facing {
  claim Int(result) == (Int(self) + turn).floor_mod(4)

  match (Int(self) + turn).floor_mod(4) {
    0 => :front
    1 => :right
    2 => :back
    else => :left
  }
}

// A square of the floor. `x` grows toward the right wall, and `y` toward the front.
pub data Spot { x: Int, y: Int }

// A distance as the dancer sees it, which depends on the way that she faces.
pub data Stride { right: Int, forward: Int }

// Returns where a dancer who faces that way arrives, if she takes the stride from here.
pub fn Spot.moved(self, stride: Stride, facing: Facing) -> Spot {
  claim (result.x - @x, result.y - @y)
    == turned_clockwise(stride.right, stride.forward, Int(facing))

  match facing {
    :front => Spot { x: @x + stride.right, y: @y + stride.forward }
    :right => Spot { x: @x + stride.forward, y: @y - stride.right }
    :back => Spot { x: @x - stride.right, y: @y - stride.forward }
    :left => Spot { x: @x - stride.forward, y: @y + stride.right }
  }
}

pub fn Spot.stride_to(self, target: Spot, facing: Facing) -> Stride {
  claim @moved(result, facing) == target

  (across, along) = (target.x - @x, target.y - @y)
  match facing {
    :front => Stride { right: across, forward: along }
    :right => Stride { right: -along, forward: across }
    :back => Stride { right: -across, forward: -along }
    :left => Stride { right: along, forward: -across }
  }
}

// Turns a distance about its start, a quarter at a time, as seen from above.
pub spec fn turned_clockwise(x: Int, y: Int, quarters: Int) -> (Int, Int) {
  if quarters <= 0 { (x, y) } else { turned_clockwise(y, -x, quarters - 1) }
}

pub proof fn turning_keeps_differences(a: (Int, Int), b: (Int, Int), quarters: Int) {
  spec from = turned_clockwise(a.0, a.1, quarters)
  spec to = turned_clockwise(b.0, b.1, quarters)
  claim (to.0 - from.0, to.1 - from.1) == turned_clockwise(b.0 - a.0, b.1 - a.1, quarters)

  if quarters > 0 {
    turning_keeps_differences((a.1, -a.0), (b.1, -b.0), quarters - 1)
  }
}

// A dancer who turns along with the floor sees the same stride between two of its squares.
pub proof fn turning_keeps_strides(
  from: Spot,
  to: Spot,
  facing: Facing,
  new_from: Spot,
  new_to: Spot,
  new_facing: Facing,
  turn: Facing,
) {
  require (new_to.x - new_from.x, new_to.y - new_from.y)
    == turned_clockwise(to.x - from.x, to.y - from.y, Int(turn))
  require Int(new_facing) == (Int(turn) + Int(facing)) % 4

  claim new_from.stride_to(new_to, new_facing) == from.stride_to(to, facing)
}
