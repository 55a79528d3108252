// Places and directions on the floor, measured in squares of the grid.

// The way that the dancer faces. The front of the room is at the top of a chart.
pub table Facing | words: Str       | arrow: Str {
  front          | "the front"      | "↑"
  right          | "the right wall" | "→"
  back           | "the back"       | "↓"
  left           | "the left wall"  | "←"
}

// Quarter turns to the dancer's right, up to a full turn. A turn to the left is negative.
pub type Turn = Int where -4 <= it <= 4

pub fn Facing.turned(self, turn: Turn) -> Facing {
  claim Int(result) == (Int(self) + turn).floor_mod(4)

  match (Int(self) + turn).floor_mod(4) {
    0 => :front
    1 => :right
    2 => :back
    else => :left
  }
}

// A square of the floor. `x` grows toward the right wall, and `y` toward the front.
pub data Spot { x: Int, y: Int }

// A distance as the dancer sees it, which depends on the way that she faces.
pub data Stride { right: Int, forward: Int }

// Returns where a dancer who faces that way arrives, if she takes the stride from here.
pub fn Spot.moved(self, stride: Stride, facing: Facing) -> Spot {
  match facing {
    :front => Spot { x: @x + stride.right, y: @y + stride.forward }
    :right => Spot { x: @x + stride.forward, y: @y - stride.right }
    :back => Spot { x: @x - stride.right, y: @y - stride.forward }
    :left => Spot { x: @x - stride.forward, y: @y + stride.right }
  }
}

pub fn Spot.stride_to(self, target: Spot, facing: Facing) -> Stride {
  claim @moved(result, facing) == target

  (across, along) = (target.x - @x, target.y - @y)
  match facing {
    :front => Stride { right: across, forward: along }
    :right => Stride { right: -along, forward: across }
    :back => Stride { right: -across, forward: -along }
    :left => Stride { right: along, forward: -across }
  }
}
