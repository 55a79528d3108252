test "turns go clockwise, and wrap around" {
  expect Facing.front.turned(1) == :right and Facing.front.turned(-1) == :left
  expect Facing.left.turned(2) == :right and Facing.back.turned(-4) == :back
}

test "a stride turns with the dancer" {
  here = Spot { x: 10, y: 20 }
  stride = Stride { right: 1, forward: 3 }
  expect here.moved(stride, :front) == Spot { x: 11, y: 23 }
  expect here.moved(stride, :right) == Spot { x: 13, y: 19 }
  expect here.moved(stride, :back) == Spot { x: 9, y: 17 }
  expect here.moved(stride, :left) == Spot { x: 7, y: 21 }
}
