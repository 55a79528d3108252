import ./samples { corner, hold, put }

test "the mirror swaps the feet, the sides and the turns, and keeps the rest" {
  expect corner().mirrored() == Phrase {
    name: "Corner",
    starts_on: :right,
    rows: [put(:left, :point, -1, 2), hold, put(:right, :hop, 1, 1, turn: -1)],
  }
}

test "mirroring twice restores the original" (original: Phrase) {
  expect original.mirrored() != original
  expect original.mirrored().mirrored() == original
}
