import ./dancer { rehearse }
import ./phrase { Phrase }
import ./samples { corner, put, threes }

fn called(written: Phrase) -> List<Text> { rehearse(written).beats.map(beat => movement(beat)) }

test "the threes are written out" {
  expect called(threes()) == [
    "Hop on the left foot, in place.",
    "Step onto the right foot, 2 forward and 1 left.",
    "Step onto the left foot, 1 forward and 1 right, behind the right.",
    "Step onto the right foot, 1 forward, in front of the left.",
  ]
}

test "the other side swaps every left and right" {
  expect called(corner().mirrored()) == [
    "Point the left foot, 2 forward.",
    "Hold on the right foot.",
    "Hop on the right foot, 1 forward, with a quarter turn left to face the left wall.",
  ]
}

test "after a turn, distances are as the dancer sees them" {
  counts: List<Footprint?> = [
    put(:right, :hop, 1, 0, turn: 2),
    put(:left, :touch, -3, 1),
    put(:left, :step, 1, 0, turn: -4),
  ]
  expect called(Phrase { name: "About", counts }) == [
    "Spring onto the right foot, in place, with a half turn right to face the back.",
    "Touch the left foot, 1 back and 2 right.",
    "Step onto the left foot, 1 forward and 4 left, up against the right, with a full turn left to face the back.",
  ]
}

test "a warning names the foot that's stuck" {
  passage = rehearse(Phrase { name: "Stuck", counts: [put(:left, :point, 0, 1)] })
  expect warning(passage.beats[0])
    == "The left foot bears the weight, so it needs a hop or a transfer to move."
}
