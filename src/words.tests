import ./dancer { follow, rehearse }
import ./floor { Facing, Spot }
import ./phrase { Foot, Phrase, Row }
import ./samples { corner, hops, put, threes }

fn called(written: Phrase) -> List<Text> { rehearse(written).rows.map(row => movement(row)) }

test "the threes are written out" {
  expect called(threes()) == [
    "Hop on the left foot, in place.",
    "Step onto the right foot, 2 forward and 1 left.",
    "Step onto the left foot, 1 forward and 1 right, behind the right.",
    "Step onto the right foot, 1 forward, in front of the left.",
  ]
}

test "the other side swaps every left and right" {
  expect called(corner().mirrored()) == [
    "Point the left foot, 2 forward.",
    "Hold on the right foot.",
    "Hop on the right foot, 1 forward, with a quarter turn left to face the left wall.",
  ]
}

test "after a turn, distances are as the dancer sees them" {
  rows: List<Row> = [
    put(:right, :hop, 1, 0, turn: 2),
    put(:left, :touch, -3, 1),
    put(:left, :step, 1, 0, turn: -4),
  ]
  expect called(Phrase { name: "About", rows }) == [
    "Spring onto the right foot, in place, with a half turn right to face the back.",
    "Touch the left foot, 1 back and 2 right.",
    "Step onto the left foot, 1 forward and 4 left, up against the right, with a full turn left to face the back.",
  ]
}

test "in front and behind are as the dancer faces once she has turned" {
  rows: List<Row> = [put(:right, :step, 1, 0, turn: 1), put(:left, :touch, 0, 0)]
  expect called(Phrase { name: "Across", rows }) == [
    "Step onto the right foot, in place, in front of the left, with a quarter turn right to face the right wall.",
    "Touch the left foot, 1 forward, behind the right.",
  ]
}

test "a weight flag names the foot that's stuck" {
  passage = rehearse(Phrase { name: "Stuck", rows: [put(:left, :point, 0, 1)] })
  expect weight_flag(passage.rows[0])
    == "The left foot bears the weight, so it needs a hop or a transfer to move."
}

test "a length is the whole rows' in bars and counts, lead-in included" {
  expect phrase_summary(hops(:reel, "ixxxx&")) == "Tune: reel, with a lead-in. Length: 1 bar."
  expect phrase_summary(hops(:jig, "xx&xx")) == "Tune: jig. Length: 2 bars."
  expect phrase_summary(hops(:slip_jig, "xxxx")) == "Tune: slip jig. Length: 1 bar and 1 count."
  expect phrase_summary(hops(:hornpipe, "xxx")) == "Tune: hornpipe. Length: 3 counts."
  expect phrase_summary(hops(:reel, "&")) == "Tune: reel. Length: 0 counts."
  expect phrase_summary(hops(none, "ix")) is none
}

test "a dance is measured against the nearest of 8, 16, 24 bars and so on, the longer on a tie" {
  expect [0, 28, 31, 32, 36, 47, 48, 97].map(counts => dance_length(counts, :reel)) == [
    "0 counts, 32 counts short of 8 bars",
    "7 bars, 4 counts short of 8 bars",
    "7 bars and 3 counts, 1 count short of 8 bars",
    "8 bars",
    "9 bars, 4 counts over 8 bars",
    "11 bars and 3 counts, 15 counts over 8 bars",
    "12 bars, 16 counts short of 16 bars",
    "24 bars and 1 count, 1 count over 24 bars",
  ]
  expect dance_length(32, :jig) == "16 bars"
  expect dance_length(36, :slip_jig) == "12 bars, 12 counts short of 16 bars"
}

// Does what the sentence says, as a pupil would who has no drawing.
fn Dancer.obey(edit self, sentence: Str) {
  clauses = sentence.trim_suffix(".").split_text(", ").list()
  action = clauses[0].words().list()
  foot = Foot.from_name(action[action.size - 2]) else panic("no foot is named in {sentence}")
  if action[0] is "Hold" | "Hop" { expect foot == @weight }
  if action[0] == "Spring" { expect foot != @weight }
  if action[0] == "Hold" { return }
  if action[0] is "Step" | "Spring" { @weight = foot }

  edit spot = if foot is :left { @left } else { @right }
  for leg in clauses[1].split_text(" and ") {
    if leg == "in place" { continue }
    (number, some(way)) = leg.cut(' ') else panic("can't follow {leg}")
    squares = number.to_int() else panic("can't follow {leg}")
    quarters = ["forward", "right", "back", "left"].find(way) else panic("can't follow {leg}")
    (x, y) = [(0, 1), (1, 0), (0, -1), (-1, 0)][(Int(@facing) + quarters) % 4]
    expect squares > 0
    spot = Spot { x: spot.x + squares * x, y: spot.y + squares * y }
  }

  ["with", "a", size, "turn", way, ..] = clauses[clauses.size - 1].words().list() else return
  turns = 1 + (["quarter", "half", "three-quarter", "full"].find(size) else panic("no such turn"))
  @facing = Facing.all[(Int(@facing) + if way == "right" { turns } else { 4 - turns }) % 4]
  expect sentence.contains("to face the {@facing.name}")
}

test "a pupil who follows only the words dances the step" (written: Phrase, facing: Facing) {
  var pupil = Dancer { ..Dancer.at_home(written.starts_on), facing }
  for row in follow(written, pupil).rows {
    pupil.obey(movement(row))
    expect pupil == row.after
    expect stance(pupil)
      .starts_with("on the {pupil.weight.name} foot, facing the {pupil.facing.name}")
  }
}
