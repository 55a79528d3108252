// Follows the dancer's feet, weight and facing through a phrase, and flags what can't be danced.
import ./floor { Facing, Spot, Stride }
import ./phrase { Foot, Footprint, Phrase, Square }

pub data Dancer { left: Spot, right: Spot, weight: Foot, facing: Facing }

// The dancer before count 1, on a phrase's own grid.
pub fn Dancer.at_home(weight: Foot) -> Dancer {
  Dancer { left: Foot.left.home().spot(), right: Foot.right.home().spot(), weight, facing: :front }
}

pub fn Dancer.spot_of(self, foot: Foot) -> Spot {
  if foot is :left { @left } else { @right }
}

pub fn Dancer.standing_spot(self) -> Spot { @spot_of(@weight) }

// Returns where a phrase's square lies for a dancer who begins the phrase like this. Its grid is
// laid down under her standing foot, and turned the way that she faces.
pub fn Dancer.locate(self, square: Square) -> Spot {
  home = @weight.home()
  stride = Stride { right: square.x - home.x, forward: square.y - home.y }
  @standing_spot().moved(stride, @facing)
}

// A flagged count is followed as it's written, so that the counts after it still make sense.
fn Dancer.after(self, count: Footprint?, start: Dancer) -> Dancer {
  footprint = count else return self
  landing = start.locate(footprint.at)
  Dancer {
    left: if footprint.foot is :left { landing } else { @left },
    right: if footprint.foot is :right { landing } else { @right },
    weight: match footprint.move {
      :step | :hop => footprint.foot
      :point | :touch => @weight
    },
    facing: @facing.turned(footprint.turn),
  }
}

// One count as it's danced.
pub data Beat { footprint: Footprint?, before: Dancer, after: Dancer }

pub fn Beat.is_flagged(self) -> Bool {
  claim result
    == (@footprint is some(made)
      and made.foot == @before.weight
      and made.move is :step | :point | :touch)

  footprint = @footprint else return false
  footprint.foot == @before.weight and footprint.move is not :hop
}

// A phrase as it's danced from some place on the floor.
pub data Passage { start: Dancer, beats: List<Beat>, end: Dancer }

// Returns the dancer once this many counts are done.
pub fn Passage.dancer_after(self, counts: Size) -> Dancer {
  require counts <= @beats.size

  if counts == 0 { @start } else { @beats[counts - 1].after }
}

pub fn Passage.flag_count(self) -> Size { @beats.count(beat => beat.is_flagged()) }

pub fn follow(phrase: Phrase, start: Dancer) -> Passage {
  proved require start.weight == phrase.starts_on

  // Every count is danced, in order, and each begins where the one before it ended.
  claim result.start == start and result.beats.size == phrase.counts.size
  claim result.end == result.dancer_after(phrase.counts.size)
  claim result.end.weight == weight_after(phrase.starts_on, phrase.counts)
  claim every i, beat in result.beats {
    beat.footprint == phrase.counts[i] and beat.before == result.dancer_after(i)
  }

  // The proofs about mirroring and chaining rest on this one.
  claim every beat in result.beats { beat.after == beat.before.after(beat.footprint, start) }

  claim every beat in result.beats { follows_weight_and_facing(beat) }
  claim every beat in result.beats { beat.is_flagged() or standing_foot_stays_or_hops(beat) }

  var beats = List<Beat>(), dancer = start
  for footprint in phrase.counts {
    next = dancer.after(footprint, start)
    beats.push(Beat { footprint, before: dancer, after: next })
    dancer = next
  }

  Passage { start, beats, end: dancer }
}

// Dances the phrase by itself, on its own grid.
pub fn rehearse(phrase: Phrase) -> Passage { follow(phrase, Dancer.at_home(phrase.starts_on)) }

// The weight is on the foot that last stepped or hopped.
pub spec fn weight_after(starts_on: Foot, counts: [Footprint?]) -> Foot {
  last = counts.last() else return starts_on
  if last is some(footprint) and footprint.move is :step | :hop { return footprint.foot }
  weight_after(starts_on, counts[..counts.size - 1])
}

spec fn follows_weight_and_facing(beat: Beat) -> Bool {
  footprint = beat.footprint else return beat.after == beat.before
  takes_weight = footprint.move is :step | :hop
  beat.after.weight == (if takes_weight { footprint.foot } else { beat.before.weight })
    and Int(beat.after.facing) == (Int(beat.before.facing) + footprint.turn).floor_mod(4)
}

spec fn standing_foot_stays_or_hops(beat: Beat) -> Bool {
  stays = match beat.before.weight {
    :left => beat.after.left == beat.before.left
    :right => beat.after.right == beat.before.right
  }

  stays or beat.footprint is some(footprint) and footprint.move is :hop
}

// Whether one dancer is the other's reflection in the center line.
spec fn is_reflection(a: Dancer, b: Dancer) -> Bool {
  a.left.x == -b.right.x
    and a.left.y == b.right.y
    and a.right.x == -b.left.x
    and a.right.y == b.left.y
    and a.weight != b.weight
    and (Int(a.facing) + Int(b.facing)) % 4 == 0
}

// After any count, the dancer on the other side is the reflection of the first, and that count is
// flagged on both sides or on neither.
pub proof fn other_side_is_a_reflection(phrase: Phrase, counts: Size) {
  require counts <= phrase.counts.size

  claim is_reflection(
    rehearse(phrase).dancer_after(counts),
    rehearse(phrase.mirrored()).dancer_after(counts),
  )
  claim if counts > 0 {
    rehearse(phrase).beats[counts - 1].is_flagged()
      == rehearse(phrase.mirrored()).beats[counts - 1].is_flagged()
  }

  if counts > 0 { other_side_is_a_reflection(phrase, counts - 1) }
}
