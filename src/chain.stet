// Chains phrases across the floor, each beginning where the one before it left the dancer.
import ./dancer {
  Dancer, Passage, follow, have_the_same_steps, is_at_center, lands_on_its_square, rehearse,
  weight_after,
}
import ./phrase { Foot, Phrase, Row }

pub fn ending_foot(phrase: Phrase) -> Foot {
  claim result == weight_after(phrase.starts_on, phrase.rows)

  rehearse(phrase).end.weight
}

pub fn joins(first: Phrase, second: Phrase) -> Bool {
  claim result == (weight_after(first.starts_on, first.rows) == second.starts_on)

  ending_foot(first) == second.starts_on
}

pub proof fn timing_changes_no_join(
  first: Phrase,
  second: Phrase,
  new_first: Phrase,
  new_second: Phrase,
) {
  require have_the_same_steps(first, new_first) and have_the_same_steps(second, new_second)

  claim joins(first, second) == joins(new_first, new_second)

  same_footprints_end_alike(first.starts_on, first.rows, new_first.rows)
}

proof fn same_footprints_end_alike(starts_on: Foot, a: [Row], b: [Row]) {
  require a.size == b.size and every i, row in a { b[i].footprint == row.footprint }

  claim weight_after(starts_on, a) == weight_after(starts_on, b)

  if a.size > 0 {
    same_footprints_end_alike(starts_on, a[..a.size - 1], b[..b.size - 1])
  }
}

// Returns a passage for each phrase, up to the first that doesn't join the one before it.
pub fn chain(phrases: [Phrase]) -> List<Passage> {
  claim result.size <= phrases.size
  claim every i in 1..result.size { joins(phrases[i - 1], phrases[i]) }
  claim if result.size < phrases.size {
    result.size > 0 and not joins(phrases[result.size - 1], phrases[result.size])
  }

  // Nothing slides, turns or changes weight at a join.
  claim every i in 1..result.size { result[i].start == result[i - 1].end }
  claim every i, passage in result {
    passage.start.weight == phrases[i].starts_on and passage == follow(phrases[i], passage.start)
  }

  // The dance begins at the center, and each phrase's grid is laid down where its passage begins.
  claim if result.size > 0 { is_at_center(result[0].start) }
  claim every passage in result {
    every beat in passage.beats { lands_on_its_square(beat, passage.start) }
  }

  var passages = List<Passage>()
  first = phrases.first() else return passages
  var dancer = Dancer.at_home(first.starts_on)
  for phrase in phrases {
    if dancer.weight != phrase.starts_on { break }
    passage = follow(phrase, dancer)
    dancer = passage.end
    passages.push(passage)
  }

  passages
}
