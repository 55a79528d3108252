// Chains phrases across the floor, each beginning where the one before it left the dancer.
import ./dancer {
  Dancer, Passage, follow, have_the_same_steps, is_at_center, lands_on_its_square,
  other_side_is_a_reflection, rehearse, weight_after,
}
import ./phrase { Foot, Phrase, Row }

pub fn ending_foot(phrase: Phrase) -> Foot {
  claim result == weight_after(phrase.starts_on, phrase.rows)

  rehearse(phrase).end.weight
}

pub fn joins(first: Phrase, second: Phrase) -> Bool {
  claim result == (weight_after(first.starts_on, first.rows) == second.starts_on)

  ending_foot(first) == second.starts_on
}

pub proof fn timing_changes_no_join(
  first: Phrase,
  second: Phrase,
  new_first: Phrase,
  new_second: Phrase,
) {
  require have_the_same_steps(first, new_first) and have_the_same_steps(second, new_second)

  claim joins(first, second) == joins(new_first, new_second)

  same_footprints_end_alike(first.starts_on, first.rows, new_first.rows)
}

proof fn same_footprints_end_alike(starts_on: Foot, a: [Row], b: [Row]) {
  require a.size == b.size and every i, row in a { b[i].footprint == row.footprint }

  claim weight_after(starts_on, a) == weight_after(starts_on, b)

  if a.size > 0 {
    same_footprints_end_alike(starts_on, a[..a.size - 1], b[..b.size - 1])
  }
}

// Returns a passage for each phrase, up to the first that doesn't join the one before it.
pub fn chain(phrases: [Phrase]) -> List<Passage> {
  claim result.size <= phrases.size
  claim every i in 1..result.size { joins(phrases[i - 1], phrases[i]) }
  claim if result.size < phrases.size {
    result.size > 0 and not joins(phrases[result.size - 1], phrases[result.size])
  }

  // Nothing slides, turns or changes weight at a join.
  claim every i in 1..result.size { result[i].start == result[i - 1].end }
  claim every i, passage in result {
    passage.start.weight == phrases[i].starts_on and passage == follow(phrases[i], passage.start)
  }

  // The dance begins at the center, and each phrase's grid is laid down where its passage begins.
  claim if result.size > 0 { is_at_center(result[0].start) }
  claim every passage in result {
    every row in passage.rows { lands_on_its_square(row, passage.start) }
  }

  var passages = List<Passage>()
  first = phrases.first() else return passages
  var dancer = Dancer.at_home(first.starts_on)
  for phrase in phrases {
    if dancer.weight != phrase.starts_on { break }
    passage = follow(phrase, dancer)
    dancer = passage.end
    passages.push(passage)
  }

  passages
}

// If a dance joins up to the start of its repeat on the other foot, it joins all the way through.
pub proof fn a_repeat_joins_throughout(once: [Phrase], twice: [Phrase]) {
  require once.size > 0 and twice.size == 2 * once.size
  require every i, phrase in once {
    twice[i] == phrase and twice[once.size + i] == phrase.mirrored()
  }

  require every i in 1..once.size { joins(once[i - 1], once[i]) }
  require joins(once[once.size - 1], once[0].mirrored())

  claim every i in 1..twice.size { joins(twice[i - 1], twice[i]) }

  prove every i in 1..once.size { joins(once[i - 1].mirrored(), once[i].mirrored()) } by {
    other_side_ends_on_the_other_foot(once[i - 1])
  }
}

proof fn other_side_ends_on_the_other_foot(phrase: Phrase) {
  claim ending_foot(phrase.mirrored()) != ending_foot(phrase)

  other_side_is_a_reflection(phrase, phrase.rows.size)
}
