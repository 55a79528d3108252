// Counts a dance to its tune: each part's calls, and the bar that it falls in. Both the screen and
// the pages take their timing from here.
import ./phrase { Phrase, Tune }
import ./timing {
  Call, are_calls_for, bar_length, called, lead_in_counts, length_in_counts, numbered, quick_run,
  whole_rows,
}

pub type Music = no_tune | mixed | tune(Tune)

// A count of a bar, where both are numbered from 1.
pub data BarPlace { bar: Int, count: Int }

// `count_one` is none if the dance has no tune, or the part has no count 1.
pub data PartTiming { calls: List<Call>, count_one: BarPlace? = none }

pub fn PartTiming.is_off_the_bar(self) -> Bool { @count_one is some(place) and place.count != 1 }

// The length is in counts.
pub data DanceTiming { music: Music, parts: List<PartTiming>, length: Int }

// Times the first `danced` parts, which are those before any bad join. The rest only have a say in
// the tune.
pub fn time_dance(phrases: [Phrase], danced: Size) -> DanceTiming {
  require danced <= phrases.size

  claim result.parts.size == danced
  claim match result.music {
    :no_tune => every phrase in phrases { phrase.tune is none }
    :tune(shared) => phrases.size > 0 and every phrase in phrases { phrase.tune == shared }
    :mixed => any phrase in phrases { phrase.tune != phrases[0].tune }
  }

  claim if result.music is :tune(played) {
    result.length == counts_in(phrases[..danced]) and every i, part in result.parts {
      are_calls_for(part.calls, phrases[i], played, closing_quick_run(phrases[..i]))
    }
  }

  claim every i, part in result.parts {
    (part.count_one is not none) == (result.music is :tune(_) and has_count_one(phrases[i]))
  }

  // A part is off the bar exactly when its count 1 isn't a whole number of bars after the first.
  claim if result.music is :tune(played) and first_count_one(phrases[..danced]) is some(first) {
    every i, part in result.parts {
      is_placed_at(part, count_one_time(phrases[..i], phrases[i]) - first, played)
    }
  }

  (music, joined) = (music_of(phrases), phrases[..danced])
  if music is :tune(tune) {
    DanceTiming {
      music,
      parts: called_parts(joined, tune),
      length: joined.sum(phrase => length_in_counts(phrase.rows)),
    }
  } else {
    DanceTiming {
      music,
      parts: numbered_parts(joined),
      length: joined.sum(phrase => phrase.rows.size),
    }
  }
}

fn music_of(phrases: [Phrase]) -> Music {
  first = phrases.first() else return :no_tune
  if phrases.any(phrase => phrase.tune != first.tune) { return :mixed }
  if first.tune is some(tune) { :tune(tune) } else { :no_tune }
}

// The numbers run on from part to part.
fn numbered_parts(phrases: [Phrase]) -> List<PartTiming> {
  var parts = List<PartTiming>(), number = 1
  for phrase in phrases {
    parts.push(PartTiming { calls: numbered(phrase.rows.size, number) })
    number += phrase.rows.size
  }

  parts
}

fn called_parts(phrases: [Phrase], tune: Tune) -> List<PartTiming> {
  claim result.size == phrases.size
  claim every i, part in result {
    are_calls_for(part.calls, phrases[i], tune, closing_quick_run(phrases[..i]))
  }

  claim every i, part in result { (part.count_one is not none) == has_count_one(phrases[i]) }
  claim if first_count_one(phrases) is some(first) {
    every i, part in result {
      is_placed_at(part, count_one_time(phrases[..i], phrases[i]) - first, tune)
    }
  }

  var parts = List<PartTiming>(), quick: Size = 0
  offsets = count_one_offsets(phrases)
  for i, phrase in phrases {
    invariant quick == closing_quick_run(phrases[..i])

    count_one = offsets[i].map(offset => bar_place(offset, tune))
    parts.push(PartTiming { calls: called(phrase, tune, quick), count_one })
    for at, row in phrase.rows {
      invariant quick == quick_run(phrase.rows[..at], closing_quick_run(phrases[..i]))

      quick = if row.is_quick { quick + 1 } else { 0 }
    }
  }

  parts
}

// For each part that has a count 1, returns how many counts that comes after the dance's first.
fn count_one_offsets(phrases: [Phrase]) -> List<Int?> {
  claim result.size == phrases.size and are_offsets(result, phrases, first_count_one(phrases))

  var offsets = List<Int?>(), elapsed = 0, first: Int? = none
  for at, phrase in phrases {
    invariant elapsed == counts_in(phrases[..at]) and first == first_count_one(phrases[..at])
    invariant if first is some(time) { time <= elapsed }
    invariant offsets.size == at and are_offsets(offsets, phrases, first)

    (counts, lead_in) = (length_in_counts(phrase.rows), lead_in_counts(phrase))
    if counts > lead_in {
      start = first else (elapsed + lead_in)
      offsets.push(elapsed + lead_in - start)
      first = start
    } else {
      offsets.push(none)
    }

    elapsed += counts
  }

  offsets
}

fn bar_place(offset: Int, tune: Tune) -> BarPlace {
  BarPlace { bar: offset / tune.counts_per_bar + 1, count: offset % tune.counts_per_bar + 1 }
}

spec fn counts_in(phrases: [Phrase]) -> Int { phrases.sum(phrase => whole_rows(phrase.rows)) }

// How many quick rows these parts end with, across any joins.
spec fn closing_quick_run(phrases: [Phrase]) -> Int {
  last = phrases.last() else return 0
  quick_run(last.rows, closing_quick_run(phrases[..phrases.size - 1]))
}

spec fn has_count_one(phrase: Phrase) -> Bool {
  whole_rows(phrase.rows) >= if phrase.has_lead_in { 2 } else { 1 }
}

// How many counts are danced before the phrase's count 1, if it follows the earlier ones.
spec fn count_one_time(earlier: [Phrase], phrase: Phrase) -> Int {
  counts_in(earlier) + if phrase.has_lead_in { 1 } else { 0 }
}

// How many counts are danced before the dance's first count 1, if it has one.
spec fn first_count_one(phrases: [Phrase]) -> Int? {
  last = try phrases.last()
  earlier = phrases[..phrases.size - 1]
  if first_count_one(earlier) is some(time) { return time }
  if has_count_one(last) { count_one_time(earlier, last) } else { none }
}

spec fn are_offsets(offsets: [Int?], phrases: [Phrase], first: Int?) -> Bool {
  every i, offset in offsets {
    if offset is some(counts) {
      has_count_one(phrases[i])
        and counts >= 0
        and first is some(start)
        and start + counts == count_one_time(phrases[..i], phrases[i])
    } else {
      not has_count_one(phrases[i])
    }
  }
}

// Whether the part's bar and its warning are right for a count 1 this long after the first.
spec fn is_placed_at(part: PartTiming, counts: Int, tune: Tune) -> Bool {
  place = part.count_one else return not part.is_off_the_bar()
  1 <= place.count <= bar_length(tune)
    and (place.bar - 1) * bar_length(tune) + place.count - 1 == counts
    and part.is_off_the_bar() == (counts % bar_length(tune) != 0)
}
