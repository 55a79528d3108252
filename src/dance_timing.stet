// Counts a dance to its tune: each part's calls, and the bar that it falls in. Both the screen and
// the pages take their timing from here.
import ./phrase { Phrase, Tune }
import ./timing { Call, called, lead_in_counts, length_in_counts, numbered }

pub type Music = no_tune | mixed | tune(Tune)

// A count of a bar, where both are numbered from 1.
pub data BarPlace { bar: Int, count: Int }

// `count_one` is none if the dance has no tune, or the part has no count 1.
pub data PartTiming { calls: List<Call>, count_one: BarPlace? = none }

pub fn PartTiming.is_off_the_bar(self) -> Bool { @count_one is some(place) and place.count != 1 }

// The length is in counts.
pub data DanceTiming { music: Music, parts: List<PartTiming>, length: Int }

// Times the first `danced` parts, which are those before any bad join. The rest only have a say in
// the tune.
pub fn time_dance(phrases: [Phrase], danced: Size) -> DanceTiming {
  require danced <= phrases.size

  (music, joined) = (music_of(phrases), phrases[..danced])
  if music is :tune(tune) {
    DanceTiming {
      music,
      parts: called_parts(joined, tune),
      length: joined.sum(phrase => length_in_counts(phrase.rows)),
    }
  } else {
    DanceTiming {
      music,
      parts: numbered_parts(joined),
      length: joined.sum(phrase => phrase.rows.size),
    }
  }
}

fn music_of(phrases: [Phrase]) -> Music {
  first = phrases.first() else return :no_tune
  if phrases.any(phrase => phrase.tune != first.tune) { return :mixed }
  if first.tune is some(tune) { :tune(tune) } else { :no_tune }
}

// The numbers run on from part to part.
fn numbered_parts(phrases: [Phrase]) -> List<PartTiming> {
  var parts = List<PartTiming>(), number = 1
  for phrase in phrases {
    parts.push(PartTiming { calls: numbered(phrase.rows.size, number) })
    number += phrase.rows.size
  }

  parts
}

fn called_parts(phrases: [Phrase], tune: Tune) -> List<PartTiming> {
  var parts = List<PartTiming>(), quick: Size = 0
  offsets = count_one_offsets(phrases)
  for i, phrase in phrases {
    count_one = offsets[i].map(offset => bar_place(offset, tune))
    parts.push(PartTiming { calls: called(phrase, tune, quick), count_one })
    for row in phrase.rows {
      quick = if row.is_quick { quick + 1 } else { 0 }
    }
  }

  parts
}

// For each part that has a count 1, returns how many counts that comes after the dance's first.
fn count_one_offsets(phrases: [Phrase]) -> List<Int?> {
  var offsets = List<Int?>(), elapsed = 0, first: Int? = none
  for phrase in phrases {
    (counts, lead_in) = (length_in_counts(phrase.rows), lead_in_counts(phrase))
    if counts > lead_in {
      start = first else (elapsed + lead_in)
      offsets.push(elapsed + lead_in - start)
      first = start
    } else {
      offsets.push(none)
    }

    elapsed += counts
  }

  offsets
}

fn bar_place(offset: Int, tune: Tune) -> BarPlace {
  BarPlace { bar: offset / tune.counts_per_bar + 1, count: offset % tune.counts_per_bar + 1 }
}
