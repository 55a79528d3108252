// A phrase or a dance once it's been danced and counted. The screen and the pages both show these.
import ./chain { chain }
import ./dance_timing { Music, PartTiming, time_dance }
import ./dancer { Passage, rehearse }
import ./phrase { Phrase }
import ./timing { phrase_calls, too_quick_count }

// A phrase by itself, or as a part of a dance. A part only has a tune if the whole dance does.
pub data DancedPhrase { passage: Passage, timing: PartTiming, has_tune: Bool }

pub fn DancedPhrase.alone(phrase: Phrase) -> DancedPhrase {
  DancedPhrase {
    passage: rehearse(phrase),
    timing: PartTiming { calls: phrase_calls(phrase) },
    has_tune: phrase.tune is not none,
  }
}

pub fn DancedPhrase.too_quick_count(self) -> Size { too_quick_count(@timing.calls) }

pub type DancedDance {
  // The phrase of every part, on its side.
  pub readonly phrases: List<Phrase>,
  // The parts that are danced, which are those before any bad join.
  pub readonly parts: List<DancedPhrase>,
  pub readonly music: Music,
  // How many counts those parts take.
  pub readonly length: Int,
}

pub fn DancedDance.new(take phrases: List<Phrase>) -> DancedDance {
  passages = chain(phrases)
  var timed = time_dance(phrases, passages.size), parts = List<DancedPhrase>()
  parts.reserve(passages.size)
  for i, passage in take passages {
    // This runs for every frame, so the calls are moved and not copied.
    timing = replace(edit timed.parts[i], PartTiming { calls: [] })
    parts.push(DancedPhrase { passage, timing, has_tune: timed.music is :tune(_) })
  }

  DancedDance { phrases, parts, music: timed.music, length: timed.length }
}

pub fn DancedDance.off_the_bar_count(self) -> Size {
  @parts.count(part => part.timing.is_off_the_bar())
}

// The first part that doesn't join, and the one before it. Parts are numbered from 1.
pub data BadJoin {
  part: Size,
  phrase: read Phrase,
  previous_part: Size,
  previous_phrase: read Phrase,
}

pub fn DancedDance.bad_join(self) -> BadJoin? {
  joined = @parts.size
  if joined == @phrases.size { return none }
  BadJoin {
    part: joined + 1,
    phrase: @phrases[joined],
    previous_part: joined,
    previous_phrase: @phrases[joined - 1],
  }
}
