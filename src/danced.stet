// A phrase or a dance once it's been danced and counted. The screen and the pages both show these.
import ./dance_timing { PartTiming }
import ./dancer { Passage, rehearse }
import ./phrase { Phrase }
import ./timing { phrase_calls, too_quick_count }

// A phrase by itself, or as a part of a dance. A part only has a tune if the whole dance does.
pub data DancedPhrase { passage: Passage, timing: PartTiming, has_tune: Bool }

pub fn DancedPhrase.alone(phrase: Phrase) -> DancedPhrase {
  DancedPhrase {
    passage: rehearse(phrase),
    timing: PartTiming { calls: phrase_calls(phrase) },
    has_tune: phrase.tune is not none,
  }
}

pub fn DancedPhrase.too_quick_count(self) -> Size { too_quick_count(@timing.calls) }
