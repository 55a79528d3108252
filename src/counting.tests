// A slow model of timing, which counts a dance aloud from its first row to its last. It shares no
// code or table with the program, so keep it that way.
import ./phrase { Phrase, Tune }
import ./samples { hops }

// `count_one` is a bar, and a count of that bar.
pub data CountedPart { calls: List<Text> = [], count_one: (Int, Int)? = none }

pub data Counted { tune: Tune?, is_mixed: Bool, parts: List<CountedPart>, length: Int }

// The counts to a bar, and what's said after a count.
pub table meter(tune: Tune) -> (Int, Str) {
  :reel     => (4, "&")
  :jig      => (2, "&a")
  :slip_jig => (3, "&a")
  :hornpipe => (4, "&a")
}

pub fn count_aloud(phrases: [Phrase], danced: Size) -> Counted {
  tunes = Set.of(phrases.map(phrase => phrase.tune)).keys()
  var counted = Counted { tune: none, is_mixed: tunes.size > 1, parts: [], length: 0 }
  [some(tune)] = tunes else {
    for phrase in phrases[..danced] {
      calls = List.filled_by(phrase.rows.size, i => "{counted.length + i + 1}")
      counted.length += calls.size
      counted.parts.push(CountedPart { calls })
    }

    return counted
  }

  counted.tune = tune
  (per_bar, syllables) = meter(tune)
  var unsaid = syllables.char_list(), band: (Int, Int)? = none
  for phrase in phrases[..danced] {
    // The phrase's own counts, from the last but one of the bar before.
    names: List<Text> =
      ["({per_bar - 1}_)", "({per_bar}_)"] + List.filled_by(phrase.rows.size, i => "{i + 1}_")
    var part = CountedPart {}, at = if phrase.has_lead_in { 0 } else { 1 }
    for row in phrase.rows {
      if row.is_quick {
        syllable = if unsaid.is_empty() { '+' } else { unsaid.remove(0) }
        part.calls.push(names[at].replace("_", "{syllable}"))
        continue
      }

      at += 1
      counted.length += 1
      unsaid = syllables.char_list()
      band =
        band.map(((bar, count)) => if count == per_bar { (bar + 1, 1) } else { (bar, count + 1) })
      part.calls.push(names[at].replace("_", ""))
      if names[at] == "1_" {
        if band is none { band = (1, 1) }
        part.count_one = band
      }
    }

    counted.parts.push(part)
  }

  counted
}

// Short phrases, so that many have no count 1 or no whole row.
pub data Rhythm { has_lead_in: Bool, quick: QuickRows }

pub type QuickRows = List<Bool> where it.size <= 12
pub type Rhythms = List<Rhythm> where 1 <= it.size <= 6

pub fn phrases_of(tune: Tune?, rhythms: [Rhythm]) -> List<Phrase> {
  rhythms.map(rhythm => {
    signs = rhythm.quick.map(is_quick => if is_quick { "&" } else { "x" })
    Phrase { ..hops(tune, signs.join("")), has_lead_in: rhythm.has_lead_in }
  })
}
