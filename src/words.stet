// Writes movements and timing out as a teacher would call them.
import extra/tui
import ./chain { ending_foot }
import ./dance_timing { BarPlace, Music }
import ./dancer { DancedRow, Dancer }
import ./floor { Stride, Turn }
import ./phrase { Footprint, Phrase, Tune }
import ./timing { Call, length_in_counts }

// The width of a notice or a wide dialog: the smallest screen's 80, less a column on each side.
pub const line_columns = 78

// A dance is measured against multiples of this.
const bars_per_step = 8

pub fn stance(dancer: Dancer) -> Text {
  "on the {dancer.weight.name} foot, facing {dancer.facing.words}"
}

// Distances are in squares from where that foot last was, as the dancer faces before any turn.
pub fn movement(row: DancedRow) -> Text {
  footprint = row.footprint else return "Hold on the {row.before.weight.name} foot."
  (from, to) = (row.before.spot_of(footprint.foot), row.after.spot_of(footprint.foot))
  var clauses: List<Text> = [
    "{verb(row, footprint)} the {footprint.foot.name} foot",
    distance(from.stride_to(to, row.before.facing)),
  ]
  if crossing(row, footprint) is some(clause) { clauses.push(clause) }
  if footprint.turn != 0 {
    clauses.push("with a {turn_name(footprint.turn)} to face {row.after.facing.words}")
  }

  clauses.join(", ") + "."
}

// Says why the row is flagged, if it is.
pub fn weight_flag(row: DancedRow) -> Text? {
  claim (result is not none) == row.is_flagged()

  if not row.is_flagged() { return none }
  "The {row.before.weight.name} foot bears the weight, so it needs a hop or a transfer to move."
}

// Returns all that's wrong with a row, with any weight flag first.
pub fn row_warnings(row: DancedRow, call: Call) -> List<Text> {
  var warnings = List<Text>()
  if weight_flag(row) is some(flag) { warnings.push(flag) }
  if call.is_too_quick() {
    warnings.push("This is too quick, since the tune has no more room after that count.")
  }

  warnings
}

// Names the phrase's tune and gives its length, if it has a tune.
pub fn phrase_summary(phrase: Phrase) -> Text? {
  tune = try phrase.tune
  lead_in = if phrase.has_lead_in { ", with a lead-in" } else { "" }
  "Tune: {tune.words}{lead_in}. Length: {bars_and_counts(length_in_counts(phrase.rows), tune)}."
}

// Names the dance's tune and gives its length, or warns that its tunes are mixed.
pub fn dance_summary(music: Music, length: Int) -> Text? {
  match music {
    :no_tune => none
    :mixed => "Mixed tunes: the parts don't all have the same tune, so the rows are numbered."
    :tune(tune) => "Tune: {tune.words}. Length: {dance_length(length, tune)}."
  }
}

fn dance_length(counts: Int, tune: Tune) -> Text {
  per_step = bars_per_step * tune.counts_per_bar
  steps = max((counts + per_step / 2) / per_step, 1)
  over = counts - steps * per_step
  if over == 0 { return bars_and_counts(counts, tune) }

  way = if over > 0 { "over" } else { "short of" }
  difference = "{over.abs().with_noun("count", "counts")} {way} {steps * bars_per_step} bars"
  "{bars_and_counts(counts, tune)}, {difference}"
}

pub fn count_one(place: BarPlace) -> Text {
  if place.count == 1 { return "Count 1 begins bar {place.bar}." }
  "Count 1 falls on count {place.count} of bar {place.bar}."
}

fn bars_and_counts(counts: Int, tune: Tune) -> Text {
  (bars, rest) = (counts / tune.counts_per_bar, counts % tune.counts_per_bar)
  var parts = List<Text>()
  if bars > 0 { parts.push(bars.with_noun("bar", "bars")) }
  if rest > 0 or bars == 0 { parts.push(rest.with_noun("count", "counts")) }
  parts.join(" and ")
}

pub fn bad_join(first: Phrase, second: Phrase) -> Text {
  "{first.name} ends on the {ending_foot(first).name} foot, "
    + "but the next phrase starts on the {second.starts_on.name}."
}

// A message on the screen has only two rows, so this shortens the phrase's name.
pub fn short_bad_join(first: Phrase, second: Phrase) -> Text {
  bad_join(Phrase { ..first, name: short_name(first.name) }, second)
}

// Leaves room in those two rows for the rest of a message.
pub fn short_name(name: Str) -> Text { tui.truncate(name, 50) }

// Shortens the start, and never the ending, so that both fit in this many columns.
pub fn keeping_end(start: Str, ending: Str, columns: Int) -> Text {
  tui.truncate(start, max(columns - tui.display_width(ending), 0)) + ending
}

fn verb(row: DancedRow, footprint: Footprint) -> Str {
  match footprint.move {
    :step => "Step onto"
    :hop => if footprint.foot == row.before.weight { "Hop on" } else { "Spring onto" }
    :point => "Point"
    :touch => "Touch"
  }
}

fn distance(stride: Stride) -> Text {
  var parts = List<Text>()
  if stride.forward > 0 { parts.push("{stride.forward} forward") }
  if stride.forward < 0 { parts.push("{-stride.forward} back") }
  if stride.right > 0 { parts.push("{stride.right} right") }
  if stride.right < 0 { parts.push("{-stride.right} left") }
  if parts.is_empty() { "in place" } else { parts.join(" and ") }
}

// Says so if the free foot lands in line with the standing one.
fn crossing(row: DancedRow, footprint: Footprint) -> Text? {
  standing = row.before.weight
  if footprint.foot == standing { return none }

  landing = row.after.spot_of(footprint.foot)
  gap = row.before.standing_spot().stride_to(landing, row.after.facing)
  if gap.right != 0 { return none }
  if gap.forward > 0 { return "in front of the {standing.name}" }
  if gap.forward < 0 { return "behind the {standing.name}" }
  "up against the {standing.name}"
}

fn turn_name(turn: Turn) -> Text {
  require turn != 0

  size = ["quarter", "half", "three-quarter", "full"][turn.abs() - 1]
  "{size} turn {if turn > 0 { "right" } else { "left" }}"
}
