// Counts a phrase to its tune: what each row is called, and how long the phrase is.
import ./phrase { Phrase, Row, Tune }

// Where a row falls in its count.
pub table Division | suffix: Str {
  on_count         | ""
  first_quick      | "&"
  second_quick     | "a"
  too_quick        | "+"
}

// A row's label, such as 2, 2& or (4). Before count 1, `count` is its place in the bar before.
pub data Call { count: Int, division: Division = :on_count, is_before_one: Bool = false }

pub Call is Shown {
  fn text(self) -> Text {
    plain = "{@count}{@division.suffix}"
    if @is_before_one { "({plain})" } else { plain }
  }
}

pub fn Call.is_quick(self) -> Bool { @division is not :on_count }

pub fn Call.is_too_quick(self) -> Bool { @division is :too_quick }

pub fn too_quick_count(calls: [Call]) -> Size { calls.count(call => call.is_too_quick()) }

// Returns a call for each row, as on the phrase's own chart.
pub fn phrase_calls(phrase: Phrase) -> List<Call> {
  claim if phrase.tune is some(played) {
    are_calls_for(result, phrase, played, 0)
  } else {
    result.size == phrase.rows.size and every i, call in result { call == Call { count: i + 1 } }
  }

  tune = phrase.tune else return numbered(phrase.rows.size, 1)
  called(phrase, tune, 0)
}

// With no tune, rows are just numbered.
pub fn numbered(rows: Size, first: Int) -> List<Call> {
  List.filled_by(rows, i => Call { count: first + i })
}

// Returns a call for each row, if the phrase comes right after this many quick rows.
pub fn called(phrase: Phrase, tune: Tune, quick_before: Size) -> List<Call> {
  claim are_calls_for(result, phrase, tune, quick_before)

  var calls = List<Call>(), count = -lead_in_counts(phrase), quick: Int = quick_before
  for at, row in phrase.rows {
    invariant count == count_reached(phrase, at)
      and quick == quick_run(phrase.rows[..at], quick_before)

    if row.is_quick { quick += 1 } else { (count, quick) = (count + 1, 0) }
    calls.push(Call {
      count: if count < 1 { count + tune.counts_per_bar } else { count },
      division: division_of(quick, tune),
      is_before_one: count < 1,
    })
  }

  calls
}

fn division_of(quick: Int, tune: Tune) -> Division {
  if quick > tune.room { return :too_quick }
  match quick {
    0 => :on_count
    1 => :first_quick
    else => :second_quick
  }
}

pub fn lead_in_counts(phrase: Phrase) -> Int {
  if phrase.has_lead_in { 1 } else { 0 }
}

// Returns how many counts the rows take, when there's a tune.
pub fn length_in_counts(rows: [Row]) -> Size {
  claim result == whole_rows(rows)

  rows.count(row => not row.is_quick)
}

pub spec fn whole_rows(rows: [Row]) -> Int { rows.count(row => not row.is_quick) }

// The count that the phrase has got to after this many rows, where a lead-in is count 0.
pub spec fn count_reached(phrase: Phrase, rows: Int) -> Int {
  whole_rows(phrase.rows[..rows]) - if phrase.has_lead_in { 1 } else { 0 }
}

// How many quick rows there have been since the last whole one.
pub spec fn quick_run(rows: [Row], quick_before: Int) -> Int {
  last = rows.last() else return quick_before
  if last.is_quick { quick_run(rows[..rows.size - 1], quick_before) + 1 } else { 0 }
}

// This doesn't use Tune's table, so that a slip there can't change it too.
pub spec fn bar_length(tune: Tune) -> Int {
  match tune {
    :reel | :hornpipe => 4
    :slip_jig => 3
    :jig => 2
  }
}

spec fn is_call_for(call: Call, tune: Tune, count: Int, quick: Int) -> Bool {
  call.is_before_one == (count <= 0)
    and call.count == (if count <= 0 { bar_length(tune) + count } else { count })
    and call.is_too_quick() == (quick > 2 or quick == 2 and tune is :reel)
    and (call.division is :too_quick) == call.is_too_quick()
    and (call.division is :on_count) == (quick == 0)
    and (call.division is :first_quick) == (quick == 1)
}

pub spec fn are_calls_for(calls: [Call], phrase: Phrase, tune: Tune, quick_before: Int) -> Bool {
  calls.size == phrase.rows.size and every i, call in calls {
    is_call_for(
      call,
      tune,
      count_reached(phrase, i + 1),
      quick_run(phrase.rows[..i + 1], quick_before),
    )
  }
}

pub proof fn both_sides_are_timed_alike(phrase: Phrase) {
  claim phrase_calls(phrase.mirrored()) == phrase_calls(phrase)
  claim length_in_counts(phrase.mirrored().rows) == length_in_counts(phrase.rows)

  spec other = phrase.mirrored()
  prove every rows in 0..=phrase.rows.size { keep_time(phrase.rows[..rows], other.rows[..rows]) }
}

spec fn keep_time(a: [Row], b: [Row]) -> Bool {
  whole_rows(a) == whole_rows(b) and quick_run(a, 0) == quick_run(b, 0)
}
