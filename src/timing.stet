// Counts a phrase to its tune: what each row is called, and how long the phrase is.
import ./phrase { Phrase, Row, Tune }

// Where a row falls in its count.
pub table Division | suffix: Str {
  on_count         | ""
  first_quick      | "&"
  second_quick     | "a"
  too_quick        | "+"
}

// A row's label, such as 2, 2& or (4). Before count 1, `count` is its place in the bar before.
pub data Call { count: Int, division: Division = :on_count, is_before_one: Bool = false }

pub Call is Shown {
  fn text(self) -> Text {
    plain = "{@count}{@division.suffix}"
    if @is_before_one { "({plain})" } else { plain }
  }
}

pub fn Call.is_quick(self) -> Bool { @division is not :on_count }

pub fn Call.is_too_quick(self) -> Bool { @division is :too_quick }

pub fn too_quick_count(calls: [Call]) -> Size { calls.count(call => call.is_too_quick()) }

// Returns a call for each row, as on the phrase's own chart.
pub fn phrase_calls(phrase: Phrase) -> List<Call> {
  tune = phrase.tune else return numbered(phrase.rows.size, 1)
  called(phrase, tune, 0)
}

// With no tune, rows are just numbered.
pub fn numbered(rows: Size, first: Int) -> List<Call> {
  List.filled_by(rows, i => Call { count: first + i })
}

// Returns a call for each row, if the phrase comes right after this many quick rows.
pub fn called(phrase: Phrase, tune: Tune, quick_before: Size) -> List<Call> {
  var calls = List<Call>(), count = -lead_in_counts(phrase), quick: Int = quick_before
  for row in phrase.rows {
    if row.is_quick { quick += 1 } else { (count, quick) = (count + 1, 0) }
    calls.push(Call {
      count: if count < 1 { count + tune.counts_per_bar } else { count },
      division: division_of(quick, tune),
      is_before_one: count < 1,
    })
  }

  calls
}

fn division_of(quick: Int, tune: Tune) -> Division {
  if quick > tune.room { return :too_quick }
  match quick {
    0 => :on_count
    1 => :first_quick
    else => :second_quick
  }
}

pub fn lead_in_counts(phrase: Phrase) -> Int {
  if phrase.has_lead_in { 1 } else { 0 }
}

// Returns how many counts the rows take, when there's a tune.
pub fn length_in_counts(rows: [Row]) -> Size { rows.count(row => not row.is_quick) }
