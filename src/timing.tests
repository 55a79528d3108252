import ./samples { hops }

fn calls_of(tune: Tune?, rhythm: Str) -> Text {
  phrase_calls(hops(tune, rhythm)).map(call => "{call}").join(" ")
}

test "whole rows are counted on past the end of a bar" {
  expect calls_of(each(Tune.all), "xxxxx") == "1 2 3 4 5"
}

test "a reel has room for one quick row after a count, and the other tunes for two" {
  expect calls_of(:reel, "x&&&x&") == "1 1& 1+ 1+ 2 2&"
  expect calls_of(each(Tune.jig, Tune.slip_jig, Tune.hornpipe), "x&&&x&") == "1 1& 1a 1+ 2 2&"
}

test "what precedes count 1 is called by its place in the bar before" {
  expect calls_of(:reel, "ix&xxx") == "(4) (4&) 1 2 3"
  expect calls_of(:reel, "&&x") == "(4&) (4+) 1"
  expect calls_of(:jig, "i&xxxx&") == "(1&) (2) 1 2 3 3&"
  expect calls_of(:slip_jig, "ix&&x") == "(3) (3&) (3a) 1"
  expect calls_of(:hornpipe, "i&") == "(3&)"
}

test "with no tune, the lead-in and the quick rows are ignored" {
  expect calls_of(none, "i&x&&") == "1 2 3 4"
}

test "both sides have the same calls and length" (written: Phrase) {
  expect phrase_calls(written.mirrored()) == phrase_calls(written)
  expect length_in_counts(written.mirrored().rows) == length_in_counts(written.rows)
}
