import ./counting { Rhythms, count_aloud, phrases_of }
import ./samples { hops }

fn timed(tune: Tune, rhythms: [Str]) -> DanceTiming {
  time_dance(rhythms.map(rhythm => hops(tune, rhythm)), rhythms.size)
}

fn calls_of(timing: DanceTiming) -> List<Text> {
  timing.parts.map(part => part.calls.map(call => "{call}").join(" "))
}

fn places_of(timing: DanceTiming) -> List<(Int, Int)?> {
  timing.parts.map(part => part.count_one.map(place => (place.bar, place.count)))
}

test "quick rows that meet across a join share the room after one count" {
  reel = timed(:reel, ["&xxxx&", "&xxxx&"])
  expect calls_of(reel) == ["(4&) 1 2 3 4 4&", "(4+) 1 2 3 4 4&"]
  expect places_of(reel) == [(1, 1), (2, 1)]

  jig = timed(:jig, ["&xxxx&", "&xxxx&"])
  expect calls_of(jig) == ["(2&) 1 2 3 4 4&", "(2a) 1 2 3 4 4&"]
  expect places_of(jig) == [(1, 1), (3, 1)]
}

test "they share it across parts that have no whole row" {
  expect calls_of(timed(:jig, ["x&", "", "&", "i&x"])) == ["1 1&", "", "(2a)", "(1+) (2)"]
}

test "bar 1 begins at the first count 1, and a part that has none is in no bar" {
  timing = timed(:reel, ["&", "ix", "ixx", "ix", "x", "ixx"])
  expect places_of(timing) == [none, none, (1, 1), none, (1, 3), (2, 1)]
  expect timing.parts.map(part => part.is_off_the_bar())
    == [false, false, false, false, true, false]
  expect timing.length == 7
}

test "mixed tunes are numbered on, even if the odd part is after a bad join" {
  timing =
    time_dance([hops(:reel, "ix&&"), hops(:reel, "x"), hops(each(none, some(Tune.jig)), "x")], 2)
  expect timing.music is :mixed and timing.length == 4
  expect calls_of(timing) == ["1 2 3", "4"] and places_of(timing) == [none, none]
  expect time_dance([], 0).music is :no_tune
}

test "a dance is timed as it would be counted aloud" (tune: Tune?, rhythms: Rhythms, cut: u8) {
  phrases = phrases_of(tune, rhythms)
  danced = each(phrases.size, cut % (phrases.size + 1))
  (timing, counted) = (time_dance(phrases, danced), count_aloud(phrases, danced))
  expect calls_of(timing) == counted.parts.map(part => part.calls.join(" "))
  expect places_of(timing) == counted.parts.map(part => part.count_one)
  expect timing.length == counted.length
}
