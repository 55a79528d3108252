import ./samples { corner, threes }

test "a dance is danced up to its first bad join, which names the part on each side" {
  danced = DancedDance.new([corner(), threes(), corner(), threes(), threes()])
  expect danced.parts.size == 2 and danced.length == 7

  join = danced.bad_join() else panic("it has none")
  expect join.previous_part == 2 and join.previous_phrase == threes()
  expect join.part == 3 and join.phrase == corner()
}

test "a dance that's empty, or joins to its end, has no bad join" {
  expect DancedDance.new([]).bad_join() is none
  expect DancedDance.new([threes(), threes().mirrored()]).bad_join() is none
}

test "a part only has a tune if the whole dance does" {
  reel = Phrase { ..corner(), tune: :reel }
  expect DancedPhrase.alone(reel).has_tune and DancedDance.new([reel, reel]).parts[0].has_tune
  expect not DancedDance.new([reel, corner()]).parts[0].has_tune
}
