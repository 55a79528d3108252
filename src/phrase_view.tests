import ./book { Book }
import ./key_codes { down, home, left, threes_keys, turning_keys, up }
import ./samples { threes }
import ./screens { calls_in, panel_rows, press, screen_after, styled_after }

test "the threes are typed in, drawn and written out" {
  var app = App.new(Book.new())
  screen = press(edit app, threes_keys)
  expect app.shown_phrase().rows == threes().rows
  expect screen.contains("[R↑s]") and screen.contains("Ends on the right")
  expect screen.contains("4. Step onto the right foot, 1 forward, in front of the left.")
}

test "a phrase's screen shows the weight, the facing and any flag on every row" {
  screen = screen_after(turning_keys)
  expect panel_rows(screen, 0) == [
    "               [L←p]      R↓t",
    "                4!        2",
    "                L→s",
    "                1",
    "                L↑        R↑",
  ]
  expect panel_rows(screen, 1) == [
    "    Start on the right",
    "  1 L step  on L →",
    "  2 R touch on L ↓",
    "  3 hold",
    "  4 L point on L ← ! stuck",
    "Ends on the left ←",
    "! 1 count flagged",
  ]

  in_red = styled_after(turning_keys, style => style.color == :red)
  expect in_red.has("L←p")
    and in_red.has("stuck")
    and not in_red.has("L→s")
    and not in_red.has("touch")
}

test "selecting a row shows its words, and the foot that bears the weight then" {
  expect screen_after("{turning_keys},").contains("3. Hold on the left foot.")
  expect styled_after("{turning_keys},", style => style.reverse).has("L→s")
  expect styled_after("{turning_keys}{home}", style => style.reverse).has("R↑")
}

test "a stuck foot is flagged until it's marked as a hop" {
  flagged = screen_after("l")
  expect flagged.contains("! stuck") and flagged.contains("1 count flagged")
  expect flagged.contains("The left foot bears the weight")
  expect not screen_after("lh").contains("!")
}

test "mirroring shows the other side, and mirroring again restores the screen" {
  expect screen_after("{threes_keys}m").contains("4. Step onto the left foot")
  expect screen_after("{threes_keys}{left}mm") == screen_after("{threes_keys}{left}")
}

test "the floor scrolls to keep the cursor in sight" {
  expect screen_after(each(up, down, left).repeat(40) + "r").contains("[R↑s]")
}

test "a row with no room is too quick, until the tune has room or there's none" {
  typed = "Trl&r&l"
  reel = screen_after(typed)
  expect reel.contains("Tune: reel. Length: 2 counts.")
  expect panel_rows(reel, 1) == [
    "     Start on the left",
    "   1 R step  on R ↑",
    "  1& L step  on L ↑",
    "  1+ R step  on R ↑",
    "     ♪ too quick",
    "   2 L step  on L ↑",
    "Ends on the left ↑",
    "♪ 1 row too quick",
  ]

  jig = screen_after("{typed}T")
  expect calls_in(jig) == "1 1& 1a 2" and jig.contains("Tune: jig. Length: 1 bar.")
  expect not jig.contains("too quick")
  expect screen_after("{typed}TTTT") == screen_after("rlrl")
}

test "calls follow the edits, and a row keeps its timing" {
  var app = App.new(Book.new())
  expect calls_in(press(edit app, "Trl&rl&r")) == "1 1& 2 2& 3"
  expect calls_in(press(edit app, ",,x")) == "1 1& 1+ 2"
  expect panel_rows(press(edit app, "."), 1)[3..5]
    == ["  1+ L step  on L ↑ ! stuck", "     ♪ too quick"]
  expect calls_in(press(edit app, "u")) == "1 1& 2 2& 3"
  for key in [",", "h", "]", "f", "\r"] { expect press(edit app, key).contains("\n 1&. ") }
  expect calls_in(press(edit app, "m&m")) == "1 2 3 3& 4"
}

test "too quick doesn't hide a weight flag, even in a long list and after a long sentence" {
  screen = screen_after("T{"o".repeat(20)}rl&{up}{left}l]]]&")
  expect screen.contains(" 21+ L step  on L ← ! stuck") and screen.contains("♪ too quick")
  expect screen.contains("so it needs a hop or a transfer to move.")
  expect screen.contains("This is too quick, since the tune has no more room after that count.")
}
