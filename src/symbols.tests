import ./floor { Spot }
import ./phrase { Foot }

const standing = Mark { spot: Spot { x: 0, y: 0 }, foot: :left, facing: :front }

test "a point is only the toe, a touch has no heel, and only a start or a finish is dotted" {
  (move, shape): (Move?, Text) = each(
    (some(Move.point), toe),
    (some(Move.touch), sole),
    (some(Move.step), sole + heel),
    (some(Move.hop), sole + heel),
    (none, sole + heel),
  )

  drawn = symbol(Mark { ..standing, foot: each(Foot.all), move }).into_text()
  expect drawn.contains(`d="` + shape + `"`)
  expect drawn.contains(`stroke-dasharray="none"`) == (move is not none)
}

test "a row's number stands out from its footprint" {
  shade = each(Shade.all)
  (ink, fill) = (shade.ink[3..5].parse_digits(16), shade.fill[3..5].parse_digits(16))
  expect ink is some(ink_green)
    and fill is some(fill_green)
    and (Int(ink_green) - Int(fill_green)).abs() >= 128
}

test "every foot, movement, facing and flag has a symbol of its own" {
  var seen = Set<Text>()
  for foot in Foot.all {
    for move in Move.all {
      base = Mark { ..standing, foot, move, label: :part(1) }
      for mark in [base, Mark { ..base, facing: :right }, Mark { ..base, is_flagged: true }] {
        seen.add(symbol(mark).text())
      }
    }
  }

  expect seen.size == 24
}
