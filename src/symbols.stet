// Draws one footprint as SVG, for paper. Feet and movements differ in shape and shade, so that a
// chart survives a black-and-white photocopy.
import markup
import ./marks { Mark }
import ./phrase { Move }

// The side of a square of the floor, in a drawing's units.
pub const square = 120

// The part of a square that one mark has, by its top left corner.
pub data Slot { x: Int, y: Int, size: Int }

const red = "#c4161c"

// The outlines are of a right foot that points up, in a square that's centered on (0, 0).
const sole = "M-8,-52 C14,-54 28,-34 27,-14 C26,0 20,8 18,16 L-15,16 C-16,6 -27,-4 -27,-22 C-27,-40 -20,-51 -8,-52Z"
const heel = "M-15,23 L18,23 L18,35 C18,56 -15,56 -15,35Z"
const toe = "M-3,-58 C12,-44 29,-22 27,-6 C24,16 -24,16 -27,-6 C-28,-24 -16,-44 -3,-58Z"

// The sole is 54 wide, and a digit is six tenths as wide as its type size. So two digits in the
// full size are 46 wide, and a longer label, whose characters share 84 between them, is up to 50.
const full_type_size = 38
const type_size_to_share = 84

table Shade | fill: Str | ink: Str  | outline: Str | dashes: Str {
  light     | "#ffffff" | "#111111" | "#111111"    | "none"
  dark      | "#14532d" | "#ffffff" | "#14532d"    | "none"
  ghost     | "#f1f1ee" | "#666666" | "#888888"    | "7 5"
}

// Returns one footprint by itself, for the key.
pub fn symbol(mark: Mark) -> Html {
  drawn = footprint(mark, Slot { x: 0, y: 0, size: square }, label_text(mark))
  """
    <svg viewBox="0 0 {square} {square}" width="9mm" height="9mm">{drawn}</svg>
    """
}

pub fn footprint(mark: Mark, slot: Slot, text: Str) -> Html {
  shade: Shade = if mark.move is none {
    :ghost
  } else if mark.foot is :left {
    :light
  } else {
    :dark
  }

  angle = 90 * Int(mark.facing)
  flip = if mark.foot is :left { -1 } else { 1 }

  // The label is turned back, so that it's upright whichever way the foot points.
  """
    <svg x="{slot.x}" y="{slot.y}" width="{slot.size}" height="{slot.size}" viewBox="-60 -60 120 120">{flag(mark)}{hop_circle(mark)}
    <path transform="rotate({angle}) scale({flip} 1)" d="{outline(mark.move)}" fill="{shade.fill}" stroke="{shade.outline}" stroke-width="3" stroke-dasharray="{shade.dashes}"/>
    <text transform="rotate({angle}) translate(0 -16) rotate({-angle})" y="12" font-size="{font_size(text)}" font-weight="bold" text-anchor="middle" fill="{shade.ink}">{text}</text></svg>

    """
}

// A foot that has no label shows its letter.
pub fn label_text(mark: Mark) -> Text {
  match mark.label {
    none => mark.foot.letter
    some(:row(_, call)) => "{call}"
    some(:part(number)) => "{number}"
  }
}

// Returns the size of the label on a footprint that has a square to itself.
pub fn font_size(text: Str) -> Int {
  if text.size > 2 { type_size_to_share / text.size } else { full_type_size }
}

fn outline(move: Move?) -> Text {
  match move {
    none | some(:step) | some(:hop) => sole + heel
    some(:touch) => sole
    some(:point) => toe
  }
}

fn hop_circle(mark: Mark) -> Html {
  if mark.move != :hop { return "" }
  `<circle r="57" fill="none" stroke="#111111" stroke-width="4"/>`
}

fn flag(mark: Mark) -> Html {
  if not mark.is_flagged { return "" }
  """
    <rect x="-56" y="-56" width="112" height="112" fill="#fde8e8" stroke="{red}" stroke-width="7"/><text x="32" y="46" font-size="44" font-weight="bold" fill="{red}">!</text>
    """
}
