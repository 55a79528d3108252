// How both screens show a warning.
import extra/term_ui as ui
import extra/tui { Style }

pub const red = Style { color: :red }

pub fn red_if(is_warning: Bool) -> Style {
  if is_warning { red } else { Style {} }
}

// The line under a list, which is left out if no row is too quick.
pub fn too_quick_total(rows: Size) {
  if rows > 0 {
    ui.label("♪ {rows.with_noun("row", "rows")} too quick", style: red)
  }
}
