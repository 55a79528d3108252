// The state of the interface, and what the teacher can do to it. This module knows nothing about
// keys or the screen.
import ./pen { Pen, Stroke }
import ./phrase { Phrase, Side }

pub data App {
  phrase: Phrase = Phrase { name: "Phrase 1" },
  side: Side = :as_written,
  pen: Pen = Pen {},
  // What to tell the teacher about her last action.
  notice: Text = "",
}

pub type Action = draw(Stroke) | mirror

pub fn App.shown_phrase(self) -> Phrase { @phrase.on(@side) }

pub fn App.apply(edit self, action: Action) {
  @notice.clear()
  match action {
    :draw(stroke) => @draw(stroke)
    :mirror => @mirror()
  }
}

// Either side can be edited, since mirroring the result again gives the side that's kept.
fn App.draw(edit self, stroke: Stroke) {
  var shown = @shown_phrase()
  @pen.apply(edit shown, stroke) catch refusal { return @notice.add(refusal.message) }
  @phrase = shown.on(@side)
}

fn App.mirror(edit self) {
  @side = @side.other()
  @pen.cursor = @pen.cursor.mirrored()
}
