// Arranging one dance: the selected part, the view of its floor, and what the teacher can do there.
import ./book { Book, Part }
import ./floor { Facing, Spot, Stride }

pub data Arranger {
  dance: Size = 0,
  // The number of the selected part, where 0 is the start of the dance.
  selected: Size = 0,
  // How far the floor has been scrolled since that was selected.
  scroll: Spot = Spot { x: 0, y: 0 },
}

pub type Change = scroll(Facing) | previous | next | first | last | mirror | remove | repeat

pub data NoPartSelected {}

// Opens a dance at its last part, ready for the next.
pub fn Arranger.open(book: Book, dance: Size) -> Arranger {
  Arranger { dance, selected: book.dances[dance].parts.size }
}

pub fn Arranger.apply(edit self, edit book: Book, change: Change) {
  part_count = book.dances[@dance].parts.size
  match change {
    :scroll(toward) => @scroll = @scroll.moved(Stride { right: 0, forward: 1 }, toward)
    :previous => if @selected > 0 { @select(@selected - 1) }
    :next => if @selected < part_count { @select(@selected + 1) }
    :first => @select(0)
    :last => @select(part_count)
    :mirror => book.mirror_part(@dance, @selected_index())
    :remove => {
      book.remove_part(@dance, @selected_index())
      @select(@selected - 1)
    }
    :repeat => {
      book.repeat_dance(@dance)
      @select(book.dances[@dance].parts.size)
    }
  }
}

// The part goes after the selected one.
pub fn Arranger.add(edit self, edit book: Book, part: Part) {
  book.insert_part(@dance, @selected, part)
  @select(@selected + 1)
}

fn Arranger.select(edit self, part: Size) { self = Arranger { dance: @dance, selected: part } }

fn Arranger.selected_index(self) -> Size {
  if @selected == 0 { fail NoPartSelected {} }
  @selected - 1
}
