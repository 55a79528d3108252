// A page of the book is one phrase or one dance. This lets the app treat the two alike.
import ./book { Book }
import ./phrase { Phrase }

pub type Kind = phrase | dance

pub data Page { kind: Kind, index: Size }

fn page_count(book: Book, kind: Kind) -> Size {
  match kind {
    :phrase => book.phrases.size
    :dance => book.dances.size
  }
}

// Returns the page of the same kind that's this many later, going round at the ends.
pub fn Page.turned(self, book: Book, pages: Int) -> Page {
  Page { ..self, index: (@index + pages).floor_mod(page_count(book, @kind)) }
}

pub fn Page.name(self, book: Book) -> Text {
  match @kind {
    :phrase => book.phrases[@index].name
    :dance => book.dances[@index].name
  }
}

pub fn Page.rename(self, edit book: Book, name: Str) {
  match @kind {
    :phrase => book.set_phrase(@index, Phrase { ..book.phrases[@index].value, name })
    :dance => book.rename_dance(@index, name)
  }
}

// Adds an empty page after the last of its kind, and returns it.
pub fn Page.add(edit book: Book, kind: Kind) -> Page {
  match kind {
    :phrase => book.add_phrase()
    :dance => book.add_dance()
  }

  Page { kind, index: page_count(book, kind) - 1 }
}

// Returns the page that takes its place, or the one before if it was the last.
pub fn Page.remove(self, edit book: Book) -> Page {
  match @kind {
    :phrase => book.remove_phrase(@index)
    :dance => book.remove_dance(@index)
  }

  Page { ..self, index: min(@index, page_count(book, @kind) - 1) }
}
