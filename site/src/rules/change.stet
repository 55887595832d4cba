// The ways to change a book. A preview and the change itself both go through `apply`.
import ./book { Book, Link }

pub type Change = unlink(Link)

pub fn apply(book: Book, change: Change) -> Book {
  match change {
    :unlink(link) => book.without_link(link)
  }
}
