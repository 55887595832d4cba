// The ways to change a book. A preview and the change itself both go through `apply`.
import ./address { Address }
import ./book { Book, Entry, Link }

// An entry to put in the book, in place of the one at `replaces`.
pub data Filing { replaces: Address?, address: Address, entry: Entry } where entry.fits(address)

pub type Removal = link(Link) | address(Address)

pub fn Removal.is_possible_in(self, book: Book) -> Bool {
  match self {
    :link(link) => book.has_link(link)
    :address(address) => book.entries.has(address)
  }
}

pub type Change = remove(Removal) | file(Filing) | replace(Book)

pub fn apply(book: Book, change: Change) -> Book {
  match change {
    :remove(:link(link)) => book.without_link(link)
    :remove(:address(address)) => book.without_address(address)
    :file(filing) => filed(book, filing)
    :replace(other) => other
  }
}

fn filed(book: Book, filing: Filing) -> Book {
  var changed = if filing.replaces is some(former) and former != filing.address {
    book.without_address(former)
  } else {
    book
  }

  changed.put(filing.address, filing.entry)
  changed
}
