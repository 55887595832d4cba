// The ways to change a book. A preview and the change itself both go through `apply`.
import ./address { Address }
import ./book { Book, Entry, Link }

// An entry to put in the book, in place of the one at `replaces`.
pub data Filing { replaces: Address?, address: Address, entry: Entry } where entry.fits(address)

pub type Removal = link(Link) | address(Address)

pub fn Removal.is_possible_in(self, book: Book) -> Bool {
  match self {
    :link(link) => book.has_link(link)
    :address(address) => book.entries.has(address)
  }
}

pub type Change = remove(Removal) | cut(List<Link>) | file(Filing) | replace(Book)

// Whether a change is about the entry at this address.
spec fn Change.touches(self, address: Address) -> Bool {
  match self {
    :remove(:link(link)) => address == link.from
    :remove(:address(removed)) => address == removed
    :cut(links) => any link in links { address == link.from }
    :file(filing) => address == filing.address or filing.replaces == address
    :replace(_) => true
  }
}

pub fn apply(book: Book, change: Change) -> Book {
  // Every other entry stays as it was, so links don't follow an address that's renamed or removed.
  claim every address: Address {
    change.touches(address) or result.entries.get(address) == book.entries.get(address)
  }

  // The change is made, and it's all that's made.
  claim match change {
    :remove(:link(link)) => if book.entries.get(link.from) is some(entry) {
      result.entries.get(link.from)
        == Entry { ..entry, targets: entry.targets.filter(target => target != link.to) }
    } else {
      not result.entries.has(link.from)
    }
    :remove(:address(address)) => not result.entries.has(address)
    :cut(links) => book.loses_only(links, result)
    :file(filing) => result.entries.get(filing.address) == filing.entry
      and if filing.replaces is some(former) {
        result.entries.has(former) == (former == filing.address)
      }
    :replace(other) => identical(result, other)
  }

  match change {
    :remove(:link(link)) => book.without_link(link)
    :remove(:address(address)) => book.without_address(address)
    :cut(links) => book.without_links(links)
    :file(filing) => filed(book, filing)
    :replace(other) => other
  }
}

// A mailbox's change of address.
pub data Renaming { from: Address, to: Address }

// Returns none unless the change takes a mailbox to another address, where it's still a mailbox.
pub fn Change.renaming_in(self, book: Book) -> Renaming? {
  :file(filing) = self else return none
  from = try filing.replaces
  is_renamed = from != filing.address and book.has_mailbox(from) and filing.entry.kind == :mailbox
  if is_renamed { Renaming { from, to: filing.address } } else { none }
}

fn filed(book: Book, filing: Filing) -> Book {
  claim result.entries.get(filing.address) == filing.entry
  claim every other: Address {
    if other != filing.address {
      result.entries.get(other)
        == if filing.replaces == other { none } else { book.entries.get(other) }
    }
  }

  var changed = if filing.replaces is some(former) and former != filing.address {
    book.without_address(former)
  } else {
    book
  }

  changed.put(filing.address, filing.entry)
  changed
}
