// What happens to a message at one address. Restrictions always look at the original sender.
import ./address { Address }
import ./book { Book, Link }
import ./senders { Sender }

pub type Bounce =
  | unknown  // There's no such address, and no plain address or catch-all to take its mail.
  | refused  // The address doesn't accept this sender.
  | empty    // The address passes its mail to nobody.

// Whether mail for this address goes on to its plain address. The plain address of `*+x` is a
// wildcard, but a catch-all only takes that as it takes any unknown name.
pub fn drops_tag(book: Book, address: Address) -> Bool {
  if book.entries.has(address) { return false }

  plain = address.plain()
  book.entries.has(plain) and not plain.is_wildcard()
}

// Whether the book has neither this address nor its plain one. A catch-all may still take its mail.
pub fn is_missing(book: Book, address: Address) -> Bool {
  not book.entries.has(address) and not drops_tag(book, address)
}

// Whether the address is the mailbox's own, give or take a tag that's dropped. Its mail then needs
// no link to get there.
pub fn goes_straight_to(book: Book, address: Address, mailbox: Address) -> Bool {
  address == mailbox or (drops_tag(book, address) and address.plain() == mailbox)
}

// Returns the addresses that the message goes to next.
pub fn next_hops(book: Book, sender: Sender, address: Address) -> List<Address> {
  // A catch-all only gets mail for a name at its own domain that doesn't exist, and gets all of it
  // that has no plain address to go to.
  claim every next in result {
    if next.is_wildcard() {
      not book.entries.has(address) and next.domain == address.domain
    }
  }

  claim if not book.entries.has(address) {
    if book.entries.get(address.plain()) is some(entry) and entry.kind != :catch_all {
      result == [address.plain()]
    } else if book.entries.has(address.wildcard()) {
      result == [address.wildcard()]
    } else {
      result.is_empty()
    }
  }

  // An address that exists passes the message along all of its links, unless it refuses the sender.
  claim if book.entries.get(address) is some(entry) {
    if entry.restriction.accepts(sender) { result == entry.targets } else { result.is_empty() }
  }

  if book.entries.get(address) is some(entry) {
    return if entry.restriction.accepts(sender) { entry.targets } else { [] }
  }

  if drops_tag(book, address) { return [address.plain()] }
  if book.entries.has(address.wildcard()) { [address.wildcard()] } else { [] }
}

// Whether this sender's mail goes along the link. Falling to a catch-all and dropping a tag count
// as links.
pub spec fn passes(book: Book, sender: Sender, link: Link) -> Bool {
  next_hops(book, sender, link.from).has(link.to)
}

// Returns each link that mail would leave these addresses by, if nothing refused its sender.
pub fn links_from(book: Book, addresses: [Address]) -> List<Link> {
  addresses.flat_map(from => next_hops(book, :unrestricted, from).map(to => Link { from, to }))
}

// Whether the message is delivered here. A mailbox with no forwarding rules always keeps its mail.
pub fn is_kept(book: Book, sender: Sender, address: Address) -> Bool {
  // Only a mailbox holds mail, and never from a sender that it refuses.
  claim if result {
    book.entries.get(address) is some(entry)
      and entry.kind == :mailbox
      and entry.restriction.accepts(sender)
  }

  // Someone who hasn't given their mail away gets all that they accept.
  claim if book.entries.get(address) is some(entry)
      and entry.kind == :mailbox
      and entry.restriction.accepts(sender) {
    result == not (entry.targets.size > 0 and not entry.keeps_copy)
  }

  entry = book.entries.get(address) else return false
  entry.kind == :mailbox
    and entry.restriction.accepts(sender)
    and (entry.keeps_copy or entry.targets.is_empty())
}

pub fn bounce_at(book: Book, sender: Sender, address: Address) -> Bounce? {
  // Mail never just vanishes at an address, and never bounces from one that takes it.
  claim (result is none)
    == (is_kept(book, sender, address) or not next_hops(book, sender, address).is_empty())

  // The reason is the true one.
  claim if result is some(why) {
    match book.entries.get(address) {
      none => why == :unknown
      some(entry) => why
        == if entry.restriction.accepts(sender) { Bounce.empty } else { Bounce.refused }
    }
  }

  entry = book.entries.get(address) else {
    is_passed_on = drops_tag(book, address) or book.entries.has(address.wildcard())
    return if is_passed_on { none } else { :unknown }
  }

  if not entry.restriction.accepts(sender) { return :refused }
  if entry.kind != :mailbox and entry.targets.is_empty() { return :empty }
  none
}
