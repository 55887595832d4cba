// The address book: every address that exists, and where each one passes its mail.
import json { Json }
import ./address { Address, has_repeats }
import ./senders { Restriction }

pub table Kind | label: Str {
  mailbox      | "Mailbox"
  alias        | "Alias"
  group        | "Group"
  catch_all    | "Catch-all"
}

pub data Entry {
  kind: Kind,
  // A mailbox's owner, or what any other address is for.
  note: Text = "",
  // An alias's or a catch-all's destinations, a group's members, or a mailbox's forwarding rules.
  targets: List<Address> = [],
  // This only matters to a mailbox that forwards.
  keeps_copy: Bool = true,
  restriction: Restriction = :anyone,
}

// One address passing its mail to another.
pub data Link { from: Address, to: Address }

// A catch-all is filed under its domain's wildcard. Nothing may link to a wildcard, since that
// would be a way into a catch-all for mail whose address exists.
pub fn Entry.fits(self, address: Address) -> Bool {
  (@kind == :catch_all) == address.is_wildcard()
    and @targets.all(target => not target.is_wildcard())
    and not has_repeats(@targets)
}

pub type Book { pub readonly entries: Map<Address, Entry> }
  claim every address, entry in @entries { entry.fits(address) }

pub Book is Json

pub fn Book.new() -> Book { Book { entries: Map() } }

// Adds an entry, or replaces the one at that address.
pub fn Book.put(edit self, address: Address, entry: Entry) {
  require entry.fits(address)

  claim @entries.get(address) == entry
  claim every other: Address {
    other == address or @entries.get(other) == (old @entries).get(other)
  }

  @entries[address] = entry
}

// Links to the address stay, as they do on a real mail server.
pub fn Book.without_address(self, address: Address) -> Book {
  claim not result.entries.has(address)
  claim every other: Address {
    other == address or result.entries.get(other) == @entries.get(other)
  }

  var entries = @entries
  entries.retain((other, _) => other != address)
  Book { entries }
}

pub fn Book.has_link(self, link: Link) -> Bool {
  @entries.get(link.from) is some(entry) and entry.targets.has(link.to)
}

pub fn Book.without_link(self, link: Link) -> Book {
  claim every other: Link {
    result.has_link(other) == (@has_link(other) and other != link)
  }

  // Nothing else changes: no address comes or goes, and each keeps its kind, its owner, its
  // restriction and whether it keeps a copy.
  claim every other: Address {
    other == link.from or result.entries.get(other) == @entries.get(other)
  }

  claim result.entries.has(link.from) == @entries.has(link.from)
  claim if @entries.get(link.from) is some(entry) {
    result.entries.get(link.from)
      == Entry { ..entry, targets: entry.targets.filter(target => target != link.to) }
  }

  var entries = @entries
  if edit entries.get(link.from) is some(entry) {
    entry.targets.retain(target => target != link.to)
  }

  Book { entries }
}

// Whether `after` lacks these links, and is otherwise this book: no address comes or goes, and each
// keeps its kind, its owner, its restriction, its copy and its other links, in their order.
pub spec fn Book.loses_only(self, links: [Link], after: Book) -> Bool {
  every from: Address {
    if @entries.get(from) is some(entry) {
      after.entries.get(from)
        == Entry { ..entry, targets: entry.targets.filter(to => not links.has(Link { from, to })) }
    } else {
      not after.entries.has(from)
    }
  }
}

pub fn Book.without_links(self, links: [Link]) -> Book {
  claim @loses_only(links, result)
  claim every link: Link {
    result.has_link(link) == (@has_link(link) and not links.has(link))
  }

  var entries = @entries
  for from, edit entry in entries { entry.targets.retain(to => not links.has(Link { from, to })) }
  Book { entries }
}

pub spec fn Book.mentions(self, address: Address) -> Bool {
  @entries.has(address) or any _, entry in @entries { entry.targets.has(address) }
}

// Every address that the book mentions as a recipient, including those that no longer exist.
pub fn Book.addresses(self) -> List<Address> {
  claim result.all_distinct(address => address)
  claim every address: Address { result.has(address) == @mentions(address) }

  var all = Set.of(@entries.keys())
  for _, entry in @entries {
    invariant every address: Address {
      all.has(address)
        == (@entries.has(address)
          or any from, done in @entries { not _rest.has(from) and done.targets.has(address) })
    }

    all.extend(entry.targets)
  }

  all.into_list()
}

pub fn Book.has_mailbox(self, address: Address) -> Bool {
  @entries.get(address) is some(entry) and entry.kind == :mailbox
}

pub fn Book.mailboxes(self) -> List<Address> {
  claim result.all_distinct(address => address)
  claim every address: Address {
    result.has(address) == (@entries.get(address) is some(entry) and entry.kind == :mailbox)
  }

  @entries.keys().filter(address => @entries[address].kind == :mailbox)
}
