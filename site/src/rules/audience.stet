// There's no end of senders, but a book can only tell a few kinds apart. Trying one of each kind
// tries them all.
import ./address { Address }
import ./book { Book }
import ./journey { Route, is_open }
import ./outcome { gets }
import ./senders { Sender }

// Returns the addresses and wildcards that the book's restrictions name.
pub fn named_in(book: Book) -> List<Address> {
  claim covers(result, book)

  var named = Set<Address>()
  for _, entry in book.entries { named.extend(entry.restriction.named()) }
  named.into_list()
}

pub spec fn covers(named: [Address], book: Book) -> Bool {
  every _, entry in book.entries {
    every address in entry.restriction.named() { named.has(address) }
  }
}

pub fn kinds_of_sender(named: [Address]) -> List<Sender> {
  claim result.has(:stranger) and every address in named { result.has(:known(address)) }

  [Sender.stranger] + named.map(address => Sender.known(address))
}

// Returns the kind that a sender belongs to.
pub fn kind_of(from: Address, named: [Address]) -> Sender {
  if named.has(from) { return :known(from) }
  if named.has(from.wildcard()) { :known(from.wildcard()) } else { :stranger }
}

pub proof fn senders_of_a_kind_are_alike(
  book: Book,
  named: [Address],
  from: Address,
  start: Address,
  mailbox: Address,
) {
  require covers(named, book)

  claim gets(book, :known(from), start, mailbox) == gets(book, kind_of(from, named), start, mailbox)

  prove every _, entry in book.entries {
    entry.restriction.accepts(:known(from)) == entry.restriction.accepts(kind_of(from, named))
  }
}

// Returns "" if `chosen` has every kind of sender, and otherwise says which it has.
pub fn describe(chosen: [Sender], named: [Address]) -> Text {
  // A name is only worth a mention if it's an exception to the wider kind that it would belong to.
  exceptions = named.filter(address => {
    wider = kind_of(address, named.filter(other => other != address))
    chosen.has(:known(address)) != chosen.has(wider)
  })

  included = listed(exceptions.filter(address => chosen.has(:known(address))))
  excluded = listed(exceptions.filter(address => not chosen.has(:known(address))))
  match (chosen.has(:stranger), included.is_empty(), excluded.is_empty()) {
    (true, _, true) => ""
    (true, true, false) => "unless it’s from {excluded}"
    (true, false, false) => "unless it’s from {excluded} (other than {included})"
    (false, _, true) => "when it’s from {included}"
    (false, _, false) => "when it’s from {included} (other than {excluded})"
  }
}

pub fn listed(senders: [Address]) -> Text {
  senders.map(it => if it.is_wildcard() { "anyone at {it.domain}" } else { "{it}" }).join(" or ")
}
