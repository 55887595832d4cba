// There's no end of senders, but a book can only tell a few kinds apart. Trying one of each kind
// tries them all.
import ./address { Address }
import ./book { Book }
import ./journey { Route, is_open }
import ./outcome { gets }
import ./senders { Sender }

// Returns the addresses and wildcards that the book's restrictions name.
pub fn named_in(book: Book) -> List<Address> {
  claim covers(result, book)

  var named = Set<Address>()
  for _, entry in book.entries { named.extend(entry.restriction.named()) }
  named.into_list()
}

pub spec fn covers(named: [Address], book: Book) -> Bool {
  every _, entry in book.entries {
    every address in entry.restriction.named() { named.has(address) }
  }
}

pub spec fn is_a_kind(sender: Sender, named: [Address]) -> Bool {
  sender is :stranger or (sender is :known(address) and named.has(address))
}

pub fn kinds_of_sender(named: [Address]) -> List<Sender> {
  claim every sender: Sender { result.has(sender) == is_a_kind(sender, named) }

  [Sender.stranger] + named.map(address => Sender.known(address))
}

// Returns the kind that a sender belongs to.
pub fn kind_of(sender: Sender, named: [Address]) -> Sender {
  :known(from) = sender else return sender
  if named.has(from) { return :known(from) }
  if named.has(from.wildcard()) { :known(from.wildcard()) } else { :stranger }
}

pub proof fn senders_of_a_kind_are_alike(
  book: Book,
  named: [Address],
  sender: Sender,
  start: Address,
  mailbox: Address,
) {
  require covers(named, book)

  claim gets(book, sender, start, mailbox) == gets(book, kind_of(sender, named), start, mailbox)
  claim every route: Route {
    is_open(book, sender, route) == is_open(book, kind_of(sender, named), route)
  }

  prove every _, entry in book.entries {
    entry.restriction.accepts(sender) == entry.restriction.accepts(kind_of(sender, named))
  }
}

// Which senders something is true of, in the shape of the words that say so.
pub type Condition =
  | always
  | when(from: List<Address>, other_than: List<Address>)
  | unless(from: List<Address>, other_than: List<Address>)

pub Condition is Shown {
  fn text(self) -> Text {
    match self {
      :always => ""
      :when(from, other_than) => "when {is_from(from, other_than)}"
      :unless(from, other_than) => "unless {is_from(from, other_than)}"
    }
  }
}

fn is_from(senders: [Address], other_than: [Address]) -> Text {
  aside = if other_than.is_empty() { "" } else { " (other than {listed(other_than)})" }
  "it’s from {listed(senders)}{aside}"
}

// What a reader takes a condition to mean.
pub spec fn Condition.admits(self, sender: Sender) -> Bool {
  match self {
    :always => true
    :when(from, other_than) => is_one_of(sender, from) and not is_one_of(sender, other_than)
    :unless(from, other_than) => not is_one_of(sender, from) or is_one_of(sender, other_than)
  }
}

pub spec fn Condition.admits_someone(self) -> Bool {
  any sender: Sender { sender is not :unrestricted and @admits(sender) }
}

spec fn is_one_of(sender: Sender, patterns: [Address]) -> Bool {
  sender is :known(from) and (patterns.has(from) or patterns.has(from.wildcard()))
}

// Returns the condition that takes in the kinds of sender that are `chosen`, and no others.
pub fn condition_of(chosen: [Sender], named: [Address]) -> Condition {
  claim every sender: Sender {
    sender is :unrestricted or result.admits(sender) == chosen.has(kind_of(sender, named))
  }

  // What's true of every sender has no strings attached.
  claim (result is :always)
    == (chosen.has(:stranger) and every address in named { chosen.has(:known(address)) })

  // Every row of a preview comes through here, so it mustn't search a list for each name.
  (picked, all) = (Set.of(chosen), Set.of(named))

  // A name is only worth a mention if it's an exception to the wider kind that it would belong to.
  exceptions =
    named.filter(address => picked.has(:known(address)) != picked.has(wider_kind(address, all)))

  included = exceptions.filter(address => picked.has(:known(address)))
  excluded = exceptions.filter(address => not picked.has(:known(address)))
  prove every address: Address {
    is_exception =
      named.has(address) and chosen.has(:known(address)) != chosen.has(wider_kind(address, all))
    included.has(address) == (is_exception and chosen.has(:known(address)))
      and excluded.has(address) == (is_exception and not chosen.has(:known(address)))
  }

  if not chosen.has(:stranger) { return :when(included, excluded) }
  if excluded.is_empty() { :always } else { :unless(excluded, included) }
}

fn wider_kind(address: Address, named: Set<Address>) -> Sender {
  domain = address.wildcard()
  if not address.is_wildcard() and named.has(domain) { :known(domain) } else { :stranger }
}

pub fn listed(senders: [Address]) -> Text {
  senders.map(it => if it.is_wildcard() { "anyone at {it.domain}" } else { "{it}" }).join(" or ")
}
