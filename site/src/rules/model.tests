// A slow, plain reading of README.md's rules. It calls none of the code that it checks.
import ./address { Address }
import ./book { Book, Entry, Link }
import ./helpers { at, senders_to_try }
import ./senders { Sender }

fn lets_in(entry: Entry, sender: Sender) -> Bool {
  spellings: List<Text> = match sender {
    :known(from) => ["{from}", "*@{from.domain}"]
    :stranger => []
    :unrestricted => return true
  }

  match entry.restriction {
    :anyone => true
    :only(named) => named.any(it => spellings.has("{it}"))
    :all_but(named) => not named.any(it => spellings.has("{it}"))
  }
}

// An address with no entry goes to its plain address, or failing that, to its domain's catch-all.
fn takers_of(book: Book, unknown: Address) -> List<Address> {
  plain = book.entries.filter((own, it) => it.kind != :catch_all and is_tagged_for(unknown, own))
  catch_all = at("*@{unknown.domain}")
  if plain.is_empty() { book.entries.keys().filter(it => it == catch_all) } else { plain.keys() }
}

// Whether `tagged` is `plain` with a tag.
pub fn is_tagged_for(tagged: Address, plain: Address) -> Bool {
  tagged.domain == plain.domain
    and tagged.name.starts_with("{plain.name}+")
    and not plain.name.has('+')
}

// Returns this route, and each one that goes on from it.
pub fn plain_routes(book: Book, sender: Sender, route: List<Address>) -> List<List<Address>> {
  here = route[route.size - 1]
  var found = [route].list()
  if comes_back(route) { return found }

  onward = match book.entries.get(here) {
    some(entry) => entry.targets.filter(_ => lets_in(entry, sender))
    none => takers_of(book, here)
  }

  for next in onward { found.append(plain_routes(book, sender, route + [next])) }
  found
}

pub fn comes_back(route: [Address]) -> Bool { route.count(it => it == route[route.size - 1]) > 1 }

// Returns the routes that end in a mailbox which keeps the message.
pub fn plain_deliveries(book: Book, sender: Sender, start: Address) -> List<List<Address>> {
  plain_routes(book, sender, [start]).filter(route => {
    entry = book.entries.get(route[route.size - 1]) else return false
    is_given_away = not entry.keeps_copy and entry.targets.size > 0
    entry.kind is :mailbox
      and lets_in(entry, sender)
      and not is_given_away
      and not comes_back(route)
  })
}

pub fn ends_of(routes: [List<Address>]) -> Set<Address> {
  Set.of(routes.map(route => route[route.size - 1]))
}

pub fn plain_recipients(book: Book, sender: Sender, start: Address) -> Set<Address> {
  ends_of(plain_deliveries(book, sender, start))
}

// Returns the routes along which some sender's mail to `start` is delivered to `mailbox`.
pub fn plain_ways(book: Book, start: Address, mailbox: Address) -> List<List<Address>> {
  senders_to_try()
    .flat_map(sender => plain_deliveries(book, sender, start))
    .filter(route => route[route.size - 1] == mailbox)
}

// Returns the links of a route that can be removed. A hop from an address with no entry is a fall
// to a catch-all or a dropped tag.
pub fn plain_links(book: Book, route: [Address]) -> List<Link> {
  List
    .filled_by(route.size - 1, stop => Link { from: route[stop], to: route[stop + 1] })
    .filter(link => book.entries.has(link.from))
}

pub fn avoids(book: Book, route: [Address], links: [Link]) -> Bool {
  not plain_links(book, route).any(link => links.has(link))
}
