// What's wrong with a book, whoever sends to it.
import graph
import ./address { Address }
import ./book { Book, Link }
import ./changed_loops { Loop, loops_only_in }
import ./routing { bounce_at, links_from }

pub type Problem =
  | dead_link(Link)
  | nobody(Address)
  // A preview names each loop by itself.
  | loop(Loop)
  // The address book counts loops that share an address as one knot. Mail can get from each of its
  // addresses to all the others, and back.
  | knot(List<Address>)

// Returns an address whose mail runs into the problem.
pub fn Problem.start(self) -> Address {
  match self {
    :dead_link(link) => link.from
    :nobody(address) => address
    :loop(stops) => stops[0]
    :knot(addresses) => addresses[0]
  }
}

pub fn problems_in(book: Book) -> List<Problem> {
  addresses = book.addresses()
  hops = links_from(book, addresses).map(link => (link.from, link.to))
  knots = graph.strongly_connected_components(addresses, hops)
    .filter(group => group.size > 1 or book.has_link(Link { from: group[0], to: group[0] }))

  dead_ends_in(book) + knots.map(group => Problem.knot(group))
}

// Returns the problems that `book` has and `other` doesn't.
pub fn problems_only_in(book: Book, other: Book) -> List<Problem> {
  shared = Set.of(dead_ends_in(other))
  dead_ends_in(book).filter(problem => not shared.has(problem))
    + loops_only_in(book, other).map(stops => Problem.loop(stops))
}

fn dead_ends_in(book: Book) -> List<Problem> {
  addresses = book.addresses()
  dead = links_from(book, addresses)
    .filter(link => bounce_at(book, :unrestricted, link.to) is some(:unknown))
  empty = addresses.filter(it => bounce_at(book, :unrestricted, it) is some(:empty))
  dead.map(link => Problem.dead_link(link)) + empty.map(address => Problem.nobody(address))
}
