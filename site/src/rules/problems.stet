// What's wrong with a book, whoever sends to it.
import graph
import ./address { Address }
import ./book { Book, Link }
import ./rings { rings_only_in }
import ./routing { bounce_at, next_hops }

pub type Problem =
  | dead_link(Link)
  | nobody(Address)
  // Mail can get from each of these addresses to all the others, and back.
  | circle(List<Address>)

// Returns an address whose mail runs into the problem.
pub fn Problem.start(self) -> Address {
  match self {
    :dead_link(link) => link.from
    :nobody(address) => address
    :circle(addresses) => addresses[0]
  }
}

pub fn problems_in(book: Book) -> List<Problem> {
  addresses = book.addresses()
  links =
    addresses.flat_map(from => next_hops(book, :unrestricted, from).map(to => Link { from, to }))
  dead = links.filter(link => bounce_at(book, :unrestricted, link.to) is some(:unknown))
  empty = addresses.filter(address => bounce_at(book, :unrestricted, address) is some(:empty))
  circles = graph.strongly_connected_components(addresses, links.map(link => (link.from, link.to)))
    .filter(group => group.size > 1 or book.has_link(Link { from: group[0], to: group[0] }))

  dead.map(link => Problem.dead_link(link))
    + empty.map(address => Problem.nobody(address))
    + circles.map(group => Problem.circle(group))
}

// Returns the problems that `book` has and `other` doesn't.
pub fn problems_only_in(book: Book, other: Book) -> List<Problem> {
  missing_from(problems_in(book), problems_in(other)).filter(problem => problem is not :circle(_))
    + rings_only_in(book, other).map(ring => Problem.circle(ring))
}

// Returns the problems that `others` doesn't have. A loop that has only grown or shrunk is still
// there.
pub fn missing_from(problems: [Problem], others: [Problem]) -> List<Problem> {
  problems.filter(problem => not others.any(other => match (problem, other) {
    (:circle(ours), :circle(theirs)) => ours.any(address => theirs.has(address))
    else => problem == other
  }))
}
