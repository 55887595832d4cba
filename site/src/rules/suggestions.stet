// The sets of links that a plan offers, and what each would cost.
import ./address { Address }
import ./audience { named_in }
import ./book { Book, Link }
import ./impact { losers_of }
import ./journey { links_of }
import ./plan { Mail, needed_among, shortest_route }

pub table Place | label: Str {
  mailbox       | "At the mailbox"
  address       | "At the address"
  between       | "In between"
}

pub data Suggestion { place: Place, links: List<Link> }

// Returns no suggestions if the book doesn't deliver this mail from anyone.
pub fn suggestions_for(book: Book, mail: Mail) -> List<Suggestion> {
  claim result.is_empty() == not mail.arrives_in(book)

  // Every suggestion stops the mail, and has no link that isn't needed.
  claim every suggestion in result {
    mail.is_stopped_by(book, suggestion.links) and every link in suggestion.links {
      book.has_link(link) and mail.needs(book, suggestion.links, link)
    }
  }

  route = shortest_route(book, mail) else return []
  (last, first) = (last_links(book, mail), first_links(book, mail))
  var offered: List<Suggestion> = [Suggestion { place: :mailbox, links: last }]
  if first != last { offered.push(Suggestion { place: :address, links: first }) }

  // A link that's enough by itself is on every route, so it's on this one.
  lone = links_of(route)
    .filter(link => is_enough(book, mail, link) and last != [link] and first != [link])
  offered + in_order(lone).map(link => Suggestion { place: :between, links: [link] })
}

// Removing every link to the mailbox stops its mail. Those that are needed are the ones that end a
// route.
fn last_links(book: Book, mail: Mail) -> List<Link> {
  inward = book.entries.keys()
    .map(from => Link { from, to: mail.mailbox })
    .filter(link => book.has_link(link))
  in_order(needed_among(book, mail, inward))
}

// So does removing every link from the address, or from the catch-all that it falls to.
fn first_links(book: Book, mail: Mail) -> List<Link> {
  from = if book.entries.has(mail.start) { mail.start } else { mail.start.wildcard() }
  outward = book.entries[from].targets.map(to => Link { from, to })
  in_order(needed_among(book, mail, outward))
}

fn is_enough(book: Book, mail: Mail, link: Link) -> Bool {
  book.has_link(link) and shortest_route(book.without_links([link]), mail) is none
}

pub fn in_order(links: [Link]) -> List<Link> {
  links.sorted_by(link => ("{link.from}", "{link.to}"))
}

// From a preview's "Stops getting": its other rows, and the addresses in this mailbox's row.
pub data Cost { other_mailboxes: Int, addresses: Int }

pub fn cost_of(book: Book, mailbox: Address, links: [Link]) -> Cost {
  losers = losers_of(book, book.without_links(links), named_in(book))
  Cost {
    other_mailboxes: losers.count(row => row.mailbox != mailbox),
    addresses: losers.filter(row => row.mailbox == mailbox).sum(row => row.sources.size),
  }
}
