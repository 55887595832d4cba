// The sets of links that a plan offers, and what each would cost.
import ./address { Address }
import ./audience { named_in }
import ./book { Book, Link }
import ./impact { losers_of }
import ./journey { Route, links_of }
import ./plan {
  Mail, link_into, links_stop_mail_if_they_cut_every_route, needed_among, shortest_route,
  uses_one_of,
}
import ./routing { drops_tag, goes_straight_to }

part suggestions_proofs

pub table Place | label: Str {
  mailbox       | "At the mailbox"
  address       | "At the address"
  between       | "In between"
}

pub data Suggestion { place: Place, links: List<Link> }

spec fn are_just_enough(links: [Link], book: Book, mail: Mail) -> Bool {
  mail.is_stopped_by(book, links)
    and every link in links { book.has_link(link) and mail.needs(book, links, link) }
}

spec fn are_last_links(links: [Link], book: Book, mail: Mail) -> Bool {
  every link: Link {
    links.has(link) == any route: Route { mail.goes_by(book, route) and is_last(link, route, book) }
  }
}

// Whether it's the route's last link that can be removed.
spec fn is_last(link: Link, route: Route, book: Book) -> Bool {
  book.has_link(link) and any at in 1..route.size {
    link == link_into(route, at)
      and every later in at + 1..route.size { not book.has_link(link_into(route, later)) }
  }
}

spec fn are_first_links(links: [Link], book: Book, mail: Mail) -> Bool {
  every link: Link {
    links.has(link)
      == any route: Route { mail.goes_by(book, route) and is_first(link, route, book) }
  }
}

// Whether it's the route's first link that can be removed.
spec fn is_first(link: Link, route: Route, book: Book) -> Bool {
  book.has_link(link) and any at in 1..route.size {
    link == link_into(route, at)
      and every earlier in 1..at { not book.has_link(link_into(route, earlier)) }
  }
}

// Whether the mail arrives, and some links would stop it.
spec fn can_be_stopped(book: Book, mail: Mail) -> Bool {
  mail.arrives_in(book) and any links: List<Link> { mail.is_stopped_by(book, links) }
}

// Whether the mail arrives just by dropping its tag.
pub fn is_unstoppable(book: Book, mail: Mail) -> Bool {
  claim result == (mail.arrives_in(book) and not can_be_stopped(book, mail))

  proof only_mail_that_goes_straight_is_unstoppable(book, mail)
  goes_straight_to(book, mail.start, mail.mailbox) and shortest_route(book, mail) is not none
}

// Returns no suggestions if the book doesn't deliver this mail from anyone, or if no links can
// stop it.
pub fn suggestions_for(book: Book, mail: Mail) -> List<Suggestion> {
  claim result.is_empty() == not can_be_stopped(book, mail)

  // Every suggestion stops the mail, and has no link that isn't needed.
  claim every suggestion in result { are_just_enough(suggestion.links, book, mail) }

  // Each is what its name says, and none that's due is left out.
  claim every at, suggestion in result {
    match suggestion.place {
      :mailbox => at == 0 and are_last_links(suggestion.links, book, mail)
      :address => at == 1 and are_first_links(suggestion.links, book, mail)
      :between => at > 0 and suggestion.links.size == 1
    }
  }

  claim if can_be_stopped(book, mail) {
    any suggestion in result { are_first_links(suggestion.links, book, mail) }
  }

  claim if mail.arrives_in(book) {
    every link: Link {
      if mail.is_stopped_by(book, [link]) {
        any suggestion in result { suggestion.links == [link] }
      }
    }
  }

  proof only_mail_that_goes_straight_is_unstoppable(book, mail)
  if goes_straight_to(book, mail.start, mail.mailbox) { return [] }

  route = shortest_route(book, mail) else return []
  (last, first) = (last_links(book, mail), first_links(book, mail))
  var offered: List<Suggestion> = [Suggestion { place: :mailbox, links: last }]
  if first != last { offered.push(Suggestion { place: :address, links: first }) }

  lone = lone_links(book, mail, route).filter(link => last != [link] and first != [link])
  offered + lone.map(link => Suggestion { place: :between, links: [link] })
}

// Removing every link to the mailbox, with or without a tag, stops its mail. Those that are needed
// are the ones that end a route.
fn last_links(book: Book, mail: Mail) -> List<Link> {
  proved require mail.arrives_in(book) and not goes_straight_to(book, mail.start, mail.mailbox)

  claim are_last_links(result, book, mail) and are_just_enough(result, book, mail)

  inward = links_straight_to(book, mail.mailbox)
  prove every route: Route {
    if mail.goes_by(book, route) {
      (any link: Link { uses_only(book, inward, route, link) }) and every link: Link {
        is_last(link, route, book) == uses_only(book, inward, route, link)
      }
    }
  } by {
    routes_end_with_one_link(book, mail, inward, route)
  }

  proof one_link_of_each_route_stops_it(book, mail, inward)
  needed = in_order(needed_among(book, mail, inward))
  proof needed_links_are_just_enough(book, mail, inward, needed)
  needed
}

fn links_straight_to(book: Book, mailbox: Address) -> List<Link> {
  claim every link: Link {
    result.has(link) == (book.has_link(link) and goes_straight_to(book, link.to, mailbox))
  }

  var links = List<Link>()
  for from, entry in book.entries {
    invariant every link: Link {
      links.has(link)
        == (book.has_link(link)
          and goes_straight_to(book, link.to, mailbox)
          and not _rest.has(link.from))
    }

    ends = entry.targets.filter(to => goes_straight_to(book, to, mailbox))
    links.append(ends.map(to => Link { from, to }))
  }

  links
}

// Removing every link from the first entry that the mail comes to stops it too.
fn first_links(book: Book, mail: Mail) -> List<Link> {
  proved require mail.arrives_in(book) and not goes_straight_to(book, mail.start, mail.mailbox)

  claim are_first_links(result, book, mail) and are_just_enough(result, book, mail)

  from = first_entry(book, mail.start)
  outward = book.entries[from].targets.map(to => Link { from, to })
  prove every link: Link {
    outward.has(link) == (book.has_link(link) and link.from == from)
  }

  prove every route: Route {
    if mail.goes_by(book, route) {
      (any link: Link { uses_only(book, outward, route, link) }) and every link: Link {
        is_first(link, route, book) == uses_only(book, outward, route, link)
      }
    }
  } by {
    routes_start_with_one_link(book, mail, outward, route)
  }

  proof one_link_of_each_route_stops_it(book, mail, outward)
  needed = in_order(needed_among(book, mail, outward))
  proof needed_links_are_just_enough(book, mail, outward, needed)
  needed
}

fn first_entry(book: Book, start: Address) -> Address {
  if book.entries.has(start) { return start }
  if drops_tag(book, start) { start.plain() } else { start.wildcard() }
}

// A link that's enough by itself is on every route, so any one route has them all.
fn lone_links(book: Book, mail: Mail, route: Route) -> List<Link> {
  proved require mail.arrives_in(book) and mail.goes_by(book, route)

  claim every link: Link { result.has(link) == mail.is_stopped_by(book, [link]) }
  claim every link in result { are_just_enough([link], book, mail) }

  prove every link: Link {
    if mail.is_stopped_by(book, [link]) {
      uses_one_of(book, [link], route) and are_just_enough([link], book, mail)
    }
  } by {
    links_stop_mail_if_they_cut_every_route(book, mail, [link])
    a_link_is_needed_if_a_route_has_no_other(book, mail, [link], link)
  }

  in_order(links_of(route).filter(link => shortest_route(book.without_links([link]), mail) is none))
}

pub fn in_order(links: [Link]) -> List<Link> {
  claim every link: Link { result.has(link) == links.has(link) }

  links.sorted_by(link => ("{link.from}", "{link.to}"))
}

// From a preview's "Stops getting": its other rows, and the addresses in this mailbox's row.
pub data Cost { other_mailboxes: Int, addresses: Int }

pub fn cost_of(book: Book, mailbox: Address, links: [Link]) -> Cost {
  losers = losers_of(book, book.without_links(links), named_in(book))
  Cost {
    other_mailboxes: losers.count(row => row.mailbox != mailbox),
    addresses: losers.filter(row => row.mailbox == mailbox).sum(row => row.sources.size),
  }
}
