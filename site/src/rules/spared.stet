// A preview's "Still gets" list: those whose mail would find another way.
import ./address { Address, has_repeats }
import ./affected { Affected, Feed, by_mailbox, is_listed, is_tidy }
import ./audience {
  covers, is_a_kind, kind_of, kinds_of_sender, named_in, senders_of_a_kind_are_alike,
}
import ./book { Book }
import ./change { Removal, apply }
import ./journey {
  Route, end_of, follow, is_loop, is_open, is_tangled, leads_to, links_of, open_routes_are_listed,
  route_leads_to_its_end,
}
import ./outcome { gets, recipients_of }
import ./senders { Sender }

// `is_complete` is false if the limit on routes may have left some mail out of the rows.
pub data Spared { rows: List<Affected> = [], is_complete: Bool = true }

// Whether the mail has a route through what's removed, and arrives in `after` all the same.
pub spec fn is_spared(book: Book, removal: Removal, after: Book, feed: Feed) -> Bool {
  gets(after, feed.sender, feed.start, feed.mailbox) and any route: Route {
    end_of(route) == feed.mailbox and is_cut(book, removal, feed.sender, feed.start, route)
  }
}

// Whether it has to be listed. When a message has too many routes, it may be left out.
pub spec fn is_due(book: Book, removal: Removal, after: Book, feed: Feed) -> Bool {
  is_spared(book, removal, after, feed) and not is_tangled(book, feed.sender, feed.start)
}

pub spec fn has_a_tangle(book: Book) -> Bool {
  any sender: Sender {
    any start: Address { is_tangled(book, sender, start) }
  }
}

spec fn is_cut(book: Book, removal: Removal, sender: Sender, start: Address, route: Route) -> Bool {
  route[0] == start
    and is_open(book, sender, route)
    and not has_repeats(route)
    and is_by_way_of(removal, route)
}

spec fn is_by_way_of(removal: Removal, route: [Address]) -> Bool {
  match removal {
    :link(link) => any at in 1..route.size { route[at - 1] == link.from and route[at] == link.to }
    :address(address) => route.has(address)
  }
}

// Returns those who get mail by way of a link or an address, and would still get it without.
pub fn spared_by_other_routes(book: Book, removal: Removal) -> Spared {
  spec without = apply(book, :remove(removal))

  // Nobody is told that they'd still get mail that they'd lose, or that they don't get now.
  claim every feed: Feed {
    if feed.sender is not :unrestricted and is_listed(result.rows, feed) {
      gets(book, feed.sender, feed.start, feed.mailbox) and is_spared(book, removal, without, feed)
    }
  }

  // Nobody is left out, unless the message has too many routes.
  claim every feed: Feed {
    if feed.sender is not :unrestricted
        and book.mentions(feed.start)
        and is_due(book, removal, without, feed) {
      is_listed(result.rows, feed)
    }
  }

  // Nobody is left out without a warning, and there's no warning unless there are too many routes.
  claim every feed: Feed {
    if result.is_complete
        and feed.sender is not :unrestricted
        and book.mentions(feed.start)
        and is_spared(book, removal, without, feed) {
      is_listed(result.rows, feed)
    }
  }

  claim result.is_complete or has_a_tangle(book)
  claim is_tidy(result.rows)

  (after, named) = (apply(book, :remove(removal)), named_in(book))

  // A removal changes no restriction, and only the start of a link can begin to keep its mail.
  prove every address, entry in after.entries {
    book.entries.get(address) is some(earlier)
      and earlier.restriction == entry.restriction
      and (earlier == entry or (removal is :link(link) and link.from == address))
  }

  prove covers(named, after)
  prove every feed: Feed {
    if is_spared(book, removal, after, feed) { gets(book, feed.sender, feed.start, feed.mailbox) }
  }

  search = spared_feeds(book, removal, after, named)
  rows = by_mailbox(search.feeds, named)
  prove every feed: Feed {
    like = Feed { ..feed, sender: kind_of(feed.sender, named) }
    is_spared(book, removal, after, feed) == is_spared(book, removal, after, like)
      and is_tangled(book, feed.sender, feed.start) == is_tangled(book, like.sender, feed.start)
  } by {
    senders_of_a_kind_are_alike(book, named, feed.sender, feed.start, feed.mailbox)
    senders_of_a_kind_are_alike(after, named, feed.sender, feed.start, feed.mailbox)
  }

  Spared { rows, is_complete: search.is_complete }
}

type Search { feeds: List<Feed> = [], is_complete: Bool = true }

// Whether a search has found this feed, if it has to.
spec fn Search.accounts_for(self, book: Book, removal: Removal, after: Book, feed: Feed) -> Bool {
  if is_due(book, removal, after, feed)
      or (@is_complete and is_spared(book, removal, after, feed)) {
    @feeds.has(feed)
  }
}

// Finds the feeds that are spared, for one sender of each kind.
fn spared_feeds(book: Book, removal: Removal, after: Book, named: [Address]) -> Search {
  claim every feed in result.feeds {
    is_a_kind(feed.sender, named) and is_spared(book, removal, after, feed)
  }

  claim every feed: Feed {
    if is_a_kind(feed.sender, named) and book.mentions(feed.start) {
      result.accounts_for(book, removal, after, feed)
    }
  }

  claim result.is_complete or has_a_tangle(book)

  senders = kinds_of_sender(named)
  starts = book.addresses()
  var search = Search {}
  for done, start in starts {
    invariant every feed: Feed {
      if starts[..done].has(feed.start) and senders.has(feed.sender) {
        search.accounts_for(book, removal, after, feed)
      }
    }

    for tried, sender in senders {
      invariant every feed: Feed {
        if feed.start == start and senders[..tried].has(feed.sender) {
          search.accounts_for(book, removal, after, feed)
        }
      }

      found = spared_at(book, removal, after, sender, start)
      if not found.is_complete { search.is_complete = false }
      search.feeds.append(found.feeds)
    }
  }

  search
}

fn spared_at(book: Book, removal: Removal, after: Book, sender: Sender, start: Address) -> Search {
  claim every feed in result.feeds {
    feed.sender == sender and is_spared(book, removal, after, feed)
  }

  claim every feed: Feed {
    if feed.sender == sender and feed.start == start {
      result.accounts_for(book, removal, after, feed)
    }
  }

  claim result.is_complete or is_tangled(book, sender, start)

  // A message that never comes to what's removed has nothing to spare, however tangled it is.
  journey = follow(book, sender, start)
  prove every route: Route {
    if is_cut(book, removal, sender, start, route) { journey.reached.has(place_of(removal)) }
  } by {
    cut_routes_lead_to_the_removal(book, removal, sender, start, route)
  }

  if not journey.reached.has(place_of(removal)) { return Search {} }

  cut = journey.routes.filter(route => not is_loop(route) and cuts(removal, route))
  prove every route: Route {
    if journey.has_every_route and is_cut(book, removal, sender, start, route) { cut.has(route) }
  } by {
    open_routes_are_listed(book, sender, journey.routes, route)
  }

  prove every route in cut { is_cut(book, removal, sender, start, route) }
  ends = Set.of(cut.map(route => end_of(route)))
  prove every route in cut { ends.has(end_of(route)) }
  prove every end in ends {
    any route in cut { end_of(route) == end }
  }

  mailboxes = recipients_of(after, sender, start).filter(mailbox => ends.has(mailbox))
  prove every mailbox: Address {
    if journey.has_every_route
        and is_spared(book, removal, after, Feed { sender, start, mailbox }) {
      mailboxes.has(mailbox)
    }
  }

  feeds = mailboxes.map(mailbox => Feed { sender, start, mailbox })
  prove every mailbox in mailboxes { feeds.has(Feed { sender, start, mailbox }) }
  Search { feeds, is_complete: journey.has_every_route }
}

fn place_of(removal: Removal) -> read Address {
  match removal {
    :link(link) => link.from
    :address(address) => address
  }
}

proof fn cut_routes_lead_to_the_removal(
  book: Book,
  removal: Removal,
  sender: Sender,
  start: Address,
  route: Route,
) {
  require is_cut(book, removal, sender, start, route)

  claim leads_to(book, sender, start, place_of(removal))

  prove every at in 0..route.size { leads_to(book, sender, start, route[at]) } by {
    route_leads_to_its_end(book, sender, route[..at + 1])
  }
}

fn cuts(removal: Removal, route: [Address]) -> Bool {
  claim result == is_by_way_of(removal, route)

  match removal {
    :link(link) => links_of(route).has(link)
    :address(address) => route.has(address)
  }
}
