// A preview's "Still gets" list: those whose mail would find another way.
import ./address { Address, has_repeats }
import ./affected { Affected, Feed, by_mailbox, is_listed, is_tidy }
import ./audience {
  covers, is_a_kind, kind_of, kinds_of_sender, named_in, senders_of_a_kind_are_alike,
}
import ./book { Book }
import ./change { Removal, apply }
import ./journey {
  Route, end_of, follow, is_loop, is_open, is_tangled, links_of, open_routes_are_listed,
}
import ./outcome { gets, recipients_of }
import ./senders { Sender }

// `is_complete` is false if the limit on routes may have left some mail out of the rows.
pub data Spared { rows: List<Affected> = [], is_complete: Bool = true }

// Whether the mail has a route through what's removed, and arrives in `after` all the same.
pub spec fn is_spared(book: Book, removal: Removal, after: Book, feed: Feed) -> Bool {
  gets(after, feed.sender, feed.start, feed.mailbox) and any route: Route {
    end_of(route) == feed.mailbox and is_cut(book, removal, feed.sender, feed.start, route)
  }
}

// Whether it has to be listed. When a message has too many routes, it may be left out.
pub spec fn is_due(book: Book, removal: Removal, after: Book, feed: Feed) -> Bool {
  is_spared(book, removal, after, feed) and not is_tangled(book, feed.sender, feed.start)
}

pub spec fn has_a_tangle(book: Book) -> Bool {
  any feed: Feed { is_tangled(book, feed.sender, feed.start) }
}

spec fn is_cut(book: Book, removal: Removal, sender: Sender, start: Address, route: Route) -> Bool {
  route[0] == start
    and is_open(book, sender, route)
    and not has_repeats(route)
    and is_by_way_of(removal, route)
}

spec fn is_by_way_of(removal: Removal, route: [Address]) -> Bool {
  match removal {
    :link(link) => any at in 1..route.size { route[at - 1] == link.from and route[at] == link.to }
    :address(address) => route.has(address)
  }
}

// Returns those who get mail by way of a link or an address, and would still get it without.
pub fn spared_by_other_routes(book: Book, removal: Removal) -> Spared {
  spec without = apply(book, :remove(removal))

  // Nobody is told that they'd still get mail that they'd lose, or that they don't get now.
  claim every feed: Feed {
    if feed.sender is not :unrestricted and is_listed(result.rows, feed) {
      gets(book, feed.sender, feed.start, feed.mailbox) and is_spared(book, removal, without, feed)
    }
  }

  // Nobody is left out, unless the message has too many routes.
  claim every feed: Feed {
    if feed.sender is not :unrestricted
        and book.mentions(feed.start)
        and is_due(book, removal, without, feed) {
      is_listed(result.rows, feed)
    }
  }

  // Nobody is left out without a warning, and there's no warning unless there are too many routes.
  claim every feed: Feed {
    if result.is_complete
        and feed.sender is not :unrestricted
        and book.mentions(feed.start)
        and is_spared(book, removal, without, feed) {
      is_listed(result.rows, feed)
    }
  }

  claim result.is_complete or has_a_tangle(book)
  claim is_tidy(result.rows)

  (after, named) = (apply(book, :remove(removal)), named_in(book))

  // A removal changes no restriction, and only the start of a link can begin to keep its mail.
  prove every address, entry in after.entries {
    book.entries.get(address) is some(earlier)
      and earlier.restriction == entry.restriction
      and (earlier == entry or (removal is :link(link) and link.from == address))
  }

  prove covers(named, after)
  prove every feed: Feed {
    if is_spared(book, removal, after, feed) { gets(book, feed.sender, feed.start, feed.mailbox) }
  }

  rows = by_mailbox(spared_feeds(book, removal, after, named), named)
  prove every feed: Feed {
    like = Feed { ..feed, sender: kind_of(feed.sender, named) }
    is_spared(book, removal, after, feed) == is_spared(book, removal, after, like)
      and is_tangled(book, feed.sender, feed.start) == is_tangled(book, like.sender, feed.start)
  } by {
    senders_of_a_kind_are_alike(book, named, feed.sender, feed.start, feed.mailbox)
    senders_of_a_kind_are_alike(after, named, feed.sender, feed.start, feed.mailbox)
  }

  Spared { rows }
}

// Returns the feeds that are spared, for one sender of each kind.
fn spared_feeds(book: Book, removal: Removal, after: Book, named: [Address]) -> List<Feed> {
  claim every feed in result {
    is_a_kind(feed.sender, named) and is_spared(book, removal, after, feed)
  }

  claim every feed: Feed {
    if is_a_kind(feed.sender, named)
        and book.mentions(feed.start)
        and is_due(book, removal, after, feed) {
      result.has(feed)
    }
  }

  senders = kinds_of_sender(named)
  starts = book.addresses()
  var spared = List<Feed>()
  for done, start in starts {
    invariant every feed: Feed {
      if starts[..done].has(feed.start)
          and senders.has(feed.sender)
          and is_due(book, removal, after, feed) {
        spared.has(feed)
      }
    }

    for tried, sender in senders {
      invariant every feed: Feed {
        if feed.start == start
            and senders[..tried].has(feed.sender)
            and is_due(book, removal, after, feed) {
          spared.has(feed)
        }
      }

      mailboxes = spared_at(book, removal, after, sender, start)
      spared.append(mailboxes.map(mailbox => Feed { sender, start, mailbox }))
    }
  }

  spared
}

fn spared_at(
  book: Book,
  removal: Removal,
  after: Book,
  sender: Sender,
  start: Address,
) -> List<Address> {
  claim every mailbox in result {
    is_spared(book, removal, after, Feed { sender, start, mailbox })
  }

  claim every mailbox: Address {
    if is_due(book, removal, after, Feed { sender, start, mailbox }) { result.has(mailbox) }
  }

  journey = follow(book, sender, start)
  cut = journey.routes.filter(route => not is_loop(route) and cuts(removal, route))
  prove every route: Route {
    if journey.has_every_route and is_cut(book, removal, sender, start, route) { cut.has(route) }
  } by {
    open_routes_are_listed(book, sender, journey.routes, route)
  }

  prove every route in cut { is_cut(book, removal, sender, start, route) }
  if cut.is_empty() { return [] }

  ends = Set.of(cut.map(route => end_of(route)))
  prove every route in cut { ends.has(end_of(route)) }
  prove every end in ends {
    any route in cut { end_of(route) == end }
  }

  recipients_of(after, sender, start).filter(mailbox => ends.has(mailbox))
}

fn cuts(removal: Removal, route: [Address]) -> Bool {
  claim result == is_by_way_of(removal, route)

  match removal {
    :link(link) => links_of(route).has(link)
    :address(address) => route.has(address)
  }
}
