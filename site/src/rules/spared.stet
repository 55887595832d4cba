// A preview's "Still gets" list: those whose mail would find another way.
import ./address { Address, has_repeats }
import ./affected { Affected, Feed, by_mailbox, is_listed, is_tidy }
import ./audience {
  covers, is_a_kind, kind_of, kinds_of_sender, named_in, senders_of_a_kind_are_alike,
}
import ./book { Book, Link }
import ./change { Removal }
import ./journey {
  Route, end_of, follow, is_loop, is_open, is_tangled, leads_to, links_of, open_routes_are_listed,
  route_leads_to_its_end,
}
import ./outcome { gets, recipients_of }
import ./routing { is_kept }
import ./senders { Sender }

// `is_complete` is false if the limit on routes may have left some mail out of the rows.
pub data Spared { rows: List<Affected>, is_complete: Bool }

// Whether the mail arrives now by way of what's removed, and arrives in `after` all the same.
pub spec fn is_spared(before: Book, after: Book, feed: Feed) -> Bool {
  gets(before, feed.sender, feed.start, feed.mailbox)
    and gets(after, feed.sender, feed.start, feed.mailbox)
    and any route: Route {
      end_of(route) == feed.mailbox and is_cut(before, after, feed.sender, feed.start, route)
    }
}

// Whether it has to be listed. When a message has too many routes, it may be left out.
pub spec fn is_due(before: Book, after: Book, feed: Feed) -> Bool {
  is_spared(before, after, feed) and not is_tangled(before, feed.sender, feed.start)
}

pub spec fn has_a_tangle(book: Book) -> Bool {
  any sender: Sender {
    any start: Address { is_tangled(book, sender, start) }
  }
}

spec fn is_cut(before: Book, after: Book, sender: Sender, start: Address, route: Route) -> Bool {
  route[0] == start
    and is_open(before, sender, route)
    and not has_repeats(route)
    and any removal: Removal {
      is_made(removal, before, after) and is_by_way_of(removal, route)
    }
}

// A renamed entry's old address is gone, so that counts as a removal too.
spec fn is_made(removal: Removal, before: Book, after: Book) -> Bool {
  match removal {
    :link(link) => before.has_link(link) and not after.has_link(link)
    :address(address) => before.entries.has(address) and not after.entries.has(address)
  }
}

// `places` has the address that each removal is made at, so that a journey can look for them all at
// once.
type Removals { all: Set<Removal>, places: Set<Address> }
  claim every removal in @all { @places.has(place_of(removal)) }

spec fn are_the_removals(removals: Removals, before: Book, after: Book) -> Bool {
  every removal: Removal { removals.all.has(removal) == is_made(removal, before, after) }
}

spec fn is_by_way_of(removal: Removal, route: [Address]) -> Bool {
  match removal {
    :link(link) => any at in 1..route.size { route[at - 1] == link.from and route[at] == link.to }
    :address(address) => route.has(address)
  }
}

// Returns those who get mail by way of a link or an address that `after` doesn't have, and would
// still get it.
pub fn spared_by_other_routes(before: Book, after: Book) -> Spared {
  // Nobody is told that they'd still get mail that they'd lose, or that they don't get now.
  claim every feed: Feed {
    if feed.sender is not :unrestricted and is_listed(result.rows, feed) {
      is_spared(before, after, feed)
    }
  }

  // Nobody is left out, unless the message has too many routes.
  claim every feed: Feed {
    if feed.sender is not :unrestricted
        and (before.mentions(feed.start) or after.mentions(feed.start))
        and is_due(before, after, feed) {
      is_listed(result.rows, feed)
    }
  }

  // Nobody is left out without a warning, and there's no warning unless there are too many routes.
  claim every feed: Feed {
    if result.is_complete
        and feed.sender is not :unrestricted
        and (before.mentions(feed.start) or after.mentions(feed.start))
        and is_spared(before, after, feed) {
      is_listed(result.rows, feed)
    }
  }

  claim result.is_complete or has_a_tangle(before)
  claim is_tidy(result.rows)

  named = Set.of(named_in(before) + named_in(after)).into_list()
  prove covers(named, before) and covers(named, after)

  search = spared_feeds(before, after, named)
  rows = by_mailbox(search.feeds, named)
  prove every feed: Feed {
    like = Feed { ..feed, sender: kind_of(feed.sender, named) }
    is_spared(before, after, feed) == is_spared(before, after, like)
      and is_tangled(before, feed.sender, feed.start) == is_tangled(before, like.sender, feed.start)
  } by {
    senders_of_a_kind_are_alike(before, named, feed.sender, feed.start, feed.mailbox)
    senders_of_a_kind_are_alike(after, named, feed.sender, feed.start, feed.mailbox)
  }

  Spared { rows, is_complete: search.is_complete }
}

type Search { feeds: List<Feed> = [], is_complete: Bool = true }

// Whether a search has found this feed, if it has to.
spec fn Search.accounts_for(self, before: Book, after: Book, feed: Feed) -> Bool {
  if is_due(before, after, feed) or (@is_complete and is_spared(before, after, feed)) {
    @feeds.has(feed)
  }
}

// Finds the feeds that are spared, for one sender of each kind.
fn spared_feeds(before: Book, after: Book, named: [Address]) -> Search {
  claim every feed in result.feeds {
    is_a_kind(feed.sender, named) and is_spared(before, after, feed)
  }

  claim every feed: Feed {
    if is_a_kind(feed.sender, named)
        and (before.mentions(feed.start) or after.mentions(feed.start)) {
      result.accounts_for(before, after, feed)
    }
  }

  claim result.is_complete or has_a_tangle(before)

  // Most edits remove nothing, and needn't follow any mail.
  removals = removals_between(before, after)
  if removals.all.is_empty() { return Search {} }

  senders = kinds_of_sender(named)
  starts = Set.of(before.addresses() + after.addresses()).into_list()
  prove every start: Address {
    starts.has(start) == (before.mentions(start) or after.mentions(start))
  }

  var search = Search {}
  for done, start in starts {
    invariant every feed: Feed {
      if starts[..done].has(feed.start) and senders.has(feed.sender) {
        search.accounts_for(before, after, feed)
      }
    }

    for sender in senders {
      found = spared_at(before, after, removals, sender, start)
      if not found.is_complete { search.is_complete = false }
      search.feeds.append(found.feeds)
    }
  }

  search
}

fn removals_between(before: Book, after: Book) -> Removals {
  claim are_the_removals(result, before, after)

  var removals = Set<Removal>()
  for from, entry in before.entries {
    invariant every removal: Removal {
      removals.has(removal)
        == (is_made(removal, before, after) and not _rest.has(place_of(removal)))
    }

    if not after.entries.has(from) { removals.add(:address(from)) }
    lost = entry.targets.filter(to => not after.has_link(Link { from, to }))
    removals.extend(lost.map(to => Removal.link(Link { from, to })))
  }

  Removals { places: Set.of(removals.keys().map(removal => copy place_of(removal))), all: removals }
}

fn spared_at(
  before: Book,
  after: Book,
  removals: Removals,
  sender: Sender,
  start: Address,
) -> Search {
  proved require are_the_removals(removals, before, after)

  claim every feed in result.feeds { feed.sender == sender and is_spared(before, after, feed) }
  claim every feed: Feed {
    if feed.sender == sender and feed.start == start { result.accounts_for(before, after, feed) }
  }

  claim result.is_complete or is_tangled(before, sender, start)

  // A message that never comes to what's removed has nothing to spare, however tangled it is.
  journey = follow(before, sender, start)
  comes_to_one = journey.reached.any(address => removals.places.has(address))
  prove every route: Route {
    if is_cut(before, after, sender, start, route) { comes_to_one }
  } by {
    routes_lead_to_what_they_pass(before, sender, route)
  }

  if not comes_to_one { return Search {} }

  cut = journey.routes.filter(route => not is_loop(route) and cuts(removals.all, route))
  prove every route: Route {
    if journey.has_every_route and is_cut(before, after, sender, start, route) { cut.has(route) }
  } by {
    open_routes_are_listed(before, sender, journey.routes, route)
  }

  prove every route in cut { is_cut(before, after, sender, start, route) }
  ends = Set.of(cut.map(route => end_of(route)))
  prove every route in cut { ends.has(end_of(route)) }
  prove every end in ends {
    any route in cut { end_of(route) == end }
  }

  // A route may end where mail bounces now, if an entry is being renamed to that address.
  mailboxes = recipients_of(after, sender, start)
    .filter(mailbox => ends.has(mailbox) and is_kept(before, sender, mailbox))
  prove every mailbox: Address {
    if journey.has_every_route and is_spared(before, after, Feed { sender, start, mailbox }) {
      mailboxes.has(mailbox)
    }
  }

  feeds = mailboxes.map(mailbox => Feed { sender, start, mailbox })
  prove every mailbox in mailboxes { feeds.has(Feed { sender, start, mailbox }) }
  Search { feeds, is_complete: journey.has_every_route }
}

fn place_of(removal: Removal) -> read Address {
  match removal {
    :link(link) => link.from
    :address(address) => address
  }
}

proof fn routes_lead_to_what_they_pass(book: Book, sender: Sender, route: Route) {
  require is_open(book, sender, route)

  claim every removal: Removal {
    if is_by_way_of(removal, route) { leads_to(book, sender, route[0], place_of(removal)) }
  }

  prove every at in 0..route.size { leads_to(book, sender, route[0], route[at]) } by {
    route_leads_to_its_end(book, sender, route[..at + 1])
  }
}

fn cuts(removals: Set<Removal>, route: [Address]) -> Bool {
  claim result == any removal in removals { is_by_way_of(removal, route) }

  route.any(address => removals.has(:address(address)))
    or links_of(route).any(link => removals.has(:link(link)))
}
