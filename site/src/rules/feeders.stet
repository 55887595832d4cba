// Works backward from a mailbox to every address that feeds it.
import ./address { Address }
import ./book { Book }
import ./journey {
  Route, are_routes, route_can_start_a_hop_earlier, are_all_routes, is_tangled,
  whole_journeys_have_all_routes, end_of, follow, follow_first_copies, is_open, leads_to,
  route_leads_to_its_end,
}
import ./outcome { Miss, gets, why_missed }
import ./routing { is_kept, next_hops }
import ./senders { Sender }

pub data Feeder {
  address: Address,
  // This is none if the mailbox gets what this sender sends to the address.
  miss: Miss?,
  // The routes that this sender's mail takes. If it can't get through, those that it would take.
  routes: List<Route>,
  has_every_route: Bool,
}

// Whether its routes are this sender's, or else those that a restriction closes, and any reason
// that it gives is true.
spec fn Feeder.is_explained(self, book: Book, sender: Sender, mailbox: Address) -> Bool {
  shown_for = if leads_to(book, sender, @address, mailbox) { sender } else { Sender.unrestricted }
  are_routes(book, shown_for, @address, mailbox, @routes)
    and (if @has_every_route {
      are_all_routes(book, shown_for, @address, mailbox, @routes)
    } else {
      is_tangled(book, shown_for, @address)
    })
    and if @miss is some(why) { why.is_true(book, sender, @address, mailbox) }
}

// Returns the nearest first. A catch-all's wildcard stands for all of its domain's unknown names,
// and a plain address for each of its tags that the book doesn't mention.
pub fn feeders_of(book: Book, sender: Sender, mailbox: Address) -> List<Feeder> {
  // Working backward gives the same answer as following a message forward.
  claim every feeder in result {
    (feeder.miss is none) == gets(book, sender, feeder.address, mailbox)
  }

  // Each address that leads there is listed once, even if it's closed to this sender.
  claim result.all_distinct(feeder => feeder.address)
  claim every address: Address {
    result.any(feeder => feeder.address == address)
      == (book.mentions(address) and leads_to(book, :unrestricted, address, mailbox))
  }

  claim every feeder in result { feeder.is_explained(book, sender, mailbox) }

  addresses = book.addresses()
  var feeders = List<Feeder>()
  for done, address in addresses {
    invariant every feeder in feeders {
      addresses[..done].has(feeder.address)
        and leads_to(book, :unrestricted, feeder.address, mailbox)
    }

    invariant every earlier in addresses[..done] {
      if leads_to(book, :unrestricted, earlier, mailbox) {
        feeders.any(feeder => feeder.address == earlier)
      }
    }

    if feeder_at(book, sender, address, mailbox) is some(feeder) { feeders.push(feeder) }
  }

  feeders.sort_by(feeder => feeder.routes.first()?.size else 0)
  feeders
}

fn feeder_at(book: Book, sender: Sender, address: Address, mailbox: Address) -> Feeder? {
  claim (result is not none) == leads_to(book, :unrestricted, address, mailbox)
  claim if result is some(feeder) {
    feeder.address == address
      and feeder.is_explained(book, sender, mailbox)
      and (feeder.miss is none) == gets(book, sender, address, mailbox)
  }

  proof restrictions_only_close_routes(book, sender, address, mailbox)
  unrestricted = follow_first_copies(book, :unrestricted, address)
  if not unrestricted.reached.has(mailbox) { return none }

  own = follow(book, sender, address)
  arrives = own.reached.has(mailbox)
  is_delivered = arrives and is_kept(book, sender, mailbox)
  shown = if arrives { own } else { follow(book, :unrestricted, address) }
  proof whole_journeys_have_all_routes(
    book,
    if arrives { sender } else { :unrestricted },
    address,
    shown,
  )
  Feeder {
    address,
    miss: if is_delivered {
      none
    } else {
      why_missed(book, sender, unrestricted, mailbox, arrives)
    },
    routes: shown.routes_to(mailbox),
    has_every_route: shown.has_every_route,
  }
}

// So an address whose mail the mailbox gets, from any sender, is among those that are listed.
pub proof fn restrictions_only_close_routes(
  book: Book,
  sender: Sender,
  start: Address,
  end: Address,
) {
  claim if leads_to(book, sender, start, end) { leads_to(book, :unrestricted, start, end) }
}

// `feeders_of` can't list every unknown name. But one feeds a mailbox exactly when its domain's
// catch-all does, and that's listed.
pub proof fn catch_all_stands_for_unknown_names(
  book: Book,
  sender: Sender,
  start: Address,
  mailbox: Address,
) {
  require not book.entries.has(start) and not book.entries.has(start.plain())

  claim gets(book, sender, start, mailbox) == gets(book, sender, start.wildcard(), mailbox)
  claim if gets(book, sender, start, mailbox) { book.entries.has(start.wildcard()) }

  mail_with_no_entry_only_goes_on(book, sender, start, start.wildcard(), mailbox)
}

// Nor can it list every tag. But mail to a tagged address with no entry of its own reaches exactly
// the mailboxes that mail to its plain address does, whether or not that's in the book.
pub proof fn plain_address_stands_for_its_tags(
  book: Book,
  sender: Sender,
  start: Address,
  mailbox: Address,
) {
  require not book.entries.has(start)

  claim gets(book, sender, start, mailbox) == gets(book, sender, start.plain(), mailbox)

  if book.entries.has(start.plain()) {
    mail_with_no_entry_only_goes_on(book, sender, start, start.plain(), mailbox)
  } else {
    catch_all_stands_for_unknown_names(book, sender, start, mailbox)

    // Both are unknown, and share a catch-all.
    catch_all_stands_for_unknown_names(book, sender, start.plain(), mailbox)
  }
}

proof fn mail_with_no_entry_only_goes_on(
  book: Book,
  sender: Sender,
  start: Address,
  next: Address,
  mailbox: Address,
) {
  require not book.entries.has(start)
  require every other in next_hops(book, sender, start) { other == next }

  claim gets(book, sender, start, mailbox)
    == (next_hops(book, sender, start).has(next) and gets(book, sender, next, mailbox))

  prove every route: Route {
    if route[0] == start
        and end_of(route) == mailbox
        and is_open(book, sender, route)
        and book.entries.has(mailbox) {
      next_hops(book, sender, start).has(next) and leads_to(book, sender, next, mailbox)
    }
  } by {
    route_leads_to_its_end(book, sender, route[1..])
  }

  prove every route: Route {
    if route[0] == next
        and end_of(route) == mailbox
        and is_open(book, sender, route)
        and next_hops(book, sender, start).has(next) {
      leads_to(book, sender, start, mailbox)
    }
  } by {
    route_can_start_a_hop_earlier(book, sender, start, route)
  }
}
