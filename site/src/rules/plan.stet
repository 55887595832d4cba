// A plan is a list of links to remove together, so that one address's mail no longer reaches one
// mailbox. Nothing here lists every route, so the limit on routes can't change an answer.
import ./address { Address, has_repeats }
import ./audience {
  Condition, condition_of, covers, kind_of, kinds_of_sender, named_in, senders_of_a_kind_are_alike,
}
import ./book { Book, Link }
import ./journey {
  Route, end_of, follow_first_copies, is_open, leads_to, route_can_start_a_hop_earlier,
  route_leads_to_its_end,
}
import ./outcome { gets }
import ./routing { is_kept, next_hops, passes }
import ./senders { Sender }

part plan_proofs

// The mail that's sent to `start`, by anyone, and ends up in `mailbox`.
pub data Mail { start: Address, mailbox: Address } where start != mailbox

pub spec fn Mail.arrives_in(self, book: Book) -> Bool {
  any sender: Sender {
    sender is not :unrestricted and gets(book, sender, @start, @mailbox)
  }
}

// Whether some one sender's mail is delivered along all of this route, which has no loop in it.
pub spec fn Mail.goes_by(self, book: Book, route: Route) -> Bool {
  route[0] == @start
    and end_of(route) == @mailbox
    and not has_repeats(route)
    and any sender: Sender {
      sender is not :unrestricted
        and is_open(book, sender, route)
        and is_kept(book, sender, @mailbox)
    }
}

// Returns the link by which a route comes to its stop at this position.
pub spec fn link_into(route: Route, at: Int) -> Link { Link { from: route[at - 1], to: route[at] } }

pub spec fn uses_one_of(book: Book, links: [Link], route: Route) -> Bool {
  any at in 1..route.size {
    links.has(link_into(route, at)) and book.has_link(link_into(route, at))
  }
}

pub spec fn Mail.is_stopped_by(self, book: Book, links: [Link]) -> Bool {
  not @arrives_in(book.without_links(links))
}

// Whether the mail would arrive if this one of the links were put back.
pub spec fn Mail.needs(self, book: Book, links: [Link], link: Link) -> Bool {
  not @is_stopped_by(book, links.filter(other => other != link))
}

pub type Verdict = stopped(unneeded: List<Link>) | arrives(from: Condition, route: Route)

pub fn Verdict.can_spare(self, link: Link) -> Bool {
  self is :stopped(unneeded) and unneeded.has(link)
}

pub fn verdict_on(book: Book, mail: Mail, links: [Link]) -> Verdict {
  claim (result is :stopped(_)) == mail.is_stopped_by(book, links)
  claim if result is :stopped(unneeded) and mail.arrives_in(book) {
    every link: Link {
      unneeded.has(link) == (links.has(link) and not mail.needs(book, links, link))
    }
  }

  claim if result is :arrives(from, route) {
    mail.goes_by(book.without_links(links), route) and every sender: Sender {
      sender is :unrestricted
        or from.admits(sender) == gets(book.without_links(links), sender, mail.start, mail.mailbox)
    }
  }

  after = book.without_links(links)
  if shortest_route(after, mail) is some(route) { return :arrives(senders_of(after, mail), route) }

  needed = Set.of(needed_among(book, mail, links))
  :stopped(links.filter(link => not needed.has(link)))
}

// Returns none if nobody's mail arrives.
pub fn shortest_route(book: Book, mail: Mail) -> Route? {
  claim (result is not none) == mail.arrives_in(book)
  claim if result is some(route) { mail.goes_by(book, route) }

  named = named_in(book)
  prove every sender: Sender {
    gets(book, sender, mail.start, mail.mailbox)
      == gets(book, kind_of(sender, named), mail.start, mail.mailbox)
  } by {
    // This is why one sender of each kind is enough.
    senders_of_a_kind_are_alike(book, named, sender, mail.start, mail.mailbox)
  }

  kinds_of_sender(named)
    .filter_map(sender => route_from(sender, book, mail))
    .min_by(route => route.size)
}

fn senders_of(book: Book, mail: Mail) -> Condition {
  claim every sender: Sender {
    sender is :unrestricted or result.admits(sender) == gets(book, sender, mail.start, mail.mailbox)
  }

  named = named_in(book)
  prove every sender: Sender {
    gets(book, sender, mail.start, mail.mailbox)
      == gets(book, kind_of(sender, named), mail.start, mail.mailbox)
  } by {
    senders_of_a_kind_are_alike(book, named, sender, mail.start, mail.mailbox)
  }

  senders = kinds_of_sender(named).filter(sender => route_from(sender, book, mail) is not none)
  condition_of(senders, named)
}

fn route_from(sender: Sender, book: Book, mail: Mail) -> Route? {
  claim (result is not none) == gets(book, sender, mail.start, mail.mailbox)
  claim if result is some(route) and sender is not :unrestricted { mail.goes_by(book, route) }

  if not is_kept(book, sender, mail.mailbox) { return none }
  follow_first_copies(book, sender, mail.start).routes_to(mail.mailbox).first()
}

// Of some links that stop the mail between them, returns those that can't be put back.
pub fn needed_among(book: Book, mail: Mail, links: [Link]) -> List<Link> {
  claim if mail.arrives_in(book) and mail.is_stopped_by(book, links) {
    every link: Link {
      result.has(link) == (links.has(link) and mail.needs(book, links, link))
    }
  }

  (after, named) = (book.without_links(links), named_in(book))
  prove covers(named, after)

  senders = kinds_of_sender(named).filter(sender => is_kept(book, sender, mail.mailbox))
  var needed = Set<Link>()
  for done, sender in senders {
    invariant every link: Link {
      needed.has(link)
        == (links.has(link) and any earlier in senders[..done] {
          is_bridge(link, earlier, book, after, mail.start, mail.mailbox)
        })
    }

    needed.extend(bridges_for(sender, book, after, mail, links))
  }

  prove every link in links {
    if mail.arrives_in(book) and not mail.arrives_in(after) {
      needed.has(link) == mail.needs(book, links, link)
    }
  } by {
    needed_links_are_bridges(book, mail, links, after, link)
    prove every sender: Sender {
      if sender is not :unrestricted
          and is_kept(book, sender, mail.mailbox)
          and is_bridge(link, sender, book, after, mail.start, mail.mailbox) {
        needed.has(link)
      }
    } by {
      bridges_are_alike_for_a_kind(link, sender, book, after, mail, named)
      prove senders.has(kind_of(sender, named))
    }
  }

  needed.into_list()
}

// Whether this sender's mail would still come to the link in `after`, and would go on from its far
// end. That's much quicker to find out than following the mail again with each link put back.
spec fn is_bridge(
  link: Link,
  sender: Sender,
  book: Book,
  after: Book,
  start: Address,
  end: Address,
) -> Bool {
  leads_to(after, sender, start, link.from)
    and passes(book, sender, link)
    and leads_to(after, sender, link.to, end)
}

fn bridges_for(sender: Sender, book: Book, after: Book, mail: Mail, links: [Link]) -> List<Link> {
  claim every link: Link {
    result.has(link)
      == (links.has(link) and is_bridge(link, sender, book, after, mail.start, mail.mailbox))
  }

  reached = follow_first_copies(after, sender, mail.start).reached
  links.filter(link => {
    reached.has(link.from)
      and follow_first_copies(after, sender, link.to).reached.has(mail.mailbox)
      and next_hops(book, sender, link.from).has(link.to)
  })
}
