// The lemmas about plans.
part of plan

// Removing links closes just the routes that use one, so a question about the book without them is
// a question about this book's routes.
pub proof fn links_stop_mail_if_they_cut_every_route(book: Book, mail: Mail, links: [Link]) {
  require mail.arrives_in(book)

  claim mail.is_stopped_by(book, links) == every route: Route {
    if mail.goes_by(book, route) { uses_one_of(book, links, route) }
  }

  only_routes_that_are_cut_close(book, links, book.without_links(links), mail)
  arriving_mail_has_a_route(book.without_links(links), mail)
}

proof fn only_routes_that_are_cut_close(book: Book, links: [Link], after: Book, mail: Mail) {
  require book.loses_only(links, after) and mail.arrives_in(book)

  claim every route: Route {
    mail.goes_by(after, route)
      == (mail.goes_by(book, route) and not uses_one_of(book, links, route))
  }

  // What's true of each hop is true of a whole route.
  only_hops_that_are_cut_close(book, links, after, mail)
  prove every route: Route {
    every sender: Sender {
      is_open(after, sender, route)
        == (is_open(book, sender, route) and not uses_one_of(book, links, route))
    }
  }
}

// A mailbox may start to keep its mail when it loses a link, but this one keeps it already.
proof fn only_hops_that_are_cut_close(book: Book, links: [Link], after: Book, mail: Mail) {
  require book.loses_only(links, after) and mail.arrives_in(book)

  claim every sender: Sender {
    is_kept(after, sender, mail.mailbox) == is_kept(book, sender, mail.mailbox)
  }

  claim every sender: Sender {
    every link: Link {
      passes(after, sender, link)
        == (passes(book, sender, link) and not (links.has(link) and book.has_link(link)))
    }
  }
}

proof fn arriving_mail_has_a_route(book: Book, mail: Mail) {
  claim mail.arrives_in(book) == any route: Route { mail.goes_by(book, route) }

  prove every sender: Sender {
    every route: Route {
      if sender is not :unrestricted
          and is_kept(book, sender, mail.mailbox)
          and route[0] == mail.start
          and end_of(route) == mail.mailbox
          and is_open(book, sender, route) {
        any direct: Route { mail.goes_by(book, direct) }
      }
    }
  } by {
    loops_can_be_left_out(book, mail, sender, route)
  }
}

proof fn loops_can_be_left_out(book: Book, mail: Mail, sender: Sender, route: Route) {
  require sender is not :unrestricted and is_kept(book, sender, mail.mailbox)
  require route[0] == mail.start and end_of(route) == mail.mailbox and is_open(book, sender, route)

  claim any direct: Route { mail.goes_by(book, direct) }

  prove every later in 0..route.size {
    every earlier in 0..later {
      if route[earlier] == route[later] {
        any direct: Route { mail.goes_by(book, direct) }
      }
    }
  } by {
    loops_can_be_left_out(book, mail, sender, route[..earlier] + route[later..])
  }
}

// The rest shows that a link is needed exactly when it's a bridge for some sender.
proof fn needed_links_are_bridges(book: Book, mail: Mail, links: [Link], after: Book, link: Link) {
  require book.loses_only(links, after) and mail.arrives_in(book) and not mail.arrives_in(after)

  claim mail.needs(book, links, link) == any sender: Sender {
    sender is not :unrestricted
      and is_kept(book, sender, mail.mailbox)
      and is_bridge(link, sender, book, after, mail.start, mail.mailbox)
  }

  others = links.filter(other => other != link)
  restored = book.without_links(others)
  only_hops_that_are_cut_close(book, links, after, mail)
  only_hops_that_are_cut_close(book, others, restored, mail)
  prove every sender: Sender {
    every from: Address {
      every to: Address {
        hop = Link { from, to }
        passes(restored, sender, hop)
          == (passes(after, sender, hop) or (hop == link and passes(book, sender, link)))
      }
    }
  }

  prove every sender: Sender {
    leads_to(restored, sender, mail.start, mail.mailbox)
      == (leads_to(after, sender, mail.start, mail.mailbox)
        or is_bridge(link, sender, book, after, mail.start, mail.mailbox))
  } by {
    a_restored_link_only_helps_as_a_bridge(
      link, sender, book, after, restored, mail.start, mail.mailbox,
    )
  }
}

spec fn is_restored(link: Link, sender: Sender, book: Book, after: Book, restored: Book) -> Bool {
  every from: Address {
    every to: Address {
      next_hops(restored, sender, from).has(to)
        == (next_hops(after, sender, from).has(to)
          or (from == link.from and to == link.to and passes(book, sender, link)))
    }
  }
}

proof fn a_restored_link_only_helps_as_a_bridge(
  link: Link,
  sender: Sender,
  book: Book,
  after: Book,
  restored: Book,
  start: Address,
  end: Address,
) {
  require is_restored(link, sender, book, after, restored)

  claim leads_to(restored, sender, start, end)
    == (leads_to(after, sender, start, end) or is_bridge(link, sender, book, after, start, end))

  prove every route: Route {
    if is_open(restored, sender, route) {
      is_open(after, sender, route) or is_bridge(link, sender, book, after, route[0], end_of(route))
    }
  } by {
    new_routes_cross_the_restored_link(link, sender, book, after, restored, route)
  }

  prove every route: Route {
    if route[0] == start
        and end_of(route) == link.from
        and is_open(after, sender, route)
        and is_bridge(link, sender, book, after, start, end) {
      leads_to(restored, sender, start, end)
    }
  } by {
    one_more_hop_leads_there(restored, sender, link.from, link.to, end)
    routes_join_up(restored, sender, route, end)
  }
}

proof fn new_routes_cross_the_restored_link(
  link: Link,
  sender: Sender,
  book: Book,
  after: Book,
  restored: Book,
  route: Route,
) {
  require is_restored(link, sender, book, after, restored) and is_open(restored, sender, route)

  claim is_open(after, sender, route)
    or is_bridge(link, sender, book, after, route[0], end_of(route))

  if route.size > 1 {
    rest = route[1..]
    new_routes_cross_the_restored_link(link, sender, book, after, restored, rest)
    if not next_hops(after, sender, route[0]).has(route[1]) {
      route_leads_to_its_end(after, sender, route[..1])
    } else if not is_open(after, sender, rest) {
      one_more_hop_leads_there(after, sender, route[0], route[1], link.from)
    }
  }
}

proof fn routes_join_up(book: Book, sender: Sender, route: Route, end: Address) {
  require is_open(book, sender, route) and leads_to(book, sender, end_of(route), end)

  claim leads_to(book, sender, route[0], end)

  if route.size > 1 {
    routes_join_up(book, sender, route[1..], end)
    one_more_hop_leads_there(book, sender, route[0], route[1], end)
  }
}

proof fn one_more_hop_leads_there(
  book: Book,
  sender: Sender,
  start: Address,
  next: Address,
  end: Address,
) {
  require next_hops(book, sender, start).has(next) and leads_to(book, sender, next, end)

  claim leads_to(book, sender, start, end)

  prove every route: Route {
    if route[0] == next and end_of(route) == end and is_open(book, sender, route) {
      leads_to(book, sender, start, end)
    }
  } by {
    route_can_start_a_hop_earlier(book, sender, start, route)
  }
}

proof fn bridges_are_alike_for_a_kind(
  link: Link,
  sender: Sender,
  book: Book,
  after: Book,
  mail: Mail,
  named: [Address],
) {
  require covers(named, book) and covers(named, after)

  claim is_kept(book, sender, mail.mailbox) == is_kept(book, kind_of(sender, named), mail.mailbox)
  claim is_bridge(link, sender, book, after, mail.start, mail.mailbox)
    == is_bridge(link, kind_of(sender, named), book, after, mail.start, mail.mailbox)

  senders_of_a_kind_are_alike(after, named, sender, mail.start, mail.mailbox)
}
