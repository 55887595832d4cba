// The lemmas about suggestions. The first two are made from links of which each route has just one.
part of suggestions

// Whether the route has this one of the links, and none of the others.
spec fn uses_only(book: Book, links: [Link], route: Route, link: Link) -> Bool {
  links.has(link)
    and book.has_link(link)
    and (any at in 1..route.size { link_into(route, at) == link })
    and not uses_another(book, links, route, link)
}

spec fn uses_another(book: Book, links: [Link], route: Route, link: Link) -> Bool {
  any at in 1..route.size {
    other = link_into(route, at)
    other != link and links.has(other) and book.has_link(other)
  }
}

spec fn has_one_of_each_route(links: [Link], book: Book, mail: Mail) -> Bool {
  every route: Route {
    if mail.goes_by(book, route) {
      any link: Link { uses_only(book, links, route, link) }
    }
  }
}

proof fn routes_start_with_one_link(book: Book, mail: Mail, outward: [Link], route: Route) {
  spec from = first_entry(book, mail.start)

  require mail.goes_by(book, route) and not goes_straight_to(book, mail.start, mail.mailbox)
  require every link: Link {
    outward.has(link) == (book.has_link(link) and link.from == from)
  }

  claim any link: Link { uses_only(book, outward, route, link) }
  claim every link: Link {
    is_first(link, route, book) == uses_only(book, outward, route, link)
  }

  at = if book.entries.has(mail.start) { 1 } else { 2 }
  prove route.size > 1 and route[at - 1] == from and book.entries.has(from)
  prove at < route.size and book.has_link(link_into(route, at))
}

proof fn routes_end_with_one_link(book: Book, mail: Mail, inward: [Link], route: Route) {
  require mail.goes_by(book, route) and not goes_straight_to(book, mail.start, mail.mailbox)
  require every link: Link {
    inward.has(link) == (book.has_link(link) and goes_straight_to(book, link.to, mail.mailbox))
  }

  claim any link: Link { uses_only(book, inward, route, link) }
  claim every link: Link {
    is_last(link, route, book) == uses_only(book, inward, route, link)
  }

  prove route.size > 1

  at = if book.entries.has(route[route.size - 2]) { route.size - 1 } else { route.size - 2 }
  prove at > 0 and goes_straight_to(book, route[at], mail.mailbox)
  prove book.has_link(link_into(route, at))
  prove every earlier in 0..at { not goes_straight_to(book, route[earlier], mail.mailbox) }
}

proof fn only_mail_that_goes_straight_is_unstoppable(book: Book, mail: Mail) {
  claim can_be_stopped(book, mail)
    == (mail.arrives_in(book) and not goes_straight_to(book, mail.start, mail.mailbox))

  if mail.arrives_in(book) and goes_straight_to(book, mail.start, mail.mailbox) {
    route: Route = [mail.start, mail.mailbox]
    prove mail.goes_by(book, route)
    prove every links: List<Link> { not mail.is_stopped_by(book, links) } by {
      links_stop_mail_if_they_cut_every_route(book, mail, links)
    }
  } else if mail.arrives_in(book) {
    from = first_entry(book, mail.start)
    outward = book.entries[from].targets.map(to => Link { from, to })
    prove every route: Route {
      if mail.goes_by(book, route) {
        any link: Link { uses_only(book, outward, route, link) }
      }
    } by {
      routes_start_with_one_link(book, mail, outward, route)
    }

    one_link_of_each_route_stops_it(book, mail, outward)
  }
}

proof fn one_link_of_each_route_stops_it(book: Book, mail: Mail, links: [Link]) {
  require mail.arrives_in(book) and has_one_of_each_route(links, book, mail)

  claim mail.is_stopped_by(book, links)

  links_stop_mail_if_they_cut_every_route(book, mail, links)
}

proof fn a_link_is_needed_if_a_route_has_no_other(
  book: Book,
  mail: Mail,
  links: [Link],
  link: Link,
) {
  require mail.arrives_in(book)

  claim mail.needs(book, links, link) == any route: Route {
    mail.goes_by(book, route) and not uses_another(book, links, route, link)
  }

  others = links.filter(other => other != link)
  links_stop_mail_if_they_cut_every_route(book, mail, others)
  prove every route: Route {
    uses_one_of(book, others, route) == uses_another(book, links, route, link)
  }
}

proof fn needed_links_are_just_enough(book: Book, mail: Mail, links: [Link], needed: [Link]) {
  require mail.arrives_in(book) and has_one_of_each_route(links, book, mail)
  require every link: Link {
    needed.has(link) == (links.has(link) and mail.needs(book, links, link))
  }

  claim are_just_enough(needed, book, mail)
  claim every link: Link {
    needed.has(link) == any route: Route {
      mail.goes_by(book, route) and uses_only(book, links, route, link)
    }
  }

  prove every link: Link {
    needed.has(link) == any route: Route {
      mail.goes_by(book, route) and uses_only(book, links, route, link)
    }
  } by {
    a_link_is_needed_if_a_route_has_no_other(book, mail, links, link)
  }

  prove every link in needed { book.has_link(link) and mail.needs(book, needed, link) } by {
    a_link_is_needed_if_a_route_has_no_other(book, mail, needed, link)
  }

  links_stop_mail_if_they_cut_every_route(book, mail, needed)
}
