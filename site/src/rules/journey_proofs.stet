// The lemmas about journeys.
part of journey

// A route that starts inside a closed set can never leave it, so the set has all that can be
// reached.
proof fn closed_sets_are_complete(
  book: Book,
  sender: Sender,
  start: Address,
  reached: Set<Address>,
) {
  require reached.has(start) and is_closed(book, sender, reached)

  claim every end: Address {
    if leads_to(book, sender, start, end) { reached.has(end) }
  }

  prove every route: Route {
    if route[0] == start and is_open(book, sender, route) { reached.has(end_of(route)) }
  }
}

// A journey that says that it has every route does have them all.
pub proof fn whole_journeys_have_all_routes(
  book: Book,
  sender: Sender,
  start: Address,
  journey: Journey,
) {
  require journey.routes.has([start])
  require if journey.has_every_route {
    every route in journey.routes { is_extended(book, sender, route, journey.routes) }
  }

  claim if journey.has_every_route {
    every end: Address {
      are_all_routes(
        book,
        sender,
        start,
        end,
        journey.routes.filter(route => end_of(route) == end and not is_loop(route)),
      )
    }
  }

  prove every route: Route {
    if journey.has_every_route
        and route[0] == start
        and is_open(book, sender, route)
        and not has_repeats(route) {
      journey.routes.has(route) and not is_loop(route)
    }
  } by {
    open_routes_are_listed(book, sender, journey.routes, route)
  }
}

pub proof fn open_routes_are_listed(book: Book, sender: Sender, routes: [Route], route: Route) {
  require routes.has([route[0]])
    and every other in routes { is_extended(book, sender, other, routes) }
  require is_open(book, sender, route) and not has_repeats(route[..route.size - 1])

  claim routes.has(route)

  if route.size > 1 {
    open_routes_are_listed(book, sender, routes, route[..route.size - 1])
  }
}

pub proof fn route_leads_to_its_end(book: Book, sender: Sender, route: Route) {
  require is_open(book, sender, route)

  claim leads_to(book, sender, route[0], end_of(route))
}

pub proof fn route_can_start_a_hop_earlier(
  book: Book,
  sender: Sender,
  start: Address,
  route: Route,
) {
  require next_hops(book, sender, start).has(route[0]) and is_open(book, sender, route)

  claim leads_to(book, sender, start, end_of(route))

  // A list can be too long to add to. But such a route has a loop in it, which can be cut out.
  if route.size < 1 << 40 {
    route_leads_to_its_end(book, sender, [start] + route)
  } else {
    routes_without_loops_are_short(book, sender, route)
    prove every later in 0..route.size {
      every earlier in 0..later {
        if route[earlier] == route[later] { leads_to(book, sender, start, end_of(route)) }
      }
    } by {
      route_can_start_a_hop_earlier(book, sender, start, route[..earlier] + route[later..])
    }
  }
}

// Of every two stops before the last, at least one is in the book.
pub proof fn routes_without_loops_are_short(book: Book, sender: Sender, route: Route) {
  require is_open(book, sender, route)

  claim if route.all_distinct(address => address) { route.size <= 2 * book.entries.size + 2 }

  if route.all_distinct(address => address) {
    pigeonhole(
      range_list(0, (route.size - 1) / 2),
      pair => if book.entries.has(route[2 * pair]) { route[2 * pair] } else { route[2 * pair + 1] },
      book.entries.keys(),
    )
  }
}

// The rest shows that a search ends: there are only so many addresses to reach for the first time.
pub spec fn mentioned(book: Book) -> [Address] {
  book.entries.keys() + book.entries.values().flat_map(entry => entry.targets)
}

pub spec fn unreached(all: [Address], reached: Set<Address>) -> Int {
  all.count(address => not reached.has(address))
}

pub proof fn next_hops_are_mentioned(book: Book, sender: Sender, address: Address) {
  claim every next in next_hops(book, sender, address) { mentioned(book).has(next) }
}

pub proof fn fewer_are_unreached(
  all: [Address],
  earlier: Set<Address>,
  later: Set<Address>,
  added: Address,
) {
  require every address: Address {
    later.has(address) == (earlier.has(address) or address == added)
  }

  claim unreached(all, later) <= unreached(all, earlier)
  claim (unreached(all, later) < unreached(all, earlier))
    == (all.has(added) and not earlier.has(added))

  if all.size > 0 {
    fewer_are_unreached(all[..all.size - 1], earlier, later, added)
  }
}
