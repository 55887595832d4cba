// Follows one message along every branch.
import ./address { Address, has_repeats }
import ./book { Book, Link }
import ./routing { next_hops }
import ./senders { Sender }

part journey_proofs

// Groups that contain each other can have millions of routes. Past this many, an address only
// passes on the first copy that it gets, which still reaches everyone.
pub const route_limit = 2000

// The addresses that one copy of a message has been through, from the one that it was sent to.
pub type Route = List<Address> where it.size > 0

pub fn end_of(route: Route) -> Address { route[route.size - 1] }

// Whether the copy has come back to an address that it has already been through.
pub fn is_loop(route: Route) -> Bool { route[..route.size - 1].has(end_of(route)) }

pub fn links_of(route: [Address]) -> List<Link> {
  List.filled_by(max(route.size - 1, 0), at => Link { from: route[at], to: route[at + 1] })
}

pub data Journey {
  // There's a route for each arrival at an address, with the shortest first.
  routes: List<Route>,
  reached: Set<Address>,
  // This is false if the limit left some routes out.
  has_every_route: Bool,
}

// Returns the routes that arrive at an address for the first time.
pub fn Journey.routes_to(self, address: Address) -> List<Route> {
  claim if @routes.all_distinct(route => route) { result.all_distinct(route => route) }
  claim every route in result { @routes.has(route) and end_of(route) == address }
  claim every route in @routes {
    if end_of(route) == address and not is_loop(route) { result.has(route) and result.size > 0 }
  }

  @routes.filter(route => end_of(route) == address and not is_loop(route))
}

// Whether the book lets a message go this way.
pub spec fn is_open(book: Book, sender: Sender, route: [Address]) -> Bool {
  every at in 1..route.size { next_hops(book, sender, route[at - 1]).has(route[at]) }
}

// Whether a copy of a message to `start` goes this way. Only its last hop may close a loop.
pub spec fn is_branch(book: Book, sender: Sender, start: Address, route: [Address]) -> Bool {
  route.size > 0
    and route[0] == start
    and is_open(book, sender, route)
    and not has_repeats(route[..route.size - 1])
}

// Whether there's any way for a message to get from `start` to `end`.
pub spec fn leads_to(book: Book, sender: Sender, start: Address, end: Address) -> Bool {
  any route: Route {
    route[0] == start and end_of(route) == end and is_open(book, sender, route)
  }
}

// Whether any branch of a message to `start` comes back to an address that it has been through.
pub spec fn runs_into_a_loop(book: Book, sender: Sender, start: Address) -> Bool {
  any route: Route {
    route[0] == start and is_open(book, sender, route) and is_loop(route)
  }
}

// Whether these are ways for a message to get from `start` to `end`: at least one, each once, and
// none that goes round a loop.
pub spec fn are_routes(
  book: Book,
  sender: Sender,
  start: Address,
  end: Address,
  routes: [Route],
) -> Bool {
  routes.size > 0 and routes.all_distinct(route => route) and every route in routes {
    route[0] == start
      and end_of(route) == end
      and is_open(book, sender, route)
      and not has_repeats(route)
  }
}

// Whether these are all of the ways from `start` to `end` that don't go round a loop.
pub spec fn are_all_routes(
  book: Book,
  sender: Sender,
  start: Address,
  end: Address,
  routes: [Route],
) -> Bool {
  every route: Route {
    if route[0] == start
        and end_of(route) == end
        and is_open(book, sender, route)
        and not has_repeats(route) {
      routes.has(route)
    }
  }
}

// Whether a message's branches really do make 2,000 stops. The number is README.md's, so that a
// slip in `route_limit` can't move it.
pub spec fn is_tangled(book: Book, sender: Sender, start: Address) -> Bool {
  any routes: List<Route> {
    routes.size >= 2000
      and routes.all_distinct(route => route)
      and every route in routes { is_branch(book, sender, start, route) }
  }
}

// Whether a message can't get out of this set of addresses.
spec fn is_closed(book: Book, sender: Sender, addresses: Set<Address>) -> Bool {
  every address in addresses {
    every next in next_hops(book, sender, address) { addresses.has(next) }
  }
}

// Whether `routes` has each way that this route can go on.
pub spec fn is_extended(book: Book, sender: Sender, route: Route, routes: [Route]) -> Bool {
  is_loop(route)
    or every next in next_hops(book, sender, end_of(route)) { routes.has(route + [next]) }
}

// Once there are `limit` routes, each address only passes on its first copy. `guide` is one branch
// to follow to its end all the same.
pub fn follow(
  book: Book,
  sender: Sender,
  start: Address,
  limit: Size = route_limit,
  guide: [Address] = [],
) -> Journey {
  // Every route is a real one, and a loop is only ever its last hop.
  claim every route in result.routes { is_branch(book, sender, start, route) }

  // The addresses that are reached are those at the ends of the routes.
  claim every route in result.routes { result.reached.has(end_of(route)) }
  claim every address in result.reached {
    any route in result.routes { end_of(route) == address and not is_loop(route) }
  }

  // Nothing is missed, whatever loops there are and whatever the limit is.
  claim every end: Address {
    result.reached.has(end) == leads_to(book, sender, start, end)
  }

  // If it says that it has every route, then no route stops before it has to.
  claim result.routes.has([start])
  claim if result.has_every_route {
    every route in result.routes { is_extended(book, sender, route, result.routes) }
  }

  // No route is listed twice, and none is left out before the limit is reached.
  claim result.routes.all_distinct(route => route)
  claim result.has_every_route or result.routes.size >= limit
  claim if limit == route_limit { result.has_every_route or is_tangled(book, sender, start) }

  // The guide is followed, whatever the limit is.
  claim if is_branch(book, sender, start, guide) { result.routes.any(route => route == guide) }

  claim terminates

  spec all = [start] + mentioned(book)
  var routes: List<Route> = [[start]]
  var reached = Set<Address>(), has_every_route = true, at = 0, guided = 0
  while at < routes.size {
    decreases (
      unreached(all, reached),
      max(limit - routes.size, 0),
      guide.size - guided,
      routes.size - at,
    )
    invariant every route in routes { all.has(end_of(route)) }
    invariant if has_every_route {
      every i in 0..at { is_extended(book, sender, routes[i], routes) }
    }

    invariant every route in routes { is_branch(book, sender, start, route) }

    invariant every route in routes {
      every i in 0..route.size - 1 { reached.has(route[i]) }
    }

    invariant every i in 0..at { reached.has(end_of(routes[i])) }
    invariant every address in reached {
      any route in routes { end_of(route) == address and not is_loop(route) }
    }

    invariant has_every_route or routes.size >= limit
    invariant routes.all_distinct(route => route)
    invariant every route in routes {
      route.size == 1 or any i in 0..at { routes[i] == route[..route.size - 1] }
    }

    invariant routes.size > 0 and routes[0] == [start]
    invariant every address in reached {
      every next in next_hops(book, sender, address) {
        any route in routes { end_of(route) == next }
      }
    }

    invariant 0 <= guided <= max(guide.size - 1, 0)
    invariant if is_branch(book, sender, start, guide) {
      any i in 0..routes.size {
        routes[i] == guide[..guided + 1] and (i >= at or guided == guide.size - 1)
      }
    }

    route = copy routes[at]
    at += 1
    if is_loop(route) { continue }

    onward = next_hops(book, sender, end_of(route))
    spec earlier = reached
    is_first = reached.add(end_of(route))
    proof next_hops_are_mentioned(book, sender, end_of(route))
    proof fewer_are_unreached(all, earlier, reached, end_of(route))
    is_guided = guided < guide.size - 1 and route == guide[..guided + 1]
    if is_guided { guided += 1 }
    if is_first or is_guided or routes.size < limit {
      spec listed = routes.size
      routes.append(onward.map(next => route + [next]))
      prove every i in 0..onward.size { routes[listed + i] == route + [onward[i]] }
      prove if is_guided and is_branch(book, sender, start, guide) {
        onward.has(guide[guided]) and guide[..guided + 1] == route + [guide[guided]]
      }
    } else if not onward.is_empty() {
      has_every_route = false
    }
  }

  proof closed_sets_are_complete(book, sender, start, reached)
  Journey { routes, reached, has_every_route }
}

// Has each address pass on only its first copy. That's much quicker than following every route, and
// still reaches every address, by a shortest one.
pub fn follow_first_copies(book: Book, sender: Sender, start: Address) -> Journey {
  follow(book, sender, start, limit: 0)
}
