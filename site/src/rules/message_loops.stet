// The loops that one message runs into, each as a route that ends by going round it.
// changed_loops.stet has those that a change to the book makes or breaks.
import ./address { Address }
import ./book { Book }
import ./journey {
  Journey, Route, end_of, is_branch, is_loop, is_open, runs_into_a_loop, mentioned, unreached,
  fewer_are_unreached, next_hops_are_mentioned, routes_without_loops_are_short,
}
import ./routing { next_hops }
import ./senders { Sender }

// Returns the part of a looping route that goes round, with the same address at both ends.
pub fn looping_part(route: Route) -> [Address] {
  claim 0 < result.size <= route.size and result == route[route.size - result.size..]
  claim result[0] == end_of(route) and not route[..route.size - result.size].has(end_of(route))

  route[route.find(end_of(route)) else panic("a route has its own end")..]
}

// Whether two looping routes go round the same addresses in the same order, wherever they come in.
pub spec fn share_a_loop(one: Route, other: Route) -> Bool {
  any stops: List<Address> { goes_round(one, stops) and goes_round(other, stops) }
}

spec fn goes_round(route: Route, stops: [Address]) -> Bool {
  own = looping_part(route)[1..]
  any first in 0..own.size { stops == own[first..] + own[..first] }
}

// Returns one route for each loop, however many branches run into it.
pub fn loops_of(journey: Journey) -> List<Route> {
  claim every route in result { journey.routes.has(route) and is_loop(route) }
  claim every route in journey.routes {
    if is_loop(route) { result.any(listed => share_a_loop(listed, route)) }
  }

  var seen = Set<List<Address>>(), loops = List<Route>()
  for done, route in journey.routes {
    invariant every stops in seen { loops.any(listed => goes_round(listed, stops)) }
    invariant every earlier in journey.routes[..done] {
      if is_loop(earlier) {
        any stops in seen { goes_round(earlier, stops) }
      }
    }

    if is_loop(route) and seen.add(turned_loop(route)) { loops.push(route) }
  }

  loops
}

// Returns a route that ends in a loop, if there's any. It goes depth first and only searches on
// from each address once, so it needs no limit on routes.
pub fn way_into_a_loop(book: Book, sender: Sender, start: Address) -> Route? {
  claim (result is not none) == runs_into_a_loop(book, sender, start)
  claim if result is some(route) { is_branch(book, sender, start, route) and is_loop(route) }
  claim terminates

  spec all = [start] + mentioned(book)

  // An address is cleared once all that it passes mail to are.
  var cleared = Set<Address>()
  var waiting: List<Route> = [[start]]
  while not waiting.is_empty() {
    decreases (
      unreached(all, cleared),
      if waiting.last() is some(last) and cleared.has(end_of(last)) { waiting.size } else { 0 },
      max(2 * book.entries.size + 3 - (waiting.last()?.size else 0), 0),
    )
    invariant every route in waiting {
      is_branch(book, sender, start, route) and all.has(end_of(route))
    }

    invariant every address in cleared { not runs_into_a_loop(book, sender, address) }
    invariant cleared.has(start) or (waiting.size > 0 and waiting[0] == [start])

    route = copy waiting[waiting.size - 1]
    if is_loop(route) {
      proof looping_route_runs_into_a_loop(book, sender, route)
      return route
    }

    here = end_of(route)
    if cleared.has(here) {
      waiting.pop()
      continue
    }

    onward = next_hops(book, sender, here).filter(next => not cleared.has(next))
    if onward.is_empty() {
      proof loops_lie_ahead(book, sender, here)
      spec earlier = cleared
      cleared.add(here)
      proof fewer_are_unreached(all, earlier, cleared, here)
    } else {
      proof next_hops_are_mentioned(book, sender, here)
      proof routes_without_loops_are_short(book, sender, route)
      waiting.append(onward.reversed().map(next => route + [next]))
      prove waiting[waiting.size - 1] == route + [onward[0]] and not cleared.has(onward[0])
      prove route.size <= 2 * book.entries.size + 2
    }
  }

  none
}

pub proof fn looping_route_runs_into_a_loop(book: Book, sender: Sender, route: Route) {
  require is_open(book, sender, route) and is_loop(route)

  claim runs_into_a_loop(book, sender, route[0])
}

// Mail to an address only runs into a loop if mail to one of its next hops does.
proof fn loops_lie_ahead(book: Book, sender: Sender, start: Address) {
  require every next in next_hops(book, sender, start) { not runs_into_a_loop(book, sender, next) }

  claim not runs_into_a_loop(book, sender, start)

  prove every route: Route {
    if route[0] == start and is_open(book, sender, route) and is_loop(route) {
      runs_into_a_loop(book, sender, route[1])
    }
  } by {
    // A route that comes back to its start can go round again.
    if end_of(route) == start {
      looping_route_runs_into_a_loop(book, sender, route[1..] + [route[1]])
    } else {
      looping_route_runs_into_a_loop(book, sender, route[1..])
    }
  }
}

// Branches may enter one loop at different addresses, so each is turned to the same start.
fn turned_loop(route: Route) -> List<Address> {
  claim goes_round(route, result)

  var stops = looping_part(route)[1..].list()
  stops.rotate_left(stops.find_min_by(address => "{address}") else panic("a loop isn't empty"))
  stops
}
