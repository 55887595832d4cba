// The loops that a message runs into.
import ./address { Address }
import ./journey { Journey, Route, end_of, is_loop }

// Returns the part of a looping route that goes round, with the same address at both ends.
pub fn ring_of(route: Route) -> [Address] {
  claim 0 < result.size <= route.size and result == route[route.size - result.size..]
  claim result[0] == end_of(route) and not route[..route.size - result.size].has(end_of(route))

  route[route.find(end_of(route)) else panic("a route has its own end")..]
}

// Whether two looping routes go round the same addresses in the same order, wherever they come in.
pub spec fn share_a_ring(one: Route, other: Route) -> Bool {
  any ring: List<Address> { goes_round(one, ring) and goes_round(other, ring) }
}

spec fn goes_round(route: Route, ring: [Address]) -> Bool {
  stops = ring_of(route)[1..]
  any first in 0..stops.size { ring == stops[first..] + stops[..first] }
}

// Returns one route for each loop, however many branches run into it.
pub fn loops_of(journey: Journey) -> List<Route> {
  claim every route in result { journey.routes.has(route) and is_loop(route) }
  claim every route in journey.routes {
    if is_loop(route) { result.any(listed => share_a_ring(listed, route)) }
  }

  var seen = Set<List<Address>>(), loops = List<Route>()
  for done, route in journey.routes {
    invariant every ring in seen { loops.any(listed => goes_round(listed, ring)) }
    invariant every earlier in journey.routes[..done] {
      if is_loop(earlier) {
        any ring in seen { goes_round(earlier, ring) }
      }
    }

    if is_loop(route) and seen.add(turned_ring(route)) { loops.push(route) }
  }

  loops
}

// Branches may enter one ring at different addresses, so each is turned to the same start.
fn turned_ring(route: Route) -> List<Address> {
  claim goes_round(route, result)

  var ring = ring_of(route)[1..].list()
  ring.rotate_left(ring.find_min_by(address => "{address}") else panic("a ring isn't empty"))
  ring
}
