// A journey, told one hop at a time. Hop 1 takes the message from its sender to the first address.
import ./address { Address }
import ./journey { Journey, end_of, is_loop }

pub type Visit =
  | first
  | again   // Another branch got here first.
  | looped  // This branch has been here before.

// `from` is none on the first hop.
pub data Arrival { from: Address?, at: Address, visit: Visit }

pub fn hop_count(journey: Journey) -> Int { journey.routes.map(route => route.size).max() else 0 }

// Branches that make the same move on the same hop are told once.
pub fn arrivals_on(journey: Journey, hop: Int) -> List<Arrival> {
  var seen = Set<Address>(), moves = Set<(Address?, Address, Bool)>(), arrivals = List<Arrival>()
  for route in journey.routes {
    at = end_of(route)
    is_first = seen.add(at)
    if route.size != hop { continue }

    from = route.get(route.size - 2).map(address => copy address)
    if moves.add((from, at, is_loop(route))) {
      arrivals.push(Arrival {
        from,
        at,
        visit: if is_loop(route) { :looped } else if is_first { :first } else { :again },
      })
    }
  }

  arrivals
}
