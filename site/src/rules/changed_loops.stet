// The loops that a change makes or breaks, whoever sends to them. message_loops.stet has those
// that one message runs into.
import ./address { Address, has_repeats }
import ./book { Book, Link }
import ./journey { follow_first_copies, leads_to, route_leads_to_its_end }
import ./routing { next_hops, passes }

// A loop's stops, in the order that mail goes round them.
pub type Loop = List<Address> where it.size > 0

spec fn link_at(stops: Loop, at: Int) -> Link {
  Link { from: stops[at], to: stops[if at + 1 == stops.size { 0 } else { at + 1 }] }
}

spec fn has_loop(book: Book, stops: Loop) -> Bool {
  not has_repeats(stops)
    and every at in 0..stops.size { passes(book, :unrestricted, link_at(stops, at)) }
}

spec fn is_on(link: Link, stops: Loop) -> Bool {
  any at in 0..stops.size { link_at(stops, at) == link }
}

spec fn is_on_a_loop(book: Book, link: Link) -> Bool {
  any stops: Loop { has_loop(book, stops) and is_on(link, stops) }
}

// Returns a shortest loop through each link that `book` has and `other` doesn't.
pub fn loops_only_in(book: Book, other: Book) -> List<Loop> {
  // Each loop that's named is really in the one book, and not in the other.
  claim every stops in result { has_loop(book, stops) and not has_loop(other, stops) }

  // No loop is made or broken without a word: each link that does so is on a loop that's named.
  claim every link: Link {
    if is_on_a_loop(book, link) and not passes(other, :unrestricted, link) {
      result.any(named => is_on(link, named))
    }
  }

  (addresses, links) = (book.addresses(), links_only_in(book, other))
  var loops = Set<Loop>()
  for done, link in links {
    invariant every stops in loops { has_loop(book, stops) and not has_loop(other, stops) }
    invariant every earlier in links[..done] {
      if is_on_a_loop(book, earlier) {
        any stops in loops { is_on(earlier, stops) }
      }
    }

    found = shortest_loop(book, link) else continue
    named = turned(found, addresses)

    // Without this step, it takes a long search to see that turning a loop leaves it one.
    prove every at in 0..named.size { is_on(link_at(named, at), found) }
    loops.add(named)
  }

  // Mail comes to each address of a loop from the one before, so the book mentions them all.
  prove every stops: Loop {
    every at in 0..stops.size {
      if has_loop(book, stops) {
        passes(book, :unrestricted, link_at(stops, if at == 0 { stops.size - 1 } else { at - 1 }))
          and book.mentions(stops[at])
      }
    }
  }

  loops.into_list()
}

fn links_only_in(book: Book, other: Book) -> List<Link> {
  claim every link: Link {
    result.has(link)
      == (book.mentions(link.from)
        and passes(book, :unrestricted, link)
        and not passes(other, :unrestricted, link))
  }

  addresses = book.addresses()
  var links = List<Link>()
  for done, from in addresses {
    invariant every link: Link {
      links.has(link)
        == (addresses[..done].has(link.from)
          and passes(book, :unrestricted, link)
          and not passes(other, :unrestricted, link))
    }

    shared = Set.of(next_hops(other, :unrestricted, from))
    own = next_hops(book, :unrestricted, from).filter(to => not shared.has(to))
    links.append(own.map(to => Link { from, to }))
  }

  links
}

fn shortest_loop(book: Book, link: Link) -> Loop? {
  proved require passes(book, :unrestricted, link)

  claim if result is some(stops) { has_loop(book, stops) and is_on(link, stops) }
  claim if is_on_a_loop(book, link) { result is not none }

  prove every stops: Loop {
    every at in 0..stops.size {
      if has_loop(book, stops) and link_at(stops, at) == link {
        leads_to(book, :unrestricted, link.to, link.from)
      }
    }
  } by {
    route_leads_to_its_end(book, :unrestricted, stops[at + 1..] + stops[..at + 1])
  }

  follow_first_copies(book, :unrestricted, link.to).routes_to(link.from).first()
}

// A loop starts at whichever of its addresses comes first in the book, whatever link it's found by.
fn turned(stops: Loop, addresses: [Address]) -> Loop {
  claim result.size == stops.size and has_repeats(result) == has_repeats(stops)
  claim every link: Link { is_on(link, result) == is_on(link, stops) }

  first = addresses.filter_map(it => stops.find(it)).first() else panic("a loop is in its book")
  stops[first..] + stops[..first]
}
