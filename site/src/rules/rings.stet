// The loops that a change makes or breaks, whoever sends to them.
import ./address { Address, has_repeats }
import ./book { Book, Link }
import ./journey { follow_first_copies, leads_to, route_leads_to_its_end }
import ./routing { next_hops, passes }

// A loop's addresses, in the order that mail goes round them.
pub type Ring = List<Address> where it.size > 0

spec fn link_at(ring: Ring, at: Int) -> Link {
  Link { from: ring[at], to: ring[if at + 1 == ring.size { 0 } else { at + 1 }] }
}

spec fn is_ring(book: Book, ring: Ring) -> Bool {
  not has_repeats(ring)
    and every at in 0..ring.size { passes(book, :unrestricted, link_at(ring, at)) }
}

spec fn is_on(link: Link, ring: Ring) -> Bool {
  any at in 0..ring.size { link_at(ring, at) == link }
}

spec fn is_on_a_ring(book: Book, link: Link) -> Bool {
  any ring: Ring { is_ring(book, ring) and is_on(link, ring) }
}

// Returns a shortest loop through each link that `book` has and `other` doesn't.
pub fn rings_only_in(book: Book, other: Book) -> List<Ring> {
  // Each loop that's named is really in the one book, and not in the other.
  claim every ring in result { is_ring(book, ring) and not is_ring(other, ring) }

  // No loop is made or broken without a word: each link that does so is on a loop that's named.
  claim every link: Link {
    if is_on_a_ring(book, link) and not passes(other, :unrestricted, link) {
      result.any(named => is_on(link, named))
    }
  }

  (addresses, links) = (book.addresses(), links_only_in(book, other))
  var rings = Set<Ring>()
  for done, link in links {
    invariant every ring in rings { is_ring(book, ring) and not is_ring(other, ring) }
    invariant every earlier in links[..done] {
      if is_on_a_ring(book, earlier) {
        any ring in rings { is_on(earlier, ring) }
      }
    }

    if shortest_ring(book, link) is some(ring) { rings.add(turned(ring, addresses)) }
  }

  // Mail comes to each address of a loop from the one before, so the book mentions them all.
  prove every ring: Ring {
    every at in 0..ring.size {
      if is_ring(book, ring) {
        passes(book, :unrestricted, link_at(ring, if at == 0 { ring.size - 1 } else { at - 1 }))
          and book.mentions(ring[at])
      }
    }
  }

  rings.into_list()
}

fn links_only_in(book: Book, other: Book) -> List<Link> {
  claim every link: Link {
    result.has(link)
      == (book.mentions(link.from)
        and passes(book, :unrestricted, link)
        and not passes(other, :unrestricted, link))
  }

  addresses = book.addresses()
  var links = List<Link>()
  for done, from in addresses {
    invariant every link: Link {
      links.has(link)
        == (addresses[..done].has(link.from)
          and passes(book, :unrestricted, link)
          and not passes(other, :unrestricted, link))
    }

    shared = Set.of(next_hops(other, :unrestricted, from))
    own = next_hops(book, :unrestricted, from).filter(to => not shared.has(to))
    links.append(own.map(to => Link { from, to }))
  }

  links
}

fn shortest_ring(book: Book, link: Link) -> Ring? {
  proved require passes(book, :unrestricted, link)

  claim if result is some(ring) { is_ring(book, ring) and is_on(link, ring) }
  claim if is_on_a_ring(book, link) { result is not none }

  prove every ring: Ring {
    every at in 0..ring.size {
      if is_ring(book, ring) and link_at(ring, at) == link {
        leads_to(book, :unrestricted, link.to, link.from)
      }
    }
  } by {
    route_leads_to_its_end(book, :unrestricted, ring[at + 1..] + ring[..at + 1])
  }

  follow_first_copies(book, :unrestricted, link.to).routes_to(link.from).first()
}

// A loop starts at whichever of its addresses comes first in the book, whatever link it's found by.
fn turned(ring: Ring, addresses: [Address]) -> Ring {
  claim result.size == ring.size and has_repeats(result) == has_repeats(ring)
  claim every link: Link { is_on(link, result) == is_on(link, ring) }

  first = addresses.filter_map(it => ring.find(it)).first() else panic("a loop is in its book")
  ring[first..] + ring[..first]
}
