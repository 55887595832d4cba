// The loops that a change makes or breaks, whoever sends to them.
import ./address { Address, has_repeats }
import ./book { Book, Link }
import ./problems { missing_from, problems_in }
import ./routing { next_hops }

// A loop's addresses, in the order that mail goes round them.
pub type Ring = List<Address> where it.size > 0

spec fn link_at(ring: Ring, at: Int) -> Link {
  Link { from: ring[at], to: ring[if at + 1 == ring.size { 0 } else { at + 1 }] }
}

// Falling to a catch-all counts as a link.
spec fn passes_along(book: Book, link: Link) -> Bool {
  next_hops(book, :unrestricted, link.from).has(link.to)
}

spec fn is_ring(book: Book, ring: Ring) -> Bool {
  not has_repeats(ring) and every at in 0..ring.size { passes_along(book, link_at(ring, at)) }
}

spec fn is_on(link: Link, ring: Ring) -> Bool {
  any at in 0..ring.size { link_at(ring, at) == link }
}

spec fn is_on_a_ring(book: Book, link: Link) -> Bool {
  any ring: Ring { is_ring(book, ring) and is_on(link, ring) }
}

// Returns a shortest loop through each link that `book` has and `other` doesn't.
pub fn rings_only_in(book: Book, other: Book) -> List<Ring> {
  // Each loop that's named is really in the one book, and not in the other.
  claim every ring in result { is_ring(book, ring) and not is_ring(other, ring) }

  // No loop is made or broken without a word: each link that does so is on a loop that's named.
  claim every link: Link {
    if is_on_a_ring(book, link) and not passes_along(other, link) {
      result.any(named => is_on(link, named))
    }
  }

  missing_from(problems_in(book), problems_in(other))
    .filter_map(problem => if problem is :circle(group) { Ring.of(copy group) } else { none })
}
