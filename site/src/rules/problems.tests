import ./helpers { Sketches, addresses_to_try, at, book_of, link, sketched }
import ./model { ends_of, is_tagged_for, plain_routes }

test "dead links, empty groups and loops are found" {
  book = book_of([
    "group team gone idle ann",
    "group idle",
    "forward ann bo",
    "forward bo ann",
    "mailbox cy cy",
  ])
  problems = problems_in(book)
  expect problems.size == 4
  expect problems[..2] == [Problem.dead_link(link("team", "gone")), Problem.nobody(at("idle"))]
  expect problems.has(:knot([at("ann"), at("bo")])) and problems.has(:knot([at("cy")]))
}

test "a link that a catch-all takes isn't dead, though it may loop" {
  expect problems_in(book_of(["group team gone", "catch_all * ann", "mailbox ann"])).is_empty()
  expect problems_in(book_of(["catch_all * gone"])) == [Problem.knot([at("*"), at("gone")])]
}

test "a link to a tagged address is dead only if its plain address is gone too" {
  book = book_of(["group team ann+x gone+x", "mailbox ann"])
  expect problems_in(book) == [Problem.dead_link(link("team", "gone+x"))]
  expect problems_in(book_of(["mailbox ann ann+x"])) == [Problem.knot([at("ann"), at("ann+x")])]
}

test "a loop is made or ended whatever other loops it touches" {
  book = book_of(["group ann bo cy", "alias bo ann", "mailbox cy ann"])
  smaller = book.without_link(link("cy", "ann"))
  expect problems_only_in(book, smaller) == [Problem.loop([at("ann"), at("cy")])]
  expect problems_only_in(smaller, book).is_empty()
  expect problems_only_in(smaller, smaller.without_link(link("bo", "ann")))
    == [Problem.loop([at("ann"), at("bo")])]
}

// Returns where an address's mail can get to in one hop or more, if nothing refuses it.
fn onward_from(book: Book, start: Address) -> Set<Address> {
  ends_of(plain_routes(book, :unrestricted, [start])[1..])
}

test "the book's loops are its groups of addresses that all reach each other" (sketches: Sketches) {
  book = sketched(sketches)
  knots =
    problems_in(book).filter_map(problem => if problem is :knot(group) { copy group } else { none })
  for start in addresses_to_try() {
    mutual = onward_from(book, start).filter(other => onward_from(book, other).has(start))
    own = knots.filter(group => group.has(start))
    expect own.map(group => Set.of(group)) == [mutual].filter(group => not group.is_empty())
    expect own.all(group => group.size == mutual.size)
  }
}

test "each dead link and each address with nobody is flagged once" (sketches: Sketches) {
  book = sketched(sketches)
  var expected = List<Problem>()
  for from, entry in book.entries {
    if entry.kind is not :mailbox and entry.targets.is_empty() { expected.push(:nobody(from)) }
    for to in entry.targets {
      has_plain = book.entries.any((own, _) => is_tagged_for(to, own))
      if not book.entries.has(to) and not has_plain and not book.entries.has(at("*@{to.domain}")) {
        expected.push(:dead_link(Link { from, to }))
      }
    }
  }

  flagged = problems_in(book).filter(problem => problem is not :knot(_))
  expect Set.of(flagged) == Set.of(expected) and flagged.size == expected.size
}

test "a dead link or a bounce is said to end just when the later book is rid of it" (
  before: Sketches,
  after: Sketches,
) {
  (earlier, later) = (sketched(before), sketched(after))
  left = problems_in(later)
  expect problems_only_in(earlier, later).filter(problem => problem is not :loop(_))
    == problems_in(earlier).filter(problem => problem is not :knot(_) and not left.has(problem))
}
