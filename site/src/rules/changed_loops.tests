import ./helpers { Name, Sketch, Sketches, addresses_to_try, at, book_of, link, names, sketched }
import ./model { plain_routes }

fn links_round(stops: [Address]) -> Set<Link> {
  Set.of(List.filled_by(stops.size, n => Link { from: stops[n], to: stops[(n + 1) % stops.size] }))
}

// Returns the links of every way round, once for each address that it could start at.
fn plain_loops(book: Book) -> List<Set<Link>> {
  addresses_to_try()
    .flat_map(start => plain_routes(book, :unrestricted, [start]))
    .filter(route => route.size > 1 and route[0] == route[route.size - 1])
    .map(route => links_round(route[1..]))
}

fn expect_one_shortest_loop_for_each_link(book: Book, other: Book) {
  named = loops_only_in(book, other).map(stops => links_round(stops))
  loops = plain_loops(book)
  changed = Set.of(loops.flat_map(links => links.keys()))
    .filter(it => not plain_routes(other, :unrestricted, [it.from]).has([it.from, it.to]))

  var wanted = List<Set<Link>>()
  for one in changed {
    through = loops.filter(links => links.has(one))
    least = through.map(links => links.size).min()
    shortest = through.filter(links => links.size == least)
    expect named.any(links => shortest.has(links))
    wanted.append(shortest)
  }

  expect named.all(links => wanted.has(links) and named.count(it => it == links) == 1)
  expect named.size <= changed.size
}

test "between any two books, each changed link has a shortest loop, and none is there twice" (
  book: Sketches,
  other: Sketches,
) {
  expect_one_shortest_loop_for_each_link(sketched(book), sketched(other))
}

test "and so it is when one entry is added, edited or removed" (
  sketches: Sketches,
  name: Name,
  edited: Sketch?,
) {
  var later = sketches
  later.entries[Int(name)] = edited
  expect_one_shortest_loop_for_each_link(sketched(sketches), sketched(later))
  expect_one_shortest_loop_for_each_link(sketched(later), sketched(sketches))
}

fn loops_lost(book: Book, after: Book) -> List<Text> {
  loops_only_in(book, after).map(stops => names(stops))
}

test "a link that's on several loops gets just one of the shortest" {
  book =
    book_of(["alias ann bo", "group bo far cy di", "alias far cy", "alias cy ann", "alias di ann"])
  expect loops_lost(book, book.without_link(link("ann", "bo"))) == ["ann bo cy"]
}

test "falling to a catch-all is a link, which a new address or a lost catch-all breaks" {
  book = book_of(["catch_all * team", "group team gone | boss"])
  filled = book_of(["catch_all * team", "group team gone | boss", "mailbox gone"])
  expect loops_lost(book, each(filled, book.without_address(at("*")))) == ["* team gone"]
}
