import ./helpers {
  Name, Sketches, addresses_to_try, at, book_of, names, sender_of, sketched, tangle,
}
import ./message_loops { looping_part }
import ./model { comes_back, is_tagged_for, plain_routes }

test "a mailbox that's reached three ways is one delivery, with three routes" {
  book = book_of(["group team ann east west", "alias east ann", "forward west ann", "mailbox ann"])
  [delivery] = outcome_of(book, :stranger, at("team")).deliveries else panic("expected one")
  expect delivery.routes.map(route => names(route))
    == ["team ann", "team east ann", "team west ann"]
}

test "mailboxes that forward to each other and keep copies each get one" {
  outcome = outcome_of(book_of(["mailbox ann bo", "mailbox bo ann"]), :stranger, at("ann"))
  expect outcome.deliveries.map(it => (it.mailbox.name, it.routes.size)) == [("ann", 1), ("bo", 1)]
  expect outcome.loops.map(route => names(route)) == ["ann bo ann"]
}

test "a loop that's entered at two places is one loop" {
  book = book_of(["group team ann bo cy", "forward ann bo", "forward bo ann", "mailbox cy cy"])
  outcome = outcome_of(book, :stranger, at("team"))
  expect outcome.loops.map(route => names(looping_part(route))) == ["cy cy", "ann bo ann"]
  expect outcome.deliveries.map(it => it.mailbox) == [at("cy")]
}

test "each kind of bounce is told apart" {
  book =
    book_of(["group team gone idle board", "group idle", "group board ann | boss", "mailbox ann"])
  bounces = outcome_of(book, :stranger, at("team")).bounces
  expect bounces.map(it => (it.address.name, it.why))
    == [("gone", Bounce.unknown), ("idle", Bounce.empty), ("board", Bounce.refused)]
}

test "each mailbox that misses out has its reason" {
  book = book_of([
    "group team board bo di", "group board ann | boss",
    "mailbox ann", "forward bo ann@b.example", "mailbox cy", "mailbox di | boss",
  ])

  expect outcome_of(book, :stranger, at("team")).missed.map(it => it.why)
    == [Miss.blocked(at("board")), Miss.passed_on, Miss.unlinked, Miss.blocked(at("di"))]
}

test "a restriction on one route doesn't stop delivery by another" {
  book = book_of(["group team board ann", "group board ann | boss", "mailbox ann"])
  outcome = outcome_of(book, :stranger, at("team"))
  expect outcome.deliveries.map(it => it.routes.size) == [1] and outcome.missed.is_empty()
}

test "a tangle that's past the limit still delivers" {
  expect outcome_of(tangle(12), :stranger, at("g0")).deliveries.map(it => it.mailbox) == [at("ann")]
}

test "a message is never lost without a word" (sketches: Sketches, from: Name?, to: Name) {
  outcome = outcome_of(sketched(sketches), sender_of(from), sketches.place(to))
  expect outcome.deliveries.size + outcome.bounces.size + outcome.loops.size > 0
}

test "a tagged address with no entry reaches just who its plain address does" (
  sketches: Sketches,
  from: Name?,
) {
  (book, sender) = (sketched(sketches), sender_of(from))
  for tagged in addresses_to_try().filter(it => not book.entries.has(it)) {
    for plain in addresses_to_try().filter(it => is_tagged_for(tagged, it)) {
      expect recipients_of(book, sender, tagged) == recipients_of(book, sender, plain)
    }
  }
}

test "a mailbox's reason for missing out is true" (sketches: Sketches, from: Name?, to: Name) {
  (book, sender) = (sketched(sketches), sender_of(from))
  outcome = outcome_of(book, sender, sketches.place(to))
  for missed in outcome.missed {
    entry = book.entries[missed.mailbox]
    expect match missed.why {
      :unlinked => not follow(book, :unrestricted, sketches.place(to)).reached.has(missed.mailbox)
      :passed_on => not entry.keeps_copy and not entry.targets.is_empty()
      :blocked(by) => outcome.bounces.any(it => it.address == by and it.why == :refused)
    }
  }
}

// A loop is known by its links, whichever address it's entered at.
fn links_round(route: [Address]) -> List<Text> {
  entered = route.find(route[route.size - 1]) else panic("a route has its own end")
  List
    .filled_by(route.size - 1 - entered, n => "{route[entered + n]} {route[entered + n + 1]}")
    .sorted()
}

test "each loop is listed once, by the shortest way into it" (sketches: Sketches, from: Name?) {
  (book, sender) = (sketched(sketches), sender_of(from))
  for name in Name.all {
    looping = plain_routes(book, sender, [sketches.place(name)]).filter(route => comes_back(route))
    by_loop = looping.sorted_by(route => route.size).group_by(route => links_round(route))
    loops = outcome_of(book, sender, sketches.place(name)).loops
    expect loops.map(route => route.list()) == by_loop.map((_, routes) => routes[0])
  }
}

test "the same addresses in another order are another loop" {
  // There are three loops of two groups, and one each way round all three.
  expect outcome_of(tangle(3), :stranger, at("g0")).loops.map(route => names(looping_part(route)))
    == ["g0 g1 g0", "g0 g2 g0", "g0 g1 g2 g0", "g1 g2 g1", "g0 g2 g1 g0"]
}

test "a loop is found behind millions of routes, and none is made up" {
  has_loop = each(true, false)
  forks =
    List.filled_by(30, n => ["group g{n} e{n} w{n}", "alias e{n} g{n + 1}", "alias w{n} g{n + 1}"])
  ends: List<Text> = [
    "group g30 ann bo",
    "forward ann bo",
    if has_loop { "forward bo ann" } else { "mailbox bo" },
  ]
  book = book_of(forks.flat_map(lines => lines.list()) + ends)
  outcome = outcome_of(book, :stranger, at("g0"))
  expect not outcome.journey.has_every_route
  expect outcome.loops.map(route => names(looping_part(route))).join("")
    == if has_loop { "ann bo ann" } else { "" }
}
