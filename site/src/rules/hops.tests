import ./helpers { Name, Sketches, at, book_of, sender_of, sketched }
import ./journey { follow }
import ./model { comes_back, ends_of, plain_routes }

test "a second branch to an address is told apart from a loop, and then goes on as one" {
  book = book_of([
    "group team east west",
    "alias east hub",
    "alias west hub",
    "group hub team ann",
    "mailbox ann",
  ])
  journey = follow(book, :stranger, at("team"))
  expect hop_count(journey) == 4
  expect arrivals_on(journey, 1) == [Arrival { from: none, at: at("team"), visit: :first }]
  expect arrivals_on(journey, 3).map(it => it.visit) == [Visit.first, Visit.again]
  expect arrivals_on(journey, 4).map(it => (it.at.name, it.visit))
    == [("team", Visit.looped), ("ann", Visit.first)]
  expect arrivals_on(journey, 5).is_empty()
}

test "the story tells each hop's moves once, and each address is new once" (
  sketches: Sketches,
  from: Name?,
  to: Name,
) {
  (book, sender) = (sketched(sketches), sender_of(from))
  (journey, routes) =
    (follow(book, sender, sketches.place(to)), plain_routes(book, sender, [sketches.place(to)]))
  var seen = Set<Address>()
  for hop in 1..=hop_count(journey) + 1 {
    moves = Set.of(routes.filter(route => route.size == hop).map(route => {
      (route[..hop - 1].last().map(address => copy address), route[hop - 1], comes_back(route))
    }))

    arrivals = arrivals_on(journey, hop)
    expect Set.of(arrivals.map(it => (it.from, it.at, it.visit is :looped))) == moves
    expect arrivals.size == moves.size and arrivals.is_empty() == (hop > hop_count(journey))
    for arrival in arrivals { expect (arrival.visit is :first) == seen.add(arrival.at) }
  }

  expect seen == ends_of(routes)
}
