import ./helpers { at, book_of }
import ./journey { follow }

test "a second branch to an address is told apart from a loop, and then goes on as one" {
  book = book_of([
    "group team east west",
    "alias east hub",
    "alias west hub",
    "group hub team ann",
    "mailbox ann",
  ])
  journey = follow(book, :stranger, at("team"))
  expect hop_count(journey) == 4
  expect arrivals_on(journey, 1) == [Arrival { from: none, at: at("team"), visit: :first }]
  expect arrivals_on(journey, 3).map(it => it.visit) == [Visit.first, Visit.again]
  expect arrivals_on(journey, 4).map(it => (it.at.name, it.visit))
    == [("team", Visit.looped), ("ann", Visit.first)]
  expect arrivals_on(journey, 5).is_empty()
}
