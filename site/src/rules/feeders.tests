import ./helpers { Name, Sketches, at, book_of, names, sender_of, sketched }
import ./outcome { outcome_of }

test "a mailbox is fed by itself, its aliases, their groups, a catch-all and the names it catches" {
  book = book_of([
    "group team old gone",
    "alias old ann",
    "catch_all * ann",
    "mailbox ann",
    "alias other bo",
    "mailbox bo",
  ])

  feeders = feeders_of(book, :stranger, at("ann"))
  expect names(feeders.map(it => it.address)) == "ann old * team gone"
  expect feeders[3].routes.map(route => names(route)) == ["team old ann", "team gone * ann"]
}

test "an address that refuses the sender is still listed, as blocked" {
  book = book_of(["alias all board", "group board ann | boss", "mailbox ann"])
  feeders = feeders_of(book, :stranger, at("ann"))
  expect feeders.map(it => it.miss) == [none, Miss.blocked(at("board")), Miss.blocked(at("board"))]
  expect feeders[2].routes.map(route => names(route)) == ["all board ann"]
  expect feeders_of(book, :known(at("boss")), at("ann")).all(it => it.miss is none)
}

test "a mailbox that keeps no copy gets nothing from what feeds it" {
  book = book_of(["alias old ann", "forward ann bo", "mailbox bo"])
  expect feeders_of(book, :stranger, at("ann")).map(it => it.miss)
    == [Miss.passed_on, Miss.passed_on]
}

test "backward and forward show the same routes" (sketches: Sketches, from: Name?, to: Name) {
  (book, sender) = (sketched(sketches), sender_of(from))
  for feeder in feeders_of(book, sender, sketches.place(to)) {
    deliveries = outcome_of(book, sender, feeder.address).deliveries
    forward = deliveries.first_where(it => it.mailbox == sketches.place(to))
    expect if forward is some(delivery) {
      delivery.routes == feeder.routes
    } else {
      feeder.miss is not none
    }

    expect not feeder.routes.is_empty()
  }
}
