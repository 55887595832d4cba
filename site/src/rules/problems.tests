import ./helpers { at, book_of, link }

test "dead links, empty groups and loops are found" {
  book = book_of([
    "group team gone idle ann",
    "group idle",
    "forward ann bo",
    "forward bo ann",
    "mailbox cy cy",
  ])
  problems = problems_in(book)
  expect problems.size == 4
  expect problems[..2] == [Problem.dead_link(link("team", "gone")), Problem.nobody(at("idle"))]
  expect problems.has(:circle([at("ann"), at("bo")])) and problems.has(:circle([at("cy")]))
}

test "a link that a catch-all takes isn't dead, though it may loop" {
  expect problems_in(book_of(["group team gone", "catch_all * ann", "mailbox ann"])).is_empty()
  expect problems_in(book_of(["catch_all * gone"])) == [Problem.circle([at("*"), at("gone")])]
}

test "a loop is only mended once it has gone altogether" {
  book = book_of(["group ann bo cy", "alias bo ann", "mailbox cy ann"])
  smaller = book.without_link(link("cy", "ann"))
  expect missing_from(problems_in(book), problems_in(smaller)).is_empty()
  expect missing_from(problems_in(smaller), problems_in(book)).is_empty()
  expect missing_from(
    problems_in(smaller),
    problems_in(smaller.without_link(link("bo", "ann"))),
  ).size == 1
}
