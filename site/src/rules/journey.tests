import ./helpers { Name, Sketches, at, book_of, names, sender_of, sketched, tangle }
import ./model { plain_routes }

fn routes_of(book: Book, start: Str, sender: Sender = :stranger) -> List<Text> {
  follow(book, sender, at(start)).routes.map(route => names(route))
}

test "a catch-all takes unknown names, at any hop" {
  book = book_of(["catch_all * desk", "mailbox desk", "group team gone"])
  expect routes_of(book, "typo") == ["typo", "typo *", "typo * desk"]
  expect routes_of(book, "team").last() == "team gone * desk"
  expect routes_of(book, "typo@b.example") == ["typo"]
}

test "a catch-all doesn't take what an exact address refuses, or has nobody for" {
  book = book_of(["catch_all * desk", "mailbox desk", "group board desk | boss", "group idle"])
  expect routes_of(book, "board") == ["board"]
  expect routes_of(book, "idle") == ["idle"]
  expect routes_of(book, "board", sender: :known(at("boss"))) == ["board", "board desk"]
}

test "a loop stops its own branch, and no other" {
  book = book_of(["group team ann cy", "forward ann bo", "forward bo ann", "mailbox cy"])
  expect routes_of(book, "team")
    == ["team", "team ann", "team cy", "team ann bo", "team ann bo ann"]
}

test "a catch-all that points at an unknown name loops" {
  expect routes_of(book_of(["catch_all * gone"]), "typo").last() == "typo * gone *"
}

test "two routes that meet aren't a loop" {
  book = book_of(["group team east west", "alias east ann", "alias west ann", "mailbox ann"])
  expect not follow(book, :stranger, at("team")).routes.any(is_loop)
}

test "thirty groups that contain each other are followed to the end" {
  journey = follow(tangle(30), :stranger, at("g0"))
  expect journey.reached.size == 31 and not journey.has_every_route
  expect journey.routes.size < 2 * route_limit
}

test "each route is listed once, with the shortest first" (
  sketches: Sketches,
  from: Name?,
  to: Name,
) {
  (book, sender) = (sketched(sketches), sender_of(from))
  expected = plain_routes(book, sender, [at(to.text)]).sorted_by(route => route.size)
  journey = follow(book, sender, at(to.text))
  expect journey.has_every_route
  expect journey.routes.map(route => route.list()) == expected
}
