import ./helpers { Name, Sketches, at, book_of, names, sender_of, sketched, tangle }
import ./model { plain_routes }
import ./routing { drops_tag }

fn routes_of(book: Book, start: Str, sender: Sender = :stranger) -> List<Text> {
  follow(book, sender, at(start)).routes.map(route => names(route))
}

test "a catch-all takes unknown names, at any hop" {
  book = book_of(["catch_all * desk", "mailbox desk", "group team gone"])
  expect routes_of(book, "typo") == ["typo", "typo *", "typo * desk"]
  expect routes_of(book, "team").last() == "team gone * desk"
  expect routes_of(book, "typo@b.example") == ["typo"]
}

test "a catch-all doesn't take what an exact address refuses, or has nobody for" {
  book = book_of(["catch_all * desk", "mailbox desk", "group board desk | boss", "group idle"])
  expect routes_of(book, "board") == ["board"]
  expect routes_of(book, "idle") == ["idle"]
  expect routes_of(book, "board", sender: :known(at("boss"))) == ["board", "board desk"]
}

test "a tag is dropped at any hop, and before a catch-all is tried" {
  book = book_of(["catch_all * desk", "mailbox desk", "mailbox ann", "group team ann+x"])
  expect routes_of(book, "ann+x+y") == ["ann+x+y", "ann+x+y ann"]
  expect routes_of(book, "team+").last() == "team+ team ann+x ann"
  expect routes_of(book, "ann+x@b.example") == ["ann+x"]
}

test "a tagged address with no plain address in the book is unknown" {
  book = book_of(["catch_all * desk", "mailbox desk", "mailbox +ann", "alias gone+x desk"])
  name = each("typo+x", "+desk", "+ann+x", "gone+x+y", "*+x")
  expect routes_of(book, name) == [name, "{name} *", "{name} * desk"]
  expect not drops_tag(book, at(name))
}

test "a tagged address with its own entry keeps its tag, even if it refuses or has nobody" {
  book = book_of(["mailbox ann", "mailbox bo", "alias ann+x bo | boss", "group ann+y"])
  expect routes_of(book, "ann+x", sender: :known(at("boss"))) == ["ann+x", "ann+x bo"]
  expect routes_of(book, "ann+x", sender: :known(at("boss+x"))) == ["ann+x"]
  expect routes_of(book, "ann+y") == ["ann+y"]
}

test "a mailbox that forwards to its own tagged address loops" {
  book = book_of(["forward ann ann+x"])
  expect routes_of(book, "ann").last() == "ann ann+x ann"
  expect routes_of(book, "ann+x").last() == "ann+x ann ann+x"
}

test "a loop stops its own branch, and no other" {
  book = book_of(["group team ann cy", "forward ann bo", "forward bo ann", "mailbox cy"])
  expect routes_of(book, "team")
    == ["team", "team ann", "team cy", "team ann bo", "team ann bo ann"]
}

test "a catch-all that points at an unknown name loops" {
  expect routes_of(book_of(["catch_all * gone"]), "typo").last() == "typo * gone *"
}

test "two routes that meet aren't a loop" {
  book = book_of(["group team east west", "alias east ann", "alias west ann", "mailbox ann"])
  expect not follow(book, :stranger, at("team")).routes.any(is_loop)
}

test "thirty groups that contain each other are followed to the end" {
  journey = follow(tangle(30), :stranger, at("g0"))
  expect journey.reached.size == 31 and not journey.has_every_route
  expect journey.routes.size < 2 * route_limit
}

test "each route is listed once, with the shortest first" (
  sketches: Sketches,
  from: Name?,
  to: Name,
) {
  (book, sender) = (sketched(sketches), sender_of(from))
  expected = plain_routes(book, sender, [sketches.place(to)]).sorted_by(route => route.size)
  journey = follow(book, sender, sketches.place(to))
  expect journey.has_every_route
  expect journey.routes.map(route => route.list()) == expected
}
