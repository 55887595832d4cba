import json
import ./address { address }
import ./helpers { Name, Sketches, sketched }

fn small_book() -> Book {
  var book = Book()
  book.put(address("team@a.example"), Entry {
    kind: :group,
    targets: [address("ann@a.example"), address("gone@a.example")],
    restriction: :only([address("*@a.example")]),
  })

  book.put(address("ann@a.example"), Entry { kind: :mailbox, note: "Ann" })
  book
}

test "removing a link leaves the group's other members" {
  book = small_book()
    .without_link(Link { from: address("team@a.example"), to: address("ann@a.example") })
  expect book.entries[address("team@a.example")].targets == [address("gone@a.example")]
}

test "removing links together is the same as removing each in turn" (
  sketches: Sketches,
  pairs: List<(Name, Name)>,
) {
  (book, links) = (
    sketched(sketches),
    pairs.map(((from, to)) => Link { from: sketches.place(from), to: sketches.place(to) }),
  )
  var in_turn = copy book
  for one in links { in_turn = in_turn.without_link(one) }
  expect json.encode(book.without_links(links)) == json.encode(in_turn)
}

test "a deleted address is still mentioned by what links to it" {
  book = small_book().without_address(address("ann@a.example"))
  expect book.mailboxes().is_empty()
  expect book.addresses().map(it => it.name) == ["team", "ann", "gone"]
}

test "a book is read back as it was saved" {
  expect json.try_decode<Book>(json.encode(small_book())) == small_book()
}

test "a saved book that breaks the rules isn't read" {
  saved = json.encode(small_book())
  expect json.try_decode<Book>(saved.replace("gone@", "*@")) is none
  expect json.try_decode<Book>(saved.replace("gone@", "ann@")) is none
  expect json.try_decode<Book>(saved.replace("group", "catch_all")) is none
}

test "any book is read back as it was saved, in the same order" (sketches: Sketches, note: Text) {
  var book = sketched(sketches)
  book.put(address("o'neil+news@c.example"), Entry { kind: :mailbox, note })
  read = json.decode<Book>(json.pretty(json.encode(book)))
  expect read == book and read.entries.keys() == book.entries.keys()
}

test "a file with one address spelled two ways isn't read, since an entry or a link would be lost" {
  saved = json.encode(small_book())
  expect json.try_decode<Book>(saved.replace("team@", "TEAM@")) == small_book()
  expect json.try_decode<Book>(saved.replace("team@", "ANN@")) is none
  expect json.try_decode<Book>(saved.replace("gone@", "ANN@")) is none
}
