import ./audience { Condition }
import ./book { Entry, Link }
import ./change { Filing, Removal, apply }
import ./helpers {
  Name, Sketches, addresses_to_try, at, book_of, is_meant_by, link, sender_of, senders_to_try,
  sketched, tangle,
}
import ./journey { follow }
import ./model { ends_of, is_tagged_for, plain_deliveries, plain_recipients }
import ./spared { Spared, spared_by_other_routes }

fn lines(affected: [Affected]) -> List<Text> {
  affected.flat_map(it => {
    it.sources.map(
      source => "{it.mailbox.name}: {source.address.name} {source.condition}".trim().text()
    )
  })
}

fn removing(book: Book, from: Str, to: Str) -> Impact {
  impact_of(book, book.without_link(link(from, to)))
}

fn sparing(book: Book, from: Str, to: Str) -> Spared {
  spared_by_other_routes(book, book.without_link(link(from, to)))
}

test "cutting a nested group affects everyone below it, from every address above it" {
  book = book_of([
    "alias old team",
    "group team east bo",
    "group east ann bo cy",
    "mailbox ann",
    "mailbox bo",
    "mailbox cy",
  ])

  impact = removing(book, "team", "east")
  expect lines(impact.losers) == ["ann: old", "ann: team", "cy: old", "cy: team"]
  expect impact.gainers.is_empty()
  expect lines(sparing(book, "team", "east").rows) == ["bo: old", "bo: team"]
}

test "a mailbox that loses its last forwarding rule starts to keep its mail" {
  impact = removing(book_of(["forward ann bo", "mailbox bo"]), "ann", "bo")
  expect lines(impact.losers) == ["bo: ann"] and lines(impact.gainers) == ["ann: ann"]
}

test "deleting an address hands its mail to the catch-all" {
  book = book_of(["alias old ann", "catch_all * bo", "mailbox ann", "mailbox bo"])
  impact = impact_of(book, book.without_address(at("old")))
  expect lines(impact.losers) == ["ann: old"] and lines(impact.gainers) == ["bo: old"]
}

test "a loss that only some senders would see says which" {
  book = book_of(["group team ann board", "group board ann | boss *@b.example", "mailbox ann"])
  expect lines(removing(book, "board", "ann").losers)
    == ["ann: board when it’s from boss@a.example or anyone at b.example"]
  expect lines(removing(book, "team", "ann").losers)
    == ["ann: team unless it’s from boss@a.example or anyone at b.example"]
}

test "a named sender who's an exception to their domain is mentioned" {
  book = book_of(["group team ann board | *", "group board ann | boss", "mailbox ann"])
  expect lines(removing(book, "team", "ann").losers)
    == ["ann: team when it’s from anyone at a.example (other than boss@a.example)"]
}

test "a link that only leads round a loop spares nobody" {
  book = book_of(["group team ann bo", "forward ann team", "mailbox bo", "catch_all * bo"])
  expect sparing(book, "ann", "team").rows.is_empty()
}

test "the preview is what then happens" (before: Sketches, after: Sketches, from: Name?, to: Name) {
  (earlier, later, sender) = (sketched(before), sketched(after), sender_of(from))
  start = before.place(to)
  listed_as = looked_up_as([earlier, later], start)
  impact = impact_of(earlier, later)
  (was, now) = (recipients_of(earlier, sender, start), recipients_of(later, sender, start))

  for mailbox in earlier.mailboxes() + later.mailboxes() {
    expect_listed(impact.losers, mailbox, listed_as, was.has(mailbox) and not now.has(mailbox))
    expect_listed(impact.gainers, mailbox, listed_as, now.has(mailbox) and not was.has(mailbox))
  }
}

// What happens for this sender has to be listed, and what's listed for all senders has to happen.
fn expect_listed(affected: [Affected], mailbox: Address, start: Address, happens: Bool) {
  sources = affected.filter(it => it.mailbox == mailbox).flat_map(it => it.sources)
  source = sources.first_where(it => it.address == start)
  expect if happens { source is not none } else { source?.condition != Condition.always }
}

// A name that neither book mentions is looked up as its plain address, or failing that, as "any
// unknown name at" its domain.
fn looked_up_as(books: [Book], start: Address) -> Address {
  mentioned =
    books.flat_map(book => book.entries.keys() + book.entries.values().flat_map(it => it.targets))
  if mentioned.has(start) { return start }
  mentioned.first_where(it => is_tagged_for(start, it)) else at("*@{start.domain}")
}

// Returns the mailboxes that a reader of these rows would think of, for one message.
fn as_read(rows: [Affected], books: [Book], sender: Sender, start: Address) -> Set<Address> {
  wanted = looked_up_as(books, start)
  read = rows.filter(
    row => row.sources.any(it => it.address == wanted and is_meant_by("{it.condition}", sender))
  )
  Set.of(read.map(row => row.mailbox))
}

test "a preview's words are true of every sender and address" (before: Sketches, after: Sketches) {
  books = [sketched(before), sketched(after)]
  impact = impact_of(books[0], books[1])
  for sender in senders_to_try() {
    for start in addresses_to_try() {
      (was, now) =
        (plain_recipients(books[0], sender, start), plain_recipients(books[1], sender, start))
      expect as_read(impact.losers, books, sender, start) == was.filter(it => not now.has(it))
      expect as_read(impact.gainers, books, sender, start) == now.filter(it => not was.has(it))
    }
  }
}

fn removals_from(book: Book) -> List<Removal> {
  book.entries.keys().flat_map(from => {
    [Removal.address(from)] + book.entries[from].targets.map(to => Removal.link(Link { from, to }))
  })
}

fn goes_through(route: [Address], removal: Removal) -> Bool {
  match removal {
    :address(removed) => route.has(removed)
    :link(link) => route.find(link.from) is some(stop) and route.get(stop + 1) == link.to
  }
}

test "all who get mail by way of what's removed either stop getting it or still get it" (
  sketches: Sketches,
  pick: u8,
) {
  book = sketched(sketches)
  removals = removals_from(book)
  if removals.is_empty() { return }

  removal = removals[Int(pick) % removals.size]
  after = apply(book, :remove(removal))
  (losers, spared) = (impact_of(book, after).losers, spared_by_other_routes(book, after).rows)
  for sender in senders_to_try() {
    for start in addresses_to_try() {
      cut = ends_of(plain_deliveries(book, sender, start).filter(it => goes_through(it, removal)))
      now = plain_recipients(after, sender, start)
      expect as_read(spared, [book], sender, start) == cut.filter(it => now.has(it))
      expect as_read(losers, [book], sender, start) == cut.filter(it => not now.has(it))
    }
  }
}

test "a form's Still gets has the mail that goes by what it takes out, and would still arrive" (
  sketches: Sketches,
  others: Sketches,
  pick: u8,
  name: Name,
) {
  book = sketched(sketches)
  if book.entries.is_empty() { return }

  former = book.entries.keys()[Int(pick) % book.entries.size]
  address = if book.entries.has(others.place(name)) { former } else { others.place(name) }
  entry = sketched(others).entries.get(address) else return
  after = apply(book, :file(Filing { replaces: former, address, entry }))
  removals = if address == former {
    book.entries[former].targets
      .filter(to => not entry.targets.has(to))
      .map(to => Removal.link(Link { from: former, to }))
  } else {
    [Removal.address(former)]
  }

  spared = spared_by_other_routes(book, after).rows
  for sender in senders_to_try() {
    for start in addresses_to_try() {
      cut = plain_deliveries(book, sender, start)
        .filter(route => removals.any(removal => goes_through(route, removal)))
      now = plain_recipients(after, sender, start)
      expect as_read(spared, [book, after], sender, start) == ends_of(cut).filter(it => now.has(it))
    }
  }
}

test "a mailbox that's renamed to where it forwards doesn't still get mail that bounces now" {
  before = book_of(["group team ann anne", "forward ann anne"])
  after = book_of(["group team ann anne", "mailbox anne"])
  expect spared_by_other_routes(before, after).rows.is_empty()
}

test "Still gets goes by the senders and addresses that only the form has" {
  before = book_of(["catch_all * old", "alias old ann", "mailbox ann"])
  after = book_of(["catch_all * old", "alias new ann | boss", "mailbox ann"])
  expect lines(spared_by_other_routes(before, after).rows)
    == ["ann: new when it’s from boss@a.example"]
}

test "past the limit on routes, nobody who'd lose mail is said to still get it" {
  var book = tangle(9)
  book.put(at("g8"), Entry { kind: :group, targets: [at("g0"), at("bo")] })
  book.put(at("bo"), Entry { kind: :mailbox })
  expect not follow(book, :stranger, at("g0")).has_every_route
  expect removing(book, "g8", "bo").losers.map(it => (it.mailbox.name, it.sources.size))
    == [("bo", 9)]
  expect sparing(book, "g8", "bo").rows.is_empty()
}

test "a tangle only casts doubt on a removal that its mail comes to" {
  var book = tangle(9)
  book.put(at("old"), Entry { kind: :alias, targets: [at("ann")] })
  expect sparing(book, "old", "ann").is_complete
  expect not sparing(book, "g0", "ann").is_complete
}
