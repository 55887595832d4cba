import ./audience { Condition }
import ./helpers { Name, Sketches, at, book_of, link, sender_of, sketched }
import ./spared { spared_by_other_routes }

fn lines(affected: [Affected]) -> List<Text> {
  affected.flat_map(it => {
    it.sources.map(
      source => "{it.mailbox.name}: {source.address.name} {source.condition}".trim().text()
    )
  })
}

fn removing(book: Book, from: Str, to: Str) -> Impact {
  impact_of(book, book.without_link(link(from, to)))
}

test "cutting a nested group affects everyone below it, from every address above it" {
  book = book_of([
    "alias old team",
    "group team east bo",
    "group east ann bo cy",
    "mailbox ann",
    "mailbox bo",
    "mailbox cy",
  ])

  impact = removing(book, "team", "east")
  expect lines(impact.losers) == ["ann: old", "ann: team", "cy: old", "cy: team"]
  expect impact.gainers.is_empty()
  expect lines(spared_by_other_routes(book, :link(link("team", "east")))) == ["bo: old", "bo: team"]
}

test "a mailbox that loses its last forwarding rule starts to keep its mail" {
  impact = removing(book_of(["forward ann bo", "mailbox bo"]), "ann", "bo")
  expect lines(impact.losers) == ["bo: ann"] and lines(impact.gainers) == ["ann: ann"]
}

test "deleting an address hands its mail to the catch-all" {
  book = book_of(["alias old ann", "catch_all * bo", "mailbox ann", "mailbox bo"])
  impact = impact_of(book, book.without_address(at("old")))
  expect lines(impact.losers) == ["ann: old"] and lines(impact.gainers) == ["bo: old"]
}

test "a loss that only some senders would see says which" {
  book = book_of(["group team ann board", "group board ann | boss *@b.example", "mailbox ann"])
  expect lines(removing(book, "board", "ann").losers)
    == ["ann: board when it’s from boss@a.example or anyone at b.example"]
  expect lines(removing(book, "team", "ann").losers)
    == ["ann: team unless it’s from boss@a.example or anyone at b.example"]
}

test "a named sender who's an exception to their domain is mentioned" {
  book = book_of(["group team ann board | *", "group board ann | boss", "mailbox ann"])
  expect lines(removing(book, "team", "ann").losers)
    == ["ann: team when it’s from anyone at a.example (other than boss@a.example)"]
}

test "a link that only leads round a loop spares nobody" {
  book = book_of(["group team ann bo", "forward ann team", "mailbox bo", "catch_all * bo"])
  expect spared_by_other_routes(book, :link(link("ann", "team"))).is_empty()
}

test "the preview is what then happens" (before: Sketches, after: Sketches, from: Name?, to: Name) {
  (earlier, later, sender) = (sketched(before), sketched(after), sender_of(from))
  start = at(to.text)
  is_mentioned = earlier.addresses().has(start) or later.addresses().has(start)
  listed_as = if is_mentioned { start } else { start.wildcard() }
  impact = impact_of(earlier, later)
  (was, now) = (recipients_of(earlier, sender, start), recipients_of(later, sender, start))

  for mailbox in earlier.mailboxes() + later.mailboxes() {
    expect_listed(impact.losers, mailbox, listed_as, was.has(mailbox) and not now.has(mailbox))
    expect_listed(impact.gainers, mailbox, listed_as, now.has(mailbox) and not was.has(mailbox))
  }
}

// What happens for this sender has to be listed, and what's listed for all senders has to happen.
fn expect_listed(affected: [Affected], mailbox: Address, start: Address, happens: Bool) {
  sources = affected.filter(it => it.mailbox == mailbox).flat_map(it => it.sources)
  source = sources.first_where(it => it.address == start)
  expect if happens { source is not none } else { source?.condition != Condition.always }
}
