import test_tabs { BrowserTab, css, open_tab }
import ../rules/book { Entry }
import ../rules/helpers { Name, Sketches, at, book_of, sender_of, tangle, woven }
import ../rules/model { ends_of, plain_recipients, plain_routes }
import ./helpers as page { open_with }

with test_tabs

test "pointing at one route lights just that one" {
  tab = open_tab("/")
  tab.click("Maya Lindqvist (maya@finch.example), 2 routes")
  tab.hover(css("figcaption", text: "Route 2"))
  expect tab.texts(css(".stop.lit .name")) == ["sales", "sales", "tom", "maya"]
  tab.hover(css(".verdict"))
  expect tab.count(css(".stop.lit")) == 5
}

test "routes can be copied as sentences, for a reply" {
  tab = open_tab("/")
  tab.click("Maya Lindqvist (maya@finch.example), 2 routes")
  tab.click("Copy as text")
  expect tab.copied() == """
    1. sales@oldfinch.example is an alias for sales@finch.example, which includes europe@finch.example, which includes maya@finch.example.
    2. sales@oldfinch.example is an alias for sales@finch.example, which includes tom@finch.example, which forwards to maya@finch.example.
    """
}

test "many routes are shown a few at a time" {
  tab = open_tab("/")
  tab.click("Add an address")
  tab.type("Address", "all@finch.example")
  tab.paste(
    "Forwards to",
    "sales@finch.example, design@finch.example, tom@finch.example, maya@finch.example,",
  )
  tab.click("Save")
  tab.type("To", "all@finch.example")
  tab.click("Maya Lindqvist (maya@finch.example), 5 routes")
  expect tab.count(css(".route")) == 4
  tab.click("Show more routes (1 left)")
  expect tab.count(css(".route")) == 5
}

fn copied_from(tab: BrowserTab, row: Str) -> List<Text> {
  tab.click(css("button.finding[aria-label^='{row}']"))
  tab.click("Copy as text")
  (tab.copied() else "").lines().map(line => "{line}")
}

test "a bounce is copied with its reason, and a loop as it's told" {
  tab = open_tab("/")
  expect copied_from(tab, "managers@") == [
    "Not delivered to managers@finch.example: Only takes mail from anyone at finch.example.",
    "1. sales@oldfinch.example is an alias for sales@finch.example, which includes managers@finch.example.",
  ]
  expect copied_from(tab, "pat@")[0]
    == "Not delivered to pat@finch.example: No such address, and finch.example has no catch-all."
  expect copied_from(tab, "ravi → ") == [
    "1. sales@oldfinch.example is an alias for sales@finch.example, which includes ravi@finch.example, which forwards to june@finch.example, which forwards to ravi@finch.example again, so it stops.",
  ]
}

test "a bounce at a catch-all that refuses the sender is copied under its wildcard" {
  tab = open_with(book_of(["mailbox ann", "catch_all * ann | *"]))
  tab.type("To", "typo@a.example")
  expect tab.texts(css("#missed li")) == ["ann@a.example *@a.example refuses this sender"]
  expect copied_from(tab, "*@a.example") == [
    "Not delivered to *@a.example: Only takes mail from anyone at a.example.",
    "1. typo@a.example doesn’t exist, so it falls to the catch-all for a.example.",
  ]
}

test "routes that are closed to the sender, or aren't kept, are copied with the reason" {
  tab = open_tab("/")
  tab.click("Trace back a mailbox")
  closed = copied_from(tab, "everyone@")
  expect closed.size == 4
  expect closed[0]
    == "Not delivered to maya@finch.example: everyone@finch.example refuses this sender."
  tab.type("From", "dana@finch.example")
  expect copied_from(tab, "everyone@") == closed[1..]

  tab.type("From", "buyer@shop.example")
  tab.type("Mailbox", "tom@finch.example")
  expect copied_from(tab, "sales@finch") == [
    "Not delivered to tom@finch.example: Forwards its mail and keeps no copy.",
    "1. sales@finch.example includes tom@finch.example.",
  ]
}

const may_be_more = "There may be more routes than these."

test "a row's copy says that there may be more routes just when the row says at least" {
  set_time_limit(2m)
  var book = tangle(7)
  book.put(at("g1"), Entry { kind: :group, targets: book.entries[at("g1")].targets + [at("gone")] })
  tab = open_with(book)
  tab.type("To", "g0@a.example")
  expect copied_from(tab, "ann@a.example, at least").last() == may_be_more
  bounce = copied_from(tab, "gone@a.example, at least")
  expect bounce[0].starts_with("Not delivered to gone@") and bounce.last() == may_be_more
  expect copied_from(tab, "g0 → g1 → g0,").size == 1

  tab.click("Trace back a mailbox")
  expect copied_from(tab, "g0@a.example, at least").last() == may_be_more
  expect copied_from(tab, "ann@a.example, 1 route").size == 1
}

// Returns the address that a row's copy says isn't delivered to, if any.
fn undelivered_in(tab: BrowserTab, row: Str) -> Text? {
  lines = copied_from(tab, row)
  expect not lines.has(may_be_more) and not lines[1..].any(line => line.contains("Not delivered"))
  rest = try lines[0].strip_prefix("Not delivered to ")
  rest.cut(':').0
}

test "copied routes say Not delivered exactly when the mail isn't delivered where they end" (
  sketches: Sketches,
  pairs: [(Name, Name); 3],
  from: Name?,
  to: Name,
) {
  set_time_limit(5m)
  (book, sender, start) = (woven(sketches, pairs), sender_of(from), sketches.place(to))
  tab = open_with(book)
  tab.type("From", if sender is :known(known) { "{known}" } else { "" })
  tab.type("To", "{start}")

  // A copy stops for good where no route goes on from it.
  routes = plain_routes(book, sender, [start])
  recipients = plain_recipients(book, sender, start)
  for end in ends_of(routes) {
    if recipients.has(end) {
      expect undelivered_in(tab, "{end},") is none
    } else if not routes.any(route => route[..route.size - 1].has(end)) {
      expect undelivered_in(tab, "{end},") == "{end}"
    }
  }

  for title in tab.texts(css("#loops strong")) { expect undelivered_in(tab, "{title},") is none }

  tab.click("Trace back a mailbox")
  tab.type("Mailbox", "ann@a.example")
  for row in tab.texts(css(".finding strong")) {
    feeder = at(row.replace("any unknown name at ", "*@"))
    is_delivered = plain_recipients(book, sender, feeder).has(at("ann"))
    expect undelivered_in(tab, "{row},") == if is_delivered { none } else { some("ann@a.example") }
  }
}
