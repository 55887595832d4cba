import test_tabs { BrowserTab, css, open_tab }
import ../rules/book { Book, Entry }
import ../rules/helpers { at, book_of, tangle }
import ./helpers as page { drawn, finch_link, open_editor, open_with, wait_for_preview }

with test_tabs

fn preview(tab: BrowserTab, from: Str, to: Str) {
  tab.click(css("{drawn(finch_link(from, to))} circle"))
}

test "a preview shows who else would be affected, and changes nothing" {
  tab = open_tab("/")
  preview(tab, "sales", "europe")
  expect tab.texts(css(".summary")) == ["1 mailbox would lose mail."]
  expect tab.texts(css("#losers strong")) == ["Inês Duarte"]
  expect tab.texts(css("#losers small")) == [
    "mail sent to sales@oldfinch.example",
    "mail sent to sales@finch.example",
    "mail sent to everyone@finch.example when it’s from dana@finch.example",
  ]
  expect tab.texts(css("#spared strong")) == ["Maya Lindqvist"]
  expect tab.count(css(".wire.doomed")) == 1

  tab.press("escape")
  expect tab.count(css("dialog")) == 0 and tab.count(css(".wire.doomed")) == 0
  expect tab.is_visible("Inês Duarte (ines@finch.example), 1 route") and tab.is_disabled("Undo")
}

test "it takes two removals to free Maya, and the first preview says so" {
  tab = open_tab("/")
  tab.click("Maya Lindqvist (maya@finch.example), 2 routes")
  tab.click("Preview removing tom@finch.example → maya@finch.example")
  expect tab.texts(css("#losers small"))
    == ["mail sent to tom@finch.example", "mail sent to any unknown name at oldfinch.example"]
  expect tab.texts(css("#spared small")).has("mail sent to sales@oldfinch.example")
  expect tab.texts(css("#gainers strong")) == ["Tom Okafor"]
  tab.click("Remove the link")
  expect tab.is_visible("Maya Lindqvist (maya@finch.example), 1 route")
    and tab.is_visible("Tom Okafor (tom@finch.example), 1 route")

  tab.click("Preview removing europe@finch.example → maya@finch.example")
  tab.click("Remove the link")
  expect tab.texts(css("#deliveries strong")) == ["Tom Okafor", "Ravi Menon", "Inês Duarte"]
  expect tab.texts(css("#missed strong")).has("Maya Lindqvist")
}

test "a preview covers senders other than the one that's chosen" {
  tab = open_tab("/")
  preview(tab, "managers", "dana")
  expect tab.texts(css("#losers small")).first()
    == "mail sent to sales@oldfinch.example when it’s from anyone at finch.example"
  expect tab.texts(css("#caused li"))
    == ["Bounces at managers@finch.example, which passes its mail to nobody"]
}

test "a preview says when it would end a loop or a bounce" {
  tab = open_tab("/")
  preview(tab, "europe", "pat")
  expect tab.texts(css(".summary")) == ["Nobody would gain or lose any mail."]
  expect tab.texts(css("#mended li"))
    == ["A link from europe@finch.example to pat@finch.example, which doesn’t exist"]
  tab.click("Keep it")
  preview(tab, "june", "ravi")
  expect tab.texts(css("#mended li")) == ["A loop through ravi@finch.example, june@finch.example"]
}

const ravi_and_sales = "A loop through ravi@finch.example, sales@finch.example"

fn start_forwarding_ravi_to_sales() -> BrowserTab {
  tab = open_tab("/")
  open_editor(tab, "ravi@finch.example")
  tab.paste("Forwards to", "sales@finch.example,")
  tab
}

test "a second loop through Ravi is reported by itself, though the book counts the two as one" {
  tab = start_forwarding_ravi_to_sales()
  wait_for_preview(tab)
  expect tab.texts(css("#caused li")) == [ravi_and_sales] and tab.count(css("#mended")) == 0
  tab.click("Save")
  expect tab.texts(css(".attention li span")).filter(line => line.starts_with("A loop"))
    == ["A loop through ravi@finch.example, june@finch.example, sales@finch.example."]
}

test "cutting a link ends the loop that it's on, and not another that touches it" {
  tab = start_forwarding_ravi_to_sales()
  tab.click("Save")
  cuts: List<(Str, Str, List<Text>)> = [
    ("ravi", "sales", [ravi_and_sales]),
    ("sales", "ravi", [ravi_and_sales]),
    ("june", "ravi", ["A loop through ravi@finch.example, june@finch.example"]),
    ("sales", "tom", []),
  ]

  for (from, to, ended) in cuts {
    tab.click("Preview removing {from}@finch.example → {to}@finch.example")
    expect tab.texts(css("#mended li")) == ended and tab.count(css("#caused")) == 0
    tab.click("Keep it")
  }
}

test "breaking the loop that's on show doesn't leave it lit" {
  tab = open_tab("/")
  tab.click("ravi → june → ravi, 2 hops")
  expect tab.count(css(".stop.lit")) == 4
  tab.click("Preview removing june@finch.example → ravi@finch.example")
  tab.click("Remove the link")
  expect tab.count(css(".lit")) == 0
  expect tab.texts(css(".verdict")) == ["4 mailboxes get it, with 2 bounces."]
}

test "a removal can be undone and redone, and outlasts a reload" {
  tab = open_tab("/")
  preview(tab, "europe", "ines")
  tab.click("Remove the link")
  tab.press("ctrl+z")
  expect tab.is_visible("Inês Duarte (ines@finch.example), 1 route") and tab.is_disabled("Undo")
  tab.click("Redo")
  tab.reload()
  expect tab.texts(css("#deliveries strong")) == ["Ravi Menon", "Maya Lindqvist"]
}

test "two tabs that remove links at once keep each other's work" {
  (first, second) = (open_tab("/"), open_tab("/"))
  preview(first, "europe", "ines")
  preview(second, "sales", "ravi")
  first.click("Remove the link")
  second.click("Remove the link")
  expect first.texts(css("#deliveries strong")) == ["Maya Lindqvist"] and first.is_disabled("Undo")
  second.click("Undo")
  expect first.texts(css("#deliveries strong")) == ["Ravi Menon", "Maya Lindqvist"]
}

test "a preview closes for good if another tab removes its link" {
  (first, second) = (open_tab("/"), open_tab("/"))
  preview(first, "europe", "ines")
  preview(second, "europe", "ines")
  second.click("Remove the link")
  expect first.count(css("dialog")) == 0
  second.click("Undo")
  expect first.count(css("dialog")) == 0
}

test "removing the old alias wouldn't free Maya, since the catch-all would take over" {
  tab = open_tab("/")
  tab.click("sales@oldfinch.example on the map")
  tab.click("Remove…")
  expect tab.texts(css(".summary")) == ["3 mailboxes would lose mail, and 1 would gain some."]
  expect tab.texts(css("#losers strong")) == ["Ravi Menon", "Inês Duarte", "Dana Whitfield"]
  expect tab.texts(css("#gainers small"))
    == ["mail sent to sales@oldfinch.example unless it’s from anyone at spam.example"]
  expect tab.texts(css("#spared strong")) == ["Maya Lindqvist"]
  tab.click("Remove the address")
  expect tab.texts(css("#deliveries strong")) == ["Front desk", "Maya Lindqvist"]
}

test "removing the mailbox that's being traced leaves dead links, and traces nobody" {
  tab = open_tab("/")
  tab.click("Trace back a mailbox")
  tab.click("maya@finch.example on the map")
  tab.click("Remove…")
  expect tab.count(css("#caused li")) == 3
  tab.click("Remove the address")
  expect tab.value("Mailbox") == "" and tab.is_visible("maya@finch.example is no longer a mailbox.")
  tab.click("Undo")
  expect tab.value("Mailbox") == "maya@finch.example"
}

test "the fall to a catch-all isn't offered as a link to remove" {
  tab = open_tab("/")
  tab.click("Where does a typo go?")
  tab.click("Front desk (desk@finch.example), 1 route")
  expect tab.count(css(".wire")) == 4 and tab.count(css(".cutter")) == 3
  expect tab.count(css(".step")) == 3 and tab.count(css(".route button")) == 1
}

test "each row says which senders it's about, and the removal then does just that" {
  tab = open_with(book_of(["group team ann board | *", "group board ann | boss", "mailbox ann"]))
  tab.click("Address book")
  tab.click("Preview removing team@a.example → ann@a.example")
  expect tab.texts(css("#losers small")) == [
    "mail sent to team@a.example when it’s from anyone at a.example (other than boss@a.example)",
  ]
  expect tab.texts(css("#spared small"))
    == ["mail sent to team@a.example when it’s from boss@a.example"]

  tab.click("Remove the link")
  tab.click("Follow mail to team@a.example")
  for (from, count) in [("boss@a.example", 1), ("cy@a.example", 0), ("boss@b.example", 0)] {
    tab.type("From", from)
    expect tab.count(css("#deliveries .finding")) == count
  }
}

// Mail to g0 reaches bo through team at once, and again by a long way round that ends at far.
fn with_a_long_way_round(groups: Int) -> Book {
  var book = tangle(groups)
  book.put(at("g0"), Entry {
    kind: :group,
    targets: book.entries[at("g0")].targets + [at("team"), at("a")],
  })

  rest = book_of([
    "alias a b", "alias b c", "alias c d", "alias d e", "alias e far", "alias far team",
    "group team bo", "mailbox bo",
  ])

  for address, entry in rest.entries { book.put(address, entry) }
  book
}

test "a preview says so when its list of who still gets mail may be short" {
  set_time_limit(2m)
  is_tangled = each(false, true)
  tab = open_with(with_a_long_way_round(if is_tangled { 8 } else { 2 }))
  tab.click("Address book")
  if each(true, false) {
    tab.click("Preview removing far@a.example → team@a.example")
  } else {
    tab.click("Edit far@a.example")
    tab.click("Remove: team@a.example")
    wait_for_preview(tab)
  }

  expect tab.texts(css("#losers strong")) == ["bo@a.example"]
  expect tab.texts(css("#spared small")).has("mail sent to g0@a.example") == not is_tangled
  expect tab.has_text(css("dialog"), "too many routes") == is_tangled
}
