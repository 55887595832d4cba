// Addresses with a +tag, on each screen.
import test_tabs { BrowserTab, css, open_tab, role }
import ./rules/helpers { book_of }
import ./views/helpers as page {
  follow_mail_to, headline, in_short, open_editor, open_plan, open_with, plan_links, plan_verdict,
  route_left, store_book, suggested, wait_for_plan, wait_for_preview,
}

with test_tabs

const not_spam = "unless it’s from anyone at spam.example"

fn follow(tab: BrowserTab, name: Str) {
  follow_mail_to(tab, if name.has('@') { name } else { "{name}@finch.example" })
}

fn following(name: Str) -> BrowserTab {
  tab = open_tab("/")
  follow(tab, name)
  tab
}

fn recipients(tab: BrowserTab) -> List<Text> { in_short(tab, "#deliveries .address") }

fn add_alias(tab: BrowserTab, name: Str, target: Str) {
  tab.click("Add an address")
  tab.click(role(:button, "Alias"))
  tab.type("Address", "{name}@finch.example")
  tab.paste("Is an alias for", "{target}@finch.example,")
  tab.click("Save")
}

fn add_target(tab: BrowserTab, name: Str, field: Str, target: Str) {
  open_editor(tab, "{name}@finch.example")
  tab.type(field, "{target}@finch.example")
  tab.press("enter")
}

test "dropping a tag is a hop of its own, with no scissors" {
  tab = following("maya+shop")
  expect headline(tab) == "1 mailbox gets it."
  tab.click("Maya Lindqvist (maya@finch.example), 1 route")
  expect in_short(tab, ".step") == ["maya+shop", "has a tag, so it goes to maya"]
  expect tab.count(css(".wire")) == 1 and tab.count(css(".cutter, .route button")) == 0
  tab.click("Copy as text")
  expect tab.copied() == "1. maya+shop@finch.example has a tag, so it goes to maya@finch.example."

  tab.click("Next hop")
  expect in_short(tab, ".narration li") == ["maya+shop It has a tag, so it goes to maya."]
  tab.click("Next hop")
  expect in_short(tab, ".narration li") == ["maya+shop → maya Delivered."]
}

test "a tagged address is only shown as missing if its plain address is too" {
  tab = following("maya+shop")
  tab.click("maya+shop@finch.example on the map")
  expect tab.texts(css(".fate-badge-text")) == ["has a tag", "gets it"]
    and tab.count(css(".absent")) == 0
  expect in_short(tab, ".about span") == ["It has a tag, so it goes to maya"]

  follow(tab, "pat+x")
  tab.click("pat+x@finch.example on the map")
  expect tab.texts(css(".fate-badge-text")) == ["no such address"]
    and tab.count(css(".absent")) == 1
  expect in_short(tab, ".about span") == ["Not in the address book"]
}

test "a tag may have more pluses, or nothing after the first" {
  tab = following(each("Maya+A+B", "maya+"))
  expect headline(tab) == "1 mailbox gets it." and recipients(tab) == ["maya"]
}

test "a name with no plain address in the book bounces, as itself" {
  name = each("+maya", "ma.ya", "pat+x")
  tab = following(name)
  expect headline(tab) == "Nobody gets it, with 1 bounce."
  expect in_short(tab, "#bounces .wording")
    == ["{name} No such address, and finch.example has no catch-all"]
}

test "the plain address comes before the catch-all" {
  tab = following("sales+promo@oldfinch.example")
  expect headline(tab) == "3 mailboxes get it, with 2 bounces and 1 loop."
  expect recipients(tab) == ["ravi", "ines", "maya"] and tab.is_visible("6 hops in all")
  expect tab.is_visible("Maya Lindqvist (maya@finch.example), 2 routes")
  expect not tab.is_visible("*@oldfinch.example on the map")

  name = each("typo+x", "*+x")
  follow(tab, "{name}@oldfinch.example")
  expect recipients(tab) == ["desk", "maya"] and tab.is_visible("*@oldfinch.example on the map")
  tab.click("Front desk (desk@finch.example), 1 route")
  expect in_short(tab, ".step") == [
    "{name}@oldfinch.example",
    "doesn’t exist, so it falls to the catch-all for oldfinch.example",
    "goes to desk",
  ]
}

test "a tag doesn't get past a restriction, and a sender's tag matters" {
  tab = following("everyone+news")
  tab.type("From", each("buyer@shop.example", "dana+x@finch.example"))
  expect headline(tab) == "Nobody gets it, with 1 bounce."
  expect in_short(tab, "#bounces .wording") == ["everyone Only takes mail from dana"]
  tab.type("From", "dana@finch.example")
  expect headline(tab) == "6 mailboxes get it, with 1 bounce and 1 loop."
}

test "a tagged address's own entry comes first, and its removal is previewed" {
  tab = open_tab("/")
  add_alias(tab, "hello+jobs", "leo")
  for (name, mailbox) in [
    ("hello+jobs", "leo"), ("hello+press", "desk"), ("hello+jobs+x", "desk"),
  ] {
    follow(tab, name)
    expect recipients(tab) == [mailbox]
  }

  tab.click("Address book")
  tab.click("Preview removing hello+jobs@finch.example")
  expect in_short(tab, "#losers li") == ["Leo Tanaka leo mail sent to hello+jobs"]
  expect in_short(tab, "#gainers li") == ["Front desk desk mail sent to hello+jobs {not_spam}"]
}

test "a link keeps its tag, isn't dead, and is traced back and previewed" {
  tab = open_tab("/")
  add_target(tab, "design", "Members", "hello+art")
  tab.click("Save")
  tab.reload()
  tab.click("Address book")
  expect tab.is_visible("Preview removing design@finch.example → hello+art@finch.example")
  expect tab.is_visible("2 things need a look") and tab.texts(css(".target.absent")) == ["pat@"]
  follow(tab, "design")
  expect recipients(tab) == ["maya", "leo", "desk"]

  tab.click("Trace back a mailbox")
  tab.type("Mailbox", "desk@finch.example")
  expect in_short(tab, "#feeders strong")
    == ["desk", "hello", "any unknown name at oldfinch.example", "hello+art", "design"]
  expect in_short(tab, "#feeders small")[3] == "It has a tag, so it goes to hello"
  expect tab.count(css(".absent")) == 0

  tab.click("Address book")
  tab.click("Preview removing hello@finch.example")
  expect tab.texts(css("#losers strong")) == ["Front desk"]
  expect in_short(tab, "#losers small")
    == ["hello", "design", "hello+art"].map(name => "mail sent to {name} {not_spam}")
  expect in_short(tab, "#caused li") == ["A link from design to hello+art, which doesn’t exist"]
}

test "dropping a tag is one of a loop's hops" {
  tab = open_tab("/")
  add_target(tab, "leo", "Forwards to", "design+fyi")
  wait_for_preview(tab)
  expect in_short(tab, "#gainers li") == ["Maya Lindqvist maya mail sent to leo"]
  expect in_short(tab, "#caused li") == ["A loop through leo, design+fyi, design"]

  tab.click("Save")
  follow(tab, "design")
  expect headline(tab) == "2 mailboxes get it, with 1 loop." and recipients(tab) == ["maya", "leo"]
  expect tab.texts(css("#deliveries .tally")) == ["1 route", "1 route"]
  tab.click("design → leo → design+fyi → design, 3 hops")
  expect in_short(tab, ".step").last() == "has a tag, so it goes to design again, so it stops"
}

test "a tagged address gets its plain address's plan" {
  tab = following("sales+promo@oldfinch.example")
  open_plan(tab, "Maya")
  expect suggested(tab) == [
    "At the mailbox europe → maya tom → maya (0, 5)",
    "At the address sales@oldfinch.example → sales (3, 1)",
  ]
  expect plan_verdict(tab).ends_with("no longer get mail sent to sales+promo@oldfinch.example.")
}

test "a plan cuts the link to a mailbox's tagged address, and not the dropped tag" {
  tab = open_with(book_of(["group team ann+x", "mailbox ann"]))
  open_plan(tab, "ann")
  expect suggested(tab) == ["At the mailbox team → ann+x (0, 1)"]
  tab.click("Put back team@a.example → ann+x@a.example")
  wait_for_plan(tab)
  expect route_left(tab) == "team includes ann+x has a tag, so it goes to ann"
  expect tab.count(css("#plan-links .route button")) == 1
  tab.click("Cut team@a.example → ann+x@a.example")
  tab.click("Remove the links")
  expect headline(tab) == "Nobody gets it, with 1 bounce."
}

test "there's no plan for mail that only has to drop its tag" {
  tab = open_with(book_of(["group team ann+x", "alias ann+y ann", "mailbox ann"]))
  for (name, has_plan) in [("ann+x", false), ("ann+y", true)] {
    follow(tab, "{name}@a.example")
    tab.click("ann@a.example, 1 route")
    expect tab.is_visible("Stop this mail…") == has_plan
    tab.click("Trace back a mailbox")
    tab.click("{name}@a.example, 1 route")
    expect tab.is_visible("Stop this mail…") == has_plan
  }
}

test "a plan stays open if another tab leaves its mail just a tag to drop, until that stops too" {
  tab = open_with(book_of(["alias ann+x ann", "mailbox ann"]))
  tab.click("ann@a.example, 1 route")
  tab.click("Stop this mail…")
  if each(true, false) { wait_for_plan(tab) }
  store_book(tab, book_of(["mailbox ann"]))
  wait_for_plan(tab)
  expect plan_verdict(tab) == "ann@a.example would still get mail sent to ann+x@a.example."
  expect tab.texts(css("#plan-suggestions"))
    == ["No link can stop this mail, since it only has to drop its tag."]
  expect route_left(tab) == "ann+x has a tag, so it goes to ann" and tab.count(css(".toast")) == 0
  expect plan_links(tab).is_empty() and tab.is_disabled("Remove the links")

  store_book(tab, book_of(["forward ann bo"]))
  wait_for_plan(tab)
  expect tab.count(css("dialog")) == 0
    and tab.has_text(css(".toast"), "ann@a.example no longer gets mail")
}
