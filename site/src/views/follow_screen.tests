import test_tabs { css, open_tab }
import ../rules/helpers { tangle }
import ./helpers as page { open_with }

with test_tabs

test "the first screen says who gets the old sales mail, and who never does" {
  tab = open_tab("/")
  expect tab.texts(css(".verdict")) == ["3 mailboxes get it, with 2 bounces and 1 loop."]
  expect tab.texts(css("#deliveries strong")) == ["Ravi Menon", "Inês Duarte", "Maya Lindqvist"]
  expect tab.texts(css("#deliveries .tally")) == ["1 route", "1 route", "2 routes"]
  expect tab.texts(css("#bounces strong")) == ["managers@finch.example", "pat@finch.example"]
  expect tab.texts(css("#bounces small")) == [
    "Only takes mail from anyone at finch.example",
    "No such address, and finch.example has no catch-all",
  ]
  expect tab.texts(css("#loops strong")) == ["ravi → june → ravi"]
  expect tab.texts(css("#missed strong"))
    == ["Dana Whitfield", "Tom Okafor", "June Park", "Leo Tanaka", "Front desk"]
  expect tab.texts(css("#missed small")) == [
    "managers@finch.example refuses this sender",
    "Forwards its mail and keeps no copy",
    "Forwards its mail and keeps no copy",
    "Nothing leads there from this address",
    "Nothing leads there from this address",
  ]
  expect tab.texts(css(".findings .count")) == ["3", "2", "1", "5"]
}

test "a mailbox opens to show each of its routes, and closes again" {
  tab = open_tab("/")
  tab.click("Maya Lindqvist (maya@finch.example), 2 routes")
  expect tab.texts(css(".step")) == [
    "sales@oldfinch.example",
    "is an alias for sales@finch.example",
    "includes europe@finch.example",
    "includes maya@finch.example",
    "sales@oldfinch.example",
    "is an alias for sales@finch.example",
    "includes tom@finch.example",
    "forwards to maya@finch.example",
  ]
  tab.click("Maya Lindqvist (maya@finch.example), 2 routes")
  expect tab.count(css(".step")) == 0
}

test "a loop shows where its branch stops" {
  tab = open_tab("/")
  tab.click("ravi → june → ravi, 2 hops")
  expect tab.texts(css(".step")).last() == "forwards to ravi@finch.example again, so it stops"
}

test "loops are listed ten at a time, and each once" {
  tab = open_with(tangle(4))
  tab.type("To", "g0@a.example")
  expect tab.texts(css(".verdict")) == ["1 mailbox gets it, with 20 loops."]
  expect tab.is_visible("ann@a.example, 16 routes") and tab.count(css("#loops .finding")) == 10

  tab.click("Show more loops")
  loops = tab.texts(css("#loops strong"))
  expect loops.size == 20 and Set.of(loops).size == 20 and not tab.is_visible("Show more loops")
}

test "a colleague gets past the restriction that stops a customer" {
  tab = open_tab("/")
  tab.type("From", " Leo@Finch.example")
  expect tab.texts(css(".verdict")) == ["4 mailboxes get it, with 1 bounce and 1 loop."]
  expect tab.texts(css("#deliveries strong")).has("Dana Whitfield")
}

test "a typo is caught at the old domain, and bounces at the new one" {
  tab = open_tab("/")
  tab.type("To", "slaes@oldfinch.example")
  tab.click("Front desk (desk@finch.example), 1 route")
  expect tab.texts(css("#deliveries strong")) == ["Front desk", "Maya Lindqvist"]
  expect tab.texts(css(".step")) == [
    "slaes@oldfinch.example",
    "doesn’t exist, so it falls to the catch-all for oldfinch.example",
    "goes to desk@finch.example",
  ]
  tab.type("To", "slaes@finch.example")
  expect tab.texts(css(".verdict")) == ["Nobody gets it, with 1 bounce."]
}

test "half an address gets a hint in place of an answer, and a blank sender is a stranger" {
  tab = open_tab("/")
  tab.type("To", "sales")
  expect tab.count(css(".verdict")) == 0 and tab.has_text(css(".empty"), "whole address in To")
  tab.type("To", "everyone@finch.example")
  tab.type("From", "dana")
  expect tab.count(css(".verdict")) == 0 and tab.has_text(css(".empty"), "whole address in From")
  tab.type("From", "")
  expect tab.texts(css(".verdict")) == ["Nobody gets it, with 1 bounce."]
}

test "a name with a character that it can't have, or of 65 letters, gets the hint" {
  tab = open_tab("/")
  tab.type("To", "{each("inês", "maya+a/b", ".maya", "a".repeat(65))}@finch.example")
  expect tab.count(css(".verdict")) == 0
    and tab.has_text(css(".empty"), "Write a whole address in To")
}

test "a name of 64 letters, or with an apostrophe, gets an answer" {
  tab = open_tab("/")
  tab.type("To", "{each("o'neil", "a".repeat(64))}@finch.example")
  expect tab.texts(css(".verdict")) == ["Nobody gets it, with 1 bounce."]
}

test "an address can be picked from the suggestions" {
  tab = open_tab("/")
  tab.type("To", "des")
  expect tab.texts(css("[role=option]")) == ["desk@finch.example", "design@finch.example"]
  tab.click("design@finch.example")
  expect tab.texts(css(".verdict")) == ["2 mailboxes get it."]
  tab.press_in("To", "down")
  expect tab.count(css("[role=option]")) == 15
  tab.type("To", "leo@finch.example")
  expect tab.count(css("[role=option]")) == 0
}

test "a bounce opens to show the way to it" {
  tab = open_tab("/")
  tab.click("pat@finch.example, 1 route")
  expect tab.texts(css(".step")) == [
    "sales@oldfinch.example",
    "is an alias for sales@finch.example",
    "includes europe@finch.example",
    "includes pat@finch.example",
  ]
}
