import test_tabs { css, open_tab, wait }
import ../rules/helpers { book_of }
import ./helpers as page { drawn, finch_link, open_with }

with test_tabs

test "each hop says what happens on it" {
  tab = open_tab("/")
  expect tab.is_visible("5 hops in all") and tab.is_disabled("Previous hop")
  tab.click("Next hop")
  expect tab.texts(css(".narration li"))
    == ["sales@oldfinch.example This alias passes it to 1 address."]

  for _ in 0..2 { tab.click("Next hop") }
  expect tab.texts(css(".narration li")) == [
    "sales@finch.example → europe@finch.example This group passes it to 3 addresses.",
    "sales@finch.example → tom@finch.example Forwarded to 1 address, with no copy kept.",
    "sales@finch.example → ravi@finch.example Delivered, and forwarded to 1 address.",
    "sales@finch.example → managers@finch.example Bounces. Only takes mail from anyone at finch.example.",
  ]
  expect tab.count(css(".stop.lit")) == 6 and tab.count(css(".letter")) == 4

  tab.click("Next hop")
  expect tab.texts(css(".narration li"))[2..4] == [
    "europe → maya@finch.example Delivered.",
    "tom → maya@finch.example Already delivered here, so it counts once.",
  ]

  tab.click("Next hop")
  expect tab.texts(css(".narration li"))
    == ["june → ravi@finch.example It has been here before, so this branch stops."]
  expect tab.is_disabled("Next hop")
  tab.click("Previous hop")
  expect tab.is_visible("Hop 4 of 5")
  tab.click("Show the whole journey")
  expect tab.count(css(".narration")) == 0 and tab.count(css(".lit")) == 0
}

test "a typo's hops go by way of the catch-all" {
  tab = open_tab("/")
  tab.type("To", "slaes@oldfinch.example")
  tab.click("Next hop")
  expect tab.is_visible("Hop 1 of 4")
  expect tab.texts(css(".narration li"))
    == ["slaes@oldfinch.example No such address, so the catch-all takes it."]

  tab.click("Next hop")
  expect tab.texts(css(".narration li"))
    == ["slaes → *@oldfinch.example This catch-all passes it to 2 addresses."]

  tab.click("Next hop")
  expect tab.texts(css(".narration li")) == [
    "catch-all → desk@finch.example Delivered.",
    "catch-all → tom@finch.example Forwarded to 1 address, with no copy kept.",
  ]

  tab.click("Next hop")
  expect tab.texts(css(".narration li")) == ["tom → maya@finch.example Delivered."]
}

test "an empty group that's reached by two routes bounces once" {
  tab = open_with(book_of([
    "group team east west",
    "group east hub",
    "group west hub",
    "group hub",
  ]))
  tab.type("To", "team@a.example")
  expect tab.texts(css(".verdict")) == ["Nobody gets it, with 1 bounce."]
  expect tab.texts(css("#bounces strong, #bounces .tally")) == ["hub@a.example", "2 routes"]
  expect tab.has_text("hub@a.example on the map", "has nobody")

  for _ in 0..3 { tab.click("Next hop") }
  expect tab.texts(css(".narration li")) == [
    "east → hub@a.example Bounces. It passes its mail to nobody.",
    "west → hub@a.example Already reached by another route.",
  ]
}

test "playing can be paused, stops at the end, and starts over from there" {
  tab = open_tab("/")
  tab.click("Play hop by hop")
  wait(2.5s)
  tab.click("Pause")
  wait(10s)
  expect tab.is_visible("Hop 2 of 5")
  tab.click("Play hop by hop")
  wait(20s)
  expect tab.is_visible("Hop 5 of 5")
  tab.click("Play hop by hop")
  expect tab.is_visible("Hop 1 of 5")
}

test "a new question stops the playing" {
  tab = open_tab("/")
  tab.click("Play hop by hop")
  wait(4.5s)
  tab.type("To", "hello@finch.example")
  wait(10s)
  expect tab.is_visible("2 hops in all") and tab.is_visible("Play hop by hop")
}

test "an edit that shortens the journey moves back to its last hop" {
  tab = open_tab("/")
  for _ in 0..5 { tab.click("Next hop") }
  tab.click(css("{drawn(finch_link("june", "ravi"))} circle"))
  tab.click("Remove the link")
  expect tab.is_visible("Hop 4 of 4") and tab.count(css(".narration li")) == 5
}
