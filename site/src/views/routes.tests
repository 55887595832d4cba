import test_tabs { css, open_tab }

with test_tabs

test "pointing at one route lights just that one" {
  tab = open_tab("/")
  tab.click("Maya Lindqvist (maya@finch.example), 2 routes")
  tab.hover(css("figcaption", text: "Route 2"))
  expect tab.texts(css(".stop.lit .name")) == ["sales", "sales", "tom", "maya"]
  tab.hover(css(".verdict"))
  expect tab.count(css(".stop.lit")) == 5
}

test "routes can be copied as sentences, for a reply" {
  tab = open_tab("/")
  tab.click("Maya Lindqvist (maya@finch.example), 2 routes")
  tab.click("Copy as text")
  expect tab.copied() == """
    1. sales@oldfinch.example is an alias for sales@finch.example, which includes europe@finch.example, which includes maya@finch.example.
    2. sales@oldfinch.example is an alias for sales@finch.example, which includes tom@finch.example, which forwards to maya@finch.example.
    """
}

test "many routes are shown a few at a time" {
  tab = open_tab("/")
  tab.click("Add an address")
  tab.type("Address", "all@finch.example")
  tab.paste(
    "Forwards to",
    "sales@finch.example, design@finch.example, tom@finch.example, maya@finch.example,",
  )
  tab.click("Save")
  tab.type("To", "all@finch.example")
  tab.click("Maya Lindqvist (maya@finch.example), 5 routes")
  expect tab.count(css(".route")) == 4
  tab.click("Show more routes (1 left)")
  expect tab.count(css(".route")) == 5
}
