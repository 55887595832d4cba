import test_tabs { css }
import ./helpers as page { open_book }

with test_tabs

test "the table has every address, and a search finds the groups that someone is in" {
  tab = open_book()
  expect tab.count(css(".named")) == 16
  tab.type(css("input[type=search]"), "maya")
  expect tab.texts(css(".named strong"))
    == ["design@finch.example", "europe@finch.example", "maya@finch.example", "tom@finch.example"]
  expect tab.texts(css(".target")) == ["maya@", "leo@", "pat@", "ines@", "maya@", "maya@"]
  expect tab.texts(css(".target.absent")) == ["pat@"]
  expect tab.texts(css(".targets small")) == ["and keeps no copy"]
}

test "a problem leaves the list once it's mended, and the other can be followed" {
  tab = open_book()
  expect tab.texts(css(".attention li span")) == [
    "A link from europe@finch.example to pat@finch.example, which doesn’t exist.",
    "A loop through ravi@finch.example, june@finch.example.",
  ]

  tab.click("Preview removing europe@finch.example → pat@finch.example")
  tab.click("Remove the link")
  expect tab.is_visible("1 thing needs a look")
  tab.click("Show me")
  expect tab.texts(css(".verdict")) == ["1 mailbox gets it, with 1 loop."]
}

test "a catch-all's mail can be followed from its row" {
  tab = open_book()
  tab.click("Follow mail to *@oldfinch.example")
  expect tab.texts(css("#deliveries strong")) == ["Front desk", "Maya Lindqvist"]
}

test "a row says who may send to it" {
  tab = open_book()
  tab.type(css("input[type=search]"), "managers@")
  expect tab.texts(css("td")).has("Only takes mail from anyone at finch.example")
}
