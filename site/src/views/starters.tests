import test_tabs { css, open_tab }

with test_tabs

test "each question to try gets its answer" {
  tab = open_tab("/")
  tab.click("Where does a typo go?")
  expect tab.texts(css("#deliveries strong")) == ["Front desk", "Maya Lindqvist"]
  tab.click("Can a customer mail everyone?")
  expect tab.texts(css(".verdict")) == ["Nobody gets it, with 1 bounce."]
  tab.click("Can Dana?")
  expect tab.texts(css(".verdict")) == ["6 mailboxes get it, with 1 bounce and 1 loop."]
  tab.click("Why does Maya get old sales mail?")
  expect tab.value("From") == "buyer@shop.example" and tab.count(css(".route")) == 2
}
