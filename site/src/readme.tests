// README.md's two examples, followed as they're written there.
import test_tabs { css, open_tab }
import ./views/helpers as page {
  follow_mail_to, headline, in_short, open_book, open_file, plan_links, plan_verdict, suggested,
  wait_for_plan,
}

with test_tabs

const readme: Str = embed "../../README.md"

test "Maya's old sales mail is explained and stopped" {
  tab = open_tab("/")
  expect (tab.value("From"), tab.value("To")) == ("buyer@shop.example", "sales@oldfinch.example")
  expect headline(tab) == "3 mailboxes get it, with 2 bounces and 1 loop."

  tab.click("Maya Lindqvist (maya@finch.example), 2 routes")
  expect in_short(tab, ".route ol") == [
    "sales@oldfinch.example is an alias for sales includes europe includes maya",
    "sales@oldfinch.example is an alias for sales includes tom forwards to maya",
  ]

  tab.click("Stop this mail…")
  wait_for_plan(tab)
  expect plan_links(tab) == ["europe → maya", "tom → maya"]
  expect plan_verdict(tab)
    == "Maya Lindqvist (maya@finch.example) would no longer get mail sent to sales@oldfinch.example."
  expect tab.count(css("#losers small")) == 5 and in_short(tab, "#gainers .address") == ["tom"]
  expect suggested(tab)[1] == "At the address sales@oldfinch.example → sales (3, 1)"

  tab.click("Remove the links")
  expect in_short(tab, "#deliveries .address") == ["tom", "ravi", "ines"]
  expect in_short(tab, "#missed .address").has("maya")
  tab.press("ctrl+z")
  expect tab.is_visible("Maya Lindqvist (maya@finch.example), 2 routes")
}

test "the small book opens as it's shown" {
  (_, some(rest)) = readme.cut_text("```json") else panic("README.md has a book")
  tab = open_book()
  open_file(tab, rest.cut_text("```").0)
  tab.click("Replace")
  expect tab.count(css(".named")) == 5

  follow_mail_to(tab, "hello@a.example")
  expect headline(tab) == "1 mailbox gets it."
  expect tab.is_visible("Ann Lee (ann@a.example), 2 routes")
}
