import test_tabs { BrowserTab, css, open_tab }
import ./helpers as page {
  follow_mail_to, in_short, open_editor, open_plan, plan_links, plan_verdict, route_left,
  wait_for_plan,
}

with test_tabs

const maya = "Maya Lindqvist (maya@finch.example)"
const maya_is_free = "{maya} would no longer get mail sent to sales@oldfinch.example."
const maya_is_not_free = "{maya} would still get mail sent to sales@oldfinch.example."

fn adjust(tab: BrowserTab, verb: Str, from: Str, to: Str) {
  tab.click("{verb} {from}{if from.has('@') { "" } else { "@finch.example" }} → {to}@finch.example")
  wait_for_plan(tab)
}

fn open_mayas_plan() -> BrowserTab {
  tab = open_tab("/")
  open_plan(tab, "Maya")
  tab
}

test "Maya's plan previews both of her links as one change, which one Undo takes back" {
  tab = open_mayas_plan()
  expect plan_links(tab) == ["europe → maya", "tom → maya"] and plan_verdict(tab) == maya_is_free
  expect tab.count(css("#plan-links .badge")) == 0 and route_left(tab) == ""
  expect tab.texts(css("#losers strong")) == ["Maya Lindqvist"]
  expect in_short(tab, "#losers small") == [
    "mail sent to tom",
    "mail sent to sales@oldfinch.example",
    "mail sent to sales",
    "mail sent to europe",
    "mail sent to any unknown name at oldfinch.example",
  ]
  expect tab.texts(css("#gainers strong")) == ["Tom Okafor"]
  expect in_short(tab, "#gainers small") == [
    "mail sent to tom",
    "mail sent to sales@oldfinch.example",
    "mail sent to sales",
    "mail sent to everyone when it’s from dana",
    "mail sent to any unknown name at oldfinch.example",
  ]
  expect in_short(tab, "#spared li")
    == ["Maya Lindqvist maya mail sent to everyone when it’s from dana"]
  expect tab.count(css(".wire.doomed")) == 2
    and tab.count(css(".wire.doomed[data-link$='maya@finch.example']")) == 2

  tab.click("Remove the links")
  expect tab.count(css("dialog")) == 0 and tab.count(css(".wire.doomed")) == 0
  expect tab.texts(css("#deliveries strong")) == ["Tom Okafor", "Ravi Menon", "Inês Duarte"]
  tab.click("Undo")
  expect tab.is_visible("{maya}, 2 routes") and tab.is_disabled("Undo")
}

test "links are put back and cut until the mail stops, and giving up changes nothing" {
  tab = open_mayas_plan()
  adjust(tab, "Put back", "tom", "maya")
  expect plan_verdict(tab) == maya_is_not_free and tab.count(css(".wire.doomed")) == 1
  expect route_left(tab)
    == "sales@oldfinch.example is an alias for sales includes tom forwards to maya"

  adjust(tab, "Cut", "sales", "tom")
  expect plan_verdict(tab) == maya_is_free and plan_links(tab) == ["europe → maya", "sales → tom"]
  expect in_short(tab, "#losers li") == [
    "Maya Lindqvist maya mail sent to sales@oldfinch.example mail sent to sales mail sent to europe",
  ]
  expect tab.count(css("#gainers")) == 0

  adjust(tab, "Put back", "sales", "tom")
  adjust(tab, "Cut", "sales@oldfinch.example", "sales")
  expect in_short(tab, "#plan-links > ul > li")
    == ["europe → maya Not needed Put back", "sales@oldfinch.example → sales Put back"]

  if each(true, false) { tab.press("escape") } else { tab.click("Cancel") }
  expect tab.count(css("dialog")) == 0 and tab.count(css(".wire.doomed")) == 0
  expect tab.is_visible("{maya}, 2 routes") and tab.is_disabled("Undo")
  tab.click("Stop this mail…")
  wait_for_plan(tab)
  expect plan_links(tab) == ["europe → maya", "tom → maya"]
}

test "a plan that doesn't stop all the mail can be carried out" {
  tab = open_mayas_plan()
  adjust(tab, "Put back", "tom", "maya")
  tab.click("Remove the links")
  expect tab.is_visible("{maya}, 1 route")
}

fn tab_to(tab: BrowserTab, target: Str) {
  for _ in 0..12 {
    if not tab.is_focused(target) { tab.press("tab") }
  }

  expect tab.is_focused(target)
}

fn use_keys_on(tab: BrowserTab, target: Str) {
  tab_to(tab, target)
  tab.press("enter")
  wait_for_plan(tab)
}

test "a plan works by keyboard, and keeps the focus when a button goes" {
  set_time_limit(2m)
  tab = open_tab("/")
  tab.press_in("{maya}, 2 routes", "enter")
  use_keys_on(tab, "Stop this mail…")
  expect tab.is_focused("Cancel")
  tab.press("escape")
  expect tab.is_focused("Stop this mail…")

  use_keys_on(tab, "Stop this mail…")
  use_keys_on(tab, "Put back tom@finch.example → maya@finch.example")
  expect tab.is_focused(css("#plan-links"))
  use_keys_on(tab, "Cut sales@finch.example → tom@finch.example")
  expect tab.is_focused(css("#plan-links")) and plan_verdict(tab) == maya_is_free
  tab.press_in(css(".suggestion:last-child"), "space")
  expect plan_links(tab) == ["sales@oldfinch.example → sales"]
  use_keys_on(tab, "Remove the links")
  expect tab.texts(css(".verdict")) == ["Nobody gets it, with 1 bounce."]
}

test "Ravi's plan leaves out the link that only loops back, and can't be carried out empty" {
  tab = open_tab("/")
  open_plan(tab, "Ravi")
  expect plan_links(tab) == ["sales → ravi"] and not tab.is_disabled("Remove the links")
  adjust(tab, "Put back", "sales", "ravi")
  expect plan_links(tab).is_empty() and tab.is_disabled("Remove the links")
}

test "a plan covers every sender, but only the routes that some one sender can take" {
  tab = open_tab("/")
  open_editor(tab, "managers@finch.example")
  tab.paste("Members", "maya@finch.example,")
  tab.click("Save")
  follow_mail_to(tab, "sales@finch.example")
  open_plan(tab, "{maya}, 2 routes")
  expect plan_links(tab) == ["europe → maya", "managers → maya", "tom → maya"]
  adjust(tab, "Put back", "managers", "maya")
  expect plan_verdict(tab)
    == "{maya} would still get mail sent to sales@finch.example when it’s from anyone at finch.example."
  expect route_left(tab) == "sales includes managers includes maya"

  tab.click("Cancel")
  open_editor(tab, "sales@finch.example")
  tab.type("Who may send to it", "Only these senders")
  tab.paste("Senders", "*@shop.example,")
  tab.click("Save")
  follow_mail_to(tab, "sales@finch.example")
  open_plan(tab, "Maya")
  expect plan_links(tab) == ["europe → maya", "tom → maya"]
}

test "the fall to a catch-all has no scissors in a plan" {
  tab = open_tab("/")
  tab.type("To", "typo@oldfinch.example")
  open_plan(tab, "Maya")
  adjust(tab, "Put back", "tom", "maya")
  expect tab.count(css("#plan-links .step")) == 4
    and tab.count(css("#plan-links .route button")) == 2
  adjust(tab, "Cut", "*@oldfinch.example", "tom")
  expect plan_links(tab) == ["*@oldfinch.example (catch-all) → tom"]
  expect plan_verdict(tab) == "{maya} would no longer get mail sent to typo@oldfinch.example."
}

fn offers_a_plan(tab: BrowserTab, row: Str) -> Bool {
  tab.click(css("button.finding[aria-label^='{row}']"))
  expect tab.is_visible("Copy as text")
  tab.is_visible("Stop this mail…")
}

test "only mail that's delivered, and sent to another address, can be stopped" {
  tab = open_tab("/")
  expect offers_a_plan(tab, "Ravi")
    and not offers_a_plan(tab, "pat@")
    and not offers_a_plan(tab, "ravi →")
  tab.type("To", "ravi@finch.example")
  expect not offers_a_plan(tab, "Ravi")
  tab.click("Trace back a mailbox")
  expect offers_a_plan(tab, "design@")
    and not offers_a_plan(tab, "maya@")
    and not offers_a_plan(tab, "everyone@")
  tab.type("Mailbox", "tom@finch.example")
  expect not offers_a_plan(tab, "sales@finch")
}
