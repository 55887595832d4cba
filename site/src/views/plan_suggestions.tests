import test_tabs { css, open_tab }
import ./helpers as page { in_short, open_plan, plan_links, suggested, wait_for_plan }

with test_tabs

test "Maya's plan has two suggestions, and starts as the first" {
  tab = open_tab("/")
  open_plan(tab, "Maya")
  expect suggested(tab) == [
    "At the mailbox europe → maya tom → maya (0, 5)",
    "At the address sales@oldfinch.example → sales (3, 1)",
  ]
  expect tab.texts(css(".suggestion small"))[1]
    == "3 other mailboxes would lose mail. This one would lose mail sent to 1 address."
  expect tab.texts(css(".suggestion[aria-pressed='true'] strong")) == ["At the mailbox"]
}

test "Inês's plan has a link in between, and choosing it replaces the plan's links" {
  tab = open_tab("/")
  open_plan(tab, "Inês")
  expect suggested(tab) == [
    "At the mailbox europe → ines (0, 4)",
    "At the address sales@oldfinch.example → sales (3, 1)",
    "In between sales → europe (0, 3)",
  ]

  tab.click(css(".suggestion strong", text: "In between"))
  wait_for_plan(tab)
  expect plan_links(tab) == ["sales → europe"] and in_short(tab, "#losers small").size == 3
  expect tab.texts(css(".suggestion[aria-pressed='true'] strong")) == ["In between"]
}

test "Ravi's first suggestion leaves out the link that only loops back" {
  tab = open_tab("/")
  open_plan(tab, "Ravi")
  expect suggested(tab)[0] == "At the mailbox sales → ravi (0, 3)"
}

test "a typo and any unknown name get the same suggestions" {
  tab = open_tab("/")
  if each(true, false) {
    tab.type("To", "typo@oldfinch.example")
    open_plan(tab, "Maya")
  } else {
    tab.click("Trace back a mailbox")
    open_plan(tab, "any unknown name at oldfinch.example")
    expect tab.has_text(
      css("#plan-verdict"),
      "no longer get mail sent to any unknown name at oldfinch.example.",
    )
    expect tab.count(css(".wire.doomed")) == 1
  }

  expect suggested(tab) == [
    "At the mailbox tom → maya (0, 2)",
    "At the address *@oldfinch.example (catch-all) → tom (0, 1)",
  ]
}
