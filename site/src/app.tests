import test_tabs { css, open_tab, wait }
import ./rules/helpers as books { book_of }
import ./views/helpers { add_mailbox, open_plan, open_with, wait_for_plan }

with test_tabs

test "each screen and dialog fits a phone" {
  set_time_limit(2m)
  tab = open_tab("/")
  tab.resize(360, 740)
  for screen in ["Trace back a mailbox", "Address book", "Follow a message"] {
    tab.click(screen)
    expect not tab.overflows_horizontally(css("html"))
  }

  tab.click("Maya Lindqvist (maya@finch.example), 2 routes")
  tab.click("Preview removing tom@finch.example → maya@finch.example")
  expect tab.bounding_box(css("dialog")).width <= 360.0
  tab.click("Keep it")
  tab.click("Add an address")
  expect not tab.overflows_horizontally(css("dialog"))
}

test "a long owner and address fit a phone, in the lists, a preview and the heading" {
  set_time_limit(2m)
  long = "maximiliane.featherstonehaugh.lindqvist@internationalcorrespondence.finch.example"
  tab = open_tab("/")
  tab.resize(360, 740)
  add_mailbox(tab, long, "Maximiliane Featherstonehaugh-Lindqvist")
  expect tab.has_text(css("#missed"), long) and not tab.overflows_horizontally(css("html"))
  tab.click("Trace back a mailbox")
  tab.type("Mailbox", long)
  expect tab.has_text(css(".verdict"), long) and not tab.overflows_horizontally(css("html"))
  tab.click("{long} on the map")
  tab.click("Remove…")
  expect tab.texts(css("#losers .address")) == [long]
  expect not tab.overflows_horizontally(css(".scroller"))
}

test "a plan fits a phone, even with long addresses" {
  set_time_limit(2m)
  long = "maximiliane.featherstonehaugh.lindqvist@internationalcorrespondence.finch.example"
  tab = open_with(book_of([
    "mailbox {long}",
    "group team.{long} {long}",
    "alias old.{long} team.{long}",
  ]))
  tab.resize(360, 740)
  tab.type("To", "old.{long}")
  open_plan(tab, long)
  for button in ["Put back team.{long} → {long}", "Cut old.{long} → team.{long}"] {
    tab.click(button)
    wait_for_plan(tab)
    expect ["dialog", "#plan-verdict", ".scroller"].all(
      part => not tab.overflows_horizontally(css(part))
    )
    finish = tab.bounding_box("Remove the links")
    expect finish.x + finish.width <= 360.0 and finish.y + finish.height <= 740.0
  }
}

test "one removal's toast doesn't cover the button for the next" {
  set_time_limit(2m)
  tab = open_tab("/")
  tab.resize(each(390, 1280), 720)
  tab.click("Maya Lindqvist (maya@finch.example), 2 routes")
  tab.click("Preview removing tom@finch.example → maya@finch.example")
  tab.click("Remove the link")
  tab.press_in("Preview removing europe@finch.example → maya@finch.example", "enter")
  (toast, button) = (tab.bounding_box(css(".toast")), tab.bounding_box("Remove the link"))
  expect toast.y + toast.height < button.y
}

test "a toast covers neither a plan's verdict nor its buttons, and can be dismissed by itself" {
  set_time_limit(2m)
  (width, height) = each((1400, 900), (800, 400), (700, 600), (390, 800))
  tab = open_tab("/")
  tab.resize(width, height)
  open_plan(tab, "Maya")
  tab.click(css(".plan header button"))
  wait(1s)
  toast = tab.bounding_box(css(".toast"))
  expect tab.is_visible("Copied.") and toast.x >= 0.0
  for part in [css("#plan-verdict"), "Cancel", "Remove the links"] {
    expect not toast.overlaps(tab.bounding_box(part))
  }

  tab.click("Dismiss")
  wait(1s)
  expect not tab.is_visible("Copied.") and tab.is_visible("Remove the links")
}

test "nothing that a person does at random breaks the page" {
  set_time_limit(2m)
  open_tab("/").run_random_steps(60)
}
