import test_tabs { css, open_tab }
import ./rules/helpers { book_of }
import ./views/helpers as page { add_mailbox, open_editor, open_with }

with test_tabs

test "a link that's removed in the address book is undone and redone by the keys on another screen" {
  tab = open_tab("/")
  tab.click("Address book")
  tab.click("Preview removing europe@finch.example → ines@finch.example")
  tab.click("Remove the link")
  expect tab.is_visible("europe@finch.example no longer passes mail to ines@finch.example.")

  tab.click("Follow a message")
  expect tab.count(css("#deliveries .finding")) == 2
  tab.press("ctrl+z")
  expect tab.count(css("#deliveries .finding")) == 3
  tab.press("ctrl+shift+z")
  expect tab.count(css("#deliveries .finding")) == 2
}

test "undo goes back 200 changes, and no further" {
  set_time_limit(2m)
  tab = open_with(book_of(["mailbox ann"]))
  tab.click("Address book")
  for version in 1..=201 {
    tab.click("Edit ann@a.example")
    tab.type("Owner", "Ann {version}")
    tab.click("Save")
  }

  for _ in 0..200 { tab.click("Undo") }
  expect tab.texts(css(".named small")) == ["Ann 1"] and tab.is_disabled("Undo")
}

test "a reload keeps a change, and clears undo and redo" {
  tab = open_with(book_of(["mailbox ann"]))
  for owner in ["Ann", "Anne"] {
    open_editor(tab, "ann@a.example")
    tab.type("Owner", owner)
    tab.click("Save")
  }

  tab.click("Undo")
  expect not tab.is_disabled("Undo") and not tab.is_disabled("Redo")
  tab.reload()
  expect tab.texts(css("#deliveries strong")) == ["Ann"]
  expect tab.is_disabled("Undo") and tab.is_disabled("Redo")
}

test "a change that the browser has no room for isn't lost without a word" {
  tab = open_with(book_of(["mailbox ann"]))
  is_full = each(false, true)
  tab.set_storage_full(is_full)
  add_mailbox(tab, "bo@a.example", "Bo")
  expect tab.screen().contains("couldn't be saved") == is_full
}
