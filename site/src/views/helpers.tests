// Steps that several page tests share.
import json
import test_tabs { BrowserTab, becomes_true, css, open_blank_tab }
import ../rules/book { Book }

pub fn open_with(book: Book) -> BrowserTab {
  tab = open_blank_tab()
  tab.store(:local, "book", json.encode(book))
  tab.visit("/")
  tab
}

pub fn add_mailbox(tab: BrowserTab, address: Str, owner: Str) {
  tab.click("Add an address")
  tab.type("Address", address)
  tab.type("Owner", owner)
  tab.click("Save")
}

pub fn open_editor(tab: BrowserTab, address: Str) {
  tab.click("Address book")
  tab.click("Edit {address}")
}

pub const catching_up = "Catching up with the form…"

pub fn wait_for_preview(tab: BrowserTab) {
  expect becomes_true(1s, () => not tab.has_text(css(".effects"), catching_up))
}

pub fn follow_mail_to(tab: BrowserTab, address: Str) {
  tab.click("Follow a message")
  tab.type("To", address)
}

pub fn wait_for_plan(tab: BrowserTab) {
  expect becomes_true(2s, () => not tab.has_text(css("body"), "Catching up"))
}

// `row` is the start of the row's label.
pub fn open_plan(tab: BrowserTab, row: Str) {
  tab.click(css("button.finding[aria-label^='{row}']"))
  tab.click("Stop this mail…")
  wait_for_plan(tab)
}
