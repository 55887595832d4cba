// Steps that several page tests share.
import json
import test_tabs { BrowserTab, becomes_true, css, open_blank_tab }
import ../rules/book { Book }

pub fn open_with(book: Book) -> BrowserTab {
  tab = open_blank_tab()
  tab.store(:local, "book", json.encode(book))
  tab.visit("/")
  tab
}

pub fn add_mailbox(tab: BrowserTab, address: Str, owner: Str) {
  tab.click("Add an address")
  tab.type("Address", address)
  tab.type("Owner", owner)
  tab.click("Save")
}

pub fn open_editor(tab: BrowserTab, address: Str) {
  tab.click("Address book")
  tab.click("Edit {address}")
}

pub const catching_up = "Catching up with the form…"

pub fn wait_for_preview(tab: BrowserTab) {
  expect becomes_true(1s, () => not tab.has_text(css(".effects"), catching_up))
}

pub fn follow_mail_to(tab: BrowserTab, address: Str) {
  tab.click("Follow a message")
  tab.type("To", address)
}

pub fn wait_for_plan(tab: BrowserTab) {
  expect becomes_true(2s, () => not tab.has_text(css("body"), "Catching up"))
}

// As in the tickets, a name alone is at finch.example or a.example.
pub fn in_short(tab: BrowserTab, selector: Str) -> List<Text> {
  tab.texts(css(selector)).map(text => text.replace("@finch.example", "").replace("@a.example", ""))
}

pub fn plan_links(tab: BrowserTab) -> List<Text> { in_short(tab, "#plan-links .ends") }

pub fn plan_verdict(tab: BrowserTab) -> Text { tab.texts(css("#plan-verdict")).join("") }

pub fn route_left(tab: BrowserTab) -> Text { in_short(tab, "#plan-links .step").join(" ") }

// Returns each suggestion as "At the mailbox tom → maya (0, 2)".
pub fn suggested(tab: BrowserTab) -> List<Text> {
  in_short(tab, ".suggestion").map(text => {
    (before, some(after)) =
      text.cut_text(" would lose mail. This one would lose mail sent to ") else return text
    (links, _) = before.cut_text(" other mailbox")
    (start, some(others)) = links.cut_last(' ') else return text
    "{start} ({others}, {after.cut(' ').0})"
  })
}

// `row` is the start of the row's label.
pub fn open_plan(tab: BrowserTab, row: Str) {
  tab.click(css("button.finding[aria-label^='{row}']"))
  tab.click("Stop this mail…")
  wait_for_plan(tab)
}

pub fn open_file(tab: BrowserTab, text: Str) {
  tab.add_file("book.json", "application/json", text.bytes)
  tab.type(css("input[type=file]"), "book.json")
}
