// Steps and readings that several page tests share.
import json
import test_tabs { BrowserTab, becomes_true, css, open_blank_tab, open_tab }
import ../rules/address { address }
import ../rules/book { Book, Entry, Link }

// Opening the page, and the book that it keeps.

pub fn open_with(book: Book) -> BrowserTab {
  tab = open_blank_tab()
  store_book(tab, book)
  tab.visit("/")
  tab
}

pub fn open_book() -> BrowserTab {
  tab = open_tab("/")
  tab.click("Address book")
  tab
}

pub fn open_file(tab: BrowserTab, text: Str) {
  tab.add_file("book.json", "application/json", text.bytes)
  tab.type(css("input[type=file]"), "book.json")
}

// A page that's open takes this for another tab's change.
pub fn store_book(tab: BrowserTab, book: Book) { tab.store(:local, "book", json.encode(book)) }

pub fn stored_book(tab: BrowserTab) -> Book {
  json.decode<Book>(tab.stored(:local, "book") else panic("nothing was saved"))
}

pub fn stored_entry(tab: BrowserTab, at: Str) -> Entry { stored_book(tab).entries[address(at)] }

// Asking, and reading the answer.

pub fn follow_mail_to(tab: BrowserTab, address: Str) {
  tab.click("Follow a message")
  tab.type("To", address)
}

pub fn headline(tab: BrowserTab) -> Text { tab.texts(css(".verdict")).join("") }

// Leaves out the example's domain and book_of's, so that what a test expects is short to write.
pub fn in_short(tab: BrowserTab, selector: Str) -> List<Text> {
  tab.texts(css(selector)).map(text => text.replace("@finch.example", "").replace("@a.example", ""))
}

// Returns a link between two names in the example company.
pub fn finch_link(from: Str, to: Str) -> Link {
  Link { from: address("{from}@finch.example"), to: address("{to}@finch.example") }
}

// Returns the selector for a link's wire and scissors on the map.
pub fn drawn(link: Link) -> Text { "[data-link='{link.from} → {link.to}']" }

// The form.

pub fn add_mailbox(tab: BrowserTab, address: Str, owner: Str) {
  tab.click("Add an address")
  tab.type("Address", address)
  tab.type("Owner", owner)
  tab.click("Save")
}

pub fn open_editor(tab: BrowserTab, address: Str) {
  tab.click("Address book")
  tab.click("Edit {address}")
}

// Opens the form from the map, for a name in the example company.
pub fn start_editing(tab: BrowserTab, name: Str) {
  tab.click("{name}@finch.example on the map")
  tab.click("Edit")
}

pub const catching_up = "Catching up with the form…"

pub fn wait_for_preview(tab: BrowserTab) {
  expect becomes_true(1s, () => not tab.has_text(css(".effects"), catching_up))
}

// A plan.

// `row` is the start of the row's label.
pub fn open_plan(tab: BrowserTab, row: Str) {
  tab.click(css("button.finding[aria-label^='{row}']"))
  tab.click("Stop this mail…")
  wait_for_plan(tab)
}

pub fn wait_for_plan(tab: BrowserTab) {
  expect becomes_true(2s, () => not tab.has_text(css("body"), "Catching up"))
}

pub fn plan_links(tab: BrowserTab) -> List<Text> { in_short(tab, "#plan-links .ends") }

pub fn plan_verdict(tab: BrowserTab) -> Text { tab.texts(css("#plan-verdict")).join("") }

pub fn route_left(tab: BrowserTab) -> Text { in_short(tab, "#plan-links .step").join(" ") }

// Returns each suggestion as "At the mailbox tom → maya (0, 2)".
pub fn suggested(tab: BrowserTab) -> List<Text> {
  in_short(tab, ".suggestion").map(text => {
    (before, some(after)) =
      text.cut_text(" would lose mail. This one would lose mail sent to ") else return text
    (links, _) = before.cut_text(" other mailbox")
    (start, some(others)) = links.cut_last(' ') else return text
    "{start} ({others}, {after.cut(' ').0})"
  })
}
