import test_tabs { BrowserTab, css, open_blank_tab }
import ./helpers as page { follow_mail_to, open_book, open_file }

with test_tabs

const small_book = `
  {"entries": {
    "ann@a.example": {"kind": "mailbox"},
    "team@a.example": {"kind": "group", "targets": ["ann@a.example", "gone@a.example"]}
  }}
  `

fn empty_the_book(tab: BrowserTab) {
  tab.click("Start over")
  tab.click("With an empty book")
  tab.click("Replace")
}

test "a book can be built from nothing" {
  tab = open_book()
  empty_the_book(tab)
  expect tab.count(css(".named")) == 0
  tab.click("Follow a message")
  tab.click("Add the first address")
  tab.type("Address", "ann@a.example")
  tab.click("Save")
  expect tab.texts(css("#deliveries strong")) == ["ann@a.example"]
}

test "a book with no mailboxes has none to trace" {
  tab = open_book()
  open_file(tab, `{"entries": {"idle@a.example": {"kind": "group"}}}`)
  tab.click("Replace")
  tab.click("Trace back a mailbox")
  expect tab.has_text(css(".empty"), "no mailboxes yet")
}

test "a file replaces the book only once that's agreed, and it can be undone" {
  tab = open_book()
  open_file(tab, small_book)
  tab.click("Cancel")
  expect tab.count(css(".named")) == 16

  open_file(tab, small_book)
  tab.click("Replace")
  expect tab.texts(css(".named strong")) == ["ann@a.example", "team@a.example"]
  tab.click("Undo")
  expect tab.count(css(".named")) == 16
}

test "a later visit starts at an address of the person's own book" {
  tab = open_book()
  open_file(tab, small_book)
  tab.click("Replace")
  tab.reload()
  expect tab.value("To") == "team@a.example"
  expect tab.texts(css(".verdict")) == ["1 mailbox gets it, with 1 bounce."]
}

test "a downloaded book opens as it was" {
  tab = open_book()
  before = tab.texts(css("tbody tr"))
  tab.click("Download")
  text = tab.downloads()[0].text()
  empty_the_book(tab)
  open_file(tab, text)
  expect before.size == 16 and tab.texts(css("tbody tr")) == before
}

test "a file that isn't a book is refused" {
  tab = open_book()
  open_file(tab, each("hello", `{}`, small_book.replace("gone@", "*@")))
  expect tab.is_visible("book.json isn’t an address book from this page.")
  expect tab.count(css(".named")) == 16
}

const misspelled_book = `
  {"entries": {
    "ann@a.example": {"kind": "mailbox"},
    "team@a.example":
      {"kind": "group", "targets": ["ann@a.example"], "restrictions": {"only": ["*@a.example"]}}
  }}
  `

test "a file with a misspelled field is refused, and opens once that's put right" {
  tab = open_book()
  open_file(tab, misspelled_book)
  expect tab.count(css("dialog")) == 0 and tab.count(css(".named")) == 16
  expect tab.is_visible(
    "book.json wasn’t opened, since team@a.example has a field that this page doesn’t know: “restrictions”."
  )

  open_file(tab, misspelled_book.replace("restrictions", "restriction"))
  tab.click("Replace")
  follow_mail_to(tab, "team@a.example")
  expect tab.texts(css(".verdict")) == ["Nobody gets it, with 1 bounce."]
  expect tab.texts(css("#bounces strong")) == ["team@a.example"]
}

test "an unknown field that isn't in an entry is named by itself" {
  tab = open_book()
  open_file(tab, `{"entries": {}, "version": 2}`)
  expect tab.count(css("dialog")) == 0
  expect tab.is_visible(
    "book.json wasn’t opened, since it has a field that this page doesn’t know: “version”."
  )
}

test "a book that's kept in the browser opens even with an unknown field" {
  tab = open_blank_tab()
  tab.store(:local, "book", misspelled_book)
  tab.visit("/")
  expect tab.value("To") == "team@a.example" and tab.count(css("main > .alert")) == 0
}

test "a saved book that can't be read is reported" {
  tab = open_blank_tab()
  tab.store(:local, "book", "damaged")
  tab.visit("/")
  expect tab.has_text(css("main > .alert"), "couldn’t be read")
}
