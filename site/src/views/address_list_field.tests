import json
import test_tabs { BrowserTab, css, open_tab, role }
import ../rules/address { address }
import ../rules/book { Book, Entry }
import ../rules/helpers { names }
import ./helpers as page { add_mailbox, follow_mail_to, open_editor }

with test_tabs

fn enter(tab: BrowserTab, field: Str, text: Str) {
  tab.type(field, text)
  tab.press("enter")
}

fn saved_entry(tab: BrowserTab, at: Str) -> Entry {
  book = json.decode<Book>(tab.stored(:local, "book") else panic("nothing was saved"))
  book.entries[address(at)]
}

test "Enter adds ana as a member, and not dana, whose address contains hers" {
  tab = open_tab("/")
  add_mailbox(tab, "ana@finch.example", "Ana Reis")
  open_editor(tab, "design@finch.example")
  enter(tab, "Members", "ana@finch.example")
  tab.click("Save")
  expect names(saved_entry(tab, "design@finch.example").targets) == "maya leo ana"
  follow_mail_to(tab, "design@finch.example")
  expect tab.texts(css("#deliveries strong")) == ["Maya Lindqvist", "Leo Tanaka", "Ana Reis"]
  expect tab.texts(css("#missed strong")).has("Dana Whitfield")
}

test "Enter adds a forward to an address that isn't in the book" {
  tab = open_tab("/")
  open_editor(tab, "leo@finch.example")
  enter(tab, "Forwards to", "ANA@finch.example")
  tab.click("Save")
  follow_mail_to(tab, "leo@finch.example")
  expect tab.texts(css(".verdict")) == ["1 mailbox gets it, with 1 bounce."]
  expect tab.texts(css("#deliveries strong")) == ["Leo Tanaka"]
  expect tab.texts(css("#bounces strong")) == ["ana@finch.example"]
  expect tab.texts(css("#bounces small")) == ["No such address, and finch.example has no catch-all"]
}

test "Enter blocks the sender that was typed" {
  tab = open_tab("/")
  open_editor(tab, "hello@finch.example")
  tab.type("Who may send to it", "Anyone but these senders")
  enter(tab, "Senders", "ana@finch.example")
  tab.click("Save")
  follow_mail_to(tab, "hello@finch.example")
  tab.type("From", "dana@finch.example")
  expect tab.texts(css("#deliveries strong")) == ["Front desk"]
  tab.type("From", "ana@finch.example")
  expect tab.texts(css(".verdict")) == ["Nobody gets it, with 1 bounce."]
  expect tab.texts(css("#bounces strong")) == ["hello@finch.example"]
}

test "part of an address is completed, a member isn't added twice, and another can be chosen" {
  tab = open_tab("/")
  open_editor(tab, "design@finch.example")
  enter(tab, "Members", "ine")
  enter(tab, "Members", "maya@finch.example")
  tab.type("Members", "ana@finch.example")
  if each(true, false) {
    tab.click(role(:option, "dana@finch.example"))
  } else {
    tab.press("down")
    tab.press("enter")
  }

  tab.click("Save")
  expect names(saved_entry(tab, "design@finch.example").targets) == "maya leo ines dana"
}

test "correcting dana to ana doesn't bring dana back" {
  tab = open_tab("/")
  open_editor(tab, "design@finch.example")
  enter(tab, "Members", "dana@finch.example")
  tab.press("backspace")
  enter(tab, "Members", "ana@finch.example")
  tab.click("Save")
  expect names(saved_entry(tab, "design@finch.example").targets) == "maya leo ana"
}
