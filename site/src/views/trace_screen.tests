import test_tabs { BrowserTab, css, open_tab, role }
import ../rules/book { Book }
import ../rules/helpers { at, book_of }
import ./helpers as page {
  headline, open_book, open_editor, open_file, open_with, start_editing, store_book, stored_book,
}

with test_tabs

// Each person has two addresses to go between, such as ann and ann2.
type Person = ann | bo

type Act =
  | choose(Person)
  | rename(Person)
  | switch_kind(Person)
  | rename_and_switch_kind(Person)
  | remove(Person)
  | remove_elsewhere(Person)
  | undo
  | redo

type Acts = List<Act> where it.size <= 6

fn open_trace() -> BrowserTab {
  tab = open_tab("/")
  tab.click("Trace back a mailbox")
  tab
}

fn remove_entry(tab: BrowserTab, address: Str) {
  for button in ["Address book", "Preview removing {address}", "Remove the address"] {
    tab.click(button)
  }
}

fn address_of(book: Book, person: Person) -> Address? {
  book.entries.keys().first_where(it => it.name.starts_with(person.name))
}

fn mailbox_of(book: Book, person: Person) -> Address? {
  book.mailboxes().first_where(it => it.name.starts_with(person.name))
}

fn change(tab: BrowserTab, person: Person, renames: Bool, switches_kind: Bool) {
  book = stored_book(tab)
  own = address_of(book, person) else return
  open_editor(tab, "{own}")
  if renames {
    tab.type("Address", "{person.name}{if own.name == person.name { "2" } else { "" }}@a.example")
  }

  if switches_kind {
    tab.click(role(:button, if book.mailboxes().has(own) { "Alias" } else { "Mailbox" }))
  }

  tab.click("Save")
}

test "every address that feeds Maya is listed, with its number of routes" {
  tab = open_trace()
  expect tab.texts(css(".verdict")) == [
    "7 addresses feed Maya Lindqvist (maya@finch.example), and 1 more is closed to this sender.",
  ]
  expect tab.texts(css("#feeders strong")) == [
    "maya@finch.example", "tom@finch.example", "europe@finch.example", "design@finch.example",
    "sales@finch.example", "any unknown name at oldfinch.example", "sales@oldfinch.example",
  ]
  expect tab.texts(css("#feeders .tally"))
    == ["1 route", "1 route", "1 route", "1 route", "2 routes", "1 route", "2 routes"]
  expect tab.texts(css("#closed small")) == ["everyone@finch.example refuses this sender"]
  expect tab.count(css(".stop")) == 8
    and tab.count(css(".wire")) == 9
    and tab.count(css(".wire.closed")) == 2

  tab.type("From", "dana@finch.example")
  expect tab.texts(css(".verdict")) == ["8 addresses feed Maya Lindqvist (maya@finch.example)."]
  expect tab.is_visible("everyone@finch.example, 3 routes") and tab.count(css(".wire.closed")) == 0
}

test "a feeder opens to show its routes, which light up on the map" {
  tab = open_trace()
  tab.click("any unknown name at oldfinch.example, 1 route")
  expect tab.texts(css(".step")) == [
    "any unknown name at oldfinch.example",
    "goes to tom@finch.example",
    "forwards to maya@finch.example",
  ]
  expect tab.texts(css(".stop.lit .name")) == ["maya", "tom", "catch-all"]
}

test "a mailbox that keeps nothing, or refuses the sender, says so" {
  tab = open_trace()
  tab.type("Mailbox", "tom@finch.example")
  expect tab.texts(css(".verdict"))
    == ["Tom Okafor (tom@finch.example) keeps no mail, and forwards all that arrives."]
  expect tab.count(css("#unkept li")) == 4 and tab.count(css("#feeders")) == 0

  tab.type("Mailbox", "desk@finch.example")
  tab.type("From", "deals@spam.example")
  expect tab.texts(css(".verdict"))
    == ["Nothing from this sender reaches Front desk (desk@finch.example)."]
}

test "one question leads to the other, by way of the map" {
  tab = open_tab("/")
  tab.click("ines@finch.example on the map")
  tab.click("What feeds this?")
  expect tab.value("Mailbox") == "ines@finch.example"
  tab.click("europe@finch.example on the map")
  tab.click("Follow mail sent here")
  expect tab.texts(css(".verdict")) == ["2 mailboxes get it, with 1 bounce."]
}

test "a mailbox that keeps no copy isn't said to forward the mail that it refuses" {
  tab = open_with(book_of(["alias old tom", "forward tom ann | boss", "mailbox ann"]))
  tab.type("To", "old@a.example")
  expect tab.texts(css("#missed small"))
    == ["tom@a.example refuses this sender", "tom@a.example refuses this sender"]
  tab.click("Trace back a mailbox")
  expect tab.texts(css(".verdict")) == ["Nothing from this sender reaches tom@a.example."]
}

test "an address that's closed to the sender isn't said to lead to a mailbox that keeps no copy" {
  tab = open_trace()
  tab.type("Mailbox", "tom@finch.example")
  expect tab.texts(css("#closed strong")) == ["everyone@finch.example"]
}

test "a route that ends in a refusal isn't blamed on a group that's on another route" {
  tab = open_with(book_of([
    "group team board east",
    "group board ann | boss",
    "alias east ann",
    "mailbox ann | boss",
  ]))

  tab.click("Trace back a mailbox")
  tab.click("team@a.example, 1 route")
  expect tab.texts(css(".step"))
    == ["team@a.example", "includes east@a.example", "is an alias for ann@a.example"]
  expect tab.texts(css("#open-finding .wording small")) == ["ann@a.example refuses this sender"]
}

test "the trace goes with a mailbox that's renamed, and so it does on Undo and Redo" {
  tab = open_trace()
  tab.type("Mailbox", "leo@finch.example")
  start_editing(tab, "leo")
  tab.type("Address", "leon@finch.example")
  tab.click("Save")
  expect headline(tab) == "1 address feeds Leo Tanaka (leon@finch.example)."
  expect tab.value("Mailbox") == "leon@finch.example"
  tab.click("Undo")
  expect headline(tab)
    == "2 addresses feed Leo Tanaka (leo@finch.example), and 1 more is closed to this sender."
  tab.click("Redo")
  expect headline(tab) == "1 address feeds Leo Tanaka (leon@finch.example)."
}

test "a mailbox that becomes an alias isn't traced, and nor is anyone else until it's back" {
  tab = open_trace()
  start_editing(tab, "maya")
  tab.click(role(:button, "Alias"))
  tab.paste("Is an alias for", "ines@finch.example,")
  tab.click("Save")
  expect headline(tab) == "maya@finch.example is no longer a mailbox."
  expect tab.count(css(".map, .lists")) == 0 and tab.value("Mailbox") == ""

  tab.click("Follow a message")
  expect not tab.is_visible("Why does Maya get old sales mail?") and tab.is_visible("Can Dana?")
  tab.click("Trace back a mailbox")
  if each(true, false) {
    tab.click("Undo")
    expect headline(tab).starts_with("7 addresses feed Maya Lindqvist")
  } else {
    tab.type("Mailbox", "dana@finch.example")
    expect headline(tab).contains("Dana Whitfield")
  }
}

test "whatever happens to the book, the trace stays with the chosen mailbox or says it has gone" (
  acts: Acts,
) {
  set_time_limit(5m)
  tab = open_with(book_of(["mailbox ann", "mailbox bo", "mailbox cy"]))
  tab.click("Trace back a mailbox")
  var person = Person.ann, traced = at("ann")
  for act in acts {
    before = stored_book(tab)
    match act {
      :choose(other) => if mailbox_of(before, other) is some(mailbox) {
        tab.type("Mailbox", "{mailbox}")
        (person, traced) = (other, mailbox)
      }
      :rename(who) => change(tab, who, true, false)
      :switch_kind(who) => change(tab, who, false, true)
      :rename_and_switch_kind(who) => change(tab, who, true, true)
      :remove(who) => if address_of(before, who) is some(own) { remove_entry(tab, "{own}") }
      :remove_elsewhere(who) => if address_of(before, who) is some(own) {
        store_book(tab, before.without_address(own))
      }
      :undo => if tab.is_enabled("Undo") { tab.click("Undo") }
      :redo => if tab.is_enabled("Redo") { tab.click("Redo") }
    }

    now = mailbox_of(stored_book(tab), person)
    if mailbox_of(before, person) == traced and now is some(moved) { traced = moved }
    tab.click("Trace back a mailbox")
    expect headline(tab)
      == if now == traced {
        "1 address feeds {traced}."
      } else {
        "{traced} is no longer a mailbox."
      }
  }
}

test "a first look starts on a mailbox, whatever has gone before it" {
  tab = open_tab("/")
  remove_entry(tab, "maya@finch.example")
  tab.click("Trace back a mailbox")
  expect tab.value("Mailbox") == "ines@finch.example"
  tab.click("Undo")
  expect tab.value("Mailbox") == "ines@finch.example"
}

test "the last address to go is still said to have gone, and a new book starts on a mailbox" {
  tab = open_with(book_of(["mailbox ann"]))
  tab.click("Trace back a mailbox")
  remove_entry(tab, "ann@a.example")
  tab.click("Trace back a mailbox")
  expect headline(tab) == "ann@a.example is no longer a mailbox."
  expect tab.is_visible("Add the first address")

  for button in ["Address book", "Start over", "With the example", "Trace back a mailbox"] {
    tab.click(button)
  }

  expect headline(tab).starts_with("7 addresses feed Maya Lindqvist")
}

test "a mailbox that another tab removes is said to have gone" {
  (first, second) = (open_trace(), open_tab("/"))
  remove_entry(second, "maya@finch.example")
  expect headline(first) == "maya@finch.example is no longer a mailbox."
  second.click("Undo")
  expect headline(first).starts_with("7 addresses feed Maya Lindqvist")
}

test "the trace doesn't go with a mailbox that another tab renames" {
  (first, second) = (open_trace(), open_tab("/"))
  first.type("Mailbox", "leo@finch.example")
  open_editor(second, "leo@finch.example")
  second.type("Address", "leon@finch.example")
  second.click("Save")
  expect headline(first) == "leo@finch.example is no longer a mailbox."
}

test "undoing the opening of a book leaves its mailbox gone, and Redo brings it back" {
  tab = open_book()
  open_file(tab, `{"entries": {"ann@a.example": {"kind": "mailbox"}}}`)
  tab.click("Replace")
  tab.click("Trace back a mailbox")
  expect headline(tab) == "1 address feeds ann@a.example."
  tab.click("Undo")
  expect headline(tab) == "ann@a.example is no longer a mailbox."
  tab.click("Redo")
  expect headline(tab) == "1 address feeds ann@a.example."
}
