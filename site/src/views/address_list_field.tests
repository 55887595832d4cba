import test_tabs { BrowserTab, css, open_tab, role }
import ../rules/address { Address, address }
import ../rules/book { Book, Entry }
import ../rules/helpers { names }
import ./helpers as page { add_mailbox, follow_mail_to, open_editor, open_with, stored_entry }

with test_tabs

fn enter(tab: BrowserTab, field: Str, text: Str) {
  tab.type(field, text)
  tab.press("enter")
}

test "Enter adds ana as a member, and not dana, whose address contains hers" {
  tab = open_tab("/")
  add_mailbox(tab, "ana@finch.example", "Ana Reis")
  open_editor(tab, "design@finch.example")
  enter(tab, "Members", "ana@finch.example")
  tab.click("Save")
  expect names(stored_entry(tab, "design@finch.example").targets) == "maya leo ana"
  follow_mail_to(tab, "design@finch.example")
  expect tab.texts(css("#deliveries strong")) == ["Maya Lindqvist", "Leo Tanaka", "Ana Reis"]
  expect tab.texts(css("#missed strong")).has("Dana Whitfield")
}

test "Enter adds a forward to an address that isn't in the book" {
  tab = open_tab("/")
  open_editor(tab, "leo@finch.example")
  enter(tab, "Forwards to", "ANA@finch.example")
  tab.click("Save")
  follow_mail_to(tab, "leo@finch.example")
  expect tab.texts(css(".verdict")) == ["1 mailbox gets it, with 1 bounce."]
  expect tab.texts(css("#deliveries strong")) == ["Leo Tanaka"]
  expect tab.texts(css("#bounces strong")) == ["ana@finch.example"]
  expect tab.texts(css("#bounces small")) == ["No such address, and finch.example has no catch-all"]
}

test "Enter blocks the sender that was typed" {
  tab = open_tab("/")
  open_editor(tab, "hello@finch.example")
  tab.type("Who may send to it", "Anyone but these senders")
  enter(tab, "Senders", "ana@finch.example")
  tab.click("Save")
  follow_mail_to(tab, "hello@finch.example")
  tab.type("From", "dana@finch.example")
  expect tab.texts(css("#deliveries strong")) == ["Front desk"]
  tab.type("From", "ana@finch.example")
  expect tab.texts(css(".verdict")) == ["Nobody gets it, with 1 bounce."]
  expect tab.texts(css("#bounces strong")) == ["hello@finch.example"]
}

test "part of an address is completed, a member isn't added twice, and another can be chosen" {
  tab = open_tab("/")
  open_editor(tab, "design@finch.example")
  enter(tab, "Members", "ine")
  enter(tab, "Members", "maya@finch.example")
  tab.type("Members", "ana@finch.example")
  if each(true, false) {
    tab.click(role(:option, "dana@finch.example"))
  } else {
    tab.press("down")
    tab.press("enter")
  }

  tab.click("Save")
  expect names(stored_entry(tab, "design@finch.example").targets) == "maya leo ines dana"
}

test "correcting dana to ana doesn't bring dana back" {
  tab = open_tab("/")
  open_editor(tab, "design@finch.example")
  enter(tab, "Members", "dana@finch.example")
  tab.press("backspace")
  enter(tab, "Members", "ana@finch.example")
  tab.click("Save")
  expect names(stored_entry(tab, "design@finch.example").targets) == "maya leo ana"
}

fn save_if_open(tab: BrowserTab) {
  if tab.count(css("dialog")) > 0 { tab.click("Save") }
}

test "with nothing typed, Enter only adds a suggestion that the arrow keys have moved to" {
  tab = open_tab("/")
  open_editor(tab, "design@finch.example")
  enter(tab, "Members", each("ravi@finch.example,", "ravi@finch.example,  "))
  save_if_open(tab)
  expect names(stored_entry(tab, "design@finch.example").targets) == "maya leo ravi"

  open_editor(tab, "design@finch.example")
  tab.click("Members")
  tab.press("enter")
  save_if_open(tab)
  expect names(stored_entry(tab, "design@finch.example").targets) == "maya leo ravi"

  open_editor(tab, "design@finch.example")
  tab.click("Members")
  for key in ["down", "down", "enter"] { tab.press(key) }
  tab.click("Save")
  expect names(stored_entry(tab, "design@finch.example").targets) == "maya leo ravi dana"
}

// These overlap: one is the start or the end of another.
table Lookalike | text: Str {
  joann         | "joann@a.example"
  longer_domain | "ann@a.example.org"
  ann           | "ann@a.example"
  nn            | "nn@a.example"
}

type Standing = unknown | in_book | in_list | in_both
type Spelling = plain | capitals | spaced | pasted_spaces

fn spelled(text: Str, spelling: Spelling) -> Text {
  match spelling {
    :plain => text
    :capitals => text.upper_ascii()
    :spaced => "  {text} "
    :pasted_spaces => "\u{a0}{text}\u{a0}"
  }
}

// The mailbox box@z.example has `listed` as its forwards and as its senders.
fn open_form(known: [Address], listed: [Address]) -> BrowserTab {
  var book = Book()
  for at in known { book.put(at, Entry { kind: :mailbox }) }
  targets = listed.filter(it => not it.is_wildcard())
  book.put(address("box@z.example"), Entry { kind: :mailbox, targets, restriction: :only(listed) })
  tab = open_with(book)
  open_editor(tab, "box@z.example")
  tab
}

test "Enter adds a whole address and no other, whatever the book and the list hold" (
  standings: [Standing; 4],
  typed: Lookalike,
  spelling: Spelling,
  is_sender: Bool,
) {
  set_time_limit(5m)
  known = Lookalike.all.filter(it => standings[Int(it)] is :in_book | :in_both)
  listed = Lookalike.all.filter(it => standings[Int(it)] is :in_list | :in_both)
  before = listed.map(it => address(it.text))
  after = if listed.has(typed) { before } else { before + [address(typed.text)] }

  tab = open_form(known.map(it => address(it.text)), before)
  enter(tab, if is_sender { "Senders" } else { "Forwards to" }, spelled(typed.text, spelling))
  expect tab.count(css(".chip")) == before.size + after.size
  tab.click("Save")
  entry = stored_entry(tab, "box@z.example")
  expect (entry.targets, entry.restriction.named())
    == if is_sender { (before, after) } else { (after, before) }
}

test "Enter adds a whole domain as a sender, and not someone at it or a longer domain" {
  domain = address("*@a.example")
  tab = open_form([address("ann@a.example.org"), address("ann@a.example")], each([], [domain]))
  enter(tab, "Senders", each("*@a.example", "@a.example", " @A.example "))
  expect tab.count(css(".chip")) == 1
  tab.click("Save")
  expect stored_entry(tab, "box@z.example").restriction.named() == [domain]
}

// Each of these leaves nothing typed in the field.
type Gesture = click | down | up | comma | paste | completion | erasure | spaces | return_to_it
type Gestures = List<Gesture> where it.size <= 5

fn make(tab: BrowserTab, field: Str, gesture: Gesture) {
  match gesture {
    :click => tab.click(field)
    :down => tab.press_in(field, "down")
    :up => tab.press_in(field, "up")
    :comma => tab.type(field, "nn@a.example,")
    :paste => tab.paste(field, "zed@a.example, ann@a.example,")
    :completion => enter(tab, field, "jo")
    :erasure => {
      tab.type(field, "a")
      for key in ["down", "backspace"] { tab.press(key) }
    }
    :spaces => tab.type(field, "  ")
    :return_to_it => for target in ["Owner", field] { tab.focus(target) }
  }
}

fn highlighted_in(tab: BrowserTab) -> List<Text> {
  tab.texts(css("[role=option][aria-selected=true]"))
}

test "however a list field came to be empty, Enter adds what the arrows chose and no more" (
  gestures: Gestures,
  is_sender: Bool,
) {
  set_time_limit(5m)
  completions = List.filled_by(5, n => address("jo{n}@a.example"))
  tab = open_form(Lookalike.all.map(it => address(it.text)) + completions, [])
  field = if is_sender { "Senders" } else { "Forwards to" }
  tab.focus(field)
  var moved_to = List<Text>()
  for gesture in gestures {
    make(tab, field, gesture)
    match gesture {
      :down | :up => moved_to = highlighted_in(tab)
      // A highlight may stay where the arrows left it, until something is typed.
      :click | :paste => {}
      else => moved_to.clear()
    }
  }

  highlighted = highlighted_in(tab)
  expect highlighted.is_empty() or highlighted == moved_to
  chips = tab.texts(css(".chip")).map(chip => chip.replace(" ×", ""))
  tab.press("enter")
  save_if_open(tab)
  entry = stored_entry(tab, "box@z.example")
  expect (entry.targets + entry.restriction.named()).map(it => "{it}") == chips + highlighted
}

test "erasing a chip that's being corrected, and pressing Enter, puts nobody in its place" {
  known = ["ann@a.example", "bo@a.example", "box@z.example"].map(it => address(it))
  listed = known[..each(1, 3)]
  tab = open_form(known, listed)
  tab.press_in("Forwards to", "backspace")
  tab.type("Forwards to", "")
  tab.press("enter")
  save_if_open(tab)
  expect stored_entry(tab, "box@z.example").targets == listed[..listed.size - 1]
}
