import test_tabs { BrowserTab, css, open_tab, role, wait }
import ../rules/book { Link }
import ../rules/helpers { Sketches, book_of, sketched }
import ../rules/preview { Preview, preview_of }
import ../words
import ./helpers as page {
  catching_up, follow_mail_to, open_editor, open_with, start_editing, stored_book, wait_for_preview,
}

with test_tabs

const not_right_yet = "Once the form is right, you’ll see here who would gain or lose mail."

const to_old_sales = "mail sent to sales@oldfinch.example"
const to_sales = "mail sent to sales@finch.example"
const to_europe = "mail sent to europe@finch.example"
const to_everyone = "mail sent to everyone@finch.example when it’s from dana@finch.example"
const to_design = "mail sent to design@finch.example"

// What a generated test may do in the form's lists.
table Typed | text: Str {
  nothing   | ""
  unseen    | " \u{200b}"
  first     | "ann@a.example"
  last      | "cy@a.example"
  capitals  | "BO@a.example"
  another   | " di@a.example "
  missing   | "zed@a.example"
  part      | "d"
  domain    | "@a.example"
  two       | "di@a.example,ed@a.example"
}

type Keystroke = backspace | enter | escape
type Move = write(Typed) | press(Keystroke) | correct_first | remove_first | switch_list | pause
type Moves = List<Move> where it.size <= 6

fn start_adding(tab: BrowserTab, kind: Str) {
  tab.click("Add an address")
  tab.click(role(:button, kind))
}

fn preview_text(tab: BrowserTab) -> Text {
  wait(1s)
  tab.texts(css("dialog aside")).join("")
}

// Returns the owners in one of the preview's lists, each followed by their lines about mail.
fn listed(tab: BrowserTab, list: Str) -> List<Text> {
  wait_for_preview(tab)
  tab.texts(css("#{list} strong, #{list} small"))
}

// Words a preview's rows without words.source_line, so that a slip there would show.
fn rows_of(preview: Preview) -> List<Text> {
  mail = (preview.impact.losers + preview.impact.gainers + preview.spared.rows).map(row => {
    sources = row.sources.map(source => {
      condition = if source.condition is :always { "" } else { " {source.condition}" }
      "mail sent to {words.spelled_out(source.address)}{condition}"
    })

    "{row.mailbox} {sources.join(" ")}"
  })

  mail + (preview.caused + preview.mended).map(words.problem)
}

test "a new group can hold other groups, and counts each mailbox once" {
  tab = open_tab("/")
  start_adding(tab, "Group")
  tab.type("Address", "Launch@finch.example")
  tab.paste("Members", "design@finch.example, maya@finch.example, MAYA@finch.example,")
  wait_for_preview(tab)
  expect tab.texts(css("#gainers strong")) == ["Maya Lindqvist", "Leo Tanaka"]
  tab.click("Save")
  tab.type("To", "launch@finch.example")
  expect tab.texts(css("#deliveries .tally")) == ["2 routes", "1 route"]
}

test "a member who's typed but not entered is still saved" {
  tab = open_tab("/")
  start_adding(tab, "Alias")
  tab.type("Address", "press@finch.example")
  tab.type("Is an alias for", "leo@finch.example")
  tab.click("Save")
  tab.type("To", "press@finch.example")
  expect tab.texts(css("#deliveries strong")) == ["Leo Tanaka"]
}

test "a catch-all takes a dead member's mail, until that address is made" {
  tab = open_tab("/")
  start_adding(tab, "Catch-all")
  tab.type("Domain", "finch.example")
  tab.paste("Sends it to", "leo@finch.example,")
  tab.click("Save")
  expect tab.texts(css("#deliveries strong")).has("Leo Tanaka")
  expect tab.texts(css("#bounces strong")) == ["managers@finch.example"]

  tab.click("pat@finch.example on the map")
  tab.click("Create it")
  tab.type("Owner", "Pat Quinn")
  wait_for_preview(tab)
  expect tab.texts(css("#losers strong")) == ["Leo Tanaka"]
  tab.click("Save")
  expect tab.texts(css("#deliveries strong"))
    == ["Ravi Menon", "Pat Quinn", "Inês Duarte", "Maya Lindqvist"]
}

test "a restriction and a kept copy take effect" {
  tab = open_tab("/")
  start_editing(tab, "europe")
  tab.type("Who may send to it", "Anyone but these senders")
  tab.paste("Senders", "@shop.example,")
  tab.click("Save")
  start_editing(tab, "tom")
  tab.click("Keep a copy of what’s forwarded")
  tab.click("Save")
  expect tab.texts(css("#deliveries strong")) == ["Tom Okafor", "Ravi Menon", "Maya Lindqvist"]
  expect tab.texts(css("#bounces small")).first() == "Refuses mail from anyone at shop.example"
}

test "a form with a mistake says what it is, and isn't saved" {
  tab = open_tab("/")
  tab.click("Add an address")
  expect tab.count(css("small.danger")) == 0
  tab.click("Save")
  expect tab.texts(css("small.danger")) == ["Write a whole address, such as ann@shop.example."]
  expect tab.is_focused("Address")

  tab.type("Address", "Maya@finch.example")
  tab.click("Save")
  expect tab.texts(css("small.danger")) == ["maya@finch.example is already in the address book."]

  tab.type("Address", "mo@finch.example")
  tab.paste("Forwards to", "leo,")
  tab.click("Save")
  expect tab.texts(css("small.danger"))
    == ["“leo” isn’t a whole address, such as ann@shop.example."]
  tab.click("Cancel")
  expect tab.is_disabled("Undo")
}

test "a form that's canceled leaves nothing behind, and one that's unchanged leaves nothing to undo" {
  tab = open_tab("/")
  start_editing(tab, "tom")
  tab.type("Owner", "Somebody else")
  tab.press("escape")
  tab.click("Edit")
  expect tab.value("Owner") == "Tom Okafor"
  tab.click("Save")
  expect tab.is_disabled("Undo")
}

test "an address that another tab has just taken isn't overwritten" {
  (first, second) = (open_tab("/"), open_tab("/"))
  for tab in [first, second] {
    tab.click("Add an address")
    tab.type("Address", "mo@finch.example")
  }

  first.click("Save")
  second.click("Save")
  expect second.texts(css("small.danger")) == ["mo@finch.example is already in the address book."]
}

test "a form that was already open doesn't erase what another tab has saved since" {
  (first, second) = (open_tab("/"), open_tab("/"))
  for tab in [first, second] { start_editing(tab, "europe") }
  second.type("Note", "EMEA sales")
  second.paste("Members", "leo@finch.example,")
  second.click("Save")
  saved = second.stored(:local, "book")

  first.paste("Members", "dana@finch.example,")
  first.click("Save")
  expect first.stored(:local, "book") == saved
  expect first.has_text(css("dialog .alert"), "Another tab has changed europe@finch.example")

  // Nothing that was typed is lost, and the preview then says what saving it would take back.
  first.click("Use this form instead")
  wait_for_preview(first)
  expect first.texts(css("#losers strong")) == ["Leo Tanaka"]
  expect first.texts(css("#gainers strong")) == ["Dana Whitfield"]
  first.click("Save")
  expect second.is_visible("Dana Whitfield (dana@finch.example), 1 route")
}

test "a form that was already open doesn't bring back what another tab has removed" {
  (first, second) = (open_tab("/"), open_tab("/"))
  start_editing(first, "tom")
  second.click("tom@finch.example on the map")
  second.click("Remove…")
  second.click("Remove the address")
  saved = second.stored(:local, "book")

  first.click("Save")
  expect first.stored(:local, "book") == saved
  expect first.has_text(css("dialog .alert"), "Another tab has removed tom@finch.example")

  first.click("Use this form instead")
  first.click("Save")
  expect second.is_visible("Maya Lindqvist (maya@finch.example), 2 routes")
}

test "two tabs can edit different entries at once" {
  (first, second) = (open_tab("/"), open_tab("/"))
  for (tab, name) in [(first, "ines"), (second, "ravi")] {
    start_editing(tab, name)
    tab.type("Owner", name)
  }

  for tab in [first, second] { tab.click("Save") }
  expect first.texts(css("#deliveries strong")) == ["ravi", "ines", "Maya Lindqvist"]
}

test "the preview of a new address for a mailbox warns that links won't follow it" {
  tab = open_tab("/")
  start_editing(tab, "ines")
  tab.type("Address", "inez@finch.example")
  wait_for_preview(tab)
  expect tab.texts(css("#losers .address")) == ["ines@finch.example"]
  expect tab.texts(css("#gainers small")) == ["mail sent to inez@finch.example"]
  expect tab.texts(css("#caused li"))
    == ["A link from europe@finch.example to ines@finch.example, which doesn’t exist"]
  tab.click("Save")
  expect tab.texts(css("#bounces strong")).has("ines@finch.example")
  expect tab.texts(css("#missed .address")).has("inez@finch.example")
}

test "taking Maya out of europe says what she'd still get, once the whole form is saved" {
  tab = open_tab("/")
  start_editing(tab, "europe")
  tab.click("Remove: maya@finch.example")
  expect listed(tab, "losers") == ["Maya Lindqvist", to_europe]
  expect listed(tab, "spared") == ["Maya Lindqvist", to_old_sales, to_sales, to_everyone]

  tab.paste("Members", "design@finch.example,")
  expect listed(tab, "losers").is_empty()
  expect listed(tab, "spared") == ["Maya Lindqvist", to_old_sales, to_sales, to_europe, to_everyone]
  expect listed(tab, "gainers") == ["Leo Tanaka", to_old_sales, to_sales, to_europe]
}

test "two links that are taken out together don't stand in for each other" {
  tab = open_tab("/")
  start_editing(tab, "sales")
  for name in ["europe", "tom"] { tab.click("Remove: {name}@finch.example") }
  expect listed(tab, "losers") == [
    "Inês Duarte",
    to_old_sales,
    to_sales,
    to_everyone,
    "Maya Lindqvist",
    to_old_sales,
    to_sales,
  ]
  expect listed(tab, "spared") == ["Maya Lindqvist", to_everyone]
}

test "renaming counts as removing the old address, and a restriction removes nothing" {
  tab = open_tab("/")
  start_editing(tab, "europe")
  tab.type("Who may send to it", "Only these senders")
  expect listed(tab, "losers").has("Maya Lindqvist") and listed(tab, "spared").is_empty()
  tab.type("Address", "emea@finch.example")
  expect listed(tab, "spared") == ["Maya Lindqvist", to_old_sales, to_sales, to_everyone]
}

test "taking out one link gets the same preview from the form as from the scissors" (
  sketches: Sketches,
  pick: u8,
) {
  set_time_limit(5m)
  book = sketched(sketches)
  links =
    book.entries.keys().flat_map(from => book.entries[from].targets.map(to => Link { from, to }))
  if links.is_empty() { return }

  link = links[Int(pick) % links.size]
  tab = open_with(book)
  tab.click("Address book")
  tab.click("Preview removing {link.from} → {link.to}")
  from_scissors = tab.texts(css(".effects"))
  tab.click("Keep it")
  open_editor(tab, "{link.from}")
  tab.click(css(".form-field:has(#entry-targets) [aria-label='Remove: {link.to}']"))
  wait_for_preview(tab)
  expect from_scissors.size == 1 and tab.texts(css(".effects")) == from_scissors
}

test "the preview takes in a member who's being erased or typed over" {
  tab = open_tab("/")
  open_editor(tab, "design@finch.example")
  tab.click("Members")
  for _ in 0..="leo@finch.example".size { tab.press("backspace") }
  expect listed(tab, "losers") == ["Leo Tanaka", to_design, to_everyone]

  tab.type("Members", "dana")
  expect preview_text(tab) == not_right_yet and tab.count(css("small.danger")) == 0
  expect tab.attribute("Members", "aria-invalid") != "true"

  for letter in "@finch.example".chars { tab.press("{letter}") }
  expect listed(tab, "losers") == ["Leo Tanaka", to_design, to_everyone]
  expect listed(tab, "gainers") == ["Dana Whitfield", to_design]
  tab.click("Save")
  follow_mail_to(tab, "design@finch.example")
  expect tab.texts(css("#deliveries strong")) == ["Maya Lindqvist", "Dana Whitfield"]
}

test "the preview follows a correction that moves from one member to another" {
  (first, second) = each(("maya", "leo"), ("leo", "maya"))
  tab = open_tab("/")
  open_editor(tab, "design@finch.example")
  tab.click(css(".entered", text: "{first}@finch.example"))
  tab.type("Members", "dana@finch.example")
  tab.click(css(".entered", text: "{second}@finch.example"))
  expect tab.value("Members") == "{second}@finch.example"

  tab.type("Members", "")
  expect listed(tab, "gainers") == ["Dana Whitfield", to_design]
  expect tab.texts(css("#losers strong")).sorted() == ["Leo Tanaka", "Maya Lindqvist"]
}

test "the preview takes in a sender or a forward that's still being typed" {
  tab = open_tab("/")
  open_editor(tab, "desk@finch.example")
  tab.type("Senders", "@shop.example")
  addresses = ["desk@finch.example", "hello@finch.example", "any unknown name at oldfinch.example"]
  expect listed(tab, "losers")
    == ["Front desk"]
      + addresses.map(it => "mail sent to {it} when it’s from anyone at shop.example")

  for _ in "@shop.example".chars { tab.press("backspace") }
  expect preview_text(tab) == "Nobody would gain or lose any mail."

  tab.click("Cancel")
  open_editor(tab, "leo@finch.example")
  tab.type("Forwards to", "ines@finch.example")
  expect listed(tab, "gainers") == ["Inês Duarte", "mail sent to leo@finch.example", to_design]
}

test "whatever is left in the form's lists, its answer is of what Save then does" (
  moves: Moves,
  starts_in_senders: Bool,
) {
  set_time_limit(5m)
  people = ["ann", "bo", "cy", "di", "ed"].map(name => "mailbox {name}")
  before = book_of(people + ["group team ann bo cy | ann bo cy"])
  tab = open_with(before)
  open_editor(tab, "team@a.example")
  var in_senders = starts_in_senders
  for move in moves {
    (field, id) = if in_senders { ("Senders", "senders") } else { ("Members", "targets") }
    chips = ".form-field:has(#entry-{id}) .chip"
    first_chip = tab.texts(css("{chips} .entered")).first().map(text => "{text}")
    match move {
      :write(typed) => tab.type(field, typed.text)
      :press(key) => tab.press_in(field, key.name)
      :correct_first => if first_chip is some(text) {
        tab.click(css("{chips} .entered", text: text))
      }
      :remove_first => if first_chip is some(text) {
        tab.press_in(css("{chips} [aria-label='Remove: {text}']"), "enter")
      }
      :switch_list => in_senders = not in_senders
      :pause => wait(1s)
    }

    // Escape may have canceled the form, or Enter saved it.
    if tab.count(css("dialog")) == 0 { return }
  }

  at_once = tab.texts(css("dialog aside")).join("")
  (shown, rows) = (preview_text(tab), tab.texts(css(".affected")))
  expect at_once == catching_up or at_once == shown

  tab.press_in("Save", "enter")
  is_refused = tab.count(css("dialog")) > 0
  expect is_refused == (shown == not_right_yet)
  if is_refused { return }

  preview = preview_of(before, stored_book(tab))
  expect shown.starts_with(words.impact_verdict(preview.impact)) and rows == rows_of(preview)
}

test "a wrong member has no error while it's being corrected, and has it back after Escape" {
  tab = open_tab("/")
  open_editor(tab, "design@finch.example")
  tab.type("Members", "dana")
  tab.press_in("Save", "enter")
  expect tab.count(css("small.danger")) == 1 and tab.is_focused("Members")

  tab.press("backspace")
  expect preview_text(tab) == not_right_yet and tab.count(css("small.danger")) == 0
  tab.type("Members", "dana@finch.example")
  expect listed(tab, "gainers") == ["Dana Whitfield", to_design]
    and listed(tab, "losers").is_empty()

  while not tab.value("Members").is_empty() { tab.press("escape") }
  expect preview_text(tab) == not_right_yet and tab.count(css("small.danger")) == 1
}

test "senders that are put away and brought back are all still there" {
  tab = open_tab("/")
  open_editor(tab, "desk@finch.example")
  for policy in ["Anyone", "Anyone but these senders"] { tab.type("Who may send to it", policy) }
  expect preview_text(tab) == "Nobody would gain or lose any mail."
}

test "erasing a sender whom a file names twice is previewed as it's saved" {
  tab = open_with(book_of(["mailbox ann", "group team ann | boss boss"]))
  open_editor(tab, "team@a.example")
  tab.press_in("Senders", "backspace")
  tab.type("Senders", "")
  expect listed(tab, "losers")
    == ["ann@a.example", "mail sent to team@a.example when it’s from boss@a.example"]
  tab.press_in("Save", "enter")
  expect tab.is_visible("Refuses all mail")
}
