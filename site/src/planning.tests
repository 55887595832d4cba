// A plan while the book, or the plan itself, changes under it.
import test_tabs { BrowserTab, css, open_tab, wait }
import ./rules/book { Book }
import ./rules/helpers { book_of }
import ./views/helpers as page {
  in_short, open_editor, open_plan, open_with, plan_links, plan_verdict, route_left, store_book,
  suggested, wait_for_plan,
}

with test_tabs

fn remove(tab: BrowserTab, link: Str) {
  tab.click("Address book")
  tab.click("Preview removing {link}")
  tab.click("Remove the link")
}

test "a plan follows another tab's changes, and closes once the mail has stopped" {
  (tab, other) = (open_tab("/"), open_tab("/"))
  open_plan(tab, "Maya")
  remove(other, "tom@finch.example → maya@finch.example")
  open_editor(other, "sales@finch.example")
  other.paste("Members", "design@finch.example,")
  other.click("Save")
  wait_for_plan(tab)
  expect plan_links(tab) == ["europe → maya"]
  expect plan_verdict(tab)
    == "Maya Lindqvist (maya@finch.example) would still get mail sent to sales@oldfinch.example."
  expect route_left(tab)
    == "sales@oldfinch.example is an alias for sales includes design includes maya"
  expect suggested(tab)[0] == "At the mailbox design → maya europe → maya (0, 5)"

  remove(other, "sales@oldfinch.example → sales@finch.example")
  wait(1m)
  expect tab.count(css("dialog")) == 0
  expect tab.has_text(
    css(".toast"),
    "Maya Lindqvist (maya@finch.example) no longer gets mail sent to sales@oldfinch.example",
  )
  other.click("Undo")
  wait(1s)
  expect tab.count(css("dialog")) == 0
}

test "a link that goes and comes back doesn't rejoin the plan, even in a hidden tab" {
  (tab, other) = (open_tab("/"), open_tab("/"))
  open_plan(tab, "Maya")
  if each(false, true) { tab.hide() }
  remove(other, "tom@finch.example → maya@finch.example")
  other.click("Undo")
  tab.show()
  wait_for_plan(tab)
  expect plan_links(tab) == ["europe → maya"]
  tab.click("Remove the links")
  expect tab.is_visible("Maya Lindqvist (maya@finch.example), 1 route")
}

test "a plan stays open while anyone's mail is delivered, even if it has lost all its links" {
  tab = open_with(book_of(["group team ann", "mailbox ann"]))
  open_plan(tab, "ann")
  store_book(tab, book_of(["group team board", "group board ann | boss", "mailbox ann"]))
  wait_for_plan(tab)
  expect plan_verdict(tab)
    == "ann@a.example would still get mail sent to team@a.example when it’s from boss@a.example."
  expect plan_links(tab).is_empty() and tab.is_disabled("Remove the links")
}

test "a plan closes if its mailbox goes or stops keeping mail, or the book is emptied" {
  tab = open_with(book_of(["group team ann", "mailbox ann"]))
  open_plan(tab, "ann")
  book = each(book_of(["group team ann"]), book_of(["group team ann", "forward ann bo"]), Book())
  store_book(tab, book)
  wait_for_plan(tab)
  expect tab.count(css("dialog")) == 0
    and tab.has_text(css(".toast"), "ann@a.example no longer gets mail")
}

// The pauses end before, between and after the answers that come from the worker.
type Step = choose_mailbox | choose_address | toggle_route_elsewhere | brief_pause | long_pause
type Steps = List<Step> where it.size <= 6

fn book_where(has_side_route: Bool) -> Book {
  book_of([
    "group all team side",
    "group team ann bo",
    if has_side_route { "group side ann" } else { "group side" },
    "mailbox ann",
    "mailbox bo",
  ])
}

test "whenever the plan or the book changes, each answer is this one's or says it's catching up" (
  steps: Steps,
) {
  set_time_limit(5m)
  tab = open_with(book_where(false))
  open_plan(tab, "ann")
  var has_side_route = false, planned: List<Text> = ["team → ann"]
  for step in steps + [Step.long_pause] {
    match step {
      :choose_mailbox | :choose_address => if tab.count(css(".suggestion")) > 0 {
        is_first = step is :choose_mailbox
        tab.click(
          css(
            ".suggestion strong",
            text: if is_first { "At the mailbox" } else { "At the address" },
          )
        )
        groups: List<Text> = if has_side_route { ["side", "team"] } else { ["team"] }
        planned = groups.map(group => if is_first { "{group} → ann" } else { "all → {group}" })
      }
      :toggle_route_elsewhere => {
        has_side_route = not has_side_route
        planned.retain(link => link != "side → ann")
        store_book(tab, book_where(has_side_route))
      }
      :brief_pause => wait(1ms)
      :long_pause => wait_for_plan(tab)
    }

    expect plan_links(tab) == planned
    is_stopped = not has_side_route or planned.size == 2
    expect plan_verdict(tab) == "Catching up with the plan…"
      or plan_verdict(tab).contains("no longer") == is_stopped
    expect tab.count(css("#losers")) == 0
      or in_short(tab, "#losers strong").has("bo") == planned.has("all → team")
    offer = if has_side_route {
      "At the mailbox side → ann team → ann"
    } else {
      "At the mailbox team → ann"
    }

    counts = if has_side_route { "(0, 3)" } else { "(0, 2)" }
    expect suggested(tab)
      .first_items(1)
      .all(it => it == "{offer} {counts}" or it == "{offer} Catching up with the counts…")
  }
}
