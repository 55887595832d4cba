// The page with books that are far larger, or more tangled, than the example.
import test_tabs { BrowserTab, css, wait }
import ./rules/book { Entry }
import ./rules/helpers { at, book_of, tangle }
import ./views/helpers as page {
  catching_up, in_short, open_plan, open_with, plan_links, plan_verdict, route_left, suggested,
  wait_for_plan, wait_for_preview,
}

with test_tabs

fn numbered(name: Str, count: Int) -> Text { List.filled_by(count, n => "{name}{n}").join(" ") }

// Returns the lines for the mailboxes p0, p1 and so on.
fn people(count: Int) -> List<Text> { List.filled_by(count, n => "mailbox p{n}") }

// Returns the lines for that many people, in teams of ten. `ending` adds to each team's line.
fn company(size: Int, ending: fn(Int) -> Text) -> List<Text> {
  people(size) + List.filled_by(size / 10, team => {
    members = List.filled_by(10, n => "p{team * 10 + n}")
    "group team{team} {members.join(" ")} {ending(team)}"
  })
}

// Returns the lines for that many people, who are all in one group.
fn long_list(size: Int) -> List<Text> { people(size) + ["group all {numbered("p", size)}"] }

// Types five letters a second.
fn type_steadily(tab: BrowserTab, field: Str, text: Str) {
  tab.focus(field)
  for letter in text.chars {
    tab.press("{letter}")
    wait(200ms)
    expect tab.texts(css(".effects")).all(shown => shown == catching_up)
  }

  expect tab.value(field) == text
}

test "a company of 300 is followed, traced and previewed" {
  set_time_limit(2m)

  // Each team only hears from its own lead and from the boss.
  teams = company(300, team => "| boss p{team * 10}")
  tab = open_with(book_of(teams + ["group all {numbered("team", 30)}"]))
  expect tab.texts(css(".verdict")) == ["Nobody gets it, with 30 bounces."]
  tab.type("From", "boss@a.example")
  expect tab.texts(css(".verdict")) == ["300 mailboxes get it."]
  tab.click("Trace back a mailbox")
  tab.click("all@a.example, 1 route")
  tab.click("Preview removing all@a.example → team0@a.example")
  expect tab.texts(css(".summary")) == ["10 mailboxes would lose mail."]
}

test "in a company of 1,000, the preview waits for a pause, and Save doesn't wait for it" {
  set_time_limit(3m)

  // A third of the teams only hear from the company and one partner.
  teams = company(1000, team => if team % 3 == 0 { "| * partner{team}@b.example" } else { "" })
  aliases = List.filled_by(200, n => "alias old{n} p{n * 5}")
  tab = open_with(book_of(teams + aliases + ["group all {numbered("p", 1000)}", "catch_all * p0"]))
  tab.click("Add an address")
  type_steadily(tab, "Address", "mo@a.example")
  type_steadily(tab, "Owner", "morgan")
  wait_for_preview(tab)
  expect tab.texts(css("#gainers li")) == ["morgan mo@a.example mail sent to mo@a.example"]
  expect tab.texts(css("#losers li")) == ["p0@a.example mail sent to mo@a.example"]

  tab.press("a")
  expect tab.texts(css(".effects")) == [catching_up]
  tab.click("Save")
  tab.type("To", "mo@a.example")
  expect tab.texts(css("#deliveries strong")) == ["morgana"]
}

test "groups that all contain each other get an answer, which says that it leaves routes out" {
  set_time_limit(2m)
  tab = open_with(tangle(each(8, 25)))
  expect tab.texts(css(".verdict"))[0].starts_with("1 mailbox gets it, with at least")
  expect tab.texts(css("#deliveries .tally"))[0].starts_with("at least")
  expect tab.has_text(css(".lists .alert"), "too many routes")
  expect tab.count(css("#loops .finding")) == 10
  tab.click("Trace back a mailbox")
  expect tab.has_text(css(".lists .alert"), "too many routes")
  tab.click("Address book")
  tab.click("Preview removing g0@a.example → ann@a.example")
  expect tab.texts(css(".summary")) == ["Nobody would gain or lose any mail."]
}

test "a map of 400 links is drawn, and one of 401 isn't, though its lists are" {
  set_time_limit(2m)
  links = each(400, 401)
  tab = open_with(book_of(long_list(links)))
  expect tab.count(css(".wire")) == if links == 400 { 400 } else { 0 }
  expect tab.has_text(css(".picture"), "401 links here, which is too many to draw")
    == (links == 401)
  expect tab.count(css("#deliveries .finding")) == links
}

test "too many routes shorten a plan's Still gets, and nothing else in it" {
  set_time_limit(3m)
  var book = tangle(25)
  book.put(at("old"), Entry { kind: :alias, targets: [at("g0")] })
  tab = open_with(book)
  tab.type("To", "old@a.example")
  open_plan(tab, "ann")
  all = List.filled_by(25, n => "g{n}").sorted_by(name => "{name}@").map(name => "{name} → ann")
  expect suggested(tab)
    == ["At the mailbox {all.join(" ")} (0, 26)", "At the address old → g0 (0, 1)"]
  expect plan_links(tab) == all and tab.count(css("#plan-links .badge")) == 0
  expect plan_verdict(tab) == "ann@a.example would no longer get mail sent to old@a.example."

  tab.click("Put back g24@a.example → ann@a.example")
  wait_for_plan(tab)
  expect plan_verdict(tab) == "ann@a.example would still get mail sent to old@a.example."
  expect route_left(tab) == "old is an alias for g0 includes g24 includes ann"
  expect tab.has_text(css(".effects .alert"), "too many routes")
  tab.click(css(".plan header button"))
  expect (tab.copied() else "").contains("too many routes")
}

test "in a company of 1,000, only the last suggestion that's chosen is previewed" {
  set_time_limit(3m)
  teams = company(1000, team => if team is 50 | 99 { "p0" } else { "" })
  tab = open_with(book_of(teams + ["group all {numbered("team", 100)}"]))
  expect tab.value("To") == "all@a.example" and tab.count(css(".wire")) == 0
  open_plan(tab, "p0@")
  expect suggested(tab) == [
    "At the mailbox team0 → p0 team50 → p0 team99 → p0 (0, 4)",
    "At the address all → team0 all → team50 all → team99 (29, 1)",
  ]

  tab.click(css(".suggestion strong", text: "At the address"))
  expect plan_verdict(tab) == "Catching up with the plan…" and tab.count(css(".effects")) == 0
  tab.click(css(".suggestion strong", text: "At the mailbox"))
  always(() => in_short(tab, "#losers strong") == ["p0"], () => wait(1s))
  tab.click("Remove the links")
  expect tab.texts(css(".verdict")) == ["999 mailboxes get it."]
}

test "a list of 2,000 doesn't hide a loop, and says that there may be more hops and routes" {
  set_time_limit(5m)
  tab = open_with(book_of(long_list(2000) + ["forward p0 p1", "forward p1 p0"]))
  expect tab.texts(css(".verdict")) == ["1998 mailboxes get it, with at least 1 loop."]
  expect tab.texts(css("#loops strong")) == ["p0 → p1 → p0"]
  expect tab.texts(css(".position")) == ["at least 4 hops in all"]
  tab.click(css("[aria-label='p2@a.example, at least 1 route']"))
  tab.click(css(".routes button", text: "Copy as text"))
  expect tab.copied()
    == "1. all@a.example includes p2@a.example.\nThere may be more routes than these."

  for _ in 0..4 { tab.click(css("[aria-label='Next hop']")) }
  expect tab.texts(css(".position")) == ["Hop 4 of at least 4"]
  expect tab.texts(css(".narration li"))
    == ["p1 → p0@a.example It has been here before, so this branch stops."]
}

test "a list of 2,000 with no loop lists none" {
  set_time_limit(5m)
  tab = open_with(book_of(long_list(2000)))
  expect tab.texts(css(".verdict")) == ["2000 mailboxes get it."] and tab.count(css("#loops")) == 0
  expect tab.texts(css(".position")) == ["2 hops in all"]
}
