import test_tabs { BrowserTab, css, open_tab }
import ../rules/address { address }
import ../rules/book { Book, Entry }
import ./helpers as page { add_mailbox, follow_mail_to, open_editor, open_with, wait_for_preview }

with test_tabs

const at_work = "Maya Lindqvist maya@finch.example"
const at_home = "Maya Lindqvist maya@home.example"

// Returns what each row of a list says, on one line.
fn rows(tab: BrowserTab, list: Str) -> List<Text> {
  tab.texts(css("#{list} > ul > li")).map(text => text.words().list().join(" "))
}

// Returns what the rows of a preview's list say before their lines about mail.
fn named_in(tab: BrowserTab, list: Str) -> List<Text> {
  rows(tab, list).map(row => "{row.cut_text(" mail sent to ").0}")
}

fn open_with_home_mailbox() -> BrowserTab {
  tab = open_tab("/")
  add_mailbox(tab, "maya@home.example", "Maya Lindqvist")
  tab
}

fn start_forwarding(tab: BrowserTab, from: Str, to: Str) {
  open_editor(tab, from)
  tab.paste("Forwards to", "{to},")
}

fn open_with_home_forward() -> BrowserTab {
  tab = open_with_home_mailbox()
  start_forwarding(tab, "maya@finch.example", "maya@home.example")
  tab.click("Save")
  tab
}

test "one of Maya's mailboxes gets it and the other never does, and each row says which" {
  tab = open_with_home_mailbox()
  expect rows(tab, "deliveries") == [
    "Ravi Menon ravi@finch.example 1 route",
    "Inês Duarte ines@finch.example 1 route",
    "{at_work} 2 routes",
  ]
  expect rows(tab, "missed") == [
    "Dana Whitfield dana@finch.example managers@finch.example refuses this sender",
    "Tom Okafor tom@finch.example Forwards its mail and keeps no copy",
    "June Park june@finch.example Forwards its mail and keeps no copy",
    "Leo Tanaka leo@finch.example Nothing leads there from this address",
    "Front desk desk@finch.example Nothing leads there from this address",
    "{at_home} Nothing leads there from this address",
  ]
}

test "a preview says that only Maya's home mailbox would lose mail" {
  tab = open_with_home_forward()
  tab.click("Preview removing maya@finch.example → maya@home.example")
  expect tab.texts(css(".summary")) == ["1 mailbox would lose mail."]
  expect named_in(tab, "losers") == [at_home] and tab.count(css("#losers small")) == 8
}

test "a preview has a row for each of Maya's mailboxes" {
  tab = open_with_home_forward()
  tab.click("Preview removing design@finch.example → maya@finch.example")
  expect named_in(tab, each("losers", "spared")) == [at_work, at_home]
}

test "the form's preview says which mailbox would gain mail" {
  tab = open_with_home_mailbox()
  start_forwarding(tab, "maya@finch.example", "maya@home.example")
  wait_for_preview(tab)
  expect named_in(tab, "gainers") == [at_home]
}

test "tracing back says which of Maya's mailboxes it's about" {
  tab = open_with_home_forward()
  tab.click("Trace back a mailbox")
  tab.type("Mailbox", "maya@home.example")
  expect tab.texts(css(".verdict"))
    == ["8 addresses feed Maya Lindqvist (maya@home.example), and 1 more is closed to this sender."]
}

test "a screen reader tells Maya's two rows apart" {
  tab = open_with_home_forward()
  follow_mail_to(tab, "maya@finch.example")
  expect [1, 2].map(row => tab.name_of(css("#deliveries li:nth-child({row}) > button"))) == [
    "Maya Lindqvist (maya@finch.example), 1 route",
    "Maya Lindqvist (maya@home.example), 1 route",
  ]
}

test "a mailbox with no owner shows its address once" {
  tab = open_tab("/")
  add_mailbox(tab, "spare@finch.example", "")
  expect rows(tab, "missed").last() == "spare@finch.example Nothing leads there from this address"
}

test "a loop and its hops say which of Maya's mailboxes is which" {
  tab = open_with_home_forward()
  start_forwarding(tab, "maya@home.example", "maya@finch.example")
  tab.click("Save")
  follow_mail_to(tab, "tom@finch.example")
  expect tab.texts(css("#loops strong"))
    == ["maya@finch.example → maya@home.example → maya@finch.example"]
  for _ in 0..2 { tab.click("Next hop") }
  expect tab.texts(css(".narration strong")) == ["tom → maya@finch.example"]
  tab.click("Next hop")
  expect tab.texts(css(".narration strong")) == ["maya@finch.example → maya@home.example"]
}

test "a loop between the old and new sales addresses says which is which" {
  tab = open_tab("/")
  open_editor(tab, "sales@finch.example")
  tab.paste("Members", "sales@oldfinch.example,")
  tab.click("Save")
  follow_mail_to(tab, "sales@oldfinch.example")
  expect tab.texts(css("#loops strong")) == [
    "sales@oldfinch.example → sales@finch.example → sales@oldfinch.example",
    "ravi → june → ravi",
  ]
  for _ in 0..2 { tab.click("Next hop") }
  expect tab.texts(css(".narration strong")) == ["sales@oldfinch.example → sales@finch.example"]
}

test "the map doesn't cut two long addresses down to the same words" {
  tab = open_tab("/")
  for name in ["customer.service.emea", "customer.service.apac", "accounts.receivable"] {
    add_mailbox(tab, "{name}@finch.example", "")
    start_forwarding(tab, "leo@finch.example", "{name}@finch.example")
    tab.click("Save")
  }

  follow_mail_to(tab, "leo@finch.example")
  expect tab.texts(css(".stop .name"))
    == ["leo", "customer.service.emea", "customer.service.apac", "accounts.rece…"]
}

// These share a name, or as much of a name or a domain as a box on the map has room for.
table Twin | text: Str {
  work     | "ann@post.department.one.example"
  home     | "ann@post.department.two.example"
  emea     | "customer.service.emea@a.example"
  apac     | "customer.service.apac@a.example"
}

table Owner | text: Str {
  nobody    | ""
  ann       | "Ann Lee"
  // An owner may be written as an address, which is one twin's own.
  emea      | "customer.service.emea@a.example"
}

fn group_of(texts: [Text]) -> Entry {
  Entry { kind: :group, targets: texts.map(it => address(it)) }
}

test "each mailbox is named by any owner and by its address, once, wherever it's listed" {
  set_time_limit(5m)
  twins = [Twin.work, Twin.emea]
  owners = [each(Owner.all), each(Owner.all)]
  is_member = [each(true, false), each(true, false)]
  var book = Book()
  var shown = List<Text>(), spoken = List<Text>()
  for at, twin in twins {
    owner = owners[at].text
    book.put(address(twin.text), Entry { kind: :mailbox, note: owner })
    is_bare = owner == "" or owner == twin.text
    shown.push(if is_bare { twin.text } else { "{owner} {twin.text}" })
    spoken.push(if is_bare { twin.text } else { "{owner} ({twin.text})" })
  }

  members = [0, 1].filter(it => is_member[it])
  others = [0, 1].filter(it => not is_member[it])
  book.put(address("team@z.example"), group_of(members.map(it => "{twins[it].text}")))
  book.put(
    address("all@z.example"),
    group_of(members.map(it => "{twins[it].text}") + ["team@z.example"]),
  )

  tab = open_with(book)
  tab.type("To", "team@z.example")
  expect rows(tab, "deliveries") == members.map(it => "{shown[it]} 1 route")
  expect members.all(it => tab.is_visible("{spoken[it]}, 1 route"))
  expect rows(tab, "missed")
    == others.map(it => "{shown[it]} Nothing leads there from this address")

  tab.click("Trace back a mailbox")
  for at, twin in twins {
    tab.type("Mailbox", twin.text)
    reach = if is_member[at] { "3 addresses feed" } else { "1 address feeds" }
    expect tab.texts(css(".verdict")) == ["{reach} {spoken[at]}."]
  }

  affected = members.map(it => shown[it])
  tab.click("Address book")
  tab.click("Preview removing team@z.example")
  expect named_in(tab, "losers") == affected and named_in(tab, "spared") == affected
  tab.click("Keep it")
  tab.click("Edit team@z.example")
  tab.type("Address", "crew@z.example")
  wait_for_preview(tab)
  expect named_in(tab, "losers") == affected and named_in(tab, "gainers") == affected
}

test "a name in a loop, in a hop or on the map fits just one mailbox" (forwards: [Twin; 4]) {
  set_time_limit(5m)
  var book = Book()
  for twin in Twin.all {
    targets = [address(forwards[Int(twin)].text)]
    book.put(address(twin.text), Entry { kind: :mailbox, targets })
  }

  tab = open_with(book)
  tab.type("To", Twin.work.text)
  var lines = tab.texts(css("#loops strong"))
  while not tab.is_disabled("Next hop") {
    tab.click("Next hop")
    lines.append(tab.texts(css(".narration strong")))
  }

  for line in lines {
    for name in line.split_text(" → ") {
      expect Twin.all.count(it => it.text == name or it.text.starts_with("{name}@")) == 1
    }
  }

  (names, domains) = (tab.texts(css(".stop .name")), tab.texts(css(".stop .domain")))
  boxes = List.filled_by(names.size, at => names[at] + domains[at])
  expect Set.of(boxes).size == tab.count(css(".stop"))
}
