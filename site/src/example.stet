// The made-up company that a first visit starts with. It has one of everything that can go wrong.
import ./rules/address { address }
import ./rules/book { Book, Entry, Kind }
import ./rules/senders { Restriction }

pub const customer = "buyer@shop.example"
pub const old_sales = "sales@oldfinch.example"
pub const maya = "maya@finch.example"

pub fn example_book() -> Book {
  var book = Book()
  for (name, entry) in mailboxes() + lists() { book.put(address(in_full(name)), entry) }
  book
}

fn mailboxes() -> List<(Str, Entry)> {
  no_spam = Restriction.all_but([address("*@spam.example")])
  [
    ("maya", entry(:mailbox, "Maya Lindqvist")),
    ("ines", entry(:mailbox, "Inês Duarte")),
    ("dana", entry(:mailbox, "Dana Whitfield")),
    ("leo", entry(:mailbox, "Leo Tanaka")),
    ("desk", Entry { ..entry(:mailbox, "Front desk"), restriction: no_spam }),
    ("tom", Entry { ..entry(:mailbox, "Tom Okafor", to: "maya"), keeps_copy: false }),
    ("ravi", entry(:mailbox, "Ravi Menon", to: "june")),
    ("june", Entry { ..entry(:mailbox, "June Park", to: "ravi"), keeps_copy: false }),
  ]
}

fn lists() -> List<(Str, Entry)> {
  staff_only = Restriction.only([address("*@finch.example")])
  dana_only = Restriction.only([address("dana@finch.example")])
  [
    (old_sales, entry(:alias, "From before the rename", to: "sales")),
    ("hello", entry(:alias, "Printed on the website", to: "desk")),
    ("sales", entry(:group, "Sales team", to: "europe tom ravi managers")),
    ("europe", entry(:group, "European sales", to: "pat ines maya")),
    ("design", entry(:group, "Design team", to: "maya leo")),
    ("managers", Entry { ..entry(:group, "Managers", to: "dana"), restriction: staff_only }),
    (
      "everyone",
      Entry { ..entry(:group, "All staff", to: "sales design desk"), restriction: dana_only },
    ),
    ("*@oldfinch.example", entry(:catch_all, "The old domain", to: "desk tom")),
  ]
}

fn entry(kind: Kind, note: Str, to: Str = "") -> Entry {
  Entry { kind, note, targets: to.words().list().map(name => address(in_full(name))) }
}

fn in_full(name: Str) -> Text {
  if name.has('@') { name } else { "{name}@finch.example" }
}
