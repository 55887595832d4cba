// Short ways to write address books for tests, and to generate them.
import ./address { Address, address }
import ./book { Book, Entry, Kind, Link }
import ./senders { Restriction, Sender }

// A bare name is at a.example.
pub fn at(name: Str) -> Address {
  address(if name.has('@') { name } else { "{name}@a.example" })
}

pub fn link(from: Str, to: Str) -> Link { Link { from: at(from), to: at(to) } }

pub fn names(addresses: [Address]) -> Text { addresses.map(it => it.name).join(" ") }

// Each line is a kind, an address and its targets, as in "group team ann bo". The kind "forward" is
// a mailbox that keeps no copy. A line may end with the senders that it takes, as in "| boss".
pub fn book_of(lines: [Text]) -> Book {
  var book = Book()
  for line in lines {
    (routing, allowed) = line.cut('|')
    words = routing.words().list()
    book.put(at(words[1]), Entry {
      kind: Kind.from_name(words[0]) else :mailbox,
      targets: words[2..].map(at),
      keeps_copy: words[0] != "forward",
      restriction: if allowed is some(senders) {
        :only(senders.words().list().map(at))
      } else {
        :anyone
      },
    })
  }

  book
}

// Groups that all contain each other and the mailbox ann.
pub fn tangle(size: Int) -> Book {
  all = List.filled_by(size, n => "g{n}")
  lines = all.map(name => "group {name} {all.filter(other => other != name).join(" ")} ann")
  book_of(lines + ["mailbox ann"])
}

// There are few names, so that generated links often meet, loop and dangle.
pub table Name | text: Str {
  ann          | "ann"
  bo           | "bo"
  cy           | "cy"
  di           | "di@b.example"
  ed           | "ed@b.example"
  any_at_a     | "*"
  any_at_b     | "*@b.example"
}

pub data Sketch { kind: Kind, targets: List<Name>, keeps_copy: Bool, senders: (Bool, List<Name>)? }

// `entries` is what each name has, in the order of `Name.all`.
pub data Sketches { entries: [Sketch?; 7], has_tags: Bool }

// Tagged addresses take the place of two names, since with any more, a message could pass the limit
// on routes.
pub fn Sketches.place(self, name: Name) -> Address {
  match name {
    :cy if @has_tags => at("ann+x")
    :ed if @has_tags => at("di+x@b.example")
    else => at(name.text)
  }
}

pub fn sketched(sketches: Sketches) -> Book {
  var book = Book()
  for name in Name.all {
    sketch = sketches.entries[Int(name)] else continue
    place = sketches.place(name)
    ordinary_kind = if sketch.kind == :catch_all { Kind.mailbox } else { sketch.kind }
    targets = sketch.targets.map(it => sketches.place(it)).filter(it => not it.is_wildcard())
    book.put(place, Entry {
      kind: if place.is_wildcard() { :catch_all } else { ordinary_kind },
      targets: Set.of(targets).into_list(),
      keeps_copy: sketch.keeps_copy,
      restriction: match sketch.senders {
        some((true, named)) => :only(named.map(it => at(it.text)))
        some((false, named)) => :all_but(named.map(it => at(it.text)))
        none => Restriction.anyone
      },
    })
  }

  book
}

pub fn sender_of(name: Name?) -> Sender {
  if name is some(known) { :known(at(known.text)) } else { :stranger }
}

// Everyone whom a sketch can name, and some whom it can't: at its domains, below one, and
// elsewhere.
pub fn senders_to_try() -> List<Sender> {
  others = ["zed", "ann+x", "zed@b.example", "ann@b.example", "ann@mail.a.example", "zed@c.example"]
  known = Name.all.map(name => at(name.text)) + others.map(at)
  [Sender.stranger] + known.map(from => Sender.known(from))
}

// Reads a preview's "when it’s from…" or "unless it’s from…" as a person would.
pub fn is_meant_by(words: Str, sender: Sender) -> Bool {
  if words.is_empty() { return true }

  (verb, some(rest)) = words.cut_text(" it’s from ") else panic("can't read {words}")
  (senders, aside) = rest.cut_text(" (other than ")
  exceptions = (aside else ")").strip_suffix(")") else panic("can't read {words}")
  is_picked_out = mentions(senders, sender) and not mentions(exceptions, sender)
  match verb {
    "when" => is_picked_out
    "unless" => not is_picked_out
    else => panic("can't read {words}")
  }
}

fn mentions(senders: Str, sender: Sender) -> Bool {
  :known(from) = sender else return false
  senders.split_text(" or ").any(it => it == "{from}" or it == "anyone at {from.domain}")
}

// Every address that a sketch can name, and some that none can, with and without tags.
pub fn addresses_to_try() -> List<Address> {
  tagged = ["ann+x", "di+x@b.example", "ann+x+y", "bo+", "*+x"]
  unknown = ["zed", "zed@b.example", "zed@c.example"]
  Name.all.map(name => at(name.text)) + tagged.map(at) + unknown.map(at)
}

// A sketch seldom has several routes to one mailbox. Here ann is always a mailbox, and each pair is
// one more link.
pub fn woven(sketches: Sketches, pairs: [(Name, Name)]) -> Book {
  var book = sketched(sketches)
  book.put(at("ann"), Entry {
    ..book.entries.get(at("ann")) else Entry { kind: :mailbox },
    kind: :mailbox,
  })

  for (from, to) in pairs {
    (place, target) = (sketches.place(from), sketches.place(to))
    var entry = copy book.entries.get(place)
      else Entry { kind: if place.is_wildcard() { :catch_all } else { :group } }
    if not target.is_wildcard() { entry.targets.push_unique(target) }
    book.put(place, entry)
  }

  book
}
