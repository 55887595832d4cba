import ./rules/book { Entry, Kind }
import ./rules/helpers { at }

// These share names. The last has the name that a catch-all goes by.
table Namesake | text: Str       | short: Str {
  ann_at_a     | "ann"           | "ann"
  ann_at_b     | "ann@b.example" | "ann"
  bo           | "bo"            | "bo"
  any_at_a     | "*"             | "catch-all"
  any_at_b     | "*@b.example"   | "catch-all"
  lookalike    | "catch-all"     | "catch-all"
}

type Mention = absent | only_linked_to | entry(Kind)

test "an address is in full just when the book mentions another that would read the same" (
  mentions: [Mention; 6],
) {
  var book = Book(), targets = List<Address>()
  for one in Namesake.all {
    address = at(one.text)
    match mentions[Int(one)] {
      :absent => {}
      _ if address.is_wildcard() => book.put(address, Entry { kind: :catch_all })
      :entry(kind) if kind is not :catch_all => book.put(address, Entry { kind })
      else => targets.push(address)
    }
  }

  book.put(at("team"), Entry { kind: :group, targets })
  mentioned = Namesake.all.filter(it => mentions[Int(it)] is not :absent)
  for one in Namesake.all {
    is_shared = mentioned.any(other => other != one and other.short == one.short)
    expect short_name(book, at(one.text)) == if is_shared { "{at(one.text)}" } else { one.short }
  }
}
