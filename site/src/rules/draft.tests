import ./change { apply }
import ./helpers { Sketches, at, book_of, sketched }

fn ann_only() -> Book { book_of(["mailbox ann"]) }

test "a member who's spelled two ways is added once" {
  draft = Draft {
    kind: :group,
    address: " Team@A.example",
    targets: ListDraft { entered: ["Ann@a.example", "ann@a.example "] },
  }

  filing = draft.checked(ann_only())
  expect filing.address == at("team") and filing.entry.targets == [at("ann")]
}

test "a catch-all's domain can be written three ways" {
  draft = Draft { kind: :catch_all, address: each("a.example", "@a.example", " *@A.example") }
  expect draft.checked(ann_only()).address == at("*")
}

test "each mistake is pinned on its field" {
  book = ann_only()
  new = Draft { address: "bo@a.example" }
  expect Draft { address: each("", "bo", "*@a.example", "ANN@a.example") }.checked(
    book
  ) fails Mistake { field: :address, .. }
  expect Draft { ..new, kind: :catch_all }.checked(book) fails Mistake { field: :address, .. }
  expect Draft { ..new, targets: ListDraft { entered: ["*@a.example"] } }.checked(
    book
  ) fails Mistake { field: :targets, .. }

  expect Draft { ..new, policy: :only, senders: ListDraft { entered: ["boss"] } }.checked(
    book
  ) fails Mistake { field: :senders, .. }
}

test "senders that are left over from another policy don't matter" {
  draft = Draft { address: "bo@a.example", senders: ListDraft { entered: ["oops"] } }
  expect draft.checked(ann_only()).entry.restriction is :anyone
}

test "changing an address moves the entry, and leaves links to the old one" {
  book = book_of(["group team ann", "mailbox ann"])
  draft = Draft { ..draft_of(at("ann"), book.entries[at("ann")]), address: "anne@a.example" }
  expect apply(book, :file(draft.checked(book))) == book_of(["group team ann", "mailbox anne"])
}

test "saving an entry as it was opened changes no mail" (sketches: Sketches) {
  book = sketched(sketches)
  for address, entry in book.entries {
    saved = draft_of(address, entry).checked(book)
    expect saved.address == address
      and Entry { ..saved.entry, restriction: entry.restriction } == entry
    expect Set.of(saved.entry.restriction.named()) == Set.of(entry.restriction.named())
    expect saved.entry.restriction.accepts(:stranger) == entry.restriction.accepts(:stranger)
  }
}

test "a correction takes its item's place, unless the list has it already" {
  list = ListDraft { entered: ["ann", "bo", "cy"] }
  expect ListDraft { ..list, typed: " di ", being_corrected: "ann" }.items() == ["di", "bo", "cy"]
  expect ListDraft { ..list, typed: "cy", being_corrected: "ann" }.items() == ["bo", "cy"]
  expect ListDraft { ..list, typed: "di" }.items() == ["ann", "bo", "cy", "di"]
}
