import ./address { Address }
import ./helpers { Sketches, at, book_of, sketched }

test "any book that's downloaded opens as it was" (sketches: Sketches) {
  book = sketched(sketches)
  expect read_book(json.pretty(json.encode(book))) == book
}

// Puts a field first in the object that opens at this byte.
fn with_field(text: Str, brace: Size, name: Str) -> Text {
  rest = text[brace + 1..]
  "{text[..brace + 1]}\"{name}\":[]{if rest.starts_with("}") { "" } else { "," }}{rest}"
}

// Returns the last address that opens an object in this text.
fn last_entry_in(text: Str) -> Text? {
  names = text.split_text(`":{`).list()
  names[..names.size - 1]
    .map(before => "{before.cut_last('"').1 else ""}")
    .last_where(name => Address.read(name) is not none)
}

test "the first unknown field is named with its entry, wherever it is" (sketches: Sketches) {
  text = json.encode(sketched(sketches))
  braces = List.filled_by(text.size, n => n).filter(n => text[n] == '{')
  for first, brace in braces {
    entry = last_entry_in(text[..brace + 1])
    with_later = braces[first..].map(later => with_field(text, later, "second"))
    for file in with_later + [text] {
      expect read_book(with_field(file, brace, "first")) fails Unreadable.unknown_field(
        "first",
        entry,
      )
    }
  }
}

fn file_with(fields: Str) -> Text {
  `{"entries": {"ann@a.example": {FIELDS}}}`.replace("FIELDS", fields)
}

test "a field is unknown in the wrong place, and is named even if more is wrong" {
  (fields, name) = each(
    (`"kind": "mailbox", "only": []`, "only"),
    (`"kind": "mailbox", "restriction": {"only": [], "note": ""}`, "note"),
    (`"kind": "mailbox", "restriction": {"onyl": []}`, "onyl"),
    (`"kind": "mailbox", "targets": [{"address": "bo@a.example"}]`, "address"),
    (`"kind": "mailbox", "members": null`, "members"),
    (`"Kind": "mailbox"`, "Kind"),
    (`"kind": 7, "owner": "Ann"`, "owner"),
  )

  expect read_book(file_with(fields)) fails Unreadable.unknown_field(name, "ann@a.example")
}

test "a field with a default may be left out, and an empty one may be null" {
  fields = each(`"kind": "mailbox"`, `"kind": "mailbox", "note": null, "targets": null`)
  expect read_book(file_with(fields)) == book_of(["mailbox ann"])
}

test "a file that's nested without end is refused" {
  expect read_book("[".repeat(100_000) + "]".repeat(100_000)) fails Unreadable.not_a_book
}
