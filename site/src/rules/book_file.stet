// Reading a book from a file, which may have been written by hand.
import json
import ./address { Address }
import ./book { Book }

// `entry` is the address that the field is under, as the file writes it.
pub type Unreadable = not_a_book | unknown_field(name: Text, entry: Text?)

// json.decode_strict won't do. It refuses a null for an empty field, and doesn't name a stray field
// in a restriction.
pub fn read_book(text: Str) -> Book {
  document = json.parse(text) catch _ { fail Unreadable.not_a_book }
  check_fields(document.root(), :book, none)
  json.try_decode<Book>(text) else fail Unreadable.not_a_book
}

// What a part of the file should hold. A plain value has no fields.
type Part = book | entries | entry | restriction | plain

// Returns none if this part has no such field.
fn Part.field(self, name: Str) -> Part? {
  match (self, name) {
    (:book, "entries") => :entries
    (:entries, _) if Address.read(name) is not none => :entry
    (:entry, "kind" | "note" | "targets" | "keeps_copy") => :plain
    (:entry, "restriction") => :restriction
    (:restriction, "only" | "all_but") => :plain
    else => none
  }
}

// Fails at the first unknown field. json.parse limits how deep this goes.
fn check_fields(node: json.Node, part: Part, entry: Str?) fails Unreadable {
  for item in node.as_list() else json.no_items { check_fields(item, part, entry) }
  for member in node.as_object() else json.no_members {
    inner = part.field(member.name) else fail Unreadable.unknown_field(member.name, entry)
    check_fields(member.value, inner, if inner is :entry { member.name } else { entry })
  }
}
