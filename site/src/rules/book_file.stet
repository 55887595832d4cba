// Reading a book from a file, which may have been written by hand.
import json
import ./book { Book }

// `entry` is the address that the field is under, as the file writes it.
pub type Unreadable = not_a_book | unknown_field(name: Text, entry: Text?)

pub fn read_book(text: Str) -> Book { json.try_decode<Book>(text) else fail Unreadable.not_a_book }
