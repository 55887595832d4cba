// The address book, which is kept in the browser.
import storage
import ./example { example_book }

live slot = storage.slot("book", example_book())

pub live book = @slot.value
