// The address book, which is kept in the browser, and its history.
import storage
import extra/undo { History }
import ./example { example_book }
import ./rules/book { Book }
import ./rules/change { Change, apply }

var history = History<Book>.new(max_steps: 200)

// Undoing past another tab's change would erase it.
live slot = storage.slot("book", example_book(), on.outside_change: @history.clear())

pub live book = @slot.value
pub live is_unreadable = @slot.is_unreadable
pub live can_undo = @history.can_undo()
pub live can_redo = @history.can_redo()

pub fn make(change: Change) {
  before = @slot.change(it => replace(edit it, apply(it, change)))
  if before != @book { @history.record(before) }
}

pub fn undo() {
  var restored = copy @book
  if @history.undo(edit restored) { @slot.set(restored) }
}

pub fn redo() {
  var restored = copy @book
  if @history.redo(edit restored) { @slot.set(restored) }
}
