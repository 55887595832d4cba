// The address book, which is kept in the browser, and its history.
import storage
import extra/undo { History }
import ./example { example_book }
import ./question
import ./rules/book { Book }
import ./rules/change { Change, Renaming, apply }

// `renaming` is that of the change that led to this book.
data Version { book: Book, renaming: Renaming? }

var history = History<Version>.new(max_steps: 200)
var last_renaming: Renaming? = none

// Undoing past another tab's change would erase it.
live slot = storage.slot("book", example_book(), on.outside_change: @history.clear())

pub live book = @slot.value
pub live is_unreadable = @slot.is_unreadable
pub live can_undo = @history.can_undo()
pub live can_redo = @history.can_redo()

pub fn make(change: Change) {
  before = @slot.change(it => replace(edit it, apply(it, change)))
  if before == @book { return }

  renaming = replace(edit @last_renaming, change.renaming_in(before))
  @history.record(Version { book: before, renaming })
  if @last_renaming is some(made) { question.move_trace(made.from, made.to) }
}

pub fn undo() {
  var version = Version { book: @book, renaming: @last_renaming }
  if not @history.undo(edit version) { return }

  if @last_renaming is some(undone) { question.move_trace(undone.to, undone.from) }
  restore(version)
}

pub fn redo() {
  var version = Version { book: @book, renaming: @last_renaming }
  if not @history.redo(edit version) { return }

  if version.renaming is some(redone) { question.move_trace(redone.from, redone.to) }
  restore(version)
}

fn restore(version: Version) {
  @slot.set(version.book)
  @last_renaming = version.renaming
}
