// The address book, which is kept in the browser, and its history. `make`, `undo` and `redo` each
// return the renaming that they've carried out, if any.
import storage
import extra/undo { History }
import ./example { example_book }
import ./rules/book { Book }
import ./rules/change { Change, Renaming, apply }

// `other_book` is the book from before the change, or while that's undone, the one from after it.
data Step { other_book: Book, renaming: Renaming? }

// The step that Undo would take back. The history has those before it, and those that are undone.
var last_step: Step? = none
var history = History<Step?>.new(max_steps: 200)

// Undoing past another tab's change would erase it.
live slot = storage.slot("book", example_book(), on.outside_change: @history.clear())

pub live book = @slot.value
pub live is_unreadable = @slot.is_unreadable
pub live can_undo = @history.can_undo()
pub live can_redo = @history.can_redo()

pub fn make(change: Change) -> Renaming? {
  before = @slot.change(it => replace(edit it, apply(it, change)))
  if before == @book { return none }

  renaming = change.renaming_in(before)
  @history.record(replace(edit @last_step, Step { other_book: before, renaming }))
  renaming
}

pub fn undo() -> Renaming? {
  if not @can_undo { return none }

  undone = swap_books()
  @history.undo(edit @last_step)
  undone.map(it => Renaming { from: it.to, to: it.from })
}

pub fn redo() -> Renaming? {
  if @history.redo(edit @last_step) { swap_books() } else { none }
}

// Goes to the other side of the last step, and returns that step's renaming.
fn swap_books() -> Renaming? {
  step = @last_step.take() else panic("a history that isn't empty has a last step")
  @last_step = Step { other_book: @book, renaming: step.renaming }
  @slot.set(step.other_book)
  step.renaming
}
