// Which mailbox is traced back.
import ./example
import ./question
import ./rules/address { Address, address }
import ./rules/change { Renaming }
import ./saved

// The trace keeps to this address even if it stops being a mailbox, so that it never turns to
// another person. It's none until the first look at tracing in this book.
var traced: Address? = none

// This outlasts the book that it was chosen in.
var last_chosen = address(example.maya)

// This is only none if nothing has been traced, and the book has no mailboxes.
pub live mailbox: Address? = if @traced is not none { @traced } else { first_look() }

fn first_look() -> Address? {
  if saved.book.has_mailbox(@last_chosen) { @last_chosen } else { saved.book.mailboxes().first() }
}

task keep_to_first_look {
  run while question.screen is :trace and @traced is none and @mailbox is not none

  @traced = @mailbox
}

pub fn trace_back(wanted: Address) {
  (@last_chosen, @traced) = (wanted, wanted)
  question.go_to(:trace)
}

// The trace goes with a mailbox that this tab renames, and so it does on Undo and Redo.
pub fn go_along_with(renaming: Renaming?) {
  if renaming is some(it) and @traced == it.from { @traced = it.to }
}

// A book that has just been opened gets a first look of its own.
pub fn start_over() { @traced = none }
