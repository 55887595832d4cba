// Every change to the book is made through here, so that what's being asked keeps up with it.
import ./question
import ./rules/change { Change }
import ./saved
import ./tracing

pub fn make(change: Change) {
  tracing.go_along_with(saved.make(change))
  if change is :replace(_) {
    question.start_over()
    tracing.start_over()
  }
}

pub fn undo() { tracing.go_along_with(saved.undo()) }

pub fn redo() { tracing.go_along_with(saved.redo()) }
