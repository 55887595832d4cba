// Answers that take a while in a large book, and so have to catch up with their questions.
import worker
import ./rules/book { Book }

// Does the work in a worker, where it can't hold up the page. If the worker's script can't be
// loaded, a slow answer is better than none.
pub fn work_out<A: Owned + Copy>(work: pure fn() -> A uses nothing) -> A {
  (await worker.run(work)) else work()
}

data Answered<Q, A> { book: Book, question: Q, answer: A }

// The last answer that was worked out. It can only be had by asking the same question of the same
// book, so the page never shows an earlier one.
pub type Latest<Q, A> { answered: Answered<Q, A>? = none }

pub fn Latest.new<Q, A>() -> Latest<Q, A> { Latest {} }

// Returns none while the answer is catching up.
pub fn Latest.answer_to<Q: Equal, A: Copy>(self, book: Book, question: Q) -> A? {
  if @answered is some(it) and it.book == book and it.question == question {
    it.answer
  } else {
    none
  }
}

pub fn Latest.keep(edit self, take book: Book, take question: Q, take answer: A) {
  @answered = Answered { book, question, answer }
}

// This is for an answer that comes a part at a time.
pub fn Latest.add_to(edit self, add_part: fn(edit A)) {
  if edit @answered is some(it) { add_part(edit it.answer) }
}
