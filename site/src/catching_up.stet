// Answers that take a while in a large book, and so have to catch up with their questions.
import worker

// Does the work in a worker, where it can't hold up the page. If the worker's script can't be
// loaded, a slow answer is better than none.
pub fn work_out<A: Owned + Copy>(work: pure fn() -> A uses nothing) -> A {
  (await worker.run(work)) else work()
}

// Keeps the latest answer, and only gives it while it's the answer to `question`.
pub helper answer_to<Q: Owned + Copy + Equal, A: Owned + Copy>(question: Q) {
  var latest: (Q, A)? = none

  // This is none while the answer is catching up.
  pub live current: A? = if @latest is some((asked, answer)) and asked == question {
    answer
  } else {
    none
  }

  pub fn give(take asked: Q, take answer: A) { @latest = (asked, answer) }

  // This is for an answer that comes a part at a time.
  pub fn add_to(add_part: pure fn(edit A)) {
    if edit @latest is some((_, answer)) { add_part(edit answer) }
  }

  pub fn forget() { @latest = none }
}
