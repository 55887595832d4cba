// What's being asked of the book, and its answer.
import ./example
import ./rules/address { Address }
import ./rules/journey { Route }
import ./rules/outcome { Outcome, outcome_of }
import ./rules/senders { Sender }
import ./saved

pub var from_text: Text = example.customer
pub var to_text: Text = example.old_sales

// The address or the loop whose routes are on show.
pub type Subject = address(Address) | ring(Route)

pub var inspected: Subject? = none

// This is none while the field holds something that isn't an address.
pub live sender: Sender? = if @from_text.is_blank() {
  Sender.stranger
} else {
  Address.read(@from_text).map(from => Sender.known(from))
}

pub live recipient = Address.read(@to_text)

pub live outcome: Outcome? = if (@sender, @recipient) is (some(from), some(to)) {
  outcome_of(saved.book, from, to)
} else {
  none
}

pub fn set_from(text: Str) { @from_text = text }

pub fn set_to(text: Str) {
  @to_text = text
  @inspected = none
}

// Asking for the same subject again puts it away.
pub fn inspect(subject: Subject) {
  @inspected = if @inspected == subject { none } else { subject }
}
