// What's being asked of the book, and its answer. tracing.stet says which mailbox is traced back.
import ./example
import ./rules/address { Address, address }
import ./rules/book { Book }
import ./rules/hops { hop_count }
import ./rules/journey { Route }
import ./rules/outcome { Outcome, outcome_of }
import ./rules/senders { Sender }
import ./saved

const time_for_a_hop = 2s

pub table Screen | label: Str {
  follow         | "Follow a message"
  trace          | "Trace back a mailbox"
  book           | "Address book"
}

pub var screen = Screen.follow
pub var from_text: Text = example.customer
pub var to_text = opening_address(saved.book)

// The address or the loop whose routes are on show.
pub type Subject = address(Address) | loop(Route)

pub var inspected: Subject? = none

// The one of those routes that the pointer is on.
pub var pointed_route: Route? = none

var chosen_hop: Int? = none
pub var is_playing = false

// This is none while the field holds something that isn't an address.
pub live sender: Sender? = if @from_text.is_blank() {
  Sender.stranger
} else {
  Address.read(@from_text).map(from => Sender.known(from))
}

pub live recipient = Address.read(@to_text)

pub live outcome: Outcome? = if (@sender, @recipient) is (some(from), some(to)) {
  outcome_of(saved.book, from, to)
} else {
  none
}

pub live last_hop = if @outcome is some(outcome) { hop_count(outcome.journey) } else { 0 }

// This is none while the whole journey is on show. An edit may have made the journey shorter.
pub live hop: Int? = @chosen_hop.map(chosen => min(chosen, @last_hop))

// Returns an address that's worth following, or "" if the book is empty.
fn opening_address(book: Book) -> Text {
  if book.entries.has(address(example.old_sales)) { return example.old_sales }

  busiest = book.entries.keys().max_by(it => book.entries[it].targets.size) else return ""
  "{busiest}"
}

pub fn start_over() { set_to(opening_address(saved.book)) }

pub fn go_to(next: Screen) {
  @screen = next
  show_everything()
}

pub fn follow_mail_to(wanted: Address) {
  @to_text = "{wanted}"
  go_to(:follow)
}

pub fn set_from(text: Str) {
  @from_text = text
  show_everything()
}

pub fn set_to(text: Str) {
  @to_text = text
  show_everything()
}

pub fn show_everything() {
  (@inspected, @pointed_route) = (none, none)
  (@chosen_hop, @is_playing) = (none, false)
}

pub fn point_at(take route: Route?) { @pointed_route = route }

// Asking for the same subject again puts it away.
pub fn inspect(subject: Subject) {
  was_inspected = @inspected == subject
  show_everything()
  if not was_inspected { @inspected = subject }
}

pub fn step(hops: Int) {
  next = max((@hop else 0) + hops, 1)
  show_everything()
  @chosen_hop = next
}

pub fn play_or_pause() {
  if @is_playing {
    @is_playing = false
    return
  }

  if @hop is none or @hop == @last_hop { @chosen_hop = 1 }
  (@inspected, @is_playing) = (none, true)
}

task play {
  run while @is_playing

  while @hop is some(shown) and shown < @last_hop {
    await sleep(time_for_a_hop)
    @chosen_hop = (@hop else 0) + 1
  }

  @is_playing = false
}
