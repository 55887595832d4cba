// The sender, whom both ways of asking share.
import ../question
import ../rules/address { Address }
import ../rules/audience { named_in }
import ../saved
import ./address_field { AddressField }

// The senders that restrictions name come first, since they're the ones who can change an answer.
live suggestions = Set.of(named_in(saved.book).map(example_of) + saved.book.mailboxes()).into_list()

fn example_of(named: Address) -> Address {
  if named.is_wildcard() { Address { ..named, name: "someone" } } else { named }
}

pub view SenderField() {
  <AddressField
    id="from"
    label="From"
    hint="A stranger"
    text={question.from_text}
    suggestions={@suggestions}
    on.input={question.set_from(value)}
  />
}

pub view SenderHelp() {
  <p class="empty">"Write a whole address in From, or leave it blank for a stranger."</p>
}
