// Who a message is from, and which senders an address accepts.
import json { Json }
import ./address { Address, address }

pub type Sender =
  // With a wildcard, this is anyone at that domain whom no restriction names.
  | known(Address)
  // Someone whom no restriction names, by address or by domain.
  | stranger
  // Passes every restriction, to show where mail would go without them.
  | unrestricted

// Each list holds whole addresses, and wildcards that stand for a domain.
pub type Restriction = anyone | only(List<Address>) | all_but(List<Address>)
pub Restriction is Json

pub fn Restriction.named(self) -> List<Address> {
  match self {
    :anyone => []
    :only(named) | :all_but(named) => named
  }
}

fn Sender.is_among(self, named: [Address]) -> Bool {
  self is :known(from) and (named.has(from) or named.has(from.wildcard()))
}

pub fn Restriction.accepts(self, sender: Sender) -> Bool {
  spec is_named = sender is :known(from) and any pattern in @named() {
    pattern.domain == from.domain and (pattern.name == from.name or pattern.name == "*")
  }

  claim if self is :anyone or sender is :unrestricted { result }
  claim if self is :only(_) and sender is not :unrestricted { result == is_named }
  claim if self is :all_but(_) { result == not is_named }

  match self {
    :anyone => true
    :only(named) => sender is :unrestricted or sender.is_among(named)
    :all_but(named) => not sender.is_among(named)
  }
}

test "a wildcard covers its own domain, and no other that ends the same way" {
  staff = Restriction.only([address("*@fern.example"), address("jo@audit.example")])
  expect staff.accepts(:known(address("maya@fern.example")))
  expect staff.accepts(:known(address("jo@audit.example")))
  expect not staff.accepts(:known(address("al@audit.example")))
  expect not staff.accepts(:known(address("maya@notfern.example")))
  expect not staff.accepts(:known(address("maya@mail.fern.example")))
  expect not staff.accepts(:stranger)
}

test "a list of blocked senders lets everyone else through" {
  no_spam = Restriction.all_but([address("*@spam.example")])
  expect not no_spam.accepts(:known(address("deals@spam.example")))
  expect no_spam.accepts(:known(address("maya@fern.example"))) and no_spam.accepts(:stranger)
}
