import ./helpers { Name, at, is_meant_by, senders_to_try }

test "a condition's words take in just the senders that were chosen" (
  picks: [Bool?; 7],
  has_strangers: Bool,
) {
  // Each name is left unnamed, or else named and then chosen or not.
  named = Name.all.filter(name => picks[Int(name)] is not none).map(name => at(name.text))
  var chosen =
    Name.all.filter(name => picks[Int(name)] == true).map(name => Sender.known(at(name.text)))
  if has_strangers { chosen.push(:stranger) }

  words = "{condition_of(chosen, named)}"
  for sender in senders_to_try() {
    expect is_meant_by(words, sender) == chosen.has(kind_of(sender, named))
  }
}

test "an exception to an exception is put in brackets" {
  named = [at("*"), at("ann"), at("bo"), at("di@b.example")]
  expect "{condition_of([:stranger, :known(at("ann"))], named)}"
    == "unless it’s from anyone at a.example or di@b.example (other than ann@a.example)"
  expect "{condition_of([:known(at("*")), :known(at("bo")), :known(at("di@b.example"))], named)}"
    == "when it’s from anyone at a.example or di@b.example (other than ann@a.example)"
}

// A preview does this for each of its rows. Searching a list for each name would take minutes here.
test "a condition takes no longer than reading through the senders that are named" {
  named = List.filled_by(150_000, n => Address { name: "p{n}", domain: "a.example" })
  chosen = [Sender.stranger] + named[1..].map(address => Sender.known(address))
  expect "{condition_of(chosen, named)}" == "unless it’s from p0@a.example"
}
