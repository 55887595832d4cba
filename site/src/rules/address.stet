// Mail addresses, and the wildcard `*@domain`, which stands for any name at a domain.
import email { Email }
import unicode

// Both parts are in lower case, so two spellings of one address are equal.
pub data Address { name: Text, domain: Text }

pub Address is Shown {
  fn text(self) -> Text { "{@name}@{@domain}" }
}

pub Address is FromText {
  misfit = "must be a mail address"

  fn read(text: Str) -> Address? {
    email = try Email.read(unicode.trim(text))
    Address { name: email.local_part, domain: email.domain }
  }
}

pub fn Address.is_wildcard(self) -> Bool { @name == "*" }

// Returns the wildcard of this address's domain.
pub fn Address.wildcard(self) -> Address { Address { name: "*", domain: @domain } }

pub spec fn Address.has_tag(self) -> Bool { @name.has('+') and @name[0] != '+' }

// Returns the address without its +tag. One that has no tag is its own plain address.
pub fn Address.plain(self) -> Address {
  claim result.domain == @domain and not result.has_tag()
  claim if @has_tag() {
    @name.starts_with(result.name) and @name.find('+') == result.name.size
  } else {
    result == self
  }

  (name, _) = @name.cut('+')
  if name.is_empty() { self } else { Address { name, domain: @domain } }
}

pub fn has_repeats(addresses: [Address]) -> Bool {
  claim result == any at in 0..addresses.size { addresses[..at].has(addresses[at]) }

  for at, address in addresses {
    if addresses[..at].has(address) { return true }
  }

  false
}

// For addresses that are written in the source, where a slip is a bug.
pub fn address(text: Str) -> Address { Address.read(text) else panic("{text} isn't an address") }

test "capitals and surrounding spaces don't make a different address" {
  expect Address.read("  Sales@Fern.Example ") == Address { name: "sales", domain: "fern.example" }
}

test "dots and tags do make a different address" {
  text = each("ann.lee@fern.example", "annlee+news@fern.example", "annlee@fe.rn.example")
  expect "{address(text)}" == text and address(text) != address("annlee@fern.example")
}

test "a tag runs from the first plus, and may be just that" {
  name = each("ann+shop", "Ann+A+B", "ann+", "ann++", "ann")
  expect address("{name}@fern.example").plain() == address("ann@fern.example")
}

test "a name that starts with a plus has no tag, and a dot isn't one" {
  whole = address("{each("+ann", "+ann+shop", "+", "++", "an.n")}@fern.example")
  expect whole.plain() == whole
}

test "what isn't an address is refused" {
  expect Address.read(each("", "sales", "@a.b", "a@", "a b@c.d")) is none
}

test "only a lone star is a wildcard" {
  expect address("*@fern.example").is_wildcard()
  expect not address("a*@fern.example").is_wildcard()
  expect address("maya@fern.example").wildcard() == address("*@fern.example")
}
