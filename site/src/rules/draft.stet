// An entry as it's being typed, and what may be wrong with it.
import unicode
import ./address { Address, has_repeats }
import ./book { Book, Entry, Kind }
import ./change { Filing }
import ./senders { Restriction }

pub table Policy | label: Str {
  anyone         | "Anyone"
  only           | "Only these senders"
  all_but        | "Anyone but these senders"
}

// One of the form's lists. An item that's being corrected stays in `entered` until that's done.
pub data ListDraft {
  entered: List<Text> = [],
  // What's in the list's field, and has yet to be entered.
  typed: Text = "",
  being_corrected: Text? = none,
}

// Returns the list as it is once the cursor leaves its field, as it does on the way to Save.
pub fn ListDraft.items(self) -> List<Text> {
  claim every text: Text {
    result.has(text)
      == ((@entered.has(text) and @being_corrected != text)
        or (not @typed.is_blank() and @typed.trim() == text))
  }

  var items = @entered.filter(text => @being_corrected != text)
  if not @typed.is_blank() and not items.has(@typed.trim()) {
    place = @entered.find_where(text => @being_corrected == text) else items.size
    items.insert(place, @typed.trim())
  }

  items
}

// An entry as it was when its form was opened.
pub data Original { address: Address, entry: Entry }

pub data Draft {
  // This is none for a new entry.
  original: Original? = none,
  kind: Kind = :mailbox,
  // For a catch-all, the domain is enough.
  address: Text = "",
  note: Text = "",
  targets: ListDraft = ListDraft {},
  keeps_copy: Bool = true,
  policy: Policy = :anyone,
  senders: ListDraft = ListDraft {},
}

pub type Field = address | targets | senders
pub data Mistake { field: Field, message: Text }

// The entry at this address has been changed or removed since its form was opened.
pub data Outdated { address: Address }

// Returns none unless the text is a whole address. Among senders, `@domain` is short for
// `*@domain`.
pub fn Field.address_in(self, text: Str) -> Address? {
  trimmed = unicode.trim(text)
  Address.read(if self is :senders and trimmed.starts_with("@") { "*{trimmed}" } else { trimmed })
}

// Keeps the first spelling of each address, and all that isn't an address.
pub fn Field.once_each(self, texts: [Text]) -> List<Text> {
  var seen = Set<Address>(), kept = List<Text>()
  for text in texts {
    if @address_in(text) is some(address) and not seen.add(address) { continue }
    kept.push(text)
  }

  kept
}

pub fn draft_of(address: Address, entry: Entry) -> Draft {
  claim result.original == Original { address, entry }

  Draft {
    original: Original { address, entry },
    kind: entry.kind,
    address: if address.is_wildcard() { address.domain } else { "{address}" },
    note: entry.note,
    targets: list_of(entry.targets),
    keeps_copy: entry.keeps_copy,
    policy: match entry.restriction {
      :anyone => :anyone
      :only(_) => :only
      :all_but(_) => :all_but
    },
    // A file may name a sender twice, but the form's lists tell their items apart by their text.
    senders: list_of(without_repeats(entry.restriction.named())),
  }
}

fn list_of(addresses: [Address]) -> ListDraft {
  ListDraft { entered: addresses.map(address => "{address}") }
}

// Returns the same form, with nothing in the fields of its lists.
pub fn Draft.without_typed_text(self) -> Draft {
  Draft {
    ..self,
    targets: ListDraft { ..@targets, typed: "" },
    senders: ListDraft { ..@senders, typed: "" },
  }
}

// Returns the same form, as an edit of whatever the book has there now.
pub fn Draft.overruling(self, book: Book) -> Draft {
  claim result.is_current(book) and Draft { ..result, original: @original } == self
  claim if result.original is some(original) { original.address == @original?.address }

  address = @original?.address else return self
  entry = book.entries.get(address) else return Draft { ..self, original: none }
  Draft { ..self, original: Original { address, entry } }
}

spec fn Draft.is_current(self, book: Book) -> Bool {
  if @original is some(original) { book.entries.get(original.address) == original.entry }
}

pub fn Draft.checked(self, book: Book) -> Filing {
  // Saving one entry never overwrites another.
  claim if succeeds {
    result.replaces == @original?.address
      and (result.replaces == result.address or not book.entries.has(result.address))
  }

  // Nor does it undo anyone's change: what it replaces is still as the form found it.
  claim if succeeds { @is_current(book) }

  // What's saved is what the form says, with no member or sender dropped, and none added.
  claim if succeeds {
    result.entry.kind == @kind
      and result.entry.note == unicode.trim(@note)
      and result.entry.keeps_copy == @keeps_copy
  }

  claim if succeeds and @kind != :catch_all { Address.read(@address) == result.address }
  claim if succeeds {
    every target: Address {
      result.entry.targets.has(target)
        == any text in @targets.items() { Address.read(text) == target }
    }
  }

  claim if succeeds { @asks_for(result.entry.restriction) }

  // A form with nothing wrong in it is accepted.
  claim if @own_address() returns own {
    succeeds
      == ((@original?.address == own or not book.entries.has(own))
        and @is_current(book)
        and @has_whole_senders()
        and every text in @targets.items() { is_one_address(text) })
  }

  if @original is some(original) and book.entries.get(original.address) != original.entry {
    fail Outdated { address: original.address }
  }

  address = @own_address()
  if @original?.address != address and book.entries.has(address) {
    fail Mistake { field: :address, message: "{address} is already in the address book." }
  }

  entry = Entry {
    kind: @kind,
    note: unicode.trim(@note),
    targets: without_repeats(@targets.items().map(text => read_address(text, :targets))),
    keeps_copy: @keeps_copy,
    restriction: @restriction(),
  }

  Filing { replaces: @original?.address, address, entry }
}

fn Draft.own_address(self) -> Address {
  claim if @kind != :catch_all { succeeds == is_one_address(@address) }

  if @kind == :catch_all { read_domain(@address) } else { read_address(@address, :address) }
}

spec fn is_one_address(text: Str) -> Bool {
  Address.read(text) is some(address) and not address.is_wildcard()
}

spec fn Draft.has_whole_senders(self) -> Bool {
  @policy == :anyone
    or every text in @senders.items() { Field.senders.address_in(text) is not none }
}

spec fn Draft.asks_for(self, restriction: Restriction) -> Bool {
  has_senders = every sender: Address {
    restriction.named().has(sender)
      == any text in @senders.items() { Field.senders.address_in(text) == sender }
  }

  match @policy {
    :anyone => restriction is :anyone
    :only => restriction is :only(_) and has_senders
    :all_but => restriction is :all_but(_) and has_senders
  }
}

fn Draft.restriction(self) -> Restriction {
  claim succeeds == @has_whole_senders()
  claim if succeeds { @asks_for(result) }

  if @policy == :anyone { return :anyone }

  named = without_repeats(@senders.items().map(text => read_sender(text)))
  if @policy == :only { :only(named) } else { :all_but(named) }
}

fn read_address(text: Str, field: Field) -> Address {
  claim succeeds == is_one_address(text)
  claim if succeeds { Address.read(text) == result }

  address = Address.read(text)
    else fail Mistake { field, message: needs(text, "a whole address, such as ann@shop.example") }
  if address.is_wildcard() {
    fail Mistake {
      field,
      message: "A star stands for every unknown name, so it’s only for a catch-all.",
    }
  }

  address
}

fn read_domain(text: Str) -> Address {
  claim if succeeds { result.is_wildcard() }

  trimmed = unicode.trim(text)
  domain = trimmed.strip_prefix("*@") else trimmed.strip_prefix("@") else trimmed
  found = Address.read("*@{domain}")
    else fail Mistake { field: :address, message: needs(text, "a domain, such as shop.example") }
  found.wildcard()
}

fn read_sender(text: Str) -> Address {
  claim succeeds == (Field.senders.address_in(text) is not none)
  claim if succeeds { Field.senders.address_in(text) == result }

  Field.senders.address_in(text) else fail Mistake {
    field: :senders,
    message: needs(text, "an address, or a whole domain such as *@shop.example"),
  }
}

fn needs(text: Str, wanted: Str) -> Text {
  if text.is_blank() { "Write {wanted}." } else { "“{text.trim()}” isn’t {wanted}." }
}

fn without_repeats(addresses: [Address]) -> List<Address> {
  claim not has_repeats(result)
  claim every address: Address { result.has(address) == addresses.has(address) }

  Set.of(addresses).into_list()
}
