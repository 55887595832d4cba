// A change that's being considered, and hasn't been made.
import widgets/toasts
import ./changes
import ./question
import ./rules/address { Address }
import ./rules/change { Filing, Removal }
import ./rules/draft { Draft, draft_of }
import ./saved

pub var previewed: Removal? = none

// What the editor opened with, while it's open.
pub var draft: Draft? = none

// Another tab may make the same removal first.
task close_stale_preview {
  run while @previewed is some(removal) and not removal.is_possible_in(saved.book)

  close_preview()
}

pub fn preview(removal: Removal) { @previewed = removal }

pub fn close_preview() { @previewed = none }

pub fn remove() {
  removal = @previewed.take() else return
  changes.make(:remove(removal))
  toasts.show(match removal {
    :link(link) => "{link.from} no longer passes mail to {link.to}."
    :address(address) => "Removed {address}."
  })
}

pub fn add_address() { @draft = Draft {} }

// If the address doesn't exist, this starts on making it.
pub fn edit_address(address: Address) {
  @draft = if saved.book.entries.get(address) is some(entry) {
    draft_of(address, entry)
  } else {
    Draft { address: "{address}", kind: if address.is_wildcard() { :catch_all } else { :mailbox } }
  }
}

pub fn close_editor() { @draft = none }

pub fn file(filing: Filing) {
  changes.make(:file(filing))
  close_editor()
  if question.to_text.is_blank() { question.start_over() }
  toasts.show("Saved {filing.address}.")
}
