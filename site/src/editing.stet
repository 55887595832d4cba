// A change that's being considered, and hasn't been made.
import widgets/toasts
import ./rules/book { Link }
import ./rules/address { Address }
import ./rules/change { Filing }
import ./rules/draft { Draft, draft_of }
import ./saved

// The link whose removal is being previewed.
pub var doomed_link: Link? = none

// What the editor opened with, while it's open.
pub var draft: Draft? = none

// Another tab may remove the link first.
task forget_missing_link {
  run while @doomed_link is some(link) and not saved.book.has_link(link)

  @doomed_link = none
}

pub fn preview_unlinking(link: Link) { @doomed_link = link }

pub fn keep_link() { @doomed_link = none }

pub fn remove_link() {
  link = @doomed_link.take() else return
  saved.make(:unlink(link))
  toasts.show("{link.from} no longer passes mail to {link.to}.")
}

pub fn add_address() { @draft = Draft {} }

// If the address doesn't exist, this starts on making it.
pub fn edit_address(address: Address) {
  @draft = if saved.book.entries.get(address) is some(entry) {
    draft_of(address, entry)
  } else {
    Draft { address: "{address}", kind: if address.is_wildcard() { :catch_all } else { :mailbox } }
  }
}

pub fn close_editor() { @draft = none }

pub fn file(filing: Filing) {
  saved.make(:file(filing))
  close_editor()
  toasts.show("Saved {filing.address}.")
}
