// A change that's being considered, and hasn't been made.
import widgets/toasts
import ./rules/book { Link }
import ./saved

// The link whose removal is being previewed.
pub var doomed_link: Link? = none

// Another tab may remove the link first.
task forget_missing_link {
  run while @doomed_link is some(link) and not saved.book.has_link(link)

  @doomed_link = none
}

pub fn preview_unlinking(link: Link) { @doomed_link = link }

pub fn keep_link() { @doomed_link = none }

pub fn remove_link() {
  link = @doomed_link.take() else return
  saved.make(:unlink(link))
  toasts.show("{link.from} no longer passes mail to {link.to}.")
}
