// The plan that's open, if there is one. It changes nothing until its links are removed.
import widgets/toasts
import ./changes
import ./rules/book { Link }
import ./rules/plan { Mail }
import ./rules/suggestions { in_order }
import ./saved
import ./words

pub var mail: Mail? = none

// This is none until the links that the plan starts with have been worked out.
pub var links: List<Link>? = none

// A link that another tab removes leaves the plan, and doesn't rejoin it if it comes back.
task drop_links_that_have_gone {
  restart on saved.book

  if edit @links is some(chosen) { chosen.retain(link => saved.book.has_link(link)) }
}

pub fn open(wanted: Mail) { (@mail, @links) = (wanted, none) }

pub fn close() { (@mail, @links) = (none, none) }

// The person may be in the tab that changed the book, so the notice waits for them.
pub fn close_as_needless() {
  wanted = @mail else return
  toasts.show(words.plan_is_needless(saved.book, wanted), duration: 0s)
  close()
}

pub fn has(link: Link) -> Bool { @links is some(chosen) and chosen.has(link) }

pub fn choose(chosen: [Link]) { @links = chosen.list() }

pub fn cut(link: Link) {
  if @links is some(chosen) and not chosen.has(link) { @links = in_order(chosen + [link]) }
}

pub fn put_back(link: Link) {
  if edit @links is some(chosen) { chosen.retain(other => other != link) }
}

pub fn remove_links() {
  chosen = @links.take() else return
  changes.make(:cut(chosen))
  close()
  toasts.show("Removed {chosen.size.with_noun("link", "links")}.")
}
