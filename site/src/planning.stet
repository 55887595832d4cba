// The plan that's open, if there is one. It changes nothing until its links are removed.
import widgets/toasts
import ./catching_up { Latest, work_out }
import ./changes
import ./rules/book { Link }
import ./rules/plan { Mail }
import ./rules/suggestions { Cost, Suggestion, cost_of, in_order, is_unstoppable, suggestions_for }
import ./saved
import ./words

pub var mail: Mail? = none

// This is none until the links that the plan starts with have been worked out.
pub var links: List<Link>? = none

// Each cost takes about as long as a preview, so they follow one by one.
pub data Offer { suggestions: List<Suggestion>, costs: List<Cost> = [] }

var latest = Latest<Mail?, Offer>.new()

// This is none while the suggestions are catching up.
pub live current_offer = @latest.answer_to(saved.book, @mail)

// A plan starts as its first suggestion, and closes if the book doesn't deliver its mail.
task suggest {
  restart on saved.book, @mail

  wanted = copy @mail else return
  book = copy saved.book
  suggestions = await work_out(() => suggestions_for(book, wanted))
  if suggestions.is_empty() and not is_unstoppable(book, wanted) {
    return close_as_needless(wanted)
  }

  if @links is none { choose(suggestions.first()?.links else []) }

  @latest.keep(book, wanted, Offer { suggestions })
  for suggestion in suggestions {
    (mailbox, suggested) = (copy wanted.mailbox, copy suggestion.links)
    cost = await work_out(() => cost_of(book, mailbox, suggested))
    @latest.add_to(offer => offer.costs.push(cost))
  }
}

// A link that another tab removes leaves the plan, and doesn't rejoin it if it comes back.
task drop_links_that_have_gone {
  restart on saved.book

  if edit @links is some(chosen) { chosen.retain(link => saved.book.has_link(link)) }
}

pub fn open(wanted: Mail) {
  close()
  @mail = wanted
}

pub fn close() { (@mail, @links, @latest) = (none, none, Latest.new()) }

// The person may be in the tab that changed the book, so the notice waits for them.
fn close_as_needless(wanted: Mail) {
  toasts.show(words.plan_is_needless(saved.book, wanted), duration: 0s)
  close()
}

pub fn has(link: Link) -> Bool { @links is some(chosen) and chosen.has(link) }

pub fn choose(chosen: [Link]) { @links = chosen.list() }

pub fn cut(link: Link) {
  if @links is some(chosen) and not chosen.has(link) { @links = in_order(chosen + [link]) }
}

pub fn put_back(link: Link) {
  if edit @links is some(chosen) { chosen.retain(other => other != link) }
}

pub fn remove_links() {
  chosen = @links.take() else return
  changes.make(:cut(chosen))
  close()
  toasts.show("Removed {chosen.size.with_noun("link", "links")}.")
}
