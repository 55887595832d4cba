// A plan is a list of links to remove together, so that one address's mail no longer reaches one
// mailbox. Nothing here lists every route, so the limit on routes can't change an answer.
import ./address { Address, has_repeats }
import ./audience { Condition, condition_of, kinds_of_sender, named_in }
import ./book { Book, Link }
import ./journey { Route, end_of, follow, is_open }
import ./outcome { gets }
import ./routing { is_kept, next_hops }
import ./senders { Sender }

// The mail that's sent to `start`, by anyone, and ends up in `mailbox`.
pub data Mail { start: Address, mailbox: Address } where start != mailbox

pub spec fn Mail.arrives_in(self, book: Book) -> Bool {
  any sender: Sender {
    sender is not :unrestricted and gets(book, sender, @start, @mailbox)
  }
}

// Whether some one sender's mail is delivered along all of this route, which has no loop in it.
pub spec fn Mail.goes_by(self, book: Book, route: Route) -> Bool {
  route[0] == @start
    and end_of(route) == @mailbox
    and not has_repeats(route)
    and any sender: Sender {
      sender is not :unrestricted
        and is_open(book, sender, route)
        and is_kept(book, sender, @mailbox)
    }
}

pub spec fn Mail.is_stopped_by(self, book: Book, links: [Link]) -> Bool {
  not @arrives_in(book.without_links(links))
}

// Whether the mail would arrive if this one of the links were put back.
pub spec fn Mail.needs(self, book: Book, links: [Link], link: Link) -> Bool {
  not @is_stopped_by(book, links.filter(other => other != link))
}

pub type Verdict = stopped(unneeded: List<Link>) | arrives(from: Condition, route: Route)

pub fn Verdict.can_spare(self, link: Link) -> Bool {
  self is :stopped(unneeded) and unneeded.has(link)
}

pub fn verdict_on(book: Book, mail: Mail, links: [Link]) -> Verdict {
  claim (result is :stopped(_)) == mail.is_stopped_by(book, links)
  claim if result is :stopped(unneeded) and mail.arrives_in(book) {
    every link: Link {
      unneeded.has(link) == (links.has(link) and not mail.needs(book, links, link))
    }
  }

  claim if result is :arrives(from, route) {
    mail.goes_by(book.without_links(links), route) and every sender: Sender {
      sender is :unrestricted
        or from.admits(sender) == gets(book.without_links(links), sender, mail.start, mail.mailbox)
    }
  }

  after = book.without_links(links)
  if shortest_route(after, mail) is some(route) { return :arrives(senders_of(after, mail), route) }

  needed = Set.of(needed_among(book, mail, links))
  :stopped(links.filter(link => not needed.has(link)))
}

// Returns none if nobody's mail arrives.
pub fn shortest_route(book: Book, mail: Mail) -> Route? {
  claim (result is not none) == mail.arrives_in(book)
  claim if result is some(route) { mail.goes_by(book, route) }

  kinds_of_sender(named_in(book))
    .filter_map(sender => route_from(sender, book, mail))
    .min_by(route => route.size)
}

fn senders_of(book: Book, mail: Mail) -> Condition {
  named = named_in(book)
  senders = kinds_of_sender(named).filter(sender => route_from(sender, book, mail) is not none)
  condition_of(senders, named)
}

fn route_from(sender: Sender, book: Book, mail: Mail) -> Route? {
  if not is_kept(book, sender, mail.mailbox) { return none }
  follow(book, sender, mail.start, limit: 0).routes_to(mail.mailbox).first()
}

// Of some links that stop the mail between them, returns those that can't be put back.
pub fn needed_among(book: Book, mail: Mail, links: [Link]) -> List<Link> {
  after = book.without_links(links)
  var needed = Set<Link>()
  for sender in kinds_of_sender(named_in(book)) {
    needed.extend(bridges_for(sender, book, after, mail, links))
  }

  needed.into_list()
}

// Returns the links that this sender's mail would still come to in `after`, and from whose far end
// it would go on to the mailbox. That's much quicker than following it again with each put back.
fn bridges_for(sender: Sender, book: Book, after: Book, mail: Mail, links: [Link]) -> List<Link> {
  if not is_kept(book, sender, mail.mailbox) { return [] }

  reached = follow(after, sender, mail.start, limit: 0).reached
  links.filter(link => {
    reached.has(link.from)
      and follow(after, sender, link.to, limit: 0).reached.has(mail.mailbox)
      and next_hops(book, sender, link.from).has(link.to)
  })
}
