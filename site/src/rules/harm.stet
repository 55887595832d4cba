// What the mailbox team would never expect of a change. These don't restate the rules of routing,
// so they'd catch a fault in a rule itself.
import ./address { Address }
import ./book { Book, Link }
import ./change { Filing, apply }
import ./journey { Route, end_of, is_open, route_leads_to_its_end }
import ./outcome { gets }
import ./routing { Bounce, bounce_at }
import ./senders { Sender }

// Cutting a link sends mail to nobody new, other than a mailbox that had been giving it away. Read
// backward, a new link costs nobody else their mail, even if it makes a loop.
pub proof fn cutting_a_link_leaks_no_mail(
  book: Book,
  link: Link,
  sender: Sender,
  start: Address,
  mailbox: Address,
) {
  claim if apply(book, :remove(:link(link))) returns after {
    if gets(after, sender, start, mailbox) {
      gets(book, sender, start, mailbox) or mailbox == link.from
    }
  }
}

// Nor does carrying out a plan, however many links it has. And nobody who gets the mail for their
// own address is cut off from that.
pub proof fn a_plan_neither_leaks_mail_nor_cuts_anyone_off(
  book: Book,
  links: List<Link>,
  sender: Sender,
  start: Address,
  mailbox: Address,
) {
  claim if apply(book, :cut(links)) returns after {
    if gets(after, sender, start, mailbox) {
      gets(book, sender, start, mailbox) or any link in links { link.from == mailbox }
    }
  }

  claim if apply(book, :cut(links)) returns after {
    if gets(book, sender, mailbox, mailbox) { gets(after, sender, mailbox, mailbox) }
  }

  route_leads_to_its_end(book.without_links(links), sender, [mailbox])
}

// Where mail would go next if there were no rules for tags.
spec fn passed_without_tags(book: Book, sender: Sender, from: Address, to: Address) -> Bool {
  if book.entries.get(from) is some(entry) {
    entry.restriction.accepts(sender) and entry.targets.has(to)
  } else {
    to == from.wildcard() and book.entries.has(to)
  }
}

// The rules for tags don't touch someone who uses none: their mail takes just the routes that it
// would without those rules, and bounces as unknown in just the same places.
pub proof fn rules_for_tags_leave_other_mail_alone(book: Book, sender: Sender, route: Route) {
  require not route[0].has_tag()
  require every address: Address { not (book.mentions(address) and address.has_tag()) }

  claim is_open(book, sender, route)
    == every at in 1..route.size { passed_without_tags(book, sender, route[at - 1], route[at]) }
  claim if is_open(book, sender, route) {
    end = end_of(route)
    (bounce_at(book, sender, end) == Bounce.unknown)
      == (not book.entries.has(end) and not book.entries.has(end.wildcard()))
  }

  if route.size > 1 {
    rules_for_tags_leave_other_mail_alone(book, sender, route[..route.size - 1])
  }
}

// A new catch-all takes no mail away from anyone who was getting it.
pub proof fn a_new_catch_all_steals_no_mail(
  book: Book,
  filing: Filing,
  sender: Sender,
  start: Address,
  mailbox: Address,
) {
  require filing.entry.kind == :catch_all and filing.replaces is none
  require not book.entries.has(filing.address)

  claim if apply(book, :file(filing)) returns after {
    if gets(book, sender, start, mailbox) { gets(after, sender, start, mailbox) }
  }
}
