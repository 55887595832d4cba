// The words that the page uses for what the rules find.
import ./rules/address { Address }
import ./rules/affected { Source }
import ./rules/audience { listed }
import ./rules/book { Book, Link }
import ./rules/feeders { Feeder }
import ./rules/impact { Impact }
import ./rules/problems { Problem }
import ./rules/journey { Route, end_of, is_loop, links_of }
import ./rules/outcome { Miss, Outcome }
import ./rules/plan { Mail, Verdict }
import ./rules/routing { Bounce, drops_tag }
import ./rules/senders { Restriction }
import ./rules/suggestions { Cost }

// What a row or a heading calls something. One person can own several mailboxes, so a name that's
// an owner's comes with the mailbox's address.
pub data Title { name: Text, address: Address? = none }

pub Title is Shown {
  fn text(self) -> Text {
    if @address is some(address) { "{@name} ({address})" } else { @name }
  }
}

pub fn title_of(book: Book, mailbox: Address) -> Title {
  if book.entries.get(mailbox) is some(entry)
      and not entry.note.is_blank()
      and entry.note != "{mailbox}" {
    Title { name: entry.note, address: mailbox }
  } else {
    Title { name: "{mailbox}" }
  }
}

pub fn spelled_out(address: Address) -> Text {
  if address.is_wildcard() { "any unknown name at {address.domain}" } else { "{address}" }
}

fn mail_sent_to(address: Address) -> Text { "mail sent to {spelled_out(address)}" }

const tag_phrase = "has a tag, so it goes to"

pub fn tag_dropped(address: Address) -> Text { "It {tag_phrase} {address.plain()}" }

pub fn summary(book: Book, address: Address) -> Text {
  if drops_tag(book, address) { return tag_dropped(address) }

  entry = book.entries.get(address) else return "Not in the address book"
  if entry.note.is_blank() { entry.kind.label } else { "{entry.kind.label} · {entry.note}" }
}

// What goes between an address and the next one on a route.
pub fn link_phrase(book: Book, link: Link) -> Str {
  match book.entries.get(link.from)?.kind {
    some(:mailbox) => "forwards to"
    some(:alias) => "is an alias for"
    some(:group) => "includes"
    some(:catch_all) => "goes to"
    none if drops_tag(book, link.from) => tag_phrase
    none => "doesn’t exist, so it falls to"
  }
}

pub fn destination(link: Link) -> Text {
  if link.to.is_wildcard() { "the catch-all for {link.to.domain}" } else { "{link.to}" }
}

pub fn both_ends(link: Link) -> Text {
  "{link.from}{if link.from.is_wildcard() { " (catch-all)" } else { "" }} → {link.to}"
}

// Returns a numbered sentence for each route.
pub fn explanation(book: Book, routes: [Route]) -> Text {
  var lines = List<Text>()
  for index, route in routes {
    hops = links_of(route).map(link => "{link_phrase(book, link)} {destination(link)}")
    story = if hops.is_empty() {
      "is the address that it was sent to"
    } else {
      hops.join(", which ")
    }

    ending = if is_loop(route) { " again, so it stops" } else { "" }
    lines.push("{index + 1}. {spelled_out(route[0])} {story}{ending}.")
  }

  lines.join("\n")
}

// A row's routes, for someone who can't see its heading or its count. `failure` is why the mail
// isn't delivered where they end.
pub fn reply(book: Book, routes: [Route], failure: Str?, is_exact: Bool) -> Text {
  var lines = List<Text>()
  if failure is some(reason) {
    lines.push("Not delivered to {end_of(routes[0])}: {reason}.")
  }

  lines.push(explanation(book, routes))
  if not is_exact { lines.push("There may be more routes than these.") }
  lines.join("\n")
}

pub fn who_may_send(restriction: Restriction) -> Text {
  match restriction {
    :anyone => "Takes mail from anyone"
    :only(named) => if named.is_empty() {
      "Refuses all mail"
    } else {
      "Only takes mail from {listed(named)}"
    }
    :all_but(named) => if named.is_empty() {
      "Takes mail from anyone"
    } else {
      "Refuses mail from {listed(named)}"
    }
  }
}

pub fn bounce_reason(book: Book, address: Address, why: Bounce) -> Text {
  match why {
    :unknown => "No such address, and {address.domain} has no catch-all"
    :refused => who_may_send(book.entries.get(address)?.restriction else :anyone)
    :empty => "It passes its mail to nobody"
  }
}

pub fn miss_reason(why: Miss) -> Text {
  match why {
    :unlinked => "Nothing leads there from this address"
    :passed_on => "Forwards its mail and keeps no copy"
    :blocked(by) => "{by} refuses this sender"
  }
}

// "At least" is for a count that the limit on routes may have cut short.
pub fn at_least(is_exact: Bool) -> Str {
  if is_exact { "" } else { "at least " }
}

pub fn counted(count: Int, noun: Str, is_exact: Bool) -> Text {
  "{at_least(is_exact)}{count.with_noun(noun, "{noun}s")}"
}

pub fn verdict(outcome: Outcome) -> Text {
  reach = match outcome.deliveries.size {
    0 => "Nobody gets it"
    1 => "1 mailbox gets it"
    else => "{outcome.deliveries.size} mailboxes get it"
  }

  var troubles = List<Text>()
  if outcome.bounces.size > 0 { troubles.push(counted(outcome.bounces.size, "bounce", true)) }
  if outcome.loops.size > 0 {
    troubles.push(counted(outcome.loops.size, "loop", outcome.journey.has_every_route))
  }

  if troubles.is_empty() { "{reach}." } else { "{reach}, with {troubles.join(" and ")}." }
}

pub fn trace_verdict(mailbox: Title, feeders: [Feeder]) -> Text {
  if feeders.any(feeder => feeder.miss is some(:passed_on)) {
    return "{mailbox} keeps no mail, and forwards all that arrives."
  }

  open = feeders.count(feeder => feeder.miss is none)
  if open == 0 { return "Nothing from this sender reaches {mailbox}." }

  reach = "{open.with_noun("address feeds", "addresses feed")} {mailbox}"
  closed = feeders.size - open
  if closed == 0 {
    "{reach}."
  } else {
    "{reach}, and {closed.with_noun("more is", "more are")} closed to this sender."
  }
}

// A preview's lists.
pub table Heading | title: Str {
  losers          | "Stops getting"
  gainers         | "Starts getting"
  spared          | "Still gets, by another route"
  caused          | "Causes"
  mended          | "Puts an end to"
}

// A line under a mailbox in one of those lists. `condition` is none if it's true of every sender.
pub data SourceLine { mail: Text, condition: Text? }

pub SourceLine is Shown {
  fn text(self) -> Text {
    if @condition is some(condition) { "{@mail} {condition}" } else { @mail }
  }
}

pub fn source_line(source: Source) -> SourceLine {
  SourceLine {
    mail: mail_sent_to(source.address),
    condition: if source.condition is :always { none } else { "{source.condition}" },
  }
}

pub const spared_may_be_short = "There are too many routes to check them all, so more mail may still arrive by another route than is listed here. Nothing that stops or starts is left out."

pub fn impact_verdict(impact: Impact) -> Text {
  losers = impact.losers.size.with_noun("mailbox", "mailboxes")
  gainers = impact.gainers.size.with_noun("mailbox", "mailboxes")
  match (impact.losers.is_empty(), impact.gainers.is_empty()) {
    (true, true) => "Nobody would gain or lose any mail."
    (false, true) => "{losers} would lose mail."
    (true, false) => "{gainers} would gain mail."
    (false, false) => "{losers} would lose mail, and {impact.gainers.size} would gain some."
  }
}

pub const route_left = "A shortest route that’s left"

pub fn plan_verdict(book: Book, mail: Mail, verdict: Verdict) -> Text {
  (who, what) = (title_of(book, mail.mailbox), mail_sent_to(mail.start))
  match verdict {
    :stopped(_) => "{who} would no longer get {what}."
    :arrives(:always, _) => "{who} would still get {what}."
    :arrives(from, _) => "{who} would still get {what} {from}."
  }
}

pub fn plan_is_needless(book: Book, mail: Mail) -> Text {
  (who, what) = (title_of(book, mail.mailbox), mail_sent_to(mail.start))
  "The plan was closed, since the address book has changed. {who} no longer gets {what}, from anyone."
}

pub fn cost(cost: Cost) -> Text {
  others = cost.other_mailboxes.with_noun("other mailbox", "other mailboxes")
  addresses = cost.addresses.with_noun("address", "addresses")
  "{others} would lose mail.\nThis one would lose mail sent to {addresses}."
}

pub fn problem(found: Problem) -> Text {
  match found {
    :dead_link(link) => "A link from {link.from} to {link.to}, which doesn’t exist"
    :nobody(address) => "Bounces at {address}, which passes its mail to nobody"
    :loop(stops) => loop_through(stops)
    :knot(addresses) => loop_through(addresses)
  }
}

fn loop_through(addresses: [Address]) -> Text {
  "A loop through {addresses.map(address => "{address}").join(", ")}"
}

// Addresses are ASCII, so a byte is a letter.
pub fn shortened(text: Str, most: Size) -> Text {
  if text.size <= most { text } else { "{text.first_bytes(max(most - 1, 0))}…" }
}

pub fn nickname(address: Address) -> Text {
  if address.is_wildcard() { "catch-all" } else { address.name }
}

// An address is written out in full if the book mentions another that goes by the same name.
pub fn short_name(book: Book, address: Address) -> Text {
  has_namesake = book.entries.any((own, entry) => {
    are_namesakes(address, own) or entry.targets.any(target => are_namesakes(address, target))
  })

  if has_namesake { "{address}" } else { nickname(address) }
}

fn are_namesakes(one: Address, other: Address) -> Bool {
  nickname(one) == nickname(other) and one != other
}

// A message may be sent to an address that the book doesn't mention, but it mentions all the rest.
pub proof fn short_names_never_read_the_same(book: Book, one: Address, other: Address) {
  require book.mentions(other) and one != other
  require not one.name.has('@') and not other.name.has('@')

  claim short_name(book, one) != short_name(book, other)
}
