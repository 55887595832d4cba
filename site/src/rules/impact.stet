// Who a change to the book would affect, for every address and every sender.
import ./address { Address }
import ./audience {
  Condition, condition_of, covers, kind_of, kinds_of_sender, named_in, senders_of_a_kind_are_alike,
}
import ./book { Book }
import ./change { Removal, apply }
import ./journey { end_of, follow, is_loop, links_of }
import ./outcome { gets, recipients_of }
import ./senders { Sender }

// Mail from `sender` to `start` ends up in `mailbox`.
pub data Feed { sender: Sender, start: Address, mailbox: Address }

// A mailbox, with the addresses whose mail is in question.
pub data Affected { mailbox: Address, sources: List<Source> }

pub data Source { address: Address, condition: Condition }

pub data Impact { losers: List<Affected>, gainers: List<Affected> }

pub fn impact_of(before: Book, after: Book) -> Impact {
  named = Set.of(named_in(before) + named_in(after)).into_list()

  // Between them, these kinds of sender stand for everyone, in both books.
  prove covers(named, before) and covers(named, after)
  Impact {
    losers: by_mailbox(lost_feeds(before, after, named), named),
    gainers: by_mailbox(lost_feeds(after, before, named), named),
  }
}

// Returns the feeds that `before` has and `after` doesn't.
fn lost_feeds(before: Book, after: Book, named: [Address]) -> List<Feed> {
  proved require covers(named, before) and covers(named, after)

  // There are no false alarms, and nobody loses mail without a warning, whoever sends it.
  claim every feed in result { is_lost(before, after, feed) }
  claim every feed: Feed {
    if is_lost(before, after, feed)
        and (before.entries.has(feed.start) or after.entries.has(feed.start)) {
      if feed.sender is :known(_) {
        result.has(Feed { ..feed, sender: kind_of(feed.sender, named) })
      }
    }
  }

  senders = kinds_of_sender(named)
  starts = Set.of(before.addresses() + after.addresses()).into_list()
  var lost = List<Feed>()
  for done, start in starts {
    invariant every feed: Feed {
      lost.has(feed)
        == (starts[..done].has(feed.start)
          and senders.has(feed.sender)
          and is_lost(before, after, feed))
    }

    lost.append(lost_at(before, after, senders, start))
  }

  prove every feed: Feed {
    if feed.sender is :known(_) {
      is_lost(before, after, feed)
        == is_lost(before, after, Feed { ..feed, sender: kind_of(feed.sender, named) })
    }
  } by {
    if feed.sender is :known(_) {
      senders_of_a_kind_are_alike(before, named, feed.sender, feed.start, feed.mailbox)
      senders_of_a_kind_are_alike(after, named, feed.sender, feed.start, feed.mailbox)
    }
  }

  lost
}

fn lost_at(before: Book, after: Book, senders: [Sender], start: Address) -> List<Feed> {
  claim every feed: Feed {
    result.has(feed)
      == (senders.has(feed.sender) and feed.start == start and is_lost(before, after, feed))
  }

  var lost = List<Feed>()
  for done, sender in senders {
    invariant every feed: Feed {
      lost.has(feed)
        == (senders[..done].has(feed.sender)
          and feed.start == start
          and is_lost(before, after, feed))
    }

    kept = Set.of(recipients_of(after, sender, start))
    dropped = recipients_of(before, sender, start).filter(mailbox => not kept.has(mailbox))
    lost.append(dropped.map(mailbox => Feed { sender, start, mailbox }))
  }

  lost
}

spec fn is_lost(before: Book, after: Book, feed: Feed) -> Bool {
  gets(before, feed.sender, feed.start, feed.mailbox)
    and not gets(after, feed.sender, feed.start, feed.mailbox)
}

// Returns those who get mail by way of a link or an address, and would still get it without.
pub fn spared_by_other_routes(book: Book, removal: Removal) -> List<Affected> {
  (after, named) = (apply(book, :remove(removal)), named_in(book))
  var spared = List<Feed>()
  for start in book.addresses() {
    for sender in kinds_of_sender(named) {
      cut = follow(book, sender, start).routes
        .filter(route => not is_loop(route) and cuts(removal, route))
      if cut.is_empty() { continue }

      ends = Set.of(cut.map(route => end_of(route)))
      for mailbox in recipients_of(after, sender, start) {
        if ends.has(mailbox) { spared.push(Feed { sender, start, mailbox }) }
      }
    }
  }

  by_mailbox(spared, named)
}

fn cuts(removal: Removal, route: [Address]) -> Bool {
  match removal {
    :link(link) => links_of(route).has(link)
    :address(address) => route.has(address)
  }
}

fn by_mailbox(feeds: [Feed], named: [Address]) -> List<Affected> {
  feeds.group_by(feed => feed.mailbox).map((mailbox, own) => {
    sources = own.group_by(feed => feed.start).map((address, alike) => {
      Source { address, condition: condition_of(alike.map(feed => feed.sender), named) }
    })

    Affected { mailbox, sources }
  })
}
