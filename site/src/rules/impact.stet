// Who a change to the book would affect, for every address and every sender.
import ./address { Address }
import ./affected { Affected, Feed, by_mailbox, is_listed, is_tidy }
import ./audience { covers, is_a_kind, kinds_of_sender, named_in, senders_of_a_kind_are_alike }
import ./book { Book }
import ./feeders { catch_all_stands_for_unknown_names, plain_address_stands_for_its_tags }
import ./outcome { gets, recipients_of }
import ./senders { Sender }

pub data Impact { losers: List<Affected>, gainers: List<Affected> }

// Whether the rows tell of all the mail that `before` delivers and `after` doesn't, and no other.
pub spec fn are_the_losses(rows: [Affected], before: Book, after: Book) -> Bool {
  every feed: Feed {
    if feed.sender is not :unrestricted {
      if before.mentions(feed.start) or after.mentions(feed.start) {
        is_listed(rows, feed) == is_lost(before, after, feed)
      } else {
        not is_listed(rows, feed)
          and is_listed(rows, Feed { ..feed, start: stand_in(before, after, feed.start) })
            == is_lost(before, after, feed)
      }
    }
  }
}

// Returns what speaks for an address that neither book mentions. The page words a wildcard as "any
// unknown name at" its domain.
spec fn stand_in(before: Book, after: Book, start: Address) -> Address {
  plain = start.plain()
  if before.mentions(plain) or after.mentions(plain) { plain } else { start.wildcard() }
}

pub fn impact_of(before: Book, after: Book) -> Impact {
  // There are no false alarms, and nobody loses or gains mail without a warning, whoever sends it
  // and wherever they send it.
  claim are_the_losses(result.losers, before, after) and is_tidy(result.losers)
  claim are_the_losses(result.gainers, after, before) and is_tidy(result.gainers)

  // Between them, these kinds of sender stand for everyone, in both books.
  named = Set.of(named_in(before) + named_in(after)).into_list()
  Impact { losers: losers_of(before, after, named), gainers: losers_of(after, before, named) }
}

pub fn losers_of(before: Book, after: Book, named: [Address]) -> List<Affected> {
  proved require covers(named, before) and covers(named, after)

  claim are_the_losses(result, before, after) and is_tidy(result)

  rows = by_mailbox(lost_feeds(before, after, named), named)
  prove every feed: Feed {
    if feed.sender is not :unrestricted {
      is_listed(rows, feed)
        == ((before.mentions(feed.start) or after.mentions(feed.start))
          and is_lost(before, after, feed))
    }
  } by {
    senders_of_a_kind_are_alike(before, named, feed.sender, feed.start, feed.mailbox)
    senders_of_a_kind_are_alike(after, named, feed.sender, feed.start, feed.mailbox)
  }

  prove every feed: Feed {
    if not before.mentions(feed.start) and not after.mentions(feed.start) {
      start = stand_in(before, after, feed.start)
      is_lost(before, after, feed) == is_lost(before, after, Feed { ..feed, start })
        and if is_lost(before, after, feed) { before.mentions(start) or after.mentions(start) }
    }
  } by {
    if before.mentions(feed.start.plain()) or after.mentions(feed.start.plain()) {
      plain_address_stands_for_its_tags(before, feed.sender, feed.start, feed.mailbox)

      // One address has to speak for it in both books, even if only one of them mentions that.
      plain_address_stands_for_its_tags(after, feed.sender, feed.start, feed.mailbox)
    } else {
      catch_all_stands_for_unknown_names(before, feed.sender, feed.start, feed.mailbox)
      catch_all_stands_for_unknown_names(after, feed.sender, feed.start, feed.mailbox)
    }
  }

  rows
}

// Returns the feeds that `before` has and `after` doesn't, for one sender of each kind.
fn lost_feeds(before: Book, after: Book, named: [Address]) -> List<Feed> {
  claim every feed: Feed {
    result.has(feed)
      == (is_a_kind(feed.sender, named)
        and (before.mentions(feed.start) or after.mentions(feed.start))
        and is_lost(before, after, feed))
  }

  senders = kinds_of_sender(named)
  starts = Set.of(before.addresses() + after.addresses()).into_list()
  var lost = List<Feed>()
  for done, start in starts {
    invariant every feed: Feed {
      lost.has(feed)
        == (starts[..done].has(feed.start)
          and senders.has(feed.sender)
          and is_lost(before, after, feed))
    }

    lost.append(lost_at(before, after, senders, start))
  }

  lost
}

fn lost_at(before: Book, after: Book, senders: [Sender], start: Address) -> List<Feed> {
  claim every feed: Feed {
    result.has(feed)
      == (senders.has(feed.sender) and feed.start == start and is_lost(before, after, feed))
  }

  var lost = List<Feed>()
  for done, sender in senders {
    invariant every feed: Feed {
      lost.has(feed)
        == (senders[..done].has(feed.sender)
          and feed.start == start
          and is_lost(before, after, feed))
    }

    kept = Set.of(recipients_of(after, sender, start))
    dropped = recipients_of(before, sender, start).filter(mailbox => not kept.has(mailbox))
    lost.append(dropped.map(mailbox => Feed { sender, start, mailbox }))
  }

  lost
}

pub spec fn is_lost(before: Book, after: Book, feed: Feed) -> Bool {
  gets(before, feed.sender, feed.start, feed.mailbox)
    and not gets(after, feed.sender, feed.start, feed.mailbox)
}
