// The rows of a preview: one for each mailbox, with the addresses and senders in question.
import ./address { Address }
import ./audience { Condition, condition_of, is_a_kind, kind_of }
import ./senders { Sender }

// Mail from `sender` to `start` ends up in `mailbox`.
pub data Feed { sender: Sender, start: Address, mailbox: Address }

// A mailbox, with the addresses whose mail is in question.
pub data Affected { mailbox: Address, sources: List<Source> }

pub data Source { address: Address, condition: Condition }

// Whether someone who reads these rows is told of this feed.
pub spec fn is_listed(rows: [Affected], feed: Feed) -> Bool {
  any row in rows {
    row.mailbox == feed.mailbox and has_source(row.sources, feed.sender, feed.start)
  }
}

spec fn has_source(sources: [Source], sender: Sender, start: Address) -> Bool {
  any source in sources { source.address == start and source.condition.admits(sender) }
}

// Whether each mailbox has one row, with each of its addresses once, and nothing that's true of no
// sender. So the number of rows is the number of mailboxes that are affected.
pub spec fn is_tidy(rows: [Affected]) -> Bool {
  rows.all_distinct(row => row.mailbox) and every row in rows { are_tidy(row.sources) }
}

spec fn are_tidy(sources: [Source]) -> Bool {
  sources.size > 0 and sources.all_distinct(source => source.address) and every source in sources {
    any sender: Sender {
      sender is not :unrestricted and source.condition.admits(sender)
    }
  }
}

// Each feed's sender stands for all of its kind.
pub fn by_mailbox(feeds: [Feed], named: [Address]) -> List<Affected> {
  proved require every feed in feeds { is_a_kind(feed.sender, named) }

  claim is_tidy(result)
  claim every feed: Feed {
    if feed.sender is not :unrestricted {
      is_listed(result, feed) == feeds.has(Feed { ..feed, sender: kind_of(feed.sender, named) })
    }
  }

  feeds
    .group_by(feed => feed.mailbox)
    .map((mailbox, own) => Affected { mailbox, sources: sources_of(own, named) })
}

fn sources_of(feeds: [Feed], named: [Address]) -> List<Source> {
  proved require feeds.size > 0 and every feed in feeds { is_a_kind(feed.sender, named) }

  claim are_tidy(result)
  claim every sender: Sender {
    every start: Address {
      if sender is not :unrestricted {
        has_source(result, sender, start) == any feed in feeds {
          feed.start == start and feed.sender == kind_of(sender, named)
        }
      }
    }
  }

  feeds.group_by(feed => feed.start).map((address, alike) => source_of(address, alike, named))
}

fn source_of(address: Address, feeds: [Feed], named: [Address]) -> Source {
  proved require feeds.size > 0 and every feed in feeds { is_a_kind(feed.sender, named) }

  claim result.address == address and result.condition.admits_someone()
  claim every sender: Sender {
    if sender is not :unrestricted {
      result.condition.admits(sender) == any feed in feeds { feed.sender == kind_of(sender, named) }
    }
  }

  condition = condition_of(feeds.map(feed => feed.sender), named)
  Source { address, condition }
}
