import ./helpers { Name, Sketches, addresses_to_try, at, book_of, names, woven }
import ./impact { impact_of }
import ./model { avoids, plain_links, plain_ways }

fn offered(lines: [Text], start: Str) -> List<Text> {
  suggestions_for(book_of(lines), Mail { start: at(start), mailbox: at("ann") })
    .map(it => "{it.place.name}: {it.links.map(link => names([link.from, link.to])).join(", ")}")
}

test "one link from the address to the mailbox is offered once" {
  expect offered(["alias old ann", "mailbox ann"], "old") == ["mailbox: old ann"]
}

test "the links in between are in alphabetical order, and not the route's" {
  chain: List<Text> = [
    "alias old zed", "alias zed mid", "alias mid abe", "alias abe end", "alias end ann",
    "mailbox ann",
  ]
  expect offered(chain, "old") == [
    "mailbox: end ann", "address: old zed", "between: abe end", "between: mid abe",
    "between: zed mid",
  ]
}

test "a link that only leads round a loop, to the address or to the mailbox, isn't offered" {
  book: List<Text> = ["group team back ann", "alias back team", "mailbox ann bo", "forward bo ann"]
  expect offered(book, "team") == ["mailbox: team ann"]
}

test "a fall to a catch-all is never offered, at the start or on the way" {
  book: List<Text> = [
    "catch_all * gone@b.example typo",
    "catch_all *@b.example team",
    "group team ann",
    "mailbox ann",
  ]
  expect offered(book, each("typo", "*"))
    == ["mailbox: team ann", "address: * gone", "between: * team"]
}

test "a dropped tag is never offered, at the start, on the way or at the end" {
  book: List<Text> = [
    "alias old team+x",
    "group team ann+x ann+y ann",
    "alias ann+y ann",
    "mailbox ann",
    "catch_all * ann",
  ]
  expect offered(book, each("old", "old+x"))
    == ["mailbox: ann+y ann, team ann+x, team ann", "address: old team+x"]
}

test "nothing is offered for mail that only has to drop its tag" {
  expect offered(["mailbox ann", "catch_all * ann"], "ann+x").is_empty()
  expect offered(["mailbox ann", "alias ann+x ann"], "ann+x") == ["mailbox: ann+x ann"]
}

test "a link isn't enough by itself if another sender has a way round it" {
  book: List<Text> = [
    "alias old team",
    "group team mid board",
    "alias mid end",
    "group board end | boss",
    "alias end ann",
    "mailbox ann",
  ]
  expect offered(book, "old") == ["mailbox: end ann", "address: old team"]
}

test "nothing is offered for mail that no one sender gets delivered" {
  expect offered(["group team ann | cy", "mailbox ann | boss"], "team").is_empty()
  expect offered(["group team ann", "forward ann bo"], "team").is_empty()
}

fn alphabetical(links: [Link]) -> List<Link> {
  Set.of(links).into_list().sorted_by(link => "{link.from} {link.to}")
}

test "the suggestions are what a list of every route gives" (
  sketches: Sketches,
  pairs: List<(Name, Name)>,
) {
  (book, mailbox) = (woven(sketches, pairs), at("ann"))
  for start in addresses_to_try().filter(it => it != mailbox) {
    ways = plain_ways(book, start, mailbox)
    routes = ways.map(route => plain_links(book, route))
    mail = Mail { start, mailbox }
    expect is_unstoppable(book, mail) == routes.any(route => route.is_empty())
    if routes.any(route => route.is_empty()) {
      expect suggestions_for(book, mail).is_empty()
      continue
    }

    lone = alphabetical(routes.flat_map(route => route.list()))
      .filter(link => not ways.any(way => avoids(book, way, [link])))
    all = [
      Suggestion {
        place: :mailbox,
        links: alphabetical(routes.map(route => route[route.size - 1])),
      },
      Suggestion { place: :address, links: alphabetical(routes.map(route => route[0])) },
    ] + lone.map(link => Suggestion { place: :between, links: [link] })

    var expected = List<Suggestion>()
    for one in all {
      if not ways.is_empty() and not expected.any(it => it.links == one.links) {
        expected.push(one)
      }
    }

    expect suggestions_for(book, mail) == expected
  }
}

test "a suggestion's counts are those of its preview" (
  sketches: Sketches,
  pairs: List<(Name, Name)>,
) {
  (book, mailbox) = (woven(sketches, pairs), at("ann"))
  for suggestion in suggestions_for(book, Mail { start: at("bo"), mailbox }) {
    losers = impact_of(book, book.without_links(suggestion.links)).losers
    own = losers.first_where(row => row.mailbox == mailbox) else panic("ann loses bo's mail")
    expect cost_of(book, mailbox, suggestion.links)
      == Cost { other_mailboxes: losers.size - 1, addresses: own.sources.size }
  }
}
