import ./helpers {
  Name, Sketches, addresses_to_try, at, book_of, is_meant_by, link, names, senders_to_try, tangle,
  woven,
}
import ./model { avoids, plain_deliveries, plain_links, plain_ways }

fn to_ann(start: Str) -> Mail { Mail { start: at(start), mailbox: at("ann") } }

fn told(verdict: Verdict) -> Text {
  match verdict {
    :stopped(unneeded) =>
      "stopped, needing all but [{unneeded.map(it => names([it.from, it.to])).join(", ")}]"
    :arrives(from, route) => "arrives by {names(route)} {from}".trim().text()
  }
}

test "the route that's left is the shortest of any sender's" {
  book = book_of([
    "group team far board",
    "alias far near",
    "alias near ann",
    "group board ann | boss",
    "mailbox ann",
  ])
  expect told(verdict_on(book, to_ann("team"), [])) == "arrives by team board ann"
  expect told(verdict_on(book, to_ann("team"), [link("far", "near")]))
    == "arrives by team board ann when it’s from boss@a.example"
}

test "a route that no one sender can go all along doesn't need cutting" {
  book = book_of(["group team ann board | cy", "group board ann | boss", "mailbox ann"])
  expect told(verdict_on(book, to_ann("team"), [link("team", "ann")]))
    == "stopped, needing all but []"
  expect told(verdict_on(book, to_ann("team"), [link("board", "ann"), link("team", "ann")]))
    == "stopped, needing all but [board ann]"
}

test "of two links on the only route, either could be put back" {
  book = book_of(["alias old team", "group team ann", "mailbox ann"])
  expect told(verdict_on(book, to_ann("old"), [link("old", "team"), link("team", "ann")]))
    == "stopped, needing all but [old team, team ann]"
}

test "too many routes don't change a verdict" {
  links = List.filled_by(25, n => link("g{n}", "ann"))
  expect told(verdict_on(tangle(25), to_ann("g0"), links)) == "stopped, needing all but []"
  expect told(verdict_on(tangle(25), to_ann("g0"), links[..24])) == "arrives by g0 g24 ann"
}

test "a verdict is what a list of every route gives" (
  sketches: Sketches,
  pairs: List<(Name, Name)>,
  picks: List<u8>,
) {
  book = woven(sketches, pairs)
  for start in addresses_to_try().filter(it => it != at("ann")) {
    mail = Mail { start, mailbox: at("ann") }
    routes = plain_ways(book, start, mail.mailbox)
    if routes.is_empty() { continue }

    all = book.entries.keys()
      .flat_map(from => book.entries[from].targets.map(to => Link { from, to }))
    choices = all + routes.flat_map(route => plain_links(book, route))

    // Mail can arrive in a book that has no links at all, by dropping its tag.
    picked =
      picks.filter(_ => not choices.is_empty()).map(pick => choices[Int(pick) % choices.size])
    links = Set.of(picked).into_list()
    left = routes.filter(route => avoids(book, route, links))
    match verdict_on(book, mail, links) {
      :stopped(unneeded) => {
        expect left.is_empty()
        expect unneeded == links.filter(
          one => not routes.any(route => avoids(book, route, links.filter(it => it != one)))
        )
      }
      :arrives(from, route) => {
        expect left.has(route) and left.all(other => route.size <= other.size)
        for sender in senders_to_try() {
          expect is_meant_by("{from}", sender)
            == plain_deliveries(book, sender, start).any(it => left.has(it))
        }
      }
    }
  }
}
