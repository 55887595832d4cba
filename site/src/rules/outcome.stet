// What comes of one message: who gets it, who doesn't, and what goes wrong on the way.
import ./address { Address }
import ./book { Book }
import ./journey {
  Journey, Route, are_routes, end_of, follow, follow_first_copies, is_branch, is_loop, is_open,
  open_routes_are_listed, leads_to, are_all_routes, is_tangled, whole_journeys_have_all_routes,
  route_leads_to_its_end, runs_into_a_loop,
}
import ./message_loops { loops_of, share_a_loop, way_into_a_loop, looping_route_runs_into_a_loop }
import ./routing { Bounce, bounce_at, is_kept }
import ./senders { Sender }

pub data Delivery { mailbox: Address, routes: List<Route> }
pub data Bounced { address: Address, why: Bounce, routes: List<Route> }

// Why a mailbox doesn't get a message.
pub type Miss =
  | unlinked              // Nothing leads there, whoever the sender is.
  | passed_on             // It takes the message and forwards it, keeping no copy.
  | blocked(by: Address)  // That address refuses it: the mailbox, or one on the shortest way there.

pub data Missed { mailbox: Address, why: Miss }

pub data Outcome {
  journey: Journey,
  deliveries: List<Delivery>,
  bounces: List<Bounced>,
  // There's one route for each loop, however many branches run into it.
  loops: List<Route>,
  missed: List<Missed>,
}

// Whether mail from `sender` to `start` ends up in `mailbox`.
pub spec fn gets(book: Book, sender: Sender, start: Address, mailbox: Address) -> Bool {
  leads_to(book, sender, start, mailbox) and is_kept(book, sender, mailbox)
}

// Whether this says what really keeps mail from `sender` to `start` out of `mailbox`.
pub spec fn Miss.is_true(
  self,
  book: Book,
  sender: Sender,
  start: Address,
  mailbox: Address,
) -> Bool {
  arrives = leads_to(book, sender, start, mailbox)
  match self {
    :unlinked => not leads_to(book, :unrestricted, start, mailbox)
    :passed_on => arrives
      and bounce_at(book, sender, mailbox) != Bounce.refused
      and not is_kept(book, :unrestricted, mailbox)
    :blocked(by) => leads_to(book, sender, start, by)
      and bounce_at(book, sender, by) == Bounce.refused
      and leads_to(book, :unrestricted, by, mailbox)
      and if arrives { by == mailbox }
  }
}

pub fn outcome_of(book: Book, sender: Sender, start: Address) -> Outcome {
  // Each mailbox is counted once, if and only if there's a way to it.
  claim result.deliveries.all_distinct(delivery => delivery.mailbox)
  claim every delivery in result.deliveries { gets(book, sender, start, delivery.mailbox) }
  claim every mailbox: Address {
    if gets(book, sender, start, mailbox) { result.deliveries.any(it => it.mailbox == mailbox) }
  }

  // Every delivery is explained, and only by routes that the message really takes.
  claim every delivery in result.deliveries {
    are_routes(book, sender, start, delivery.mailbox, delivery.routes)
  }

  // Unless there are too many, it has every route to each mailbox and each bounce.
  claim if result.journey.has_every_route {
    (every delivery in result.deliveries {
      are_all_routes(book, sender, start, delivery.mailbox, delivery.routes)
    })
      and every bounce in result.bounces {
        are_all_routes(book, sender, start, bounce.address, bounce.routes)
      }
  } else {
    is_tangled(book, sender, start)
  }

  // Every bounce that would happen is reported, and no other.
  claim every address: Address {
    result.bounces.any(it => it.address == address)
      == (leads_to(book, sender, start, address) and bounce_at(book, sender, address) is not none)
  }

  // Each bounce is listed once, with its own reason and the routes that lead to it.
  claim result.bounces.all_distinct(bounce => bounce.address)
  claim every bounce in result.bounces {
    bounce_at(book, sender, bounce.address) == bounce.why
      and are_routes(book, sender, start, bounce.address, bounce.routes)
  }

  // Each loop is one that the message really runs into.
  claim every route in result.loops {
    route[0] == start and is_open(book, sender, route) and is_loop(route)
  }

  // However many routes there are, a loop is listed exactly when the message runs into one.
  claim (result.loops.size > 0) == runs_into_a_loop(book, sender, start)

  // Unless there are too many routes, no loop is left out.
  claim if result.journey.has_every_route {
    every route: Route {
      if is_branch(book, sender, start, route) and is_loop(route) {
        result.loops.any(listed => share_a_loop(listed, route))
      }
    }
  }

  // Only mailboxes are listed as missing out, each of them once, and for a true reason.
  claim result.missed.all_distinct(missed => missed.mailbox)
  claim every missed in result.missed { book.mailboxes().has(missed.mailbox) }
  claim every missed in result.missed { missed.why.is_true(book, sender, start, missed.mailbox) }

  // Nobody is told that they don't get a message that they do, and no mailbox is left out.
  claim every missed in result.missed { not gets(book, sender, start, missed.mailbox) }
  claim every mailbox in book.mailboxes() {
    gets(book, sender, start, mailbox) or result.missed.any(it => it.mailbox == mailbox)
  }

  // Without a guide, the limit on routes could stop every loop short of closing.
  journey = follow(book, sender, start, guide: way_into_a_loop(book, sender, start) else [])
  proof whole_journeys_have_all_routes(book, sender, start, journey)

  // Without this step, the claims about routes take a long search.
  prove every end in journey.reached {
    arrivals = journey.routes.filter(route => end_of(route) == end and not is_loop(route))
    are_routes(book, sender, start, end, arrivals)
  }

  prove every route: Route {
    if journey.has_every_route and is_branch(book, sender, start, route) {
      journey.routes.has(route)
    }
  } by {
    open_routes_are_listed(book, sender, journey.routes, route)
  }

  loops = loops_of(journey)
  prove every route in loops { runs_into_a_loop(book, sender, start) } by {
    looping_route_runs_into_a_loop(book, sender, route)
  }

  prove (loops.size > 0) == runs_into_a_loop(book, sender, start)

  unrestricted = follow_first_copies(book, :unrestricted, start)
  recipients = kept_among(book, sender, journey.reached)
  others = book.mailboxes().filter(mailbox => not recipients.has(mailbox))

  Outcome {
    deliveries: recipients.map(mailbox => Delivery { mailbox, routes: journey.routes_to(mailbox) }),
    bounces: bounces_of(book, sender, journey),
    loops,
    missed: others.map(mailbox => Missed {
      mailbox,
      why: why_missed(book, sender, unrestricted, mailbox, journey.reached.has(mailbox)),
    }),
    journey,
  }
}

// Returns just the mailboxes, which is much quicker than listing the routes to them.
pub fn recipients_of(book: Book, sender: Sender, start: Address) -> List<Address> {
  claim every mailbox: Address { result.has(mailbox) == gets(book, sender, start, mailbox) }

  kept_among(book, sender, follow_first_copies(book, sender, start).reached)
}

fn kept_among(book: Book, sender: Sender, reached: Set<Address>) -> List<Address> {
  claim result.all_distinct(mailbox => mailbox)
  claim every mailbox: Address {
    result.has(mailbox) == (reached.has(mailbox) and is_kept(book, sender, mailbox))
  }

  reached.filter(address => is_kept(book, sender, address)).into_list()
}

fn bounces_of(book: Book, sender: Sender, journey: Journey) -> List<Bounced> {
  claim result.all_distinct(bounce => bounce.address)
  claim every bounce in result {
    bounce_at(book, sender, bounce.address) == bounce.why
      and bounce.routes == journey.routes_to(bounce.address)
  }

  claim every address: Address {
    result.any(it => it.address == address)
      == (journey.reached.has(address) and bounce_at(book, sender, address) is not none)
  }

  journey.reached.filter_map(address => {
    Bounced {
      address,
      why: try bounce_at(book, sender, address),
      routes: journey.routes_to(address),
    }
  })
}

// `unrestricted` is the journey that the message would make if nothing refused its sender.
pub fn why_missed(
  book: Book,
  sender: Sender,
  unrestricted: Journey,
  mailbox: Address,
  arrives: Bool,
) -> Miss {
  spec start = unrestricted.routes[0][0]
  proved require arrives == leads_to(book, sender, start, mailbox)
  proved require unrestricted.routes.size > 0
  proved require every route in unrestricted.routes {
    route[0] == start and is_open(book, :unrestricted, route)
  }

  proved require if leads_to(book, :unrestricted, start, mailbox) {
    unrestricted.routes.any(route => end_of(route) == mailbox)
  }

  claim if not gets(book, sender, start, mailbox) { result.is_true(book, sender, start, mailbox) }

  if arrives {
    proof route_leads_to_its_end(book, :unrestricted, [mailbox])
    return if bounce_at(book, sender, mailbox) is some(:refused) {
      :blocked(mailbox)
    } else {
      :passed_on
    }
  }

  route = unrestricted.routes.first_where(route => end_of(route) == mailbox) else return :unlinked
  prove every at in 0..route.size {
    if every address in route[..at] { bounce_at(book, sender, address) != Bounce.refused } {
      leads_to(book, sender, start, route[at]) and leads_to(book, :unrestricted, route[at], mailbox)
    }
  } by {
    route_is_taken_until_refused(book, sender, route, at)
  }

  refuser = route.first_where(address => bounce_at(book, sender, address) is some(:refused))

  // No claim needs this step. It shows that the panic can't happen.
  prove refuser is not none
  :blocked(refuser else panic("only a refusal closes a route"))
}

proof fn route_is_taken_until_refused(book: Book, sender: Sender, route: Route, at: Int) {
  require is_open(book, :unrestricted, route) and 0 <= at < route.size
  require every address in route[..at] { bounce_at(book, sender, address) != Bounce.refused }

  claim leads_to(book, sender, route[0], route[at])
  claim leads_to(book, :unrestricted, route[at], end_of(route))

  route_leads_to_its_end(book, sender, route[..at + 1])
  route_leads_to_its_end(book, :unrestricted, route[at..])
}
