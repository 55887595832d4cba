// What a map shows: a box for each address, and an arrow for each link.
import ../rules/address { Address }
import ../rules/book { Book, Link }
import ../rules/feeders { Feeder }
import ../rules/journey { Journey, end_of, follow_first_copies, is_loop, links_of }
import ../rules/routing { bounce_at, drops_tag, is_kept, links_from, next_hops }
import ../rules/senders { Sender }
import ./layout { Layout, lay_out }

// What becomes of the message at an address. `badge` marks its box, and `style` is its class in the
// style sheets.
pub table Fate | badge: Str        | style: Literal {
  delivered    | "gets it"         | "delivered"
  passing      | ""                | "passing"
  no_copy      | "keeps no copy"   | "passing"
  tagged       | "has a tag"       | "passing"
  caught       | "no such address" | "passing"
  unknown      | "no such address" | "bounced"
  refused      | "refuses sender"  | "bounced"
  empty        | "has nobody"      | "bounced"
  unreached    | "cut off"         | "missed"
}

// An arrow is closed if a restriction keeps this sender's mail off it.
pub type Traffic = open | looped | closed

pub data Stop { key address: Address, fate: Fate }
pub data Arrow { key link: Link, traffic: Traffic }

// The first stop is the one that the question is about.
pub data Diagram { stops: List<Stop>, arrows: List<Arrow>, is_backward: Bool = false }

// It includes what lies behind a refusal, to show who's being kept from the message.
pub fn forward_diagram(book: Book, sender: Sender, journey: Journey) -> Diagram {
  addresses = follow_first_copies(book, :unrestricted, journey.routes[0][0]).reached.into_list()
  looping = Set.of(
    journey.routes.filter(is_loop)
      .filter_map(route => links_of(route).last().map(link => copy link))
  )

  Diagram {
    stops: addresses.map(address => Stop {
      address,
      fate: if journey.reached.has(address) { fate_at(book, sender, address) } else { :unreached },
    }),
    arrows: links_from(book, addresses).map(link => {
      is_taken = journey.reached.has(link.from) and is_passed(book, sender, link)
      Arrow {
        link,
        traffic: if looping.has(link) { :looped } else if is_taken { :open } else { :closed },
      }
    }),
  }
}

// The nearest feeder, which comes first, is the mailbox itself.
pub fn backward_diagram(book: Book, sender: Sender, feeders: [Feeder]) -> Diagram {
  addresses = feeders.map(feeder => feeder.address)
  shown = Set.of(addresses)
  blocked = Set.of(feeders.filter(it => it.miss is some(:blocked(_))).map(it => it.address))

  Diagram {
    stops: addresses.map(address => {
      fate = fate_at(book, sender, address)
      Stop {
        address,
        fate: if blocked.has(address) and fate is not :refused { :unreached } else { fate },
      }
    }),
    arrows: links_from(book, addresses[1..]).filter(link => shown.has(link.to)).map(link => {
      is_taken = is_passed(book, sender, link) and not blocked.has(link.to)
      Arrow { link, traffic: if is_taken { :open } else { :closed } }
    }),
    is_backward: true,
  }
}

fn is_passed(book: Book, sender: Sender, link: Link) -> Bool {
  next_hops(book, sender, link.from).has(link.to)
}

pub fn fate_at(book: Book, sender: Sender, address: Address) -> Fate {
  if is_kept(book, sender, address) { return :delivered }
  match bounce_at(book, sender, address) {
    some(:unknown) => :unknown
    some(:refused) => :refused
    some(:empty) => :empty
    none => match book.entries.get(address)?.kind {
      some(:mailbox) => :no_copy
      some(_) => :passing
      none => if drops_tag(book, address) { :tagged } else { :caught }
    }
  }
}

// The layout's boxes and wires are in the order of the stops and the arrows.
pub fn Diagram.layout(self) -> Layout {
  numbers = Set.of(@stops.map(stop => stop.address))
  edges = @arrows.map(
    arrow => (
      numbers.position(arrow.link.from) else panic("an arrow starts at a stop"),
      numbers.position(arrow.link.to) else panic("an arrow ends at a stop"),
    )
  )

  if not @is_backward { return lay_out(@stops.size, edges) }

  // The layout grows from its first box, so it's given each arrow the wrong way round.
  var layout = lay_out(@stops.size, edges.map(((from, to)) => (to, from)), is_mirrored: true)
  for edit wire in layout.wires { wire.reverse() }
  layout
}
