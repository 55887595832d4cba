import ../rules/feeders { feeders_of }
import ../rules/helpers { Name, Sketches, at, book_of, sender_of, sketched }
import ../rules/journey { follow }
import ../rules/outcome { recipients_of }
import ./layout { Point, box_height, box_width }

fn touches(point: Point, center: Point) -> Bool {
  ((point.x - center.x).abs() - box_width / 2.0).abs() < 0.01
    and (point.y - center.y).abs() < box_height / 2.0
}

fn expect_wires_follow_links(diagram: Diagram) {
  layout = diagram.layout()
  centers = Map.of(
    List.filled_by(diagram.stops.size, n => n),
    n => (diagram.stops[n].address, layout.centers[n]),
  )
  for index, arrow in diagram.arrows {
    wire = layout.wires[index]
    expect touches(wire[0], centers[arrow.link.from])
    expect touches(wire[wire.size - 1], centers[arrow.link.to])
  }
}

test "a forward map marks just the recipients, and its wires follow its links" (
  sketches: Sketches,
  from: Name?,
  to: Name,
) {
  (book, sender) = (sketched(sketches), sender_of(from))
  diagram = forward_diagram(book, sender, follow(book, sender, sketches.place(to)))
  marked = diagram.stops.filter(stop => stop.fate is :delivered).map(stop => stop.address)
  expect Set.of(marked) == Set.of(recipients_of(book, sender, sketches.place(to)))
  expect_wires_follow_links(diagram)
}

test "a backward map starts at its mailbox, and its wires follow its links" (
  sketches: Sketches,
  from: Name?,
) {
  (book, sender) = (sketched(sketches), sender_of(from))
  for mailbox in book.mailboxes() {
    diagram = backward_diagram(book, sender, feeders_of(book, sender, mailbox))
    expect diagram.stops[0].address == mailbox
    expect_wires_follow_links(diagram)
  }
}

test "a backward map tells the address that refuses from those that are cut off behind it" {
  book = book_of([
    "alias all board",
    "group board ann | boss",
    "mailbox ann",
    "catch_all * ann",
    "alias old gone",
  ])
  diagram = backward_diagram(book, :stranger, feeders_of(book, :stranger, at("ann")))
  expect diagram.stops.map(stop => "{stop.address.name} {stop.fate.name}") == [
    "ann delivered", "board refused", "* passing", "all unreached", "gone caught", "old passing",
  ]
  expect diagram.arrows.filter(arrow => arrow.traffic is :closed).map(arrow => arrow.link.from.name)
    == ["board", "all"]
}
