import test_tabs { BrowserTab, css, open_tab, wait }
import ../example { example_book }
import ../rules/address { address }
import ../rules/book { Book, Link }
import ../rules/helpers { book_of }
import ../rules/journey { follow }
import ../views/helpers as page { drawn, finch_link, open_with }
import ./layout { Point }

with test_tabs

fn badge_of(tab: BrowserTab, name: Str) -> Text {
  tab.attribute("{name}@finch.example on the map", "aria-description") else ""
}

test "the map says what becomes of the message at each address" {
  tab = open_tab("/")
  expect tab.count(css(".stop")) == 11 and tab.count(css(".wire")) == 12
  expect tab.texts(css(".stop.delivered .name")) == ["ravi", "ines", "maya"]
  expect ["tom", "pat", "managers", "dana", "europe"].map(name => badge_of(tab, name))
    == ["keeps no copy", "no such address", "refuses sender", "cut off", ""]
  expect tab.count(css(".wire.looped")) == 1
    and tab.count(css(".looped{drawn(finch_link("june", "ravi"))}")) == 1
  expect tab.count(css(".wire.closed")) == 1
    and tab.count(css(".closed{drawn(finch_link("managers", "dana"))}")) == 1

  tab.type("From", "leo@finch.example")
  expect tab.count(css(".wire.closed")) == 0 and badge_of(tab, "dana") == "gets it"
}

test "a wire is drawn between its own two boxes" {
  tab = open_tab("/")
  for (from, to) in [("tom", "maya"), ("europe", "pat"), ("sales", "managers")] {
    line = tab.bounding_box(css("{drawn(finch_link(from, to))} .line"))
    start = tab.bounding_box(css("[aria-label='{from}@finch.example on the map'] .face"))
    end = tab.bounding_box(css("[aria-label='{to}@finch.example on the map'] .face"))
    levels = [start.y + start.height / 2.0, end.y + end.height / 2.0].sorted_by(
      y => y.to_int_clamped(0, 9999)
    )
    expect (line.x - start.x - start.width).abs() < 5.0
      and (line.x + line.width - end.x).abs() < 5.0
    expect (line.y - levels[0]).abs() < 5.0 and (line.y + line.height - levels[1]).abs() < 5.0
  }
}

test "choosing a mailbox on the map lights its routes, and lists them" {
  tab = open_tab("/")
  tab.click("maya@finch.example on the map")
  expect tab.texts(css(".stop.lit .name")) == ["sales", "sales", "europe", "tom", "maya"]
  expect tab.count(css(".wire.lit")) == 5 and tab.count(css(".route")) == 2

  tab.press_in("maya@finch.example on the map", "enter")
  expect tab.count(css(".lit")) == 0
}

test "choosing an address that's cut off lights the way that the message would have gone" {
  tab = open_tab("/")
  tab.click("dana@finch.example on the map")
  expect tab.texts(css(".stop.lit .name")) == ["sales", "sales", "managers", "dana"]
}

fn scissors_of(tab: BrowserTab, link: Link) -> Point {
  [x, y] = ["cx", "cy"].filter_map(
    name => tab.attribute(css("{drawn(link)} circle"), name)?.to_float()
  ) else panic("scissors have a middle")
  Point { x, y }
}

// Returns points on a link's line, from near each end of the stretch that has its scissors.
fn approaches_of(tab: BrowserTab, link: Link) -> List<List<Point>> {
  path = tab.attribute(css("{drawn(link)} .line"), "d") else panic("a line has a path")
  n = path.words().list().filter_map(word => word.to_float())
  [(0.08, 0.03), (0.92, -0.03)].map(((start, stride)) => List.filled_by(14, step => {
    t = start + stride * F64(step)
    u = 1.0 - t
    (a, b, c, d) = (u * u * u, 3.0 * u * u * t, 3.0 * u * t * t, t * t * t)
    Point {
      x: a * n[0] + b * n[2] + c * n[4] + d * n[6],
      y: a * n[1] + b * n[3] + c * n[5] + d * n[7],
    }
  }))
}

fn move_to(tab: BrowserTab, point: Point) { tab.point_at(css("svg.map"), point.x, point.y) }

// Brings the pointer to the link's line, and returns the rest of the way to its scissors. That's
// none if other links cover all of the stretch.
fn point_at_line(tab: BrowserTab, link: Link) -> List<Point>? {
  for approach in approaches_of(tab, link) {
    for step, point in approach {
      tab.hover(css(".verdict"))
      move_to(tab, point)
      if tab.count(css("{drawn(link)}:hover")) > 0 { return approach[step..].list() }
    }
  }

  none
}

// Clicks where the pointer is, and returns the link that's previewed.
fn clicked(tab: BrowserTab) -> Link {
  tab.pointer_down()
  tab.pointer_up()
  [from, to] = tab.texts(css(".subject strong")) else panic("nothing is previewed")
  tab.press("escape")

  // Otherwise the next click could make a double click, which zooms in.
  wait(1s)
  Link { from: address(from), to: address(to) }
}

test "in Can Dana, each link's line and scissors preview that link" {
  set_time_limit(3m)
  tab = open_tab("/")
  tab.resize(1400, 900)
  tab.set_frame_rate(4)
  tab.click("Can Dana?")
  book = example_book()
  journey = follow(book, :known(address("dana@finch.example")), address("everyone@finch.example"))
  links = Set.of(journey.routes.flat_map(route => links_of(route)))
  expect links.size == 16 and tab.count(css(".cutter")) == 16

  // The pointer may jump to the scissors, or follow the line there.
  follows_line = each(false, true)
  for link in links {
    way = point_at_line(tab, link) else panic("{drawn(link)} can't be pointed at")
    if follows_line {
      for point in way { move_to(tab, point) }
    } else {
      expect clicked(tab) == link and point_at_line(tab, link) is not none
    }

    move_to(tab, scissors_of(tab, link))
    expect clicked(tab) == link
  }
}

type Box = u8 where it < 7
type Crossings = List<(Box, Box)> where it.size <= 7

// Three links fan out from m0 and three meet at m6, so that those in between often cross.
fn crossed(crossings: Crossings) -> Book {
  frame: List<(Box, Box)> = [(0, 1), (0, 2), (0, 3), (1, 4), (2, 5), (3, 6), (4, 6), (5, 6)]
  links = Set.of(frame + crossings).into_list()
  lines = List.filled_by(7, box => {
    targets = links.filter(((from, _)) => from == box).map(((_, to)) => "m{to}")
    "mailbox m{box} {targets.join(" ")}"
  })

  book_of(lines)
}

test "on either map, scissors come before any line, and the pair on show before any other" (
  crossings: Crossings,
  pick: u8,
  is_backward: Bool,
) {
  set_time_limit(10m)
  book = crossed(crossings)
  tab = open_with(book)
  tab.resize(1400, 900)
  tab.set_frame_rate(4)
  tab.type("To", "m0@a.example")
  if is_backward {
    tab.click("Trace back a mailbox")
    tab.type("Mailbox", "m6@a.example")
  }

  links = book.mailboxes()
    .flat_map(from => book.entries[from].targets.map(to => Link { from, to }))
    .filter(link => tab.count(css("{drawn(link)} circle")) > 0)
  link = links[Int(pick) % links.size]
  middle = scissors_of(tab, link)

  // With no pair on show, any that's under the pointer will do.
  move_to(tab, middle)
  other = scissors_of(tab, clicked(tab))
  expect (other.x - middle.x).hypot(other.y - middle.y) <= 12.0

  if point_at_line(tab, link) is none { return }
  move_to(tab, middle)
  expect clicked(tab) == link
}

test "the scissors of a mailbox's link to itself keep the pointer from a pair that overlaps them" {
  set_time_limit(2m)
  tab = open_with(crossed([(1, 0), (1, 3), (0, 0)]))
  tab.resize(1400, 900)
  tab.type("To", "m0@a.example")
  link = Link { from: address(each("m0@a.example", "m1@a.example")), to: address("m0@a.example") }
  expect point_at_line(tab, link) is not none
  move_to(tab, scissors_of(tab, link))
  expect clicked(tab) == link
}
