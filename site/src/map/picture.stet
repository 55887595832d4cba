// Draws a diagram.
import icons { Icon }
import extra/zoomable { Zoomable }
import extra/zoomable/zoom { Zoom }
import ../editing
import ../planning
import ../question
import ../rules/address { Address }
import ../rules/book { Link }
import ../rules/change { Removal }
import ../rules/journey { Route, links_of }
import ../rules/routing { is_missing }
import ../saved
import ../views/kind_icon { icon_at }
import ../words
import ./diagram { Arrow, Diagram, Stop }
import ./layout { Layout, Point, box_height, box_width }

// With more links than this, a picture is only a blur, and is slow to draw.
const most_arrows = 400

// A small diagram is padded to this size, so that it isn't blown up to fill the frame.
const least_width = 800.0
const least_height = 400.0

const scissors_radius = 11.0

// How many letters a box has room for, on each of its lines.
const name_room = 14
const domain_room = 19

// The routes in `lit` stand out from the rest. With a `hop`, letters travel on those that end then.
pub view Picture(diagram: Diagram, lit: [Route], hop: Int? = none) {
  live pointed = lit.filter(route => question.pointed_route == route)

  <div class="picture" class.forward={not diagram.is_backward}>
    if diagram.arrows.size > most_arrows {
      <p class="empty">
        "There are {diagram.arrows.size.with_commas()} links here, which is too many to draw."
      </p>
    } else {
      <Drawing
        key={diagram.stops[0].address}
        diagram={diagram}
        lit={if @pointed.is_empty() { lit } else { @pointed }}
        hop={hop}
      />
    }
  </div>
}

view Drawing(diagram: Diagram, lit: [Route], hop: Int?) {
  live layout = diagram.layout()
  live width = max(@layout.width, least_width)
  live height = max(@layout.height, least_height)
  live lit_addresses = Set.of(lit.flat_map(route => route.list()))
  live lit_links = Set.of(lit.flat_map(route => links_of(route)))
  live busy_links =
    Set.of(lit.filter(route => route.size == hop).flat_map(route => links_of(route.last_items(2))))
  live by_caption = diagram.stops.group_by(stop => cut_caption(stop.address))

  var zoom = opening_zoom(@layout)

  <Zoomable
    zoom={edit @zoom}
    label="Map of the routes"
    fills={true}
    most={max(4.0, max(@width, @height) / 300.0)}
  >
    <svg
      class="map"
      class.has-lit={not lit.is_empty()}
      class.stepping={hop is not none}
      width={@width}
      height={@height}
      viewBox="{(@layout.width - @width) / 2.0} {(@layout.height - @height) / 2.0} {@width} {@height}"
    >
      <Links arrows={diagram.arrows} wires={@layout.wires} lit={@lit_links}/>
      for index, stop in diagram.stops {
        <Card
          stop={stop}
          center={@layout.centers[index]}
          is_lit={@lit_addresses.has(stop.address)}
          has_lookalike={@by_caption[cut_caption(stop.address)].size > 1}
        />
      }
      for index, arrow in diagram.arrows if @busy_links.has(arrow.link) {
        <Letter key={hop} points={@layout.wires[index]}/>
      }
    </svg>
  </Zoomable>
}

// A map that would be unreadable as a whole opens zoomed in on its first box.
fn opening_zoom(layout: Layout) -> Zoom {
  (down, across) = (layout.height / 700.0, layout.width / 1400.0)
  if max(down, across) < 1.5 { return Zoom() }

  first = layout.centers[0]
  if down > across {
    Zoom(scale: down, y: first.y / layout.height)
  } else {
    Zoom(scale: across, x: (first.x / layout.width).clamp(0.5 / across, 1.0 - 0.5 / across))
  }
}

// Every pair of scissors lies above every line. In both layers the link that the pointer came to
// last is on top, so it keeps the pointer where others cross it.
view Links(arrows: [Arrow], wires: [List<Point>], lit: Set<Link>) {
  var pointed: Link? = none
  live top = arrows.find_where(arrow => @pointed == arrow.link)
  live order = List.filled_by(arrows.size, index => index).sorted_by(index => @top == index)

  <g class="links">
    for index in @order key arrows[index].link {
      <Wire
        arrow={arrows[index]}
        points={wires[index]}
        is_lit={lit.has(arrows[index].link)}
        is_pointed={@top == index}
        on.point={@pointed = arrows[index].link}
      />
    }
    for index in @order key arrows[index].link {
      if is_removable(arrows[index].link) {
        <Cutter
          link={arrows[index].link}
          middle={middle_of(wires[index])}
          is_pointed={@top == index}
          gives_way={@top is some(other) and other != index and covers(wires[index], wires[other])}
          on.point={@pointed = arrows[index].link}
        />
      }
    }
  </g>
}

// Falling to a catch-all and dropping a tag aren't links that anyone could remove.
fn is_removable(link: Link) -> Bool { saved.book.has_link(link) }

fn is_doomed(link: Link) -> Bool {
  editing.previewed == Removal.link(link) or planning.has(link)
}

// Returns where a wire's scissors go.
fn middle_of(points: [Point]) -> Point {
  Point {
    x: (points[0].x + points[1].x) / 2.0 + (if is_curl(points) { 22.0 } else { 0.0 }),
    y: (points[0].y + points[1].y) / 2.0,
  }
}

// Whether one wire's scissors, with their rim, cover the middle of another's.
fn covers(one: [Point], other: [Point]) -> Bool {
  (here, there) = (middle_of(one), middle_of(other))
  (here.x - there.x).hypot(here.y - there.y) <= scissors_radius + 1.0
}

view Wire(arrow: Arrow, points: [Point], is_lit: Bool, is_pointed: Bool, on.point) {
  live is_circular = arrow.link.from == arrow.link.to
  live path = curve(points)
  live middle = middle_of(points)
  live tip = points[points.size - 1]
  live tail = if tip_faces_right(points) { -8.0 } else { 8.0 }

  <g
    class="wire {arrow.traffic.name}"
    class.lit={is_lit}
    class.pointed={is_pointed}
    class.doomed={is_doomed(arrow.link)}
    data-link="{arrow.link.from} → {arrow.link.to}"
  >
    <path class="line" d={@path}/>
    <path class="tip" d="M {@tip.x} {@tip.y} l {@tail} -4.5 v 9 z"/>
    if arrow.traffic is :looped {
      <text
        class="loop-text"
        x={@middle.x - if @is_circular { 6.0 } else { 0.0 }}
        y={@middle.y + if @is_circular { 28.0 } else { 15.0 }}
      >
        "loop"
      </text>
    }
    if is_removable(arrow.link) {
      <Handle link={arrow.link} on.pointerenter={on.point()}>
        <path class="reach" d={@path}/>
      </Handle>
    }
  </g>
}

// Scissors that give way would otherwise take the pointer as it nears the pair that's on show.
view Cutter(link: Link, middle: Point, is_pointed: Bool, gives_way: Bool, on.point) {
  <g
    class="cutter"
    class.pointed={is_pointed}
    class.gives-way={gives_way}
    class.doomed={is_doomed(link)}
    data-link="{link.from} → {link.to}"
  >
    <Handle link={link} on.pointerenter={on.point()}>
      <circle cx={middle.x} cy={middle.y} r={scissors_radius}/>
    </Handle>
    <svg x={middle.x - 7.0} y={middle.y - 7.0} width="14" height="14" font-size="14">
      <Icon name={icons.scissors} width="14" height="14"/>
    </svg>
  </g>
}

// The keyboard reaches the same preview by the scissors in a route.
view Handle(link: Link, children: view(), ...g) {
  <g class="handle" role="presentation" on.click={editing.preview(:link(link))} ...>
    <title>"What if this link went?"</title>
    children()
  </g>
}

// A letter travels the last stretch of its wire.
view Letter(points: [Point]) {
  (from, to) = (points[points.size - 2], points[points.size - 1])

  <g
    class="letter"
    style.--from="{from.x}px {from.y}px"
    style.--to="{to.x}px {to.y}px"
    style.translate="{(from.x + to.x) / 2.0}px {(from.y + to.y) / 2.0}px"
  >
    <rect x="-10" y="-7" width="20" height="14" rx="2"/>
    <path d="M -9 -6 L 0 1 L 9 -6"/>
  </g>
}

fn tip_faces_right(points: [Point]) -> Bool { points[0].x < points[points.size - 1].x }

fn is_curl(points: [Point]) -> Bool { points is [from, to] and from.x == to.x }

fn curve(points: [Point]) -> Text {
  if is_curl(points) { return curl(points[0], points[1]) }

  var path = "M {points[0].x} {points[0].y}"
  for at in 1..points.size {
    (from, to) = (points[at - 1], points[at])
    middle = (from.x + to.x) / 2.0
    path.add(" C {middle} {from.y} {middle} {to.y} {to.x} {to.y}")
  }

  path
}

fn curl(from: Point, to: Point) -> Text {
  "M {from.x} {from.y} C {from.x + 34.0} {from.y} {to.x + 34.0} {to.y} {to.x} {to.y}"
}

fn whole_caption(address: Address) -> (Text, Text) {
  (words.nickname(address), "@{address.domain}")
}

fn cut_caption(address: Address) -> (Text, Text) {
  (name, domain) = whole_caption(address)
  (words.shortened(name, name_room), words.shortened(domain, domain_room))
}

fn scale_to_fit(text: Str, room: Int) -> F64 { F64(room) / F64(max(text.char_count(), room)) }

// If cutting its address short would make it read the same as another box, it uses smaller letters.
view Card(stop: Stop, center: Point, is_lit: Bool, has_lookalike: Bool) {
  live caption = if has_lookalike { whole_caption(stop.address) } else { cut_caption(stop.address) }
  live tag_width = 14.0 + 5.9 * F64(stop.fate.tag.size)

  <g
    class="stop {stop.fate.style}"
    class.lit={is_lit}
    class.absent={is_missing(saved.book, stop.address)}
    transform="translate({center.x - box_width / 2.0} {center.y - box_height / 2.0})"
    role="button"
    tabindex="0"
    aria-label="{stop.address} on the map"
    aria-description={stop.fate.tag}
    aria-pressed={question.inspected == question.Subject.address(stop.address)}
    on.click={question.inspect(:address(stop.address))}
    on.keydown.enter.prevent={question.inspect(:address(stop.address))}
    on.keydown.space.prevent={question.inspect(:address(stop.address))}
  >
    <title>"{stop.address}"</title>
    <rect class="face" width={box_width} height={box_height} rx="10"/>
    <svg x="10" y="16" width="20" height="20" font-size="20">
      <Icon name={icon_at(saved.book, stop.address)} width="20" height="20"/>
    </svg>
    <text class="name" x="38" y="24" style.--scale={scale_to_fit(@caption.0, name_room)}>
      {@caption.0}
    </text>
    <text class="domain" x="38" y="40" style.--scale={scale_to_fit(@caption.1, domain_room)}>
      {@caption.1}
    </text>
    if not stop.fate.tag.is_empty() {
      <rect
        class="tag"
        x={box_width - 8.0 - @tag_width}
        y="-10"
        width={@tag_width}
        height="17"
        rx="8.5"
      />
      <text class="tag-text" x={box_width - 8.0 - @tag_width / 2.0} y="2.5">{stop.fate.tag}</text>
    }
  </g>
}
