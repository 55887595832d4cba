// A map's links with their scissors, and which of them takes the pointer.
import icons { Icon }
import ../editing
import ../planning
import ../rules/book { Link }
import ../rules/change { Removal }
import ../saved
import ./curves { middle_of }
import ./diagram { Arrow }
import ./layout { Point }
import ./wires { Wire }

const scissors_radius = 11.0
const scissors_rim = 1.0
const scissors_icon_size = 14.0

// Every pair of scissors lies above every line. In both layers the link that the pointer came to
// last is on top, so it keeps the pointer where others cross it.
pub view Links(arrows: [Arrow], wires: [List<Point>], lit: Set<Link>) {
  var pointed: Link? = none
  live top = arrows.find_where(arrow => @pointed == arrow.link)
  live order = List.filled_by(arrows.size, index => index).sorted_by(index => @top == index)

  <g class="links">
    for index in @order key arrows[index].link {
      <HandledWire
        arrow={arrows[index]}
        points={wires[index]}
        is_lit={lit.has(arrows[index].link)}
        is_pointed={@top == index}
        on.point={@pointed = arrows[index].link}
      />
    }
    for index in @order key arrows[index].link {
      if is_removable(arrows[index].link) {
        <Cutter
          link={arrows[index].link}
          middle={middle_of(wires[index])}
          is_pointed={@top == index}
          gives_way={@top is some(other) and other != index and covers(wires[index], wires[other])}
          on.point={@pointed = arrows[index].link}
        />
      }
    }
  </g>
}

// Falling to a catch-all and dropping a tag aren't links that anyone could remove.
fn is_removable(link: Link) -> Bool { saved.book.has_link(link) }

fn is_doomed(link: Link) -> Bool {
  editing.previewed == Removal.link(link) or planning.has(link)
}

// Whether one wire's scissors, with their rim, cover the middle of another's.
fn covers(one: [Point], other: [Point]) -> Bool {
  (here, there) = (middle_of(one), middle_of(other))
  (here.x - there.x).hypot(here.y - there.y) <= scissors_radius + scissors_rim
}

// This is a view of its own so that, as the pointer moves, only the wires that change are redrawn.
view HandledWire(arrow: Arrow, points: [Point], is_lit: Bool, is_pointed: Bool, on.point) {
  <Wire
    arrow={arrow}
    points={points}
    is_lit={is_lit}
    is_pointed={is_pointed}
    is_doomed={is_doomed(arrow.link)}
  >
    view over(path) {
      if is_removable(arrow.link) {
        <Handle link={arrow.link} on.pointerenter={on.point()}>
          <path class="reach" d={path}/>
        </Handle>
      }
    }
  </Wire>
}

// Scissors that give way would otherwise take the pointer as it nears the pair that's on show.
view Cutter(link: Link, middle: Point, is_pointed: Bool, gives_way: Bool, on.point) {
  size = scissors_icon_size

  <g
    class="cutter"
    class.pointed={is_pointed}
    class.gives-way={gives_way}
    class.doomed={is_doomed(link)}
    data-link="{link.from} → {link.to}"
  >
    <Handle link={link} on.pointerenter={on.point()}>
      <circle cx={middle.x} cy={middle.y} r={scissors_radius}/>
    </Handle>
    <svg
      x={middle.x - size / 2.0}
      y={middle.y - size / 2.0}
      width={size}
      height={size}
      font-size={size}
    >
      <Icon name={icons.scissors} width={size} height={size}/>
    </svg>
  </g>
}

// The keyboard reaches the same preview by the scissors in a route.
view Handle(link: Link, children: view(), ...g) {
  <g class="handle" role="presentation" on.click={editing.preview(:link(link))} ...>
    <title>"What if this link went?"</title>
    children()
  </g>
}
