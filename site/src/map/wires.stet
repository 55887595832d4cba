// Draws a link's wire, and a letter that travels along it.
import ./curves { curve, is_curl, middle_of, tip_faces_right }
import ./diagram { Arrow }
import ./layout { Point }

const tip_length = 8.0
const tip_width = 9.0

// How far the word "loop" is from the middle of its wire. It has to clear the bottom of a curl.
const label_offset = Point { x: 0.0, y: 15.0 }
const curl_label_offset = Point { x: -6.0, y: 28.0 }

// `over` is drawn on top of the wire, and is given its path.
pub view Wire(
  arrow: Arrow,
  points: [Point],
  is_lit: Bool,
  is_pointed: Bool,
  is_doomed: Bool,
  over: view(Text),
) {
  live path = curve(points)
  live tip = points[points.size - 1]
  live tail = if tip_faces_right(points) { -tip_length } else { tip_length }

  <g
    class="wire {arrow.traffic.name}"
    class.lit={is_lit}
    class.pointed={is_pointed}
    class.doomed={is_doomed}
    data-link="{arrow.link.from} → {arrow.link.to}"
  >
    <path class="line" d={@path}/>
    <path class="tip" d="M {@tip.x} {@tip.y} l {@tail} {-tip_width / 2.0} v {tip_width} z"/>
    if arrow.traffic is :looped { <LoopLabel points={points}/> }
    over(@path)
  </g>
}

view LoopLabel(points: [Point]) {
  live middle = middle_of(points)
  live offset = if is_curl(points) { curl_label_offset } else { label_offset }

  <text class="loop-text" x={@middle.x + @offset.x} y={@middle.y + @offset.y}>"loop"</text>
}

// A letter travels the last stretch of its wire.
pub view Letter(points: [Point]) {
  (from, to) = (points[points.size - 2], points[points.size - 1])

  <g
    class="letter"
    style.--from="{from.x}px {from.y}px"
    style.--to="{to.x}px {to.y}px"
    style.translate="{(from.x + to.x) / 2.0}px {(from.y + to.y) / 2.0}px"
  >
    <rect x="-10" y="-7" width="20" height="14" rx="2"/>
    <path d="M -9 -6 L 0 1 L 9 -6"/>
  </g>
}
