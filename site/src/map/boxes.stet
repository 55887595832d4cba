// Draws a box for each address, with its caption and the badge that says what becomes of its mail.
import icons { Icon }
import ../question
import ../rules/address { Address }
import ../rules/routing { is_missing }
import ../saved
import ../views/kind_icon { icon_at }
import ../words
import ./diagram { Stop }
import ./layout { Point, box_height, box_width }

// These are measured from a box's top left corner.
const padding = 10.0
const icon_size = 20.0
const caption_left = padding + icon_size + 8.0
const name_baseline = 24.0
const domain_baseline = name_baseline + 16.0

// How many letters a box has room for, on each of its lines.
const name_room = 14
const domain_room = 19

// A badge lies across the box's top edge.
const badge_right = box_width - 8.0
const badge_top = -10.0
const badge_height = 17.0
const badge_baseline = badge_top + 12.5
const badge_padding = 7.0
const badge_letter_width = 5.9

pub view Boxes(stops: [Stop], centers: [Point], lit: Set<Address>) {
  live by_caption = stops.group_by(stop => cut_caption(stop.address))

  for index, stop in stops {
    <Card
      stop={stop}
      center={centers[index]}
      is_lit={lit.has(stop.address)}
      has_lookalike={@by_caption[cut_caption(stop.address)].size > 1}
    />
  }
}

// If cutting its address short would make it read the same as another box, it uses smaller letters.
view Card(stop: Stop, center: Point, is_lit: Bool, has_lookalike: Bool) {
  live caption = if has_lookalike { whole_caption(stop.address) } else { cut_caption(stop.address) }

  <g
    class="stop {stop.fate.style}"
    class.lit={is_lit}
    class.absent={is_missing(saved.book, stop.address)}
    transform="translate({center.x - box_width / 2.0} {center.y - box_height / 2.0})"
    role="button"
    tabindex="0"
    aria-label="{stop.address} on the map"
    aria-description={stop.fate.badge}
    aria-pressed={question.inspected == question.Subject.address(stop.address)}
    on.click={question.inspect(:address(stop.address))}
    on.keydown.enter.prevent={question.inspect(:address(stop.address))}
    on.keydown.space.prevent={question.inspect(:address(stop.address))}
  >
    <title>"{stop.address}"</title>
    <rect class="face" width={box_width} height={box_height} rx="10"/>
    <svg
      x={padding}
      y={(box_height - icon_size) / 2.0}
      width={icon_size}
      height={icon_size}
      font-size={icon_size}
    >
      <Icon name={icon_at(saved.book, stop.address)} width={icon_size} height={icon_size}/>
    </svg>
    <text
      class="name"
      x={caption_left}
      y={name_baseline}
      style.--scale={scale_to_fit(@caption.0, name_room)}
    >
      {@caption.0}
    </text>
    <text
      class="domain"
      x={caption_left}
      y={domain_baseline}
      style.--scale={scale_to_fit(@caption.1, domain_room)}
    >
      {@caption.1}
    </text>
    if not stop.fate.badge.is_empty() { <Badge text={stop.fate.badge}/> }
  </g>
}

view Badge(text: Str) {
  live width = 2.0 * badge_padding + badge_letter_width * F64(text.size)

  <rect
    class="fate-badge"
    x={badge_right - @width}
    y={badge_top}
    width={@width}
    height={badge_height}
    rx={badge_height / 2.0}
  />
  <text class="fate-badge-text" x={badge_right - @width / 2.0} y={badge_baseline}>{text}</text>
}

fn whole_caption(address: Address) -> (Text, Text) {
  (words.nickname(address), "@{address.domain}")
}

fn cut_caption(address: Address) -> (Text, Text) {
  (name, domain) = whole_caption(address)
  (words.shortened(name, name_room), words.shortened(domain, domain_room))
}

fn scale_to_fit(text: Str, room: Int) -> F64 { F64(room) / F64(max(text.char_count(), room)) }
