// Draws a diagram, in a frame that zooms.
import extra/zoomable { Zoomable }
import extra/zoomable/zoom { Zoom }
import ../question
import ../rules/journey { Route, links_of }
import ./boxes { Boxes }
import ./diagram { Diagram }
import ./layout { Layout }
import ./links { Links }
import ./wires { Letter }

// With more links than this, a picture is only a blur, and is slow to draw.
const most_arrows = 400

// A small diagram is padded to this size, so that it isn't blown up to fill the frame.
const least_width = 800.0
const least_height = 400.0

// A map can be read as a whole at about this size, or at up to `most_shrinking` times it.
const readable_width = 1400.0
const readable_height = 700.0
const most_shrinking = 1.5

// Any map zooms in this many times, and a large one until the frame holds only `closest_span` of
// it.
const least_zoom_range = 4.0
const closest_span = 300.0

// The routes in `lit` stand out from the rest. With a `hop`, letters travel on those that end then.
pub view Picture(diagram: Diagram, lit: [Route], hop: Int? = none) {
  live pointed = lit.filter(route => question.pointed_route == route)

  <div class="picture" class.forward={not diagram.is_backward}>
    if diagram.arrows.size > most_arrows {
      <p class="empty">
        "There are {diagram.arrows.size.with_commas()} links here, which is too many to draw."
      </p>
    } else {
      <Drawing
        key={diagram.stops[0].address}
        diagram={diagram}
        lit={if @pointed.is_empty() { lit } else { @pointed }}
        hop={hop}
      />
    }
  </div>
}

view Drawing(diagram: Diagram, lit: [Route], hop: Int?) {
  live layout = diagram.layout()
  live width = max(@layout.width, least_width)
  live height = max(@layout.height, least_height)
  live lit_addresses = Set.of(lit.flat_map(route => route.list()))
  live lit_links = Set.of(lit.flat_map(route => links_of(route)))
  live busy_links =
    Set.of(lit.filter(route => route.size == hop).flat_map(route => links_of(route.last_items(2))))

  var zoom = opening_zoom(@layout)

  <Zoomable
    zoom={edit @zoom}
    label="Map of the routes"
    fills={true}
    most={max(least_zoom_range, max(@width, @height) / closest_span)}
  >
    <svg
      class="map"
      class.has-lit={not lit.is_empty()}
      class.stepping={hop is not none}
      width={@width}
      height={@height}
      viewBox="{(@layout.width - @width) / 2.0} {(@layout.height - @height) / 2.0} {@width} {@height}"
    >
      <Links arrows={diagram.arrows} wires={@layout.wires} lit={@lit_links}/>
      <Boxes stops={diagram.stops} centers={@layout.centers} lit={@lit_addresses}/>
      for index, arrow in diagram.arrows if @busy_links.has(arrow.link) {
        <Letter key={hop} points={@layout.wires[index]}/>
      }
    </svg>
  </Zoomable>
}

// A map that would be unreadable as a whole opens zoomed in on its first box.
fn opening_zoom(layout: Layout) -> Zoom {
  (down, across) = (layout.height / readable_height, layout.width / readable_width)
  if max(down, across) < most_shrinking { return Zoom() }

  first = layout.centers[0]
  if down > across {
    Zoom(scale: down, y: first.y / layout.height)
  } else {
    Zoom(scale: across, x: (first.x / layout.width).clamp(0.5 / across, 1.0 - 0.5 / across))
  }
}
