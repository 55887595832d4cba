// Routes, written out a hop to a line.
import icons { Icon }
import ../editing
import ../rules/journey { Route, is_loop, links_of }
import ../saved
import ../words

const first_batch = 4
const next_batch = 20

pub view Routes(routes: [Route]) {
  var shown = first_batch

  <div class="routes">
    for index, route in routes.first_items(@shown) key index {
      <RouteSteps
        route={route}
        title={if routes.size > 1 { "Route {index + 1}" } else { "The route" }}
      />
    }
    if routes.size > @shown {
      <button class="small" on.click={@shown += next_batch}>
        "Show more routes ({routes.size - @shown} left)"
      </button>
    }
  </div>
}

view RouteSteps(route: Route, title: Str) {
  <figure class="route">
    <figcaption>{title}</figcaption>
    <ol>
      <li><span class="step">{words.spelled_out(route[0])}</span></li>
      for index, link in links_of(route) key index {
        kind = saved.book.entries.get(link.from)?.kind
        <li>
          <span class="step">
            <small>"{words.link_phrase(kind)} "</small>
            if link.to.is_wildcard() { "the catch-all for {link.to.domain}" } else { "{link.to}" }
            if is_loop(route) and index == route.size - 2 { <small>" again, so it stops"</small> }
          </span>
          if saved.book.has_link(link) {
            <button
              class="ghost icon small"
              aria-label="Preview removing {link.from} → {link.to}"
              title="What if this link went?"
              on.click={editing.preview(:link(link))}
            >
              <Icon name={icons.scissors}/>
            </button>
          }
        </li>
      }
    </ol>
  </figure>
}
