// Routes, written out a hop to a line.
import icons { Icon }
import ../editing
import ../question
import ../rules/book { Link }
import ../rules/journey { Route, is_loop, links_of }
import ../saved
import ../words
import ./copying

const first_batch = 4
const next_batch = 20

// What a route's scissors do with a link.
pub table Scissors | verb: Str          | tip: Str {
  preview          | "Preview removing" | "What if this link went?"
  plan             | "Cut"              | "Add this link to the plan"
}

// `failure` and `is_exact` are for the copied text. `children` are more buttons, to go under the
// routes.
pub view Routes(routes: [Route], failure: Str?, is_exact: Bool, children: view()) {
  var shown = first_batch

  <div class="routes">
    for index, route in routes.first_items(@shown) key index {
      <RouteSteps
        route={route}
        title={if routes.size > 1 { "Route {index + 1}" } else { "The route" }}
        scissors={:preview}
        on.cut={editing.preview(:link(value))}
        on.pointerenter={question.point_at(route)}
        on.pointerleave={question.point_at(none)}
      />
    }
    <div class="row">
      if routes.size > @shown {
        <button class="small" on.click={@shown += next_batch}>
          "Show more routes ({routes.size - @shown} left)"
        </button>
      }
      <button
        class="small ghost"
        on.click={copying.copy_text(words.reply(saved.book, routes, failure, is_exact))}
      >
        <Icon name={icons.copy_icon}/>"Copy as text"
      </button>
      children()
    </div>
  </div>
}

pub view RouteSteps(route: Route, title: Str, scissors: Scissors, on.cut: Link, ...figure) {
  <figure class="route" ...>
    <figcaption>{title}</figcaption>
    <ol>
      <li><span class="step">{words.spelled_out(route[0])}</span></li>
      for index, link in links_of(route) key index {
        <Step
          link={link}
          closes_loop={is_loop(route) and index == route.size - 2}
          scissors={scissors}
          on.cut={on.cut(link)}
        />
      }
    </ol>
  </figure>
}

view Step(link: Link, closes_loop: Bool, scissors: Scissors, on.cut) {
  <li>
    <span class="step">
      <small>"{words.link_phrase(saved.book, link)} "</small>
      {words.destination(link)}
      if closes_loop { <small>" again, so it stops"</small> }
    </span>
    if saved.book.has_link(link) {
      <button
        class="ghost icon small"
        aria-label="{scissors.verb} {link.from} → {link.to}"
        data-tip={scissors.tip}
        on.click={on.cut()}
      >
        <Icon name={icons.scissors}/>
      </button>
    }
  </li>
}
