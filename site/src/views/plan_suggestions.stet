// The sets of links that a plan offers.
import ../planning
import ../rules/suggestions { Cost, Suggestion }
import ../words

pub view Suggestions() {
  <div id="plan-suggestions" class="suggested" role="group" aria-label="Suggestions" tabindex="-1">
    if planning.current_offer is some(offer) {
      if offer.suggestions.is_empty() {
        <p class="muted">"No link can stop this mail, since it only has to drop its tag."</p>
      }
      for index, suggestion in offer.suggestions key index {
        <Choice suggestion={suggestion} cost={offer.costs.get(index).map(cost => copy cost)}/>
      }
    } else {
      <p class="muted">"Catching up with the suggestions…"</p>
    }
  </div>
}

view Choice(suggestion: Suggestion, cost: Cost?) {
  <button
    class="plain suggestion"
    aria-pressed={planning.links == suggestion.links}
    on.click={planning.choose(suggestion.links)}
  >
    <strong>{suggestion.place.label}</strong>
    for link in suggestion.links key link { <span class="ends">{words.both_ends(link)}</span> }
    <small>
      if cost is some(it) { {words.cost(it)} } else { "Catching up with the counts…" }
    </small>
  </button>
}
