// The sets of links that a plan offers. It starts as the first of them, and closes if the book
// doesn't deliver its mail.
import worker
import ../planning
import ../rules/book { Book }
import ../rules/plan { Mail }
import ../rules/suggestions { Cost, Suggestion, cost_of, is_unstoppable, suggestions_for }
import ../saved
import ../words

// Each cost takes about as long as a preview, so they follow one by one.
data Offer { book: Book, suggestions: List<Suggestion>, costs: List<Cost> = [] }

pub view Suggestions(mail: Mail) {
  var latest: Offer? = none

  task catch_up {
    restart on saved.book

    (book, wanted) = (copy saved.book, copy mail)
    offered =
      (await worker.run(() => suggestions_for(book, wanted))) else suggestions_for(book, wanted)
    if offered.is_empty() and not is_unstoppable(book, wanted) {
      return planning.close_as_needless()
    }

    if planning.links is none { planning.choose(offered.first()?.links else []) }

    @latest = Offer { book, suggestions: offered }
    for suggestion in offered {
      (mailbox, links) = (copy wanted.mailbox, copy suggestion.links)
      cost =
        (await worker.run(() => cost_of(book, mailbox, links))) else cost_of(book, mailbox, links)
      if edit @latest is some(offer) { offer.costs.push(cost) }
    }
  }

  <div id="plan-suggestions" class="suggested" role="group" aria-label="Suggestions" tabindex="-1">
    if @latest is some(offer) and offer.book == saved.book {
      if offer.suggestions.is_empty() {
        <p class="muted">"No link can stop this mail, since it only has to drop its tag."</p>
      }
      for index, suggestion in offer.suggestions key index {
        <Choice suggestion={suggestion} cost={offer.costs.get(index).map(cost => copy cost)}/>
      }
    } else {
      <p class="muted">"Catching up with the suggestions…"</p>
    }
  </div>
}

view Choice(suggestion: Suggestion, cost: Cost?) {
  <button
    class="plain suggestion"
    aria-pressed={planning.links == suggestion.links}
    on.click={planning.choose(suggestion.links)}
  >
    <strong>{suggestion.place.label}</strong>
    for link in suggestion.links key link { <span class="ends">{words.both_ends(link)}</span> }
    <small>
      if cost is some(it) { {words.cost(it)} } else { "Catching up with the counts…" }
    </small>
  </button>
}
