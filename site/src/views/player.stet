// Steps through a journey a hop at a time, and says what happens on each.
import icons { Icon }
import ../map/diagram { Fate, fate_at }
import ../question
import ../rules/hops { Arrival, arrivals_on }
import ../rules/journey { Journey }
import ../rules/routing { bounce_at }
import ../rules/senders { Sender }
import ../saved
import ../words

// `is_exact` is false if there are too many routes, when a longer one may have been left out.
pub view PlayerControls(is_exact: Bool) {
  <div class="controls" role="group" aria-label="Hop by hop">
    <button class="primary" on.click={question.play_or_pause()}>
      if question.is_playing {
        <Icon name={icons.pause}/>"Pause"
      } else {
        <Icon name={icons.play}/>"Play hop by hop"
      }
    </button>
    <button
      class="icon"
      aria-label="Previous hop"
      disabled={(question.hop else 1) == 1}
      on.click={question.step(-1)}
    >
      <Icon name={icons.chevron_left}/>
    </button>
    <button
      class="icon"
      aria-label="Next hop"
      disabled={question.hop == question.last_hop}
      on.click={question.step(1)}
    >
      <Icon name={icons.chevron_right}/>
    </button>
    if question.hop is some(hop) {
      <span class="position">"Hop {hop} of {words.at_least(is_exact)}{question.last_hop}"</span>
      <button class="ghost" on.click={question.show_everything()}>"Show the whole journey"</button>
    } else {
      <span class="position">"{words.counted(question.last_hop, "hop", is_exact)} in all"</span>
    }
  </div>
}

pub view Narration(sender: Sender, journey: Journey, hop: Int) {
  <ul class="narration" aria-live="polite">
    for index, arrival in arrivals_on(journey, hop) key index {
      fate = fate_at(saved.book, sender, arrival.at)
      <li class={if arrival.visit is :looped { "looped" } else { fate.style }}>
        <strong>
          if arrival.from is some(from) { "{words.short_name(saved.book, from)} → " }
          "{arrival.at}"
        </strong>
        " {what_happens(sender, arrival, fate)}"
      </li>
    }
  </ul>
}

fn what_happens(sender: Sender, arrival: Arrival, fate: Fate) -> Text {
  if arrival.visit is :looped { return "It has been here before, so this branch stops." }
  if arrival.visit is :again {
    return if fate is :delivered {
      "Already delivered here, so it counts once."
    } else {
      "Already reached by another route."
    }
  }

  if bounce_at(saved.book, sender, arrival.at) is some(why) {
    return "Bounces. {words.bounce_reason(saved.book, arrival.at, why)}."
  }

  if fate is :tagged { return "{words.tag_dropped(arrival.at)}." }

  entry =
    saved.book.entries.get(arrival.at) else return "No such address, so the catch-all takes it."
  onward = entry.targets.size.with_noun("address", "addresses")
  match fate {
    :delivered => if entry.targets.is_empty() {
      "Delivered."
    } else {
      "Delivered, and forwarded to {onward}."
    }
    :no_copy => "Forwarded to {onward}, with no copy kept."
    else => "This {entry.kind.label.lower_ascii()} passes it to {onward}."
  }
}
