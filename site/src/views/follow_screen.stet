// Follows one message forward, from the address that it's sent to.
import icons
import ../map/diagram { forward_diagram }
import ../map/picture { Picture }
import ../question
import ../rules/journey { Journey, Route, follow }
import ../rules/message_loops { looping_part }
import ../rules/outcome { Outcome }
import ../rules/senders { Sender }
import ../saved
import ../words { Title }
import ./address_field { AddressField }
import ./findings { Finding, Findings, RouteLimitNotice, Wording }
import ./inspector { Inspector }
import ./plan_sheet { StopButton }
import ./player { Narration, PlayerControls }
import ./routes { Routes }
import ./sender_field { SenderField, SenderHelp }
import ./starters { Starters }

const loops_at_a_time = 10

pub view FollowScreen() {
  <div class="envelope">
    <SenderField/>
    <AddressField
      id="to"
      label="To"
      hint="name@domain.example"
      text={question.to_text}
      suggestions={saved.book.entries.keys().filter(address => not address.is_wildcard())}
      on.input={question.set_to(value)}
    />
  </div>
  if (question.sender, question.outcome) is (some(sender), some(outcome)) {
    <h2 class="verdict" aria-live="polite">{words.verdict(outcome)}</h2>
    <div class="answer">
      <JourneyMap sender={sender} journey={outcome.journey}/>
      <OutcomeLists outcome={outcome}/>
    </div>
  } else if question.sender is none {
    <SenderHelp/>
  } else {
    <p class="empty">
      "Write a whole address in To, such as name@domain.example. It doesn’t have to exist."
    </p>
  }
}

view JourneyMap(sender: Sender, journey: Journey) {
  live diagram = forward_diagram(saved.book, sender, journey)
  live lit: List<Route> = match question.inspected {
    // For an address that's cut off, these are the routes that the message would have taken.
    some(:address(address)) if not journey.reached.has(address) =>
      follow(saved.book, :unrestricted, journey.routes[0][0]).routes_to(address)
    some(:address(address)) => journey.routes_to(address)
    some(:loop(route)) => journey.routes.filter(other => other == route)
    none => journey.routes.filter(route => route.size <= (question.hop else 0))
  }

  <div class="stage">
    <Picture diagram={@diagram} lit={@lit} hop={question.hop}/>
    <div class="dock">
      <div class="caption" class.tall={question.hop is not none}>
        if question.hop is some(hop) {
          <Narration sender={sender} journey={journey} hop={hop}/>
        } else {
          <Inspector/>
          if question.inspected is none { <Starters/> }
        }
      </div>
      <PlayerControls is_exact={journey.has_every_route}/>
    </div>
  </div>
}

view OutcomeLists(outcome: Outcome) {
  live is_exact = outcome.journey.has_every_route

  <div class="lists">
    if not @is_exact { <RouteLimitNotice/> }
    <Findings
      id="deliveries"
      title="Gets it"
      count={outcome.deliveries.size}
      tone={:delivered}
      icon={icons.inbox}
    >
      for delivery in outcome.deliveries key delivery.mailbox {
        <Finding
          title={words.title_of(saved.book, delivery.mailbox)}
          tally={words.counted(delivery.routes.size, "route", @is_exact)}
          subject={:address(delivery.mailbox)}
        >
          <Routes routes={delivery.routes} failure={none} is_exact={@is_exact}>
            <StopButton start={delivery.routes[0][0]} mailbox={delivery.mailbox}/>
          </Routes>
        </Finding>
      }
    </Findings>
    <Findings
      id="bounces"
      title="Bounces"
      count={outcome.bounces.size}
      tone={:bounced}
      icon={icons.undo_2}
    >
      for bounce in outcome.bounces key bounce.address {
        reason = words.bounce_reason(saved.book, bounce.address, bounce.why)
        <Finding
          title={Title { name: "{bounce.address}" }}
          detail={reason}
          tally={words.counted(bounce.routes.size, "route", @is_exact)}
          subject={:address(bounce.address)}
        >
          <Routes routes={bounce.routes} failure={reason} is_exact={@is_exact}/>
        </Finding>
      }
    </Findings>
    <Loops outcome={outcome}/>
    <Findings
      id="missed"
      title="Never gets it"
      count={outcome.missed.size}
      tone={:missed}
      icon={icons.mail_x}
    >
      for missed in outcome.missed.sorted_by(it => it.why is :unlinked) key missed.mailbox {
        <li class="finding">
          <Wording
            title={words.title_of(saved.book, missed.mailbox)}
            detail={words.miss_reason(missed.why)}
          />
        </li>
      }
    </Findings>
  </div>
}

view Loops(outcome: Outcome) {
  var shown = loops_at_a_time

  <Findings
    id="loops"
    title="Loops"
    count={outcome.loops.size}
    tone={:looped}
    icon={icons.refresh_cw}
  >
    for route in outcome.loops.first_items(@shown) key route {
      <Finding
        title={Title {
          name: looping_part(route)
            .map(address => words.short_name(saved.book, address))
            .join(" → "),
        }}
        detail="This branch stops, and any others carry on"
        tally={words.counted(looping_part(route).size - 1, "hop", true)}
        subject={:loop(copy route)}
      >
        <Routes routes={[copy route]} failure={none} is_exact={true}/>
      </Finding>
    }
    if outcome.loops.size > @shown {
      <li><button class="small" on.click={@shown += loops_at_a_time}>"Show more loops"</button></li>
    }
  </Findings>
}
