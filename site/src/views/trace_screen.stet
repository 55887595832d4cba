// Works backward from a mailbox to every address that feeds it.
import icons
import ../map/diagram { backward_diagram }
import ../map/picture { Picture }
import ../question
import ../rules/address { Address }
import ../rules/feeders { Feeder, feeders_of }
import ../rules/journey { end_of }
import ../rules/senders { Sender }
import ../saved
import ../tracing
import ../words { Title }
import ./findings { Finding, Findings, RouteLimitNotice, Tone }
import ./inspector { Inspector }
import ./plan_sheet { StopButton }
import ./routes { Routes }
import ./sender_field { SenderField, SenderHelp }

pub view TraceScreen() {
  if tracing.mailbox is some(mailbox) {
    <MailboxQuestion mailbox={mailbox}/>
  } else {
    <p class="empty">"There are no mailboxes yet. Add one in the address book."</p>
  }
}

view MailboxQuestion(mailbox: Address) {
  live has_gone = not saved.book.has_mailbox(mailbox)

  <div class="envelope">
    <SenderField/>
    <div class="field">
      <label for="mailbox">"Mailbox"</label>
      <select
        id="mailbox"
        value={if @has_gone { "" } else { "{mailbox}" }}
        on.change={tracing.trace_back(Address.read(value) else return)}
      >
        if @has_gone { <option value="" disabled>"Choose a mailbox"</option> }
        for choice in saved.book.mailboxes().sorted_by(it => "{it}") key choice {
          <option value="{choice}">"{choice}"</option>
        }
      </select>
    </div>
  </div>
  if @has_gone {
    <NoLongerAMailbox address={mailbox}/>
  } else if question.sender is some(sender) {
    <Trace sender={sender} mailbox={mailbox}/>
  } else {
    <SenderHelp/>
  }
}

pub view NoLongerAMailbox(address: Address) {
  <h2 class="verdict" aria-live="polite">"{address} is no longer a mailbox."</h2>
}

view Trace(sender: Sender, mailbox: Address) {
  live feeders = feeders_of(saved.book, sender, mailbox)
  live diagram = backward_diagram(saved.book, sender, @feeders)
  live inspected =
    @feeders.filter(feeder => question.inspected == question.Subject.address(feeder.address))

  <h2 class="verdict" aria-live="polite">
    {words.trace_verdict(words.title_of(saved.book, mailbox), @feeders)}
  </h2>
  <div class="answer">
    <div class="stage">
      <Picture diagram={@diagram} lit={@inspected.flat_map(feeder => feeder.routes)}/>
      <div class="dock"><div class="caption"><Inspector/></div></div>
    </div>
    <div class="lists">
      if @feeders.any(feeder => not feeder.has_every_route) { <RouteLimitNotice/> }
      <FeederList
        id="feeders"
        title="Feeds it"
        tone={:delivered}
        icon={icons.inbox}
        feeders={@feeders.filter(it => it.miss is none)}
      />
      <FeederList
        id="closed"
        title="Closed to this sender"
        tone={:bounced}
        icon={icons.lock}
        feeders={@feeders.filter(it => it.miss is some(:blocked(_)))}
      />
      <FeederList
        id="unkept"
        title="Leads there, but isn’t kept"
        tone={:missed}
        icon={icons.mail_x}
        feeders={@feeders.filter(it => it.miss is some(:passed_on))}
      />
    </div>
  </div>
}

view FeederList(id: HtmlName, title: Str, tone: Tone, icon: icons.Drawing, feeders: [Feeder]) {
  <Findings id={id} title={title} count={feeders.size} tone={tone} icon={icon}>
    for feeder in feeders key feeder.address {
      <Finding
        title={Title { name: words.spelled_out(feeder.address) }}
        detail={
          if feeder.miss is some(:blocked(by)) {
            words.miss_reason(:blocked(by))
          } else {
            words.summary(saved.book, feeder.address)
          }
        }
        tally={words.counted(feeder.routes.size, "route", feeder.has_every_route)}
        subject={:address(feeder.address)}
      >
        <Routes
          routes={feeder.routes}
          failure={feeder.miss.map(words.miss_reason)}
          is_exact={feeder.has_every_route}
        >
          if feeder.miss is none {
            <StopButton start={feeder.address} mailbox={end_of(feeder.routes[0])}/>
          }
        </Routes>
      </Finding>
    }
  </Findings>
}
