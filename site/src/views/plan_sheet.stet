// A plan to stop one address's mail from reaching one mailbox, with all that it would do.
import icons { Icon }
import widgets/dialog
import ../catching_up { Latest, work_out }
import ../plan_text { plan_text }
import ../planning
import ../rules/address { Address }
import ../rules/book { Link }
import ../rules/change { apply }
import ../rules/plan { Mail, Verdict, verdict_on }
import ../rules/preview { Preview, preview_of }
import ../rules/routing { goes_straight_to }
import ../saved
import ../words
import ./copying
import ./effects { Effects }
import ./plan_suggestions { Suggestions }
import ./routes { RouteSteps }

// The preview takes far longer than the verdict, so it follows.
data Review { verdict: Verdict, preview: Preview? = none }

// No link brings a mailbox the mail for its own address, so there's no plan for that.
pub view StopButton(start: Address, mailbox: Address) {
  if not goes_straight_to(saved.book, start, mailbox) {
    <button class="small" on.click={planning.open(Mail { start, mailbox })}>
      <Icon name={icons.mail_minus}/>"Stop this mail…"
    </button>
  }
}

pub view PlanSheet(mail: Mail) {
  var latest = Latest<List<Link>?, Review>.new()
  live review = @latest.answer_to(saved.book, planning.links)

  task catch_up {
    restart on saved.book, planning.links

    // The plan may be back to the links that were last answered for.
    if @review?.preview is not none { return }

    (book, wanted) = (copy saved.book, copy mail)
    links = copy planning.links else return
    verdict = await work_out(() => verdict_on(book, wanted, links))
    @latest.keep(book, links, Review { verdict })
    preview = await work_out(() => preview_of(book, apply(book, :cut(links))))
    @latest.add_to(it => { it.preview = preview })
  }

  fn copy_plan() {
    if (planning.links, @review?.verdict, @review?.preview)
        is (some(links), some(verdict), some(preview)) {
      copying.copy_text(plan_text(mail, links, verdict, preview))
    }
  }

  <dialog.Sheet
    side={:right}
    class="preview plan"
    aria-label="Plan to stop this mail"
    on.close={planning.close()}
  >
    <header>
      <h2>"Stop this mail"</h2>
      <button class="small ghost" disabled={@review?.preview is none} on.click={copy_plan()}>
        <Icon name={icons.copy_icon}/>"Copy as text"
      </button>
    </header>
    <Standing mail={mail} verdict={@review?.verdict}/>
    <div class="scroller" role="group" aria-label="The plan" tabindex="0">
      <Suggestions/>
      if planning.links is some(links) { <Links links={links} verdict={@review?.verdict}/> }
      if @review is some(it) {
        <Effects preview={it.preview} waiting="Catching up with the preview…"/>
      }
    </div>
    <footer>
      <button autofocus on.click={planning.close()}>"Cancel"</button>
      <button
        class="danger"
        disabled={(planning.links?.size else 0) == 0}
        on.click={planning.remove_links()}
      >
        "Remove the links"
      </button>
    </footer>
  </dialog.Sheet>
}

view Standing(mail: Mail, verdict: Verdict?) {
  live tone: Literal = match verdict {
    some(:stopped(_)) => "delivered"
    some(:arrives(_, _)) => "looped"
    none => "missed"
  }

  <p id="plan-verdict" class="standing {@tone}" role="status">
    if verdict is some(it) {
      {words.plan_verdict(saved.book, mail, it)}
    } else {
      "Catching up with the plan…"
    }
  </p>
}

// A button here goes away when it's pressed, and the section then takes the focus.
view Links(links: [Link], verdict: Verdict?) {
  <section id="plan-links" class="bounced" aria-label="Links to remove" tabindex="-1">
    <h3>"Links to remove"</h3>
    if links.is_empty() { <p class="muted">"There are none."</p> }
    <ul>
      for link in links key link {
        <li>
          <span class="ends">{words.both_ends(link)}</span>
          if verdict is some(it) and it.can_spare(link) {
            <span class="badge warning">"Not needed"</span>
          }
          <button
            class="small"
            aria-label="Put back {link.from} → {link.to}"
            on.click={planning.put_back(link)}
          >
            "Put back"
          </button>
        </li>
      }
    </ul>
    if verdict is some(:arrives(_, route)) {
      <div class="looped">
        <RouteSteps
          route={route}
          title={words.route_left}
          scissors={:plan}
          on.cut={planning.cut(value)}
        />
      </div>
    }
  </section>
}
