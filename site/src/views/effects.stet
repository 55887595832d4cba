// What a change to the book would do.
import icons
import ../rules/affected { Affected }
import ../rules/book { Book }
import ../rules/impact { impact_of }
import ../rules/problems { Problem, problems_only_in }
import ../rules/spared { spared_by_other_routes }
import ../saved
import ../words
import ./findings { Findings, Tone, Wording }

pub view Effects(after: Book) {
  live impact = impact_of(saved.book, after)
  live spared = spared_by_other_routes(saved.book, after)

  <div class="effects">
    <p class="summary" role="status">{words.impact_verdict(@impact)}</p>
    <Mailboxes
      id="losers"
      title="Stops getting"
      tone={:bounced}
      icon={icons.mail_minus}
      book={saved.book}
      affected={@impact.losers}
    />
    <Mailboxes
      id="gainers"
      title="Starts getting"
      tone={:delivered}
      icon={icons.mail_plus}
      book={after}
      affected={@impact.gainers}
    />
    if not @spared.is_complete {
      <p class="alert warning">
        "There are too many routes to check them all, so more mail may still arrive by another route than is listed here. Nothing that stops or starts is left out."
      </p>
    }
    <Mailboxes
      id="spared"
      title="Still gets, by another route"
      tone={:passing}
      icon={icons.route}
      book={after}
      affected={@spared.rows}
    />
    <Problems
      id="caused"
      title="Causes"
      tone={:looped}
      icon={icons.triangle_alert}
      problems={problems_only_in(after, saved.book)}
    />
    <Problems
      id="mended"
      title="Puts an end to"
      tone={:delivered}
      icon={icons.wrench}
      problems={problems_only_in(saved.book, after)}
    />
  </div>
}

view Mailboxes(
  id: HtmlName,
  title: Str,
  tone: Tone,
  icon: icons.Drawing,
  book: Book,
  affected: [Affected],
) {
  <Findings id={id} title={title} count={affected.size} tone={tone} icon={icon}>
    for one in affected key one.mailbox {
      <li class="affected">
        <Wording title={words.title_of(book, one.mailbox)}/>
        for source in one.sources key source.address {
          <small>
            "mail sent to {words.spelled_out(source.address)}"
            if source.condition is not :always { <em>" {source.condition}"</em> }
          </small>
        }
      </li>
    }
  </Findings>
}

view Problems(id: HtmlName, title: Str, tone: Tone, icon: icons.Drawing, problems: [Problem]) {
  <Findings id={id} title={title} count={problems.size} tone={tone} icon={icon}>
    for index, problem in problems key index { <li class="affected">{words.problem(problem)}</li> }
  </Findings>
}
