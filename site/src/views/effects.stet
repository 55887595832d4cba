// What a change to the book would do.
import icons
import ../catching_up { Latest, work_out }
import ../rules/affected { Affected }
import ../rules/book { Book }
import ../rules/preview { Preview, preview_of }
import ../rules/problems { Problem }
import ../saved
import ../words { Heading }
import ./findings { Findings, Tone, Wording }

// This is longer than the gap between two letters, at five a second.
const pause_in_typing = 300ms

// For a change that's being typed.
pub view EffectsAfterPause(after: Book) {
  var latest = Latest<Book, Preview>.new()
  live current = @latest.answer_to(saved.book, after)

  task catch_up {
    restart on saved.book, after

    await sleep(pause_in_typing)
    (now, later) = (copy saved.book, copy after)
    preview = await work_out(() => preview_of(now, later))
    @latest.keep(now, later, preview)
  }

  <Effects preview={@current}/>
}

// `preview` is none while it's being worked out, and `waiting` is then shown in its place.
pub view Effects(preview: Preview?, waiting: Str = "Catching up with the form…") {
  <div class="effects">
    <p class="summary" class.muted={preview is none} role="status">
      if preview is some(it) { {words.impact_verdict(it.impact)} } else { {waiting} }
    </p>
    if preview is some(it) { <Lists preview={it}/> }
  </div>
}

view Lists(preview: Preview) {
  <Mailboxes
    id="losers"
    title={Heading.losers.title}
    tone={:bounced}
    icon={icons.mail_minus}
    book={preview.before}
    affected={preview.impact.losers}
  />
  <Mailboxes
    id="gainers"
    title={Heading.gainers.title}
    tone={:delivered}
    icon={icons.mail_plus}
    book={preview.after}
    affected={preview.impact.gainers}
  />
  if not preview.spared.is_complete {
    <p class="alert warning">{words.spared_may_be_short}</p>
  }
  <Mailboxes
    id="spared"
    title={Heading.spared.title}
    tone={:passing}
    icon={icons.route}
    book={preview.after}
    affected={preview.spared.rows}
  />
  <Problems
    id="caused"
    title={Heading.caused.title}
    tone={:looped}
    icon={icons.triangle_alert}
    problems={preview.caused}
  />
  <Problems
    id="mended"
    title={Heading.mended.title}
    tone={:delivered}
    icon={icons.wrench}
    problems={preview.mended}
  />
}

view Mailboxes(
  id: HtmlName,
  title: Str,
  tone: Tone,
  icon: icons.Drawing,
  book: Book,
  affected: [Affected],
) {
  <Findings id={id} title={title} count={affected.size} tone={tone} icon={icon}>
    for one in affected key one.mailbox {
      <li class="affected">
        <Wording title={words.title_of(book, one.mailbox)}/>
        for source in one.sources key source.address {
          line = words.source_line(source)
          <small>
            {line.mail}
            if line.condition is some(condition) { <em>" {condition}"</em> }
          </small>
        }
      </li>
    }
  </Findings>
}

view Problems(id: HtmlName, title: Str, tone: Tone, icon: icons.Drawing, problems: [Problem]) {
  <Findings id={id} title={title} count={problems.size} tone={tone} icon={icon}>
    for index, problem in problems key index { <li class="affected">{words.problem(problem)}</li> }
  </Findings>
}
