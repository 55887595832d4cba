// The pieces that a list of answers is made of.
import icons { Icon }
import ../question
import ../words { Title }

pub type Tone = delivered | bounced | looped | missed | passing

pub view Findings(
  id: HtmlName,
  title: Str,
  count: Int,
  tone: Tone,
  icon: icons.Drawing,
  children: view(),
) {
  if count > 0 {
    <section id={id} class="findings {tone.name}">
      <h3><Icon name={icon}/>"{title} "<span class="count">"{count}"</span></h3>
      <ul>children()</ul>
    </section>
  }
}

// A row that opens to show its routes.
pub view Finding(
  title: Title,
  detail: Str = "",
  tally: Str,
  subject: question.Subject,
  children: view(),
) {
  live is_open = question.inspected == subject

  // A row can be opened from the map, while it's scrolled out of sight. On a narrow screen the
  // lists are below the map, and scrolling would take the map away.
  task stay_in_sight {
    run while @is_open

    await next_draw()
    if Window.matches_media("(width >= 60rem)") { Window.scroll_into_view("open-finding") }
  }

  <li id={if @is_open { "open-finding" }}>
    <button
      class="plain finding"
      aria-label="{title}, {tally}"
      aria-expanded={@is_open}
      on.click={question.inspect(subject)}
    >
      <Wording title={title} detail={detail}/>
      <span class="tally">{tally}</span>
      <Icon name={icons.chevron_down}/>
    </button>
    if @is_open { children() }
  </li>
}

pub view Wording(title: Title, detail: Str = "") {
  <span class="wording">
    <strong>{title.name}</strong>
    if title.address is some(address) { <span class="address">"{address}"</span> }
    if not detail.is_empty() { <small>{detail}</small> }
  </span>
}

pub view RouteLimitNotice() {
  <p class="alert warning">
    "There are too many routes to list them all, so some routes and loops are left out. No mailbox or address is."
  </p>
}
