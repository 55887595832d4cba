// A plan as plain text, for whoever changes the real mail server.
import ./rules/affected { Affected }
import ./rules/book { Book, Link }
import ./rules/plan { Mail, Verdict }
import ./rules/preview { Preview }
import ./rules/problems { Problem }
import ./words { Heading }

pub fn plan_text(mail: Mail, links: [Link], verdict: Verdict, preview: Preview) -> Text {
  route_left = match verdict {
    :arrives(_, route) => "{words.route_left}:\n{words.explanation(preview.after, [copy route])}"
    :stopped(_) => ""
  }

  paragraphs: List<Text> = [
    words.plan_verdict(preview.before, mail, verdict),
    if links.is_empty() {
      "There are no links to remove."
    } else {
      listing("Links to remove", links.map(link => link_line(link, verdict)))
    },
    route_left,
    words.impact_verdict(preview.impact),
    mailboxes(:losers, preview.before, preview.impact.losers),
    mailboxes(:gainers, preview.after, preview.impact.gainers),
    if preview.spared.is_complete { "" } else { words.spared_may_be_short },
    mailboxes(:spared, preview.after, preview.spared.rows),
    problems(:caused, preview.caused),
    problems(:mended, preview.mended),
  ]

  paragraphs.filter(paragraph => not paragraph.is_empty()).join("\n\n")
}

fn link_line(link: Link, verdict: Verdict) -> Text {
  "{words.both_ends(link)}{if verdict.can_spare(link) { " (Not needed)" } else { "" }}"
}

fn mailboxes(heading: Heading, book: Book, rows: [Affected]) -> Text {
  listing(heading.title, rows.map(row => {
    sources = row.sources.map(source => "\n  - {words.source_line(source)}")
    "{words.title_of(book, row.mailbox)}{sources.join("")}"
  }))
}

fn problems(heading: Heading, found: [Problem]) -> Text {
  listing(heading.title, found.map(words.problem))
}

// As on the page, an empty list isn't mentioned.
fn listing(title: Str, items: [Text]) -> Text {
  if items.is_empty() { "" } else { "{title}:\n- {items.join("\n- ")}" }
}
