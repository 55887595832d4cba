import test_tabs { BrowserTab, css, open_tab }
import ./rules/helpers { book_of }
import ./views/helpers as page { open_plan, open_with, wait_for_plan }

const copy_button = ".plan header button"

fn copied(tab: BrowserTab) -> Text {
  wait_for_plan(tab)
  tab.click(css(copy_button))
  tab.copied() else ""
}

test "the copy of Maya's plan has its verdict, its links and its preview" with test_tabs {
  tab = open_tab("/")
  open_plan(tab, "Maya")
  expect tab.texts(css(copy_button)) == ["Copy as text"]
  expect copied(tab) == """
    Maya Lindqvist (maya@finch.example) would no longer get mail sent to sales@oldfinch.example.

    Links to remove:
    - europe@finch.example → maya@finch.example
    - tom@finch.example → maya@finch.example

    1 mailbox would lose mail, and 1 would gain some.

    Stops getting:
    - Maya Lindqvist (maya@finch.example)
      - mail sent to tom@finch.example
      - mail sent to sales@oldfinch.example
      - mail sent to sales@finch.example
      - mail sent to europe@finch.example
      - mail sent to any unknown name at oldfinch.example

    Starts getting:
    - Tom Okafor (tom@finch.example)
      - mail sent to tom@finch.example
      - mail sent to sales@oldfinch.example
      - mail sent to sales@finch.example
      - mail sent to everyone@finch.example when it’s from dana@finch.example
      - mail sent to any unknown name at oldfinch.example

    Still gets, by another route:
    - Maya Lindqvist (maya@finch.example)
      - mail sent to everyone@finch.example when it’s from dana@finch.example
    """
}

test "the copy waits for the preview, and says what's left or isn't needed" with test_tabs {
  tab = open_tab("/")
  open_plan(tab, "Maya")
  tab.click("Put back tom@finch.example → maya@finch.example")
  expect tab.is_disabled(css(copy_button))
  expect copied(tab).starts_with("""
    Maya Lindqvist (maya@finch.example) would still get mail sent to sales@oldfinch.example.

    Links to remove:
    - europe@finch.example → maya@finch.example

    A shortest route that’s left:
    1. sales@oldfinch.example is an alias for sales@finch.example, which includes tom@finch.example, which forwards to maya@finch.example.
    """)

  tab.click("Cut sales@oldfinch.example → sales@finch.example")
  expect copied(tab).contains("""
    - europe@finch.example → maya@finch.example (Not needed)
    - sales@oldfinch.example → sales@finch.example

    4 mailboxes would lose mail.
    """)
}

test "the copy has the problems that a plan causes and ends" with test_tabs {
  tab = open_with(book_of(["group team ann", "mailbox ann team"]))
  tab.type("To", "team@a.example")
  open_plan(tab, "ann")
  expect copied(tab).ends_with("""
    Causes:
    - Bounces at team@a.example, which passes its mail to nobody

    Puts an end to:
    - A loop through team@a.example, ann@a.example
    """)

  tab.click("Put back team@a.example → ann@a.example")
  expect copied(tab).contains("There are no links to remove.")
}
