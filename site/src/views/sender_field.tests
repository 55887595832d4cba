import test_tabs { open_tab }
import ./helpers as page { in_short }

with test_tabs

test "From suggests the senders whom restrictions name, and then the mailboxes, each once" {
  tab = open_tab("/")
  tab.press_in("From", "down")
  expect in_short(tab, "[role=option]") == [
    "someone@spam.example", "someone", "dana", "maya", "ines", "leo", "desk", "tom", "ravi", "june",
  ]
}
