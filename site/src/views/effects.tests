import test_tabs { css, wait }
import ../rules/helpers { book_of }
import ./helpers as page { catching_up, open_editor, open_with, store_book, wait_for_preview }

with test_tabs

// The pauses end before a preview is begun, while it's in the worker, and after it's done.
type Step = toggle_member | toggle_forward_elsewhere | brief_pause | middling_pause | long_pause
type Steps = List<Step> where it.size <= 8

fn book_where(bo_forwards: Bool) -> Book {
  book_of(["group team", if bo_forwards { "mailbox bo cy" } else { "mailbox bo" }, "mailbox cy"])
}

test "whenever the form or the book changes, the preview is this one's or says it's catching up" (
  steps: Steps,
) {
  set_time_limit(5m)
  tab = open_with(book_where(false))
  open_editor(tab, "team@a.example")
  var has_bo = false, bo_forwards = false
  for step in steps + [Step.long_pause] {
    match step {
      :toggle_member => {
        if has_bo {
          tab.click("Remove: bo@a.example")
        } else {
          tab.paste("Members", "bo@a.example,")
        }

        has_bo = not has_bo
      }
      :toggle_forward_elsewhere => {
        bo_forwards = not bo_forwards
        store_book(tab, book_where(bo_forwards))
      }
      :brief_pause => wait(100ms)
      :middling_pause => wait(305ms)
      :long_pause => wait_for_preview(tab)
    }

    gainers: List<Text> = match (has_bo, bo_forwards) {
      (false, _) => []
      (true, false) => ["bo@a.example"]
      (true, true) => ["bo@a.example", "cy@a.example"]
    }

    expect tab.texts(css(".effects")) == [catching_up]
      or tab.texts(css("#gainers strong")) == gainers
  }
}
