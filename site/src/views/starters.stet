// Questions to try on the example book.
import ../example
import ../question
import ../rules/address { address }
import ../saved
import ../tracing

pub view Starters() {
  if [example.old_sales, example.maya].all(text => saved.book.entries.has(address(text))) {
    <div class="row starters">
      <strong>"Try asking"</strong>
      if saved.book.has_mailbox(address(example.maya)) {
        <button class="small" on.click={ask_about_maya()}>
          "Why does Maya get old sales mail?"
        </button>
      }
      <button class="small" on.click={send(example.customer, "slaes@oldfinch.example")}>
        "Where does a typo go?"
      </button>
      <button class="small" on.click={send(example.customer, "everyone@finch.example")}>
        "Can a customer mail everyone?"
      </button>
      <button class="small" on.click={send("dana@finch.example", "everyone@finch.example")}>
        "Can Dana?"
      </button>
    </div>
  }
}

fn ask_about_maya() {
  question.set_from(example.customer)
  tracing.trace_back(address(example.maya))
  question.inspect(:address(address(example.old_sales)))
}

fn send(from: Str, to: Str) {
  question.set_from(from)
  question.follow_mail_to(address(to))
}
