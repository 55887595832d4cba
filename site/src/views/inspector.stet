// Under the map: what's known of the address that's been chosen, or else how to choose one.
import icons { Icon }
import ../editing
import ../question
import ../rules/address { Address }
import ../rules/book { Entry }
import ../saved
import ../tracing
import ../words
import ./kind_icon { icon_at }

pub view Inspector() {
  if question.inspected is some(:address(address)) {
    <AddressDetails address={address}/>
  } else {
    <p class="muted">
      "Click an address to see its routes, or a link to see who’d be affected if it went."
    </p>
  }
}

view AddressDetails(address: Address) {
  entry: read Entry? = saved.book.entries.get(address)

  <div class="inspector">
    <Icon name={icon_at(saved.book, address)}/>
    <div class="about">
      <strong>{words.spelled_out(address)}</strong>
      <span>{words.summary(saved.book, address)}</span>
      if entry is some(found) { <span>{words.who_may_send(found.restriction)}</span> }
    </div>
    <div class="row">
      if question.screen is not :follow or question.recipient != address {
        <button on.click={question.follow_mail_to(address)}>"Follow mail sent here"</button>
      }
      if entry?.kind is some(:mailbox)
          and (question.screen is not :trace or tracing.mailbox != address) {
        <button on.click={tracing.trace_back(address)}>"What feeds this?"</button>
      }
      <button on.click={editing.edit_address(address)}>
        if entry is none { "Create it" } else { "Edit" }
      </button>
      if entry is not none {
        <button on.click={editing.preview(:address(address))}>"Remove…"</button>
      }
    </div>
  </div>
}
