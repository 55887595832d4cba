// Shows who would be affected by removing a link or an address, before it's removed.
import icons { Icon }
import widgets/dialog
import ../editing
import ../rules/change { Removal, apply }
import ../rules/preview { preview_of }
import ../saved
import ../words
import ./effects { Effects }

pub view RemovalPreview(removal: Removal) {
  live noun = if removal is :link(_) { "link" } else { "address" }

  <dialog.Sheet
    side={:right}
    class="preview"
    aria-label="Preview"
    on.close={editing.close_preview()}
  >
    <h2>"What if this {@noun} went?"</h2>
    <Subject removal={removal}/>
    <div class="scroller">
      <Effects preview={preview_of(saved.book, apply(saved.book, :remove(removal)))}/>
    </div>
    <footer>
      <button autofocus on.click={editing.close_preview()}>"Keep it"</button>
      <button class="danger" on.click={editing.remove()}>"Remove the {@noun}"</button>
    </footer>
  </dialog.Sheet>
}

view Subject(removal: Removal) {
  <p class="subject">
    match removal {
      :link(link) => {
        <strong>{words.spelled_out(link.from)}</strong>
        <span>
          <Icon name={icons.scissors}/>{words.link_phrase(saved.book, link)}
        </span>
        <strong>"{link.to}"</strong>
      }
      :address(address) => {
        <strong>"{address}"</strong>
        <small>{words.summary(saved.book, address)}</small>
      }
    }
  </p>
}
