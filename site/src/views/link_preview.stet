// Shows who would be affected by removing a link, before it's removed.
import icons { Icon }
import widgets/dialog
import ../editing
import ../rules/book { Link }
import ../rules/change { apply }
import ../rules/impact { spared_by_other_routes }
import ../saved
import ../words
import ./effects { Effects }

pub view LinkPreview(link: Link) {
  <dialog.Sheet
    side={:right}
    class="preview"
    aria-label="Remove a link"
    on.close={editing.keep_link()}
  >
    <h2>"What if this link went?"</h2>
    <p class="subject">
      <strong>{words.spelled_out(link.from)}</strong>
      <span>
        <Icon name={icons.scissors}/>{words.link_phrase(saved.book.entries.get(link.from)?.kind)}
      </span>
      <strong>"{link.to}"</strong>
    </p>
    <div class="scroller">
      <Effects
        after={apply(saved.book, :unlink(link))}
        spared={spared_by_other_routes(saved.book, link)}
      />
    </div>
    <footer>
      <button autofocus on.click={editing.keep_link()}>"Keep it"</button>
      <button class="danger" on.click={editing.remove_link()}>"Remove the link"</button>
    </footer>
  </dialog.Sheet>
}
