// The form for one entry, beside a preview of what saving it would do.
import widgets/dialog
import ../editing
import ../rules/address { Address }
import ../rules/book { Book }
import ../rules/change { Filing, apply }
import ../rules/draft { Draft, Mistake, Outdated }
import ../saved
import ./editor_fields {
  KeepsCopyField, KindField, NoteField, OwnAddressField, PolicyField, SendersField, TargetsField,
}
import ./effects { EffectsAfterPause }

type Checked = ready(Filing) | faulty(Mistake) | outdated(Address)

fn check(draft: Draft, book: Book) -> Checked {
  filing = draft.checked(book) catch failure {
    return match failure {
      Mistake(found) => :faulty(found)
      Outdated(found) => :outdated(found.address)
    }
  }

  :ready(filing)
}

pub view Editor(start: Draft) {
  var draft = start
  var has_tried_to_save = false

  // Both Save and the preview go by this.
  live checked = check(@draft, saved.book)

  // These stay the same while a list is typed in, so a long one isn't read twice for each letter.
  live entered = @draft.without_typed_text()
  live entered_checked = check(@entered, saved.book)

  // An error waits until the person has finished. In a list that's when the text is entered, and in
  // the address it's when Save is tried.
  live shown_mistake: Mistake? = if @checked is :faulty(_)
      and @entered_checked is :faulty(found)
      and (found.field != :address or @has_tried_to_save) {
    found
  } else {
    none
  }

  live title = if start.original is some(it) { "Edit {it.address}" } else { "Add an address" }

  fn save() {
    @has_tried_to_save = true
    match @checked {
      :ready(filing) => editing.file(filing)
      :faulty(found) => Window.focus("entry-{found.field.name}")
      :outdated(_) => Window.focus("entry-outdated")
    }
  }

  fn overrule() {
    @draft = @draft.overruling(saved.book)
    Window.focus("entry-save")
  }

  <dialog.AlertDialog class="editor" aria-label={@title} on.close={editing.close_editor()}>
    <h2>{@title}</h2>
    <form on.submit={save()}>
      <div class="fields">
        <KindField kind={edit @draft.kind}/>
        <OwnAddressField
          kind={@draft.kind}
          is_new={start.original is none}
          mistake={@shown_mistake}
          text={edit @draft.address}
        />
        <NoteField kind={@draft.kind} note={edit @draft.note}/>
        <TargetsField kind={@draft.kind} mistake={@shown_mistake} list={edit @draft.targets}/>
        if @draft.kind is :mailbox { <KeepsCopyField keeps_copy={edit @draft.keeps_copy}/> }
        <PolicyField policy={edit @draft.policy}/>
        if @draft.policy is not :anyone {
          <SendersField mistake={@shown_mistake} list={edit @draft.senders}/>
        }
      </div>
      <aside aria-label="What saving would do">
        match @checked {
          :ready(filing) => <EffectsAfterPause after={apply(saved.book, :file(filing))}/>
          :faulty(_) => <p class="muted">
            "Once the form is right, you’ll see here who would gain or lose mail."
          </p>
          :outdated(address) => <OutdatedNotice address={address} on.overrule={overrule()}/>
        }
      </aside>
      <footer>
        <button type="button" on.click={editing.close_editor()}>"Cancel"</button>
        <button id="entry-save" class="primary">"Save"</button>
      </footer>
    </form>
  </dialog.AlertDialog>
}

view OutdatedNotice(address: Address, on.overrule) {
  live verb = if saved.book.entries.has(address) { "changed" } else { "removed" }

  <div id="entry-outdated" class="flow" tabindex="-1">
    <p class="alert warning" role="alert">
      "Another tab has {@verb} {address} since you opened it. Cancel to keep that change."
    </p>
    <button type="button" on.click={on.overrule()}>"Use this form instead"</button>
  </div>
}
