// The form for one entry, beside a preview of what saving it would do.
import icons { Icon }
import widgets/dialog
import ../editing
import ../rules/address { Address }
import ../rules/book { Book, Kind }
import ../rules/change { Filing, apply }
import ../rules/draft { Draft, Field, Mistake, Outdated, Policy }
import ../saved
import ./address_list_field { AddressListField, Hint }
import ./effects { EffectsAfterPause }
import ./kind_icon { icon_of }

table about(kind: Kind) -> Str {
  :mailbox   => "Holds one person’s mail, and may forward it."
  :alias     => "Another name for some other address."
  :group     => "Passes mail to all its members, which may be groups too."
  :catch_all => "Takes mail for any name at its domain that doesn’t exist."
}

table targets_label(kind: Kind) -> Str {
  :mailbox   => "Forwards to"
  :alias     => "Is an alias for"
  :group     => "Members"
  :catch_all => "Sends it to"
}

type Checked = ready(Filing) | faulty(Mistake) | outdated(Address)

fn check(draft: Draft, book: Book) -> Checked {
  filing = draft.checked(book) catch failure {
    return match failure {
      Mistake(found) => :faulty(found)
      Outdated(found) => :outdated(found.address)
    }
  }

  :ready(filing)
}

pub view Editor(start: Draft) {
  var draft = start
  var has_tried_to_save = false

  // Both Save and the preview go by this.
  live checked = check(@draft, saved.book)

  // Text in a list gets no error until it's entered. This only changes when that happens, so a long
  // list isn't read a second time for each letter.
  live entered = @draft.without_typed_text()
  live entered_checked = check(@entered, saved.book)

  // Nor does the address get one until Save has been tried.
  live shown_mistake: Mistake? = if @checked is :faulty(_)
      and @entered_checked is :faulty(found)
      and (found.field != :address or @has_tried_to_save) {
    found
  } else {
    none
  }

  live title = if start.original is some(it) { "Edit {it.address}" } else { "Add an address" }
  live known = saved.book.entries.keys().filter(it => not it.is_wildcard()).map(it => "{it}")
  live domains = Set.of(saved.book.entries.keys().map(it => "{it.wildcard()}")).into_list()

  fn save() {
    @has_tried_to_save = true
    match @checked {
      :ready(filing) => editing.file(filing)
      :faulty(found) => Window.focus("entry-{found.field.name}")
      :outdated(_) => Window.focus("entry-outdated")
    }
  }

  fn overrule() {
    @draft = @draft.overruling(saved.book)
    Window.focus("entry-save")
  }

  <dialog.AlertDialog class="editor" aria-label={@title} on.close={editing.close_editor()}>
    <h2>{@title}</h2>
    <form on.submit={save()}>
      <div class="fields">
        <KindField kind={edit @draft.kind}/>
        <div class="form-field">
          <label for="entry-address">
            if @draft.kind is :catch_all { "Domain" } else { "Address" }
          </label>
          <input
            id="entry-address"
            autofocus
            autocomplete="off"
            autocapitalize="none"
            spellcheck="false"
            aria-invalid={@shown_mistake?.field == Field.address}
            value={edit @draft.address}
          />
          <Hint
            hint={
              if start.original is none {
                "Make one up. Nothing is really sent."
              } else {
                "If you change it, links to the old address stay as they are."
              }
            }
            error={error_in(@shown_mistake, :address)}
          />
        </div>
        <label>
          if @draft.kind is :mailbox { "Owner" } else { "Note" }
          <input autocomplete="off" value={edit @draft.note}/>
        </label>
        <AddressListField
          id="entry-targets"
          field={:targets}
          label={targets_label(@draft.kind)}
          hint="Pick, type or paste addresses."
          error={error_in(@shown_mistake, :targets)}
          suggestions={@known}
          list={edit @draft.targets}
        />
        if @draft.kind is :mailbox {
          <label>
            <input type="checkbox" checked={edit @draft.keeps_copy}/>
            "Keep a copy of what’s forwarded"
          </label>
        }
        <label>
          "Who may send to it"
          <select value={edit @draft.policy}>
            for policy in Policy.all { <option value={policy.name}>{policy.label}</option> }
          </select>
        </label>
        if @draft.policy is not :anyone {
          <AddressListField
            id="entry-senders"
            field={:senders}
            label="Senders"
            hint="For a whole domain, write *@shop.example."
            error={error_in(@shown_mistake, :senders)}
            suggestions={@domains + @known}
            list={edit @draft.senders}
          />
        }
      </div>
      <aside aria-label="What saving would do">
        match @checked {
          :ready(filing) => <EffectsAfterPause after={apply(saved.book, :file(filing))}/>
          :faulty(_) => <p class="muted">
            "Once the form is right, you’ll see here who would gain or lose mail."
          </p>
          :outdated(address) => <OutdatedNotice address={address} on.overrule={overrule()}/>
        }
      </aside>
      <footer>
        <button type="button" on.click={editing.close_editor()}>"Cancel"</button>
        <button id="entry-save" class="primary">"Save"</button>
      </footer>
    </form>
  </dialog.AlertDialog>
}

view OutdatedNotice(address: Address, on.overrule) {
  live verb = if saved.book.entries.has(address) { "changed" } else { "removed" }

  <div id="entry-outdated" class="flow" tabindex="-1">
    <p class="alert warning" role="alert">
      "Another tab has {@verb} {address} since you opened it. Cancel to keep that change."
    </p>
    <button type="button" on.click={on.overrule()}>"Use this form instead"</button>
  </div>
}

fn error_in(mistake: Mistake?, field: Field) -> Text? {
  if mistake is some(found) and found.field == field { found.message } else { none }
}

view KindField(edit kind: Kind) {
  <div class="form-field">
    <div class="segmented" role="group" aria-label="Kind">
      for choice in Kind.all {
        <button type="button" aria-pressed={@kind == choice} on.click={@kind = choice}>
          <Icon name={icon_of(choice)} class="wide-only"/>{choice.label}
        </button>
      }
    </div>
    <small class="muted">{about(@kind)}</small>
  </div>
}
