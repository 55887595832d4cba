// The fields of the form for one entry.
import icons { Icon }
import ../rules/book { Kind }
import ../rules/draft { Draft, Field, Mistake, Policy }
import ../saved
import ./address_list_field { AddressListField, Hint }
import ./kind_icon { icon_of }

table about(kind: Kind) -> Str {
  :mailbox   => "Holds one person’s mail, and may forward it."
  :alias     => "Another name for some other address."
  :group     => "Passes mail to all its members, which may be groups too."
  :catch_all => "Takes mail for any name at its domain that doesn’t exist."
}

table targets_label(kind: Kind) -> Str {
  :mailbox   => "Forwards to"
  :alias     => "Is an alias for"
  :group     => "Members"
  :catch_all => "Sends it to"
}

// `mistake` is shown under the field that it's in.
pub view EditorFields(edit draft: Draft, is_new: Bool, mistake: Mistake?) {
  live known = saved.book.entries.keys().filter(it => not it.is_wildcard()).map(it => "{it}")
  live domains = Set.of(saved.book.entries.keys().map(it => "{it.wildcard()}")).into_list()

  <div class="fields">
    <KindField kind={edit @draft.kind}/>
    <OwnAddressField
      label={if @draft.kind is :catch_all { "Domain" } else { "Address" }}
      is_new={is_new}
      error={error_in(mistake, :address)}
      text={edit @draft.address}
    />
    <label>
      if @draft.kind is :mailbox { "Owner" } else { "Note" }
      <input autocomplete="off" value={edit @draft.note}/>
    </label>
    <AddressListField
      id="entry-targets"
      field={:targets}
      label={targets_label(@draft.kind)}
      hint="Pick, type or paste addresses."
      error={error_in(mistake, :targets)}
      suggestions={@known}
      list={edit @draft.targets}
    />
    if @draft.kind is :mailbox {
      <label>
        <input type="checkbox" checked={edit @draft.keeps_copy}/>
        "Keep a copy of what’s forwarded"
      </label>
    }
    <PolicyField policy={edit @draft.policy}/>
    if @draft.policy is not :anyone {
      <AddressListField
        id="entry-senders"
        field={:senders}
        label="Senders"
        hint="For a whole domain, write *@shop.example."
        error={error_in(mistake, :senders)}
        suggestions={@domains + @known}
        list={edit @draft.senders}
      />
    }
  </div>
}

fn error_in(mistake: Mistake?, field: Field) -> Text? {
  if mistake is some(found) and found.field == field { found.message } else { none }
}

view KindField(edit kind: Kind) {
  <div class="form-field">
    <div class="segmented" role="group" aria-label="Kind">
      for choice in Kind.all {
        <button type="button" aria-pressed={@kind == choice} on.click={@kind = choice}>
          <Icon name={icon_of(choice)} class="wide-only"/>{choice.label}
        </button>
      }
    </div>
    <small class="muted">{about(@kind)}</small>
  </div>
}

view OwnAddressField(label: Str, is_new: Bool, error: Str?, edit text: Text) {
  live hint = if is_new {
    "Make one up. Nothing is really sent."
  } else {
    "If you change it, links to the old address stay as they are."
  }

  <div class="form-field">
    <label for="entry-address">{label}</label>
    <input
      id="entry-address"
      autofocus
      autocomplete="off"
      autocapitalize="none"
      spellcheck="false"
      aria-invalid={error is not none}
      value={edit @text}
    />
    <Hint hint={@hint} error={error}/>
  </div>
}

view PolicyField(edit policy: Policy) {
  <label>
    "Who may send to it"
    <select value={edit @policy}>
      for choice in Policy.all { <option value={choice.name}>{choice.label}</option> }
    </select>
  </label>
}
