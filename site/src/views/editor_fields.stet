// The fields of the form for one entry. Each is given just its own part of the draft, so that a
// letter in one doesn't redraw a long list in another.
import icons { Icon }
import ../rules/book { Kind }
import ../rules/draft { Field, ListDraft, Mistake, Policy }
import ../saved
import ./address_list_field { AddressListField, Hint }
import ./kind_icon { icon_of }

table about(kind: Kind) -> Str {
  :mailbox   => "Holds one person’s mail, and may forward it."
  :alias     => "Another name for some other address."
  :group     => "Passes mail to all its members, which may be groups too."
  :catch_all => "Takes mail for any name at its domain that doesn’t exist."
}

table targets_label(kind: Kind) -> Str {
  :mailbox   => "Forwards to"
  :alias     => "Is an alias for"
  :group     => "Members"
  :catch_all => "Sends it to"
}

live known = saved.book.entries.keys().filter(it => not it.is_wildcard()).map(it => "{it}")
live domains = Set.of(saved.book.entries.keys().map(it => "{it.wildcard()}")).into_list()

pub view KindField(edit kind: Kind) {
  <div class="form-field">
    <div class="segmented" role="group" aria-label="Kind">
      for choice in Kind.all {
        <button type="button" aria-pressed={@kind == choice} on.click={@kind = choice}>
          <Icon name={icon_of(choice)} class="wide-only"/>{choice.label}
        </button>
      }
    </div>
    <small class="muted">{about(@kind)}</small>
  </div>
}

pub view OwnAddressField(kind: Kind, is_new: Bool, mistake: Mistake?, edit text: Text) {
  live error = error_in(mistake, :address)
  live hint = if is_new {
    "Make one up. Nothing is really sent."
  } else {
    "If you change it, links to the old address stay as they are."
  }

  <div class="form-field">
    <label for="entry-address">
      if kind is :catch_all { "Domain" } else { "Address" }
    </label>
    <input
      id="entry-address"
      autofocus
      autocomplete="off"
      autocapitalize="none"
      spellcheck="false"
      aria-invalid={@error is not none}
      value={edit @text}
    />
    <Hint hint={@hint} error={@error}/>
  </div>
}

pub view NoteField(kind: Kind, edit note: Text) {
  <label>
    if kind is :mailbox { "Owner" } else { "Note" }
    <input autocomplete="off" value={edit @note}/>
  </label>
}

pub view TargetsField(kind: Kind, mistake: Mistake?, edit list: ListDraft) {
  <AddressListField
    id="entry-targets"
    field={:targets}
    label={targets_label(kind)}
    hint="Pick, type or paste addresses."
    error={error_in(mistake, :targets)}
    suggestions={@known}
    list={edit @list}
  />
}

pub view KeepsCopyField(edit keeps_copy: Bool) {
  <label>
    <input type="checkbox" checked={edit @keeps_copy}/>
    "Keep a copy of what’s forwarded"
  </label>
}

pub view PolicyField(edit policy: Policy) {
  <label>
    "Who may send to it"
    <select value={edit @policy}>
      for choice in Policy.all { <option value={choice.name}>{choice.label}</option> }
    </select>
  </label>
}

pub view SendersField(mistake: Mistake?, edit list: ListDraft) {
  live suggestions = @domains + @known

  <AddressListField
    id="entry-senders"
    field={:senders}
    label="Senders"
    hint="For a whole domain, write *@shop.example."
    error={error_in(mistake, :senders)}
    suggestions={@suggestions}
    list={edit @list}
  />
}

fn error_in(mistake: Mistake?, field: Field) -> Text? {
  if mistake is some(found) and found.field == field { found.message } else { none }
}
