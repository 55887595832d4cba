// A field for several addresses, which can be picked, typed or pasted.
import ../rules/draft { Field, ListDraft }
import ./chips_input { ChipsInput }

const most_suggestions = 50

pub view AddressListField(
  id: HtmlName,
  field: Field,
  label: Str,
  hint: Str,
  error: Str?,
  suggestions: [Text],
  edit list: ListDraft,
) {
  live matches = suggestions.filter(text => text.contains(@list.typed.trim().lower_ascii()))
  live whole = field.address_in(@list.typed).map(address => "{address}")
  live others = @matches.filter(text => @whole != text)

  // Enter takes the first suggestion, so a whole address goes ahead of any others that contain it.
  live pinned: Text? = if @others.is_empty() { none } else { @whole }
  live offered = if @pinned is some(first) { [first] + @others } else { @matches }

  <div class="form-field">
    <label for={id}>{label}</label>
    <ChipsInput
      id={id}
      list={edit @list}
      suggestions={@offered.first_items(most_suggestions)}
      pinned={@pinned}
      is_invalid={error is not none}
      on.change={@list.entered = field.once_each(value)}
    />
    <Hint hint={hint} error={error}/>
  </div>
}

pub view Hint(hint: Str, error: Str?) {
  if error is some(message) {
    <small class="danger" role="alert">{message}</small>
  } else {
    <small class="muted">{hint}</small>
  }
}
