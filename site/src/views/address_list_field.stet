// A field for several addresses, which can be picked, typed or pasted.
import widgets/combobox { MultiSelect, Option }

const most_suggestions = 50

pub view AddressListField(
  id: HtmlName,
  label: Str,
  hint: Str,
  error: Str?,
  suggestions: [Text],
  edit texts: List<Text>,
) {
  var search = ""
  live matches = suggestions.filter(text => text.contains(@search.trim().lower_ascii()))

  <div class="form-field">
    <label for={id}>{label}</label>
    <MultiSelect
      id={id}
      allows_custom={true}
      chosen={options_of(@texts)}
      options={options_of(@matches.first_items(most_suggestions))}
      no_options=""
      spellcheck="false"
      autocapitalize="none"
      aria-invalid={error is not none}
      on.search={@search = value}
      on.change={@texts = value.map(option => option.value)}
    />
    <Hint hint={hint} error={error}/>
  </div>
}

fn options_of(texts: [Text]) -> List<Option> {
  texts.map(text => Option { value: text, label: text })
}

pub view Hint(hint: Str, error: Str?) {
  if error is some(message) {
    <small class="danger" role="alert">{message}</small>
  } else {
    <small class="muted">{hint}</small>
  }
}
