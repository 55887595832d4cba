// A field for several addresses, which can be picked, typed or pasted.
import widgets/combobox { MultiSelect, Option }
import ../rules/draft { Field, Typing }

const most_suggestions = 50

// MultiSelect always highlights its first option, and Enter takes that. So while nothing is typed,
// the first is this one, which isn't shown and adds nobody.
const nobody = Option { value: "", label: "" }

pub view AddressListField(
  id: HtmlName,
  field: Field,
  label: Str,
  hint: Str,
  error: Str?,
  suggestions: [Text],
  edit texts: List<Text>,
  on.typing: Typing,
) {
  var typing = Typing {}
  live matches = suggestions.filter(text => text.contains(@typing.text.trim().lower_ascii()))
  live typed = field.address_in(@typing.text).map(address => "{address}")
  live others = @matches.filter(text => @typed != text)

  // Enter takes the first option, so a whole address goes ahead of any others that contain it. Its
  // value is one that no chip has, or MultiSelect would leave it out when it's already in the list.
  live options = if @typed is some(whole) and not @others.is_empty() {
    [Option { value: "typed {whole}", label: whole }] + options_of(@others)
  } else {
    options_of(@matches)
  }

  live offered = @options.first_items(most_suggestions)

  task tell_of_typing {
    restart on @typing

    on.typing(@typing)
  }

  // MultiSelect doesn't say which chip it has put back in the field to be corrected. It's the one
  // that stops being drawn while it's still chosen.
  fn watch_chip(text: Text) {
    if @typing.corrects == text { @typing.corrects = none }
    on_exit(() => if @texts.has(text) { @typing.corrects = text })
    await until false
  }

  <div class="form-field">
    <label for={id}>{label}</label>
    <MultiSelect
      id={id}
      allows_custom={true}
      chosen={options_of(@texts)}
      options={if @typing.text.is_blank() { behind_nobody(@offered, @texts) } else { @offered }}
      no_options=""
      spellcheck="false"
      autocapitalize="none"
      aria-invalid={error is not none}
      on.search={@typing.text = value}
      on.change={@texts = field.once_each(value.filter(it => it != nobody).map(it => it.label))}
    >
      view chip(option) {
        <span class="entered" on.mount={await watch_chip(option.label)}>{option.label}</span>
      }
      view row(option) {
        if option == nobody { <span class="nobody"></span> } else { {option.label} }
      }
    </MultiSelect>
    <Hint hint={hint} error={error}/>
  </div>
}

fn options_of(texts: [Text]) -> List<Option> {
  texts.map(text => Option { value: text, label: text })
}

// By itself, `nobody` would open a list with nothing to see in it.
fn behind_nobody(options: [Option], chosen: [Text]) -> List<Option> {
  unchosen = options.filter(option => not chosen.has(option.value))
  if unchosen.is_empty() { [] } else { [nobody] + unchosen }
}

pub view Hint(hint: Str, error: Str?) {
  if error is some(message) {
    <small class="danger" role="alert">{message}</small>
  } else {
    <small class="muted">{hint}</small>
  }
}
