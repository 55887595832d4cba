// A field for an address, which suggests some.
import widgets/combobox { Combobox }
import ../rules/address { Address }

const most_suggestions = 100

pub view AddressField(
  id: HtmlName,
  label: Str,
  text: Str,
  suggestions: [Address],
  hint: Str,
  on.input: Text,
) {
  var is_typing = false

  live all = suggestions.map(address => "{address}")
  live wanted = text.trim().lower_ascii()

  // The list narrows as someone types, and gets out of the answer's way once they've finished.
  live options = if @is_typing {
    @all.filter(option => option.contains(@wanted) and option != @wanted)
  } else {
    @all
  }

  <div class="field">
    <label for={id}>{label}</label>
    <Combobox
      id={id}
      text={text}
      options={@options.first_items(most_suggestions)}
      no_options=""
      placeholder={hint}
      spellcheck="false"
      autocapitalize="none"
      popup_class="suggestions"
      on.input={
        @is_typing = true
        on.input(value)
      }
      on.pick={
        @is_typing = false
        on.input(value)
      }
      on.focus={@is_typing = false}
    >
      view row(option) { {option} }
    </Combobox>
  </div>
}
