// A field for an address, which suggests some.
import widgets/combobox { Combobox }
import ../rules/address { Address }

const most_suggestions = 100

pub view AddressField(
  id: HtmlName,
  label: Str,
  text: Str,
  suggestions: [Address],
  hint: Str,
  on.input: Text,
) {
  live all = suggestions.map(address => "{address}")
  live wanted = text.trim().lower_ascii()

  // Once the field holds a whole address, the list is for choosing another.
  live matches = @all.filter(option => option.contains(@wanted))
  live options = if @all.has(@wanted) or @matches.is_empty() and Address.read(text) is not none {
    @all
  } else {
    @matches
  }

  <div class="field">
    <label for={id}>{label}</label>
    <Combobox
      id={id}
      text={text}
      options={@options.first_items(most_suggestions)}
      no_options=""
      placeholder={hint}
      spellcheck="false"
      autocapitalize="none"
      on.input={on.input(value)}
      on.pick={on.input(value)}
    >
      view row(option) { {option} }
    </Combobox>
  </div>
}
