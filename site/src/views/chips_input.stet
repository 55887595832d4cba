// A MultiSelect of plain texts, with three workarounds for what that widget doesn't do.
import widgets/combobox { MultiSelect, Option }
import ../rules/draft { ListDraft }

// It keeps `list` up to date with what's typed and corrected, and leaves it to `on.change` to store
// the new chips. Enter takes the first of `suggestions`, unless nothing is typed. Those that are
// already chips are left out, apart from `pinned`.
pub view ChipsInput(
  id: HtmlName,
  edit list: ListDraft,
  suggestions: [Text],
  pinned: Text?,
  is_invalid: Bool,
  on.change: List<Text>,
) {
  var undrawn_chip: Text? = none
  live options =
    suggestions.map(text => if pinned == text { pinned_option(text) } else { option_of(text) })

  // A field that's put away and brought back has nothing typed in it.
  task start_empty { @list.typed = "" }

  // MultiSelect doesn't say which chip is being corrected. It's the one that stops being drawn
  // while it's still chosen.
  fn watch_chip(text: Text) {
    if @undrawn_chip == text { @undrawn_chip = none }
    on_exit(() => if @list.entered.has(text) { @undrawn_chip = text })
    await until false
  }

  // Every chip stops being drawn when the whole field goes, but this has stopped by then.
  task note_correction {
    restart on @undrawn_chip

    @list.being_corrected = @undrawn_chip
  }

  <MultiSelect
    id={id}
    allows_custom={true}
    chosen={@list.entered.map(option_of)}
    options={if @list.typed.is_blank() { behind_nobody(@options, @list.entered) } else { @options }}
    no_options=""
    spellcheck="false"
    autocapitalize="none"
    aria-invalid={is_invalid}
    on.search={@list.typed = value}
    on.change={on.change(value.filter(it => it != nobody).map(it => it.label))}
  >
    view chip(option) {
      <span class="entered" on.mount={await watch_chip(option.label)}>{option.label}</span>
    }
    view row(option) {
      if option == nobody { <span class="nobody"></span> } else { {option.label} }
    }
  </MultiSelect>
}

fn option_of(text: Text) -> Option { Option { value: text, label: text } }

// MultiSelect leaves out an option whose value is a chip's, so this has a value that no chip has.
fn pinned_option(text: Text) -> Option { Option { value: "typed {text}", label: text } }

// MultiSelect always highlights its first option, and Enter takes that. So while nothing is typed,
// the first is this one, which style.css hides and which adds nobody.
const nobody = Option { value: "", label: "" }

// By itself, `nobody` would open a list with nothing to see in it.
fn behind_nobody(options: [Option], chips: [Text]) -> List<Option> {
  unchosen = options.filter(option => not chips.has(option.value))
  if unchosen.is_empty() { [] } else { [nobody] + unchosen }
}
