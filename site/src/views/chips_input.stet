// A MultiSelect of plain texts, with three workarounds for what that widget doesn't do.
import widgets/combobox { MultiSelect, Option }

// Enter takes the first of `suggestions`, unless nothing is typed. Those that are already chips are
// left out, apart from `pinned`. `on.correct` is given the chip that has been put back in the field
// to be corrected, and none once there's no such chip.
pub view ChipsInput(
  id: HtmlName,
  chips: [Text],
  typed: Str,
  suggestions: [Text],
  pinned: Text?,
  is_invalid: Bool,
  on.type: Text,
  on.change: List<Text>,
  on.correct: Text?,
) {
  var undrawn_chip: Text? = none
  live options =
    suggestions.map(text => if pinned == text { pinned_option(text) } else { option_of(text) })

  // MultiSelect doesn't say which chip is being corrected. It's the one that stops being drawn
  // while it's still chosen.
  fn watch_chip(text: Text) {
    if @undrawn_chip == text { @undrawn_chip = none }
    on_exit(() => if chips.has(text) { @undrawn_chip = text })
    await until false
  }

  // Every chip stops being drawn when the whole field goes, but this has stopped by then.
  task tell_of_correction {
    restart on @undrawn_chip

    on.correct(@undrawn_chip)
  }

  <MultiSelect
    id={id}
    allows_custom={true}
    chosen={chips.map(option_of)}
    options={if typed.is_blank() { behind_nobody(@options, chips) } else { @options }}
    no_options=""
    spellcheck="false"
    autocapitalize="none"
    aria-invalid={is_invalid}
    on.search={on.type(value)}
    on.change={on.change(value.filter(it => it != nobody).map(it => it.label))}
  >
    view chip(option) {
      <span class="entered" on.mount={await watch_chip(option.label)}>{option.label}</span>
    }
    view row(option) {
      if option == nobody { <span class="nobody"></span> } else { {option.label} }
    }
  </MultiSelect>
}

fn option_of(text: Text) -> Option { Option { value: text, label: text } }

// MultiSelect leaves out an option whose value is a chip's, so this has a value that no chip has.
fn pinned_option(text: Text) -> Option { Option { value: "typed {text}", label: text } }

// MultiSelect always highlights its first option, and Enter takes that. So while nothing is typed,
// the first is this one, which style.css hides and which adds nobody.
const nobody = Option { value: "", label: "" }

// By itself, `nobody` would open a list with nothing to see in it.
fn behind_nobody(options: [Option], chips: [Text]) -> List<Option> {
  unchosen = options.filter(option => not chips.has(option.value))
  if unchosen.is_empty() { [] } else { [nobody] + unchosen }
}
