// What can be done to the book as a whole.
import icons { Icon }
import ../changes
import ../editing
import ../saved

pub view Toolbar() {
  <div class="row end toolbar">
    <button class="ghost" aria-label="Undo" disabled={not saved.can_undo} on.click={changes.undo()}>
      <Icon name={icons.undo}/><span class="wide-only">"Undo"</span>
    </button>
    <button class="ghost" aria-label="Redo" disabled={not saved.can_redo} on.click={changes.redo()}>
      <Icon name={icons.redo}/><span class="wide-only">"Redo"</span>
    </button>
    <button aria-label="Add an address" on.click={editing.add_address()}>
      <Icon name={icons.plus}/><span class="wide-only">"Add an address"</span>
    </button>
  </div>
}
