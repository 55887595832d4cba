// Keeping the whole book in a file, and swapping it for another.
import browser
import icons { Icon }
import json
import uploads { FileButton }
import widgets/dialog
import widgets/menus { Menu, MenuItem }
import widgets/toasts
import ../changes
import ../example { example_book }
import ../rules/book { Book }
import ../rules/book_file { Unreadable, read_book }
import ../saved

pub view BookActions() {
  <div class="row">
    <FileButton
      class="ghost"
      accept=".json,application/json"
      multiple={false}
      on.files={for file in value { open(file) }}
    >
      <Icon name={icons.folder_open}/>"Open a file"
    </FileButton>
    <button
      class="ghost"
      on.click={Files.download(File([json.pretty(json.encode(saved.book))], "address-book.json"))}
    >
      <Icon name={icons.download}/>"Download"
    </button>
    <Menu class="ghost">
      view label() { <Icon name={icons.rotate_ccw}/>"Start over" }
      <MenuItem on.click={swap_for(Book(), "an empty one")}>"With an empty book"</MenuItem>
      <MenuItem on.click={swap_for(example_book(), "the example")}>"With the example"</MenuItem>
    </Menu>
  </div>
}

action open(file: File) {
  queue if running

  text = (await Files.read_text(file)) else ""
  book = read_book(text) catch why {
    toasts.show(refusal(Files.name(file), why), kind: :error)
    return
  }

  swap_for(book, Files.name(file))
}

fn refusal(file: Str, why: Unreadable) -> Text {
  match why {
    :not_a_book => "{file} isn’t an address book from this page."
    :unknown_field(name, entry) => "{file} wasn’t opened, since {entry else "it"} has a field that this page doesn’t know: “{name}”."
  }
}

action swap_for(book: Book, name: Text) {
  queue if running

  if not saved.book.entries.is_empty() {
    detail = "Undo can bring it back, until you close or reload this page."
    if not await dialog.confirm(
      "Replace this address book with {name}?",
      detail: detail,
      accept: "Replace",
    ) {
      return
    }
  }

  changes.make(:replace(book))
}
