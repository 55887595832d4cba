// Keeping the whole book in a file, and swapping it for another.
import browser
import icons { Icon }
import json
import uploads { FileButton }
import widgets/dialog
import widgets/menus { Menu, MenuItem }
import widgets/toasts
import ../example { example_book }
import ../question
import ../rules/book { Book }
import ../saved

pub view BookActions() {
  <div class="row">
    <FileButton
      class="ghost"
      accept=".json,application/json"
      multiple={false}
      on.files={for file in value { open(file) }}
    >
      <Icon name={icons.folder_open}/>"Open a file"
    </FileButton>
    <button
      class="ghost"
      on.click={Files.download(File([json.pretty(json.encode(saved.book))], "address-book.json"))}
    >
      <Icon name={icons.download}/>"Download"
    </button>
    <Menu class="ghost">
      view label() { <Icon name={icons.rotate_ccw}/>"Start over" }
      <MenuItem on.click={swap_for(Book(), "an empty one")}>"With an empty book"</MenuItem>
      <MenuItem on.click={swap_for(example_book(), "the example")}>"With the example"</MenuItem>
    </Menu>
  </div>
}

action open(file: File) {
  queue if running

  text = (await Files.read_text(file)) else ""
  if json.try_decode<Book>(text) is some(book) {
    swap_for(book, Files.name(file))
  } else {
    toasts.show("{Files.name(file)} isn’t an address book from this page.", kind: :error)
  }
}

action swap_for(book: Book, name: Text) {
  queue if running

  if not saved.book.entries.is_empty() {
    detail = "Undo can bring it back, until you close or reload this page."
    if not await dialog.confirm(
      "Replace this address book with {name}?",
      detail: detail,
      accept: "Replace",
    ) {
      return
    }
  }

  saved.make(:replace(book))
  question.start_over()
}
