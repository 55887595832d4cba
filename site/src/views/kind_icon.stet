import icons
import ../rules/address { Address }
import ../rules/book { Book, Kind }
import ../rules/routing { drops_tag }

pub fn icon_of(kind: Kind) -> icons.Drawing {
  match kind {
    :mailbox => icons.inbox
    :alias => icons.at_sign
    :group => icons.users
    :catch_all => icons.funnel
  }
}

pub fn icon_at(book: Book, address: Address) -> icons.Drawing {
  if book.entries.get(address) is some(entry) { return icon_of(entry.kind) }
  if drops_tag(book, address) { icons.tag } else { icons.circle_question_mark }
}
