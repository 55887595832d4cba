import icons
import ../rules/book { Kind }

// An address that doesn't exist has no kind.
pub fn icon_of(kind: Kind?) -> icons.Drawing {
  match kind {
    some(:mailbox) => icons.inbox
    some(:alias) => icons.at_sign
    some(:group) => icons.users
    some(:catch_all) => icons.funnel
    none => icons.circle_question_mark
  }
}
