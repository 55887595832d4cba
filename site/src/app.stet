import icons { Icon }
import widgets/dialog
import widgets/shortcuts { Command }
import widgets/tabs
import widgets/toasts
import widgets/tooltips
import ./changes
import ./editing
import ./planning
import ./saved
import ./tracing
import ./views/plan_sheet { PlanSheet }
import ./views/removal_preview { RemovalPreview }
import ./views/toolbar { Toolbar }
import ./question { Screen }
import ./views/book_screen { BookScreen }
import ./views/editor { Editor }
import ./views/follow_screen { FollowScreen }
import ./views/trace_screen { NoLongerAMailbox, TraceScreen }

type Shortcut = undo | redo

view Page() {
  var listener = shortcuts.Listener()
  live commands = [
    Command { id: Shortcut.undo, label: "Undo", keys: "mod+z" },
    Command { id: Shortcut.redo, label: "Redo", keys: "mod+shift+z" },
  ]

  fn press(key: KeyEvent) {
    match @listener.press(key, @commands) {
      some(:undo) => changes.undo()
      some(:redo) => changes.redo()
      none => {}
    }
  }

  <div class="app" on.keydown={press(event)}>
    <header class="masthead">
      <h1><Icon name={icons.mail_question_mark}/>"Why did I get this?"</h1>
      <tabs.Tabs
        id="screens"
        aria-label="Screens"
        items={Screen.all}
        selected={question.screen}
        on.select={question.go_to(value)}
      >
        view label(screen) { {screen.label} }
      </tabs.Tabs>
      <Toolbar/>
    </header>
    <main>
      if saved.is_unreadable {
        <p class="alert warning">
          "The address book that was saved here couldn’t be read, so this is the example."
        </p>
      }
      <tabs.Panel id="screens" class="screen">
        match question.screen {
          :follow | :trace if saved.book.entries.is_empty() => <EmptyBook/>
          :follow => <FollowScreen/>
          :trace => <TraceScreen/>
          :book => <BookScreen/>
        }
      </tabs.Panel>
    </main>
    if editing.previewed is some(removal) { <RemovalPreview removal={removal}/> }
    if planning.mail is some(mail) { <PlanSheet mail={mail}/> }
    if editing.draft is some(draft) { <Editor start={draft}/> }
    <dialog.ConfirmDialog/>
    <toasts.ToastList/>
    <tooltips.Tooltips/>
  </div>
}

view EmptyBook() {
  if question.screen is :trace and tracing.mailbox is some(gone) {
    <NoLongerAMailbox address={gone}/>
  }
  <div class="empty">
    <p>
      "The address book is empty. Start with a mailbox, and then add the aliases and groups that feed it."
    </p>
    <button class="primary" on.click={editing.add_address()}>"Add the first address"</button>
  </div>
}
