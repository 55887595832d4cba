// The whole address book, as a table.
import fields
import icons { Icon }
import extra/data_table { DataTable }
import ../editing
import ../question
import ../rules/address { Address }
import ../rules/book { Entry, Link }
import ../rules/problems { Problem, problems_in }
import ../rules/routing { is_missing }
import ../saved
import ../words
import ./book_actions { BookActions }
import ./kind_icon { icon_of }

// The table sorts and searches by these texts.
pub data Row { address: Text, kind: Text, note: Text, targets: Text, senders: Text }
pub Row is fields.Fields

fn row_of(address: Address, entry: Entry) -> Row {
  Row {
    address: "{address}",
    kind: entry.kind.label,
    note: entry.note,
    targets: entry.targets.map(target => "{target}").join(" "),
    senders: words.who_may_send(entry.restriction),
  }
}

pub view BookScreen() {
  live rows = saved.book.entries.map((address, entry) => row_of(address, entry))
  live columns = [
    data_table.column("address", "Address", also_shows: ["note"]),
    data_table.column("kind", "Kind", filter: true),
    data_table.column("targets", "Passes mail to", sortable: false),
    data_table.column("senders", "Senders"),
    data_table.actions_column("Actions", width: 130),
  ]
  live table = data_table.table(@rows, row => row.address, @columns, default_sort: "address")

  <div class="book">
    <header>
      <h2 class="verdict">
        {saved.book.entries.size.with_noun("address", "addresses")}
        <small>", kept in this browser"</small>
      </h2>
      <BookActions/>
    </header>
    <Attention problems={problems_in(saved.book)}/>
    <DataTable table={@table} label="Address book" empty="There are no addresses yet.">
      view cell(row, field) {
        address = Address.read(row.address) else return
        entry = saved.book.entries.get(address) else return
        match field {
          "address" => <span class="named">
            <strong>{row.address}</strong><small>{row.note}</small>
          </span>
          "kind" => <span class="kind"><Icon name={icon_of(entry.kind)}/>{row.kind}</span>
          "targets" => <Targets address={address} entry={entry}/>
          "senders" => <span class.muted={entry.restriction is :anyone}>{row.senders}</span>
          else => <RowButtons address={address}/>
        }
      }
    </DataTable>
  </div>
}

view Targets(address: Address, entry: Entry) {
  <span class="targets">
    for target in entry.targets key target {
      <button
        class="small target"
        class.absent={is_missing(saved.book, target)}
        aria-label="Preview removing {address} → {target}"
        data-tip="What if this link went?"
        on.click={editing.preview(:link(Link { from: address, to: target }))}
      >
        if target.domain == address.domain { "{target.name}@" } else { "{target}" }
        <Icon name={icons.scissors}/>
      </button>
    }
    if entry.kind is :mailbox and not entry.targets.is_empty() {
      <small>
        if entry.keeps_copy { "and keeps a copy" } else { "and keeps no copy" }
      </small>
    }
  </span>
}

view RowButtons(address: Address) {
  <span class="buttons">
    <button
      class="ghost icon"
      aria-label="Follow mail to {address}"
      data-tip="Follow mail sent here"
      on.click={question.follow_mail_to(address)}
    >
      <Icon name={icons.send}/>
    </button>
    <button
      class="ghost icon"
      aria-label="Edit {address}"
      data-tip="Edit"
      on.click={editing.edit_address(address)}
    >
      <Icon name={icons.pencil}/>
    </button>
    <button
      class="ghost icon"
      aria-label="Preview removing {address}"
      data-tip="What if this address went?"
      on.click={editing.preview(:address(address))}
    >
      <Icon name={icons.trash_2}/>
    </button>
  </span>
}

view Attention(problems: [Problem]) {
  if not problems.is_empty() {
    <details class="attention" open={problems.size <= 4}>
      <summary>"{problems.size.with_noun("thing needs", "things need")} a look"</summary>
      <ul>
        for index, problem in problems key index {
          <li>
            <span>"{words.problem(problem)}. "</span>
            <button class="link" on.click={question.follow_mail_to(problem.start())}>
              "Show me"
            </button>
          </li>
        }
      </ul>
    </details>
  }
}
