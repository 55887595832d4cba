# Why Did I Get This

This page explains who gets a mail message, who never does, and why. It's for a mailbox team that's asked something like "Why do I still get mail for the old sales address?" You describe your mailboxes, aliases, groups, forwarding rules, sender restrictions and catch-alls in an address book. The page then follows a message through them, and shows what a change would do before you make it.

It runs in the browser with no server, and sends no mail. It's written in Stet, whose pages are experimental, and has only been tried in Chromium.

## Try it

Run this in the project's folder, and open http://127.0.0.1:8080.

    stet run --watch

A first visit opens on an example company. If you've changed that, go to **Address book**, choose **Start over**, **With the example** and **Replace**, and reload the page.

### Find why Maya gets the old sales mail, and stop it

1. The page is following a message from buyer@shop.example to sales@oldfinch.example. It says "3 mailboxes get it, with 2 bounces and 1 loop."
2. Under "Gets it", click **Maya Lindqvist** to see her two routes. The old address is an alias for sales@finch.example. That group includes europe, which includes Maya. It also includes Tom, who forwards his mail to her. So taking her out of europe wouldn't be enough.
3. Click **Stop this mail…**, under her routes. This opens a plan to remove both links, europe → maya and tom → maya. It says "Maya Lindqvist (maya@finch.example) would no longer get mail sent to sales@oldfinch.example."
4. Read the plan's preview to see what else would change. Maya would stop getting mail sent to five addresses, and Tom would start to keep his own. The plan also suggests cutting the old address off from sales, but 3 other mailboxes would then lose mail.
5. Click **Remove the links**. Now Tom, Ravi and Inês get the message, and Maya is under "Never gets it". **Undo**, or Ctrl+Z, brings both links back.

### What else it does

- **Follow a message** takes any sender and address. It shows the deliveries, bounces and loops on a map, all at once or hop by hop. You can copy a row's routes for a reply.
- **Trace back a mailbox** lists every address that feeds it. Its rows offer "Stop this mail…" too.
- **Address book** lists every entry, and flags dead links, empty groups and loops. The book is kept in the browser, and you can download it or open one from a file.
- Click a link on a map, or any pair of scissors, to preview who'd be affected if it went. Editing or removing an address gets the same preview.

## An address book's file

A book is a JSON file with an entry for each address. Save this one as book.json, go to **Address book**, choose **Open a file**, and then **Replace**.

```json
{
  "entries": {
    "ann@a.example": {"kind": "mailbox", "note": "Ann Lee"},
    "bo@a.example": {"kind": "mailbox", "targets": ["ann@a.example"], "keeps_copy": false},
    "team@a.example": {
      "kind": "group",
      "targets": ["ann@a.example", "bo@a.example"],
      "restriction": {"all_but": ["*@spam.example"]}
    },
    "hello@a.example": {"kind": "alias", "targets": ["team@a.example"]},
    "*@a.example": {"kind": "catch_all", "targets": ["ann@a.example"]}
  }
}
```

Follow a message to hello@a.example, and the page says "1 mailbox gets it." That's Ann, by two routes.

| Field | What it holds | If it's left out |
|-|-|-|
| `kind` | `"mailbox"`, `"alias"`, `"group"` or `"catch_all"`. A catch-all's address is `*@domain`. | The file is refused. |
| `note` | A mailbox's owner, or what any other address is for. | There's no note. |
| `targets` | The addresses that it passes mail to. Each of those is a *link*. | It has no links. |
| `keeps_copy` | Whether a mailbox that forwards keeps the mail too. | It keeps a copy. |
| `restriction` | `"anyone"`, `{"only": [...]}` or `{"all_but": [...]}`, with senders' addresses or `*@domain`. | Anyone may send to it. |

## Its rules

A real mail server may have different ones.

### Rules that always hold

- Each mailbox is counted once, and its different routes can be inspected.
- A catch-all applies only when no exact address exists, and there's no tag to drop. So it takes a link to a name that doesn't exist. It doesn't take mail that an address refuses, or that an empty group can't pass on, and that branch bounces.
- A branch stops when it comes back to an address that it has been through, and the others carry on.
- A restriction checks the original sender, at every hop. `*@domain` covers that domain, but not its subdomains.
- No recipient, bounce or feeding address is left out of an answer, however many routes there are. A loop is listed exactly when the message runs into one.
- Previews and plans cover every sender, whoever is in From.
- While the form or a plan is working out an answer, it says that it's catching up, and shows no earlier one.
- Two different mailboxes never read the same in an answer.

### Addresses and tags

- Capitals don't matter in an address, but dots do.
- A name, with its tag, can't have a space, a control character, anything outside ASCII such as `ê`, or any of `! " % ( ) , / : ; < > ? @ [ \ ]`. It can't start with a dot, or be longer than 64 characters.
- A *tag* runs from a name's first `+` up to the `@`, and may be just the `+`. A name that starts with `+` has no tag, whatever follows. The address without its tag is the *plain address*.
- A tag is saved with its address, in lower case like the rest. A sender's tag matters in a restriction.
- Mail for a tagged address with no entry of its own goes on to its plain address, if that's a mailbox, alias or group in the book. This comes before a catch-all, both in To and at the end of a link. If neither has an entry, the tagged address is unknown. So is `*+x@domain`, since a catch-all is none of those three.
- Dropping the tag is a hop of its own, worded "has a tag, so it goes to". Such an address isn't shown as missing, and a link to it isn't dead. "Create it" gives it an entry of its own.
- Tracing back and previews list a tagged address only if the book mentions it. Otherwise its plain address speaks for it. The book *mentions* its entries and all that they link to, whether or not that exists, but not the senders in its restrictions.

### Routing

- The book is the whole world, so an unknown address with no catch-all bounces. Add an outside person as a mailbox.
- Links don't follow an address that's renamed or removed. They go on pointing at the old one.
- Falling to a catch-all and dropping a tag can't be removed, so they have no scissors. A catch-all's own links can be.
- A mailbox that keeps no copy, and loses its last forwarding rule, starts to keep its mail. The preview says so.
- Groups that contain each other can have millions of routes. A message has *too many routes* once its branches have made 2,000 stops between them, and one list of 2,000 people is enough for that. Each address then passes on only its first copy, though one branch that runs into a loop is followed to its end. When routes are left out, the page says "at least" of routes, loops and hops, and a preview or a plan warns that its "Still gets" may be short. Nothing else in a plan is affected.

### How answers are worded

- Wherever a mailbox is named by its owner, its address is shown too, and a screen reader says both. A mailbox with no owner shows its address once.
- Loops and hops use just the name before the @, or "catch-all", unless the book mentions another address that would read the same.
- A mailbox is only said to forward a message that it really gets and accepts. If the message is refused there or on the way, that's the reason given.
- Copied routes begin "Not delivered to ADDRESS: REASON." exactly when they end in a bounce, or at a mailbox that doesn't get or keep that mail. ADDRESS is where they end, which for a catch-all is `*@domain`. If their row says "at least", they end with "There may be more routes than these." A loop's text has neither line.

### The maps

- A map of more than 400 links isn't drawn, though its lists are.
- A box cuts a long address short, unless two boxes would then read alike.
- Scissors take the pointer ahead of any line beneath them, and a link's line can be clicked elsewhere. Where two pairs overlap, the pair that's on show keeps the pointer. So a hidden pair that covers its middle doesn't take the pointer on the way there, and nor does a line that crosses its own.

### Tracing back

- A first look at tracing, or the first in a newly opened book, starts on the mailbox that was chosen last, or Maya if none was. If the book lacks that one, it starts on the book's first.
- When the form renames the mailbox that's being traced, the trace goes with it, and so it does on Undo and Redo.
- If the mailbox goes in any other way, or becomes another kind, the page says "ADDRESS is no longer a mailbox." It traces nobody until another is chosen or that address is a mailbox again. Another tab's rename counts as another way, and so does undoing the opening of a book.
- "Why does Maya get old sales mail?" is only offered while maya is a mailbox.

### Previews

- "Still gets" has the mail that arrives now by way of a link or an address that the change takes out, and would still arrive after the whole change. Renaming counts as removing the old address, and the form's other edits add nothing to the list.
- "Causes" and "Puts an end to" name one shortest loop through each link that's gained or lost, whatever other loops it touches, and no loop twice. Here falling to a catch-all and dropping a tag count as links. Restrictions are ignored, so a preview doesn't warn when lifting one lets mail go round a loop that it used to block.
- A preview may be slow where a book names hundreds of senders. The scissors' preview may hold the page up while it's worked out, in a large book with dozens of senders.

### The form

- Any answer that the form shows is of what Save would do at that moment. So it takes in what's still being typed, corrected or erased in a list. If Save would refuse that text, it says "Once the form is right…", and the field shows no error for the text until it's entered.
- The preview follows a pause in typing, and Save doesn't wait for it.
- A whole address that's typed into a list is the one that's saved, unless another suggestion is clicked, or reached with the arrow keys. Enter adds it whether or not it's in the book, and never twice. `ines@finch.ex` counts as whole, and so does `@finch.example` in Senders.
- With less than a whole address, Enter takes the highlighted suggestion. With nothing typed, none is highlighted, and Enter only adds one that the arrow keys have moved to.
- Escape cancels the form at once, as Cancel does, unless it has suggestions to close.
- If another tab changes or removes an entry while its form is open, the form says so, and isn't saved until "Use this form instead" is chosen.

### Plans

- A plan is for one address and one other mailbox. A route counts only if some one sender's mail is delivered along all of it, without going round a loop.
- There's no "Stop this mail…" for a mailbox's own address, or for a tagged address that goes straight to it. If another tab makes that true of an open plan, it stays open, since the mail still arrives, and says that it has nothing to suggest.
- It first suggests "At the mailbox", the last removable link of every route, and starts as that. Next comes "At the address", the first removable link of every route, and then "In between", each link that's enough by itself. No set of links is offered twice. Each has two counts from its "Stops getting": other mailboxes, and this mailbox's addresses, where "any unknown name" counts as one.
- Links are written in full, in the alphabetical order of their two whole addresses. A catch-all's is `*@domain`, so it comes first.
- A plan says "would no longer get" exactly when, without its links, no sender's mail to the address is delivered to the mailbox. It then marks "Not needed" on each link that could be put back by itself. Otherwise it says from whom the mail would still come, and shows a route that's as short as any sender's.
- "Remove the links" only needs a link to remove, and doesn't wait for the preview. One Undo takes it back.
- "Copy as text" waits for the preview. It has the verdict, each link, any route that's left and all of the preview. "Copied." covers neither the verdict nor the buttons at the bottom.
- Cancel, Escape and a click outside close a plan, and it isn't kept.
- If another tab changes the book, a plan is worked out again. A link that has gone leaves it, and doesn't rejoin it if it comes back. A plan that has yet to show its first links starts from the newer book. If the book no longer delivers that mail from anyone, the plan closes, with a notice that stays until it's dismissed.

### The address book, files and Undo

- The address book counts loops that share an address as one.
- "Show me" keeps the sender that's in From. If that sender is refused first, the lists show the refusal, and not the dead link or loop.
- A book from a file or from the browser is checked as it's read. It's refused if it links to a wildcard, has one link twice, or has a catch-all that isn't at a wildcard or a wildcard that isn't a catch-all.
- A file is also refused if it has a field that the page doesn't know, at any depth. The page names the first one, and its address if it's in an entry. The book that's kept in the browser isn't refused for that.
- Undo goes back 200 changes. A reload, or a change in another tab, clears it.
- A browser can't lock its storage, so if two tabs save within a few milliseconds, one change may be lost.

## What's proved

The compiler proves these for every address book, sender and address.

- **Recipients.** A mailbox is listed as getting a message, once, exactly when this sender's mail has a way to it and it keeps that mail. So no loop or bounce elsewhere can cost it a delivery. Every other mailbox is listed as never getting it, once, and for a reason that's true.
- **Routes.** Each delivery, bounce and feeding address has at least one route. Each of those is real, is listed once, and doesn't go round a loop. If a restriction stops the sender on the way, tracing back shows the routes that there would be with no restrictions. None is missing unless there really are too many routes, and the answer then says so.
- **Loops.** No route goes on past a repeated address, and following a message always ends. Each loop that's listed is one that the message runs into. None is missing unless there are too many routes, and even then at least one is listed.
- **Catch-alls.** One gets a message exactly when it comes to a name at its own domain that doesn't exist, and has no plain address to go to. A new one takes no mail away from anyone.
- **Tags.** An address's plain address is the one that its rule gives. A tagged address with no entry of its own reaches exactly the mailboxes that its plain address does. If that's a mailbox, alias or group, the mail goes there next, and nowhere else. The rules for tags affect no route if neither the book nor To has a tagged address.
- **Restrictions.** An address that refuses the sender neither keeps the message nor passes it on.
- **Bounces.** An address is listed as bouncing, once and with the right reason, exactly when the message gets there, and is neither kept nor passed on.
- **Tracing back** agrees with following forward. It lists each address that the book mentions and that leads to the mailbox, once, and no other. One is said to feed the mailbox exactly when this sender's mail gets there and is kept, and otherwise its reason is true. A tagged address with no entry feeds it exactly when its plain address does, and any other unknown name exactly when its catch-all does.
- **Previews.** "Stops getting" and "Starts getting" have exactly the mail that would be lost and gained, from every sender and to every address. So each "when", "unless" and "other than" takes in just the right senders. Only addresses that the book mentions, before or after the change, are listed. Any other is covered by its plain address if the book mentions that, and otherwise by "any unknown name". A mailbox has one row in a list, with each address once.
- **A preview's loops.** Ignoring restrictions, each loop that it names is really made or broken, and each link that's gained or lost on a loop is on one that it names.
- **"Still gets"** has only the mail that its rule gives. It has all such mail to the addresses that the book mentions before or after, unless some message has too many routes, and it then warns of that.
- **A plan's verdict** is "would no longer get" exactly when its rule says. If the plan stops mail that arrives now, a link is "Not needed" exactly when the mail would stay stopped with just that link put back. If the mail would still arrive, the "when" or "unless" takes in just the right senders, and some sender's mail would be delivered along the route that's shown. None of this depends on how many routes there are.
- **A plan's suggestions** each stop the mail, and have no link that isn't needed. There are none exactly when the book delivers that mail from nobody, or no set of links could stop it, and those two are told apart. The first is "At the mailbox", with just the last removable link of every route. The set of every route's first removable link is offered, and is just what "At the address" has. Each link that's enough by itself is offered too.
- **Short names.** Two different addresses never get the same short name for a loop or a hop, if the book mentions either.
- **Changes.** Removing a link takes out that link, and leaves every kind, owner, restriction, kept copy and other link. It sends mail to nobody new, other than the mailbox that it came from. The same goes for a plan's links together, and they never cost a mailbox the mail for its own address. Saving, renaming or removing an entry leaves every other entry as it was.
- **The form** saves the address, kind, note, members, kept copy and senders that it holds, with none dropped or added. It's refused if another entry has its address, or if its own entry has changed since it was opened. Any other form with nothing wrong in it is accepted.

The proofs cover how an answer is worked out, once a text has been read as an address. They don't rule out a panic, or a book that's too large to work through.

## What's only tested

Every rule that isn't named above is only tested. That includes whether the page asks the right question, and all that it words and draws, down to the heading over each of a preview's lists. Many tests run on generated books, clicks and keys, and some compare with a plain model that calls none of the routing code. Others try a phone's width, 2,000 mailboxes, and 25 groups that all contain each other.

These are close to what's proved, but are only tested:

- No loop is listed twice, and the shortest routes come first. With too many routes, though, a loop's route may not be the shortest way into it.
- A condition's words mean the right senders, and the hop-by-hop story tells the right moves.
- The address book flags the right dead links, empty groups and loops. A preview causes or ends the right dead links and empty groups, and each of its loops is a shortest one, named once.
- Taking out one link gets the same preview from the form as from the scissors.
- The form is filled from its entry, turns what's typed into members and senders, and reads a catch-all's domain.
- A plan's route that's left is a shortest one. Its suggestions have the right counts and order, and no set is offered twice. The page previews and removes the links that it lists.
- Two mailboxes never read the same, and a name stays short when it can.

test/typing.mjs times the form's letters and a plan's frames in Chromium, with 1,000 mailboxes. site/src/readme.tests follows this file's two examples.

## The code

    stet test              # runs the tests
    stet test --scripts    # also times the form and a plan
    stet prove             # proves the claims
    stet release           # writes the site to site/dist

| In site/src | What it has |
|-|-|
| rules/ | The rules and their claims, with no page in them. Start at routing.stet, and then journey.stet and outcome.stet. A preview starts at preview.stet, and a plan at plan.stet and suggestions.stet. The plain model is model.tests. |
| saved.stet, changes.stet | The book and its history, and the one way to change them. |
| question.stet, tracing.stet | What's being asked, and which mailbox is traced. |
| editing.stet, planning.stet | A change that's being considered, and the open plan. |
| catching_up.stet | How a slow answer is worked out, and kept only for its own question. |
| map/ | What a map shows, its layout and its drawing, which starts at picture.stet. |
| views/ | The screens and dialogs. |
| words.stet, plan_text.stet, example.stet | Shared sentences with the claim about short names, a plan as text, and the example company. |

The page uses Stet's look, data_table, zoomable, undo, uploads, icons, tabs, dialog, menus, toasts, tooltips, shortcuts and combobox. It leaves out three parts that might have fitted. tree_view would repeat a mailbox for each of its routes, where the map shows it once. diff_view compares texts, and a preview is about who gets mail. panes would keep the map and the lists side by side on a phone, where they need to stack and scroll with the page.
