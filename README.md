# Why Did I Get This

A mail routing explorer. Enter made-up mailboxes, aliases, groups, forwarding rules, sender restrictions and catch-alls, and it explains who gets a message and who never does. It runs in the browser with no server, and sends no mail. It opens on an example company, where Maya still gets the old sales address's mail.

- **Follow a message.** Choose a sender and an address, and see the deliveries, bounces and loops on a map, all at once or hop by hop. Open a mailbox to see its routes, and copy them for a reply.
- **Trace back a mailbox** to every address that feeds it.
- **Click a link** on the map, or any pair of scissors, to see who'd be affected if it went. The preview covers every sender, and not just the one that's chosen. Removing or editing an address gets the same preview.
- **Stop this mail…**, in an opened row of "Gets it" or "Feeds it", plans which links to remove together, so that one address's mail no longer reaches one mailbox. It suggests links, says whether they're enough, and previews them as one change.
- **The address book** lists everything, and flags dead links and loops. It's kept in the browser, and can be downloaded or opened as a file. Ctrl+Z undoes a change.

It's written in Stet, whose pages are experimental. It has only been tried in Chromium.

    stet run --watch    # serves it at http://127.0.0.1:8080
    stet test           # runs the tests, and with --scripts times the form and a plan too
    stet prove          # proves the claims
    stet release        # writes the site to site/dist

## Its rules

These are settled. A real mail server may differ.

- Each mailbox is counted once, and its different routes can be inspected.
- A catch-all applies only when no exact address exists, and there's no tag to drop (see Tags).
- A catch-all doesn't take mail that an address refuses, or that an empty group can't pass on. The address exists, so that branch bounces. A catch-all does take a link to a name that doesn't exist.
- A restriction checks the original sender, at every hop. `*@domain` covers that domain, but not its subdomains.
- The book is the whole world, so an unknown address with no catch-all bounces. Add an outside person as a mailbox.
- A mailbox that keeps no copy, and loses its last forwarding rule, starts to keep its mail. The preview says so.
- A mailbox is only said to forward a message that it really gets and accepts. If the message is refused there or on the way, that's the reason given.
- Links don't follow an address that's renamed or removed. They go on pointing at the old one.
- A branch stops when it comes back to an address that it has been through. The others carry on.
- The form's "Still gets" has the mail that arrives now by way of any link that the form takes out, and would still arrive once the whole form is saved. Renaming counts as removing the old address. Other edits add nothing to it.
- A preview's "Causes" and "Puts an end to" name one shortest loop through each link that's gained or lost, whatever other loops it touches, and no loop twice. Falling to a catch-all and dropping a tag count as links, and restrictions are ignored. The address book counts loops that share an address as one.
- Capitals don't matter in an address, but dots do.
- A name, with its tag, can't have a space, a control character, anything outside ASCII such as `ê`, or any of `! " % ( ) , / : ; < > ? @ [ \ ]`. It can't start with a dot, or be longer than 64 characters.
- A whole address that's typed into one of the form's lists is the one that's saved, unless another suggestion is clicked, or reached with the arrow keys. Enter adds it whether or not it's in the book, and never twice. `ines@finch.ex` counts as whole, and so does `@finch.example` in Senders. With anything less, Enter takes the highlighted one. With nothing typed, none is highlighted, and Enter only adds one that the arrow keys have moved to.
- Wherever a mailbox is named by its owner, its address is shown too, and a screen reader says both. A mailbox with no owner shows its address once.
- Two different mailboxes never read the same in an answer. The map cuts a long address short, unless two boxes would then read alike.
- Loops and hops use just the name before the @, or "catch-all", unless the book mentions another address that would read the same. The book mentions its entries and all that they link to, whether or not that exists. A sender in a restriction doesn't count.
- Groups that contain each other can have millions of routes. Once a message's branches have made 2,000 stops between them, an address passes on only its first copy, though one branch that runs into a loop is still followed to its end. So the page lists a loop exactly when the message runs into one. When routes are left out, it says "at least" of routes, loops and hops, and a preview warns that its "Still gets" list may be short. No recipient, bounce or feeding address is left out.
- Copied routes begin "Not delivered to ADDRESS: REASON." exactly when they end in a bounce, or at a mailbox that doesn't get or keep that mail. ADDRESS is where they end, which for a catch-all is `*@domain`. If their row says "at least", they end with "There may be more routes than these." A loop's text has neither line.
- On both maps, scissors take the pointer ahead of any line beneath them, and a link's line can be clicked elsewhere. Where two pairs overlap, the pair that's on show keeps the pointer. So a hidden pair that covers its middle doesn't take the pointer on the way there, and nor does a line that crosses its own.
- A map of more than 400 links isn't drawn, though its lists are.
- Any answer that the form shows is of what Save would do at that moment. So it takes in what's still being typed, corrected or erased in a list. If Save would refuse that text, it says "Once the form is right…", and the field shows no error for the text until it's entered.
- The form's preview follows a pause in typing. Until then it says that it's catching up, and shows no earlier answer. Save doesn't wait for it.
- A preview may be slow where a book names hundreds of senders. The scissors' preview may hold the page up while it's worked out, in a large book with dozens of senders.
- Escape cancels the form at once, as Cancel does, unless it has suggestions to close.
- If another tab changes or removes an entry while its form is open, the form says so, and isn't saved until "Use this form instead" is chosen.
- When the form renames the mailbox that's being traced, the trace goes with it, and so it does on Undo and Redo. If the mailbox goes in any other way, or becomes another kind, the page says "ADDRESS is no longer a mailbox.", and traces nobody until another is chosen or that address is a mailbox again. Another tab's rename counts as another way, and so does undoing the opening of a book.
- A first look at tracing, or the first in a newly opened book, starts on the mailbox that was chosen last, or Maya if none was. If the book lacks that one, it starts on the book's first. "Why does Maya get old sales mail?" is only offered while maya is a mailbox.
- "Show me" keeps the sender that's in From. If that sender is refused first, the lists show the refusal, and not the dead link or loop.
- A file with a field that the page doesn't know, at any depth, is refused. The page names the first one, and its address if it's in an entry. An entry only needs its "kind". The book that's kept in the browser isn't refused for an unknown field.
- Undo goes back 200 changes. A reload, or a change in another tab, clears it.

### Tags

- A tag runs from a name's first `+` up to the `@`, and may be just the `+`. A name that starts with `+` has no tag, whatever follows. The address without its tag is the plain address.
- Mail for a tagged address with no entry of its own goes on to its plain address, if that's a mailbox, alias or group in the book. This comes before a catch-all, both in To and at the end of a link. If neither has an entry, the tagged address is unknown. So is `*+x@domain`, since a catch-all is none of those three.
- Dropping the tag is a hop of its own, worded "has a tag, so it goes to", with no scissors. Such an address isn't shown as missing, and a link to it isn't dead. "Create it" still gives it an entry of its own.
- Tracing back and previews list a tagged address only if the book mentions it. Otherwise its plain address speaks for it.
- Tags are saved as they're typed, though in lower case like the rest. A sender's tag matters in a restriction.

### Plans

- A plan is for one address and one other mailbox, and covers every sender, whoever is in From. A route counts only if some one sender's mail is delivered along all of it, without going round a loop. Falling to a catch-all can't be removed, though the catch-all's own links can. Nor can dropping a tag.
- So there's no "Stop this mail…" for a tagged address that goes straight to the mailbox, as there's none for the mailbox's own. If another tab makes that true of an open plan, it stays open, since the mail still arrives, and says that it has nothing to suggest.
- It suggests "At the mailbox", the last removable link of every route, which it starts as. Then "At the address", the first removable link of every route, and then "In between", each link that's enough by itself. No set of links is offered twice. Each has two counts from its "Stops getting": other mailboxes, and this mailbox's addresses, where "any unknown name" counts as one.
- Links are written in full, in the alphabetical order of their two whole addresses. A catch-all's is `*@domain`, so it comes first.
- A plan says "would no longer get" exactly when, without its links, no sender's mail to the address is delivered to the mailbox. It then marks "Not needed" on each link that could be put back by itself. Otherwise it says from whom the mail would still come, and shows a route that's as short as any sender's.
- Too many routes may shorten a plan's "Still gets", with its warning, and nothing else in it.
- While an answer is being worked out, the plan says that it's catching up, and shows no earlier one. "Copy as text" waits for the preview. "Remove the links" doesn't, as Save doesn't, and only needs a link to remove. One Undo takes it back.
- "Copy as text" has the verdict, each link, any route that's left and all of the preview. "Copied." covers neither the verdict nor the buttons at the bottom.
- Cancel, Escape and a click outside close a plan, and it isn't kept.
- If another tab changes the book, a plan is worked out again. A link that has gone leaves it, and doesn't rejoin it if it comes back. A plan that has yet to show its first links starts from the newer book. If the book no longer delivers that mail from anyone, the plan closes, with a notice that stays until it's dismissed.

## What's proved

These hold for every address book, sender and address. "Too many routes" means that a message's branches really make 2,000 stops between them. One list of 2,000 people is enough for that.

- **Recipients.** A mailbox is listed as getting a message, once, exactly when this sender's mail has a way to it and it keeps that mail. So no loop or bounce elsewhere can cost it a delivery. Every other mailbox is listed as never getting it, once, and for a reason that's true.
- **Routes.** Each delivery, bounce and feeding address has at least one route. Each of those is real, is listed once, and doesn't go round a loop. If a restriction stops the sender on the way, tracing back shows the routes that there would be with no restrictions. None is missing unless there are too many routes, and the answer then says so.
- **Loops.** No route goes on past a repeated address, and following a message always ends. Each loop that's listed is one that the message runs into. If it runs into any, at least one is listed, however many routes there are. None is missing unless there are too many routes.
- **Catch-alls.** One gets a message exactly when it comes to a name at its own domain that doesn't exist, and has no plain address to go to. A new one takes no mail away from anyone.
- **Tags.** An address's plain address is its name up to the first `+`, at the same domain, unless the name starts with `+`. A tagged address with no entry of its own always reaches exactly the mailboxes that its plain address does. If the plain address is a mailbox, alias or group, the mail goes there next, and nowhere else. The rules for tags change no route if neither the book nor To has a tagged address.
- **Restrictions.** An address that refuses the sender neither keeps the message nor passes it on.
- **Bounces.** An address is listed as bouncing, once and with the right reason, exactly when the message gets there, and is neither kept nor passed on.
- **Tracing back** agrees with following forward. It lists each address that the book mentions and that leads to the mailbox, once, and no other. One is said to feed the mailbox exactly when this sender's mail gets there and is kept, and otherwise its reason is true. A tagged address with no entry feeds it exactly when its plain address does, and any other unknown name exactly when its catch-all does.
- **Previews.** "Stops getting" and "Starts getting" have exactly the mail that would be lost and gained, from every sender and to every address. So each "when", "unless" and "other than" takes in just the right senders. Only addresses that the book mentions, before or after the change, are listed. Any other is covered by its plain address if the book mentions that, and otherwise by "any unknown name". A mailbox has one row in a list, with each address once.
- **A preview's loops.** Each loop that it names is really made or broken, and each link that's gained or lost on a loop is on one that it names. These loops ignore restrictions, so a preview doesn't warn when lifting one lets mail go round a loop that it used to block.
- **"Still gets"** has only mail that arrives now by way of a link or an address that the change removes, and would still arrive after it. It has all such mail to the addresses that the book mentions before or after, unless some message has too many routes, and it then warns of that.
- **A plan's verdict** is "would no longer get" exactly when, without its links, no sender's mail to the address is delivered to the mailbox. If the plan stops mail that arrives now, a link is "Not needed" exactly when the mail would stay stopped with just that link put back. If the mail would still arrive, the "when" or "unless" takes in just the right senders, and some sender's mail would be delivered along the route that's shown. That it's a shortest route is only tested. None of this depends on how many routes there are.
- **A plan's suggestions** each stop the mail, and have no link that isn't needed. There are none exactly when the book delivers that mail from nobody, or no set of links could stop it, and those two are told apart. The first is "At the mailbox", with just the last removable link of every route. The set of every route's first removable link is offered, and is just what "At the address" has. Each link that's enough by itself is offered too. Their counts, the order of "In between" and that no set is offered twice are only tested.
- **Short names.** Two different addresses never get the same short name for a loop or a hop, if the book mentions either. That other names stay short is only tested.
- **Changes.** Removing a link takes out that link, and leaves every kind, owner, restriction, kept copy and other link. It sends mail to nobody new, other than the mailbox that it came from. The same goes for a plan's links together, and they never cost a mailbox the mail for its own address. Saving, renaming or removing an entry leaves every other entry as it was.
- **The form** saves the address, kind, note, members, kept copy and senders that it holds, with none dropped or added. It's refused if another entry has its address, or if its own entry has changed since it was opened. Any other form with nothing wrong in it is accepted. Filling the form from an entry, turning what's typed into members and senders, and reading a catch-all's domain are only tested.

The proofs stop short in these ways:

- They cover how an answer is worked out, once a text has been read as an address. That the page asks the right question, and how it words and draws the answer, are only tested. So is putting each of a preview's lists under the right heading.
- They don't rule out a panic, or a book that's too large to work through.
- A browser can't lock its storage, so if two tabs save within a few milliseconds, one change may be lost.

The claims are in site/src/rules, apart from the one about short names, in site/src/words.stet.

## What's checked as it runs

A book that's read from a file or from the browser is refused if it links to a wildcard, has one link twice, or has a catch-all that isn't at a wildcard or a wildcard that isn't a catch-all.

## What's only tested

The first five are tried on generated books. Some of those have tagged entries and links. rules/model.tests has a plain model of routing to compare with, which calls none of the routing code.

- That no loop is listed twice, and that the shortest routes come first. With too many routes, the one that's shown for a loop may not be the shortest way into it.
- The words of a preview's conditions. They're read back as a person would read them, for senders whom the book names and some whom it doesn't.
- The address book's dead links, empty groups and loops, and which dead links and empty groups a preview says that it causes or ends. That each of a preview's loops is a shortest one, and is named once.
- That taking out one link gets the same preview from the form as from the scissors.
- Which copied routes say "Not delivered", for every row of generated books.
- Which link a click on a map previews, in Chromium, on generated books whose links cross.
- That the trace stays with one mailbox or says that it has gone, on generated renames, changes of kind, removals, Undo and Redo.
- Which moves the hop-by-hop story tells.
- Which address Enter adds, on generated books and lists of addresses that contain each other, and after generated keys, clicks and pastes that leave the field empty.
- That two mailboxes never read the same, on books whose mailboxes share an owner, a name or the start of a long address.
- That a file's first unknown field is found and named, at each depth of generated books.
- That the form's answer is of what Save then does, after generated typing, correcting, erasing and removing in its lists.
- That the form never shows an earlier preview, on generated edits, pauses and changes from another tab. test/typing.mjs times its letters in Chromium, with 1,000 mailboxes.
- A plan's verdict and suggestions against a plain list of every route, and its counts against its preview, on generated books.
- That a plan never shows an earlier answer, and loses the links that have gone, on generated choices, pauses and changes from another tab. test/typing.mjs times its frames in Chromium, with 1,000 mailboxes.
- That the page previews and removes the links that the plan lists, and a plan's copied text, keys and marks on the map.
- How a dropped tag is worded and drawn, that it isn't shown as missing, and when "Stop this mail…" is offered. tags.tests has these.
- That a toast leaves a plan's verdict and buttons clear, at four sizes of window.
- Reading addresses, saving, files, undo and its 200 changes, and two tabs at once.
- All that's drawn or worded: the maps, their layout and their 400 links, the lists and their order, the reasons' sentences and the forms. Page tests read these back, and try a phone's width, 300 mailboxes, and 25 groups that all contain each other.

## The code

| In site/src | |
|-|-|
| rules/ | The rules, with no page in them. Start at routing.stet, and then journey.stet and outcome.stet. A preview starts at preview.stet, and a plan at plan.stet and suggestions.stet |
| map/ | What a map shows, its layout and its drawing |
| views/ | The screens and dialogs |
| changes.stet | Where every change to the book is made |
| saved.stet, question.stet, tracing.stet, editing.stet, planning.stet | The state: the book, what's being asked, the traced mailbox, a change that's being considered, and the open plan |
| words.stet, plan_text.stet, example.stet | Shared sentences, a plan as text, and the example company |

It uses Stet's look, data_table, zoomable, undo, uploads, icons, tabs, dialog, menus, toasts, tooltips, shortcuts and combobox. It leaves out three parts that might have fitted. tree_view would repeat a mailbox for each of its routes, where the map shows it once. diff_view compares texts, and a preview is about who gets mail. panes would keep the map and the lists side by side on a phone, where they need to stack and scroll with the page.
