# Why Did I Get This

A mail routing explorer. Enter made-up mailboxes, aliases, groups, forwarding rules, sender restrictions and catch-alls, and it explains who gets a message and who never does. It runs in the browser with no server, and sends no mail. It opens on an example company, where Maya still gets the old sales address's mail.

- **Follow a message.** Choose a sender and an address, and see the deliveries, bounces and loops on a map, all at once or hop by hop. Open a mailbox to see its routes, and copy them for a reply.
- **Trace back a mailbox** to every address that feeds it.
- **Click a link** on the map, or any pair of scissors, to see who'd be affected if it went. The preview covers every sender, and not just the one that's chosen. Editing or removing an address gets the same preview.
- **The address book** lists everything, and flags dead links and loops. It's kept in the browser, and can be downloaded or opened as a file. Ctrl+Z undoes a change.

It's written in Stet, whose pages are experimental. It has only been tried in Chromium.

    stet run --watch    # serves it at http://127.0.0.1:8080
    stet test           # runs the tests
    stet prove          # proves the claims
    stet release        # writes the site to site/dist

## Its rules

These are settled. A real mail server may differ.

- Each mailbox is counted once, and its different routes can be inspected.
- A catch-all applies only when no exact address exists.
- A catch-all doesn't take mail that an address refuses, or that an empty group can't pass on. The address exists, so that branch bounces. A catch-all does take a link to a name that doesn't exist.
- A restriction checks the original sender, at every hop. `*@domain` covers that domain, but not its subdomains.
- The book is the whole world, so an unknown address with no catch-all bounces. Add an outside person as a mailbox.
- A mailbox that keeps no copy, and loses its last forwarding rule, starts to keep its mail. The preview says so.
- Links don't follow an address that's renamed or removed. They go on pointing at the old one.
- A branch stops when it comes back to an address that it has been through. The others carry on.
- Capitals don't matter in an address, but dots and `+tags` do.
- A whole address that's typed into one of the form's lists is the one that's saved, unless another suggestion is clicked, or reached with the arrow keys. Enter adds it whether or not it's in the book, and never twice. `ines@finch.ex` counts as whole, and so does `@finch.example` in Senders. With anything less, or with nothing typed while the suggestions are open, Enter takes the highlighted one.
- Wherever a mailbox is named by its owner, its address is shown too, and a screen reader says both. A mailbox with no owner shows its address once.
- Two different mailboxes never read the same in an answer. Loops and hops use just the name before the @, unless another mailbox has it too. The map cuts a long address short, unless two boxes would then read alike.
- Groups that contain each other can have millions of routes. Once a message's branches have made 2,000 stops between them, an address passes on only its first copy. The page then says "at least" of routes and loops, and the preview's "Still gets" list may be short too. No recipient, bounce or feeding address is left out.
- A map of more than 400 links isn't drawn, though its lists are.
- Undo goes back 200 changes. A reload, or a change in another tab, clears it.

## What's proved

These hold for every address book, sender and address. The claims are in site/src/rules.

- **Recipients.** A mailbox is listed as getting a message, once, exactly when there's an open route to it and it keeps its mail. So no loop or bounce elsewhere can cost it a delivery. Every other mailbox is listed as never getting it.
- **Routes.** Each delivery has at least one route, and each of those is real. Unless the answer says that there are too many, none is missing.
- **Loops.** No route goes on past a repeated address, and following a message always ends.
- **Catch-alls.** One gets a message exactly when it comes to a name at its own domain that doesn't exist.
- **Restrictions.** An address that refuses the sender neither keeps the message nor passes it on.
- **Bounces.** An address is listed as bouncing exactly when the message gets there, and is neither kept nor passed on.
- **Tracing back** agrees with following forward. Every address in the book whose mail the mailbox gets is listed as feeding it, and none whose mail it doesn't get. If an unknown name feeds it, so does that name's catch-all.
- **Previews.** The losses and gains that a preview is made from are all real. None is missed, for any sender and any address that's in the book before or after.
- **Editing.** Removing a link leaves every other link, and the form never accepts an address that another entry has.

## What's only tested

- That no route is listed twice. The routes are compared with a plain recursive model, on generated books.
- The list of loops, the reason that's given for each bounce or miss, and the routes that are shown when tracing back.
- How a preview sorts those into losers and gainers, and words them. Also what it says of unknown names, of who still gets mail, and of the problems that it causes or ends.
- Which address Enter adds, on generated books and lists of addresses that contain each other.
- That two mailboxes never read the same, on books whose mailboxes share an owner, a name or the start of a long address.
- Reading addresses, saving, files, undo and two tabs at once.
- All that's drawn: the maps, their layout, the hop-by-hop story, the lists and the forms. Page tests read these back, and try a phone's width, 300 mailboxes, and 25 groups that all contain each other.

## The code

| In site/src | |
|-|-|
| rules/ | The rules, with no page in them. Start at routing.stet, and then journey.stet and outcome.stet |
| map/ | What a map shows, its layout and its drawing |
| views/ | The screens and dialogs |
| saved.stet, question.stet, editing.stet | The state: the book, what's being asked, and a change that's being considered |
| words.stet, example.stet | Shared sentences, and the example company |

It uses Stet's look, data_table, zoomable, undo, uploads, icons, tabs, dialog, menus, toasts, tooltips, shortcuts and combobox. It leaves out three parts that might have fitted. tree_view would repeat a mailbox for each of its routes, where the map shows it once. diff_view compares texts, and a preview is about who gets mail. panes would keep the map and the lists side by side on a phone, where they need to stack and scroll with the page.
