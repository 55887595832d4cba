# Reviews

## 2027-01-09, at 336dbf4

One bug was found. A name alone is at finch.example.

### Bug: the form says that nobody is affected, and Save then stops someone's mail

It happens while the cursor is still in one of the form's lists. Each case starts from the example company, in the address book.

| Input | The right preview | The preview that's shown | What Save does |
|-|-|-|-|
| Edit design. Click in Members, press Backspace, and replace leo@finch.example with dana@finch.example. Wait, and don't press Enter | Leo stops getting mail to design, and to everyone when it's from dana. Dana starts getting mail to design | "Nobody would gain or lose any mail." | Replaces Leo with Dana |
| Edit design. Click in Members, and press Backspace until Leo's address is all gone. Wait | Leo stops getting that mail | The same, though the form no longer shows Leo | Removes Leo |
| Edit desk. Type `@shop.example` in Senders. Wait, and don't press Enter | The front desk stops getting mail to desk, hello and any unknown name at oldfinch.example, from anyone at shop.example | The same | Blocks the domain, so the buyer's mail to hello bounces |

Adding a member goes the same way. The wrong answer was still there after 5 seconds, with no "Catching up". A click on Save closes the form, so the right one is never seen. In the first and third cases, pressing Enter brings it up.

It's wrong because the preview is labelled "What saving would do". README.md says that a whole address that's typed into a list is saved, and that the preview "follows a pause in typing" and "shows no earlier answer".

### For the owner to decide

1. **A plain list of 2,000 people can hide a loop.** Have a group of 2,000 mailboxes, where the first two forward to each other and keep no copy. Following it says "1998 mailboxes get it." and "3 hops in all", with no Loops list and no "at least". With 1,990, it says "with 1 loop" and "4 hops in all". The warning of too many routes is shown, and the address book flags the loop. README.md gives this limit, but explains it by groups that contain each other, and this book has only 2,005 stops. Should the headline say that there may be loops?
2. **Lifting a restriction can start a loop with no warning.** Have a group that refuses all mail, whose one member forwards back to it. Open the group to anyone. The preview has no "Causes", yet the member's mail goes from "1 bounce" to "1 loop". This follows the settled rule that a preview's loops ignore restrictions.
3. **The scissors' preview freezes the page while it works,** with no "Catching up". It took 10 s with 1,000 mailboxes and 500 blocked domains, and 6 s with 5,000 mailboxes and 30 named senders. With 1,000 mailboxes, 60 named senders and 60 groups that all contain each other, it took 28 s. README.md only allows for hundreds of senders.
4. **A mailbox named catch-all@ has the same words on the map as its domain's catch-all.** Only the icon and the "gets it" mark tell the two boxes apart.
5. **A name or tag with `/`, `%`, `!` or `?` is refused.** For maya+a/b@finch.example, the page says "Write a whole address in To", and doesn't say what's wrong. README.md doesn't mention it.

### What else was tried

All of it was in the built page, in Chromium.

- **449 random books** with tags, catch-alls, loops and restrictions, against a separately written model. It compared recipients, bounces, counts of routes and loops, tracing back, the three lists of mail in a preview, renaming, and a plan's suggestions, verdict, "Not needed", removal and Undo. Nothing differed.
- **Odd addresses and pasted lists,** and files that were empty, cut short, had a byte-order mark, or had an address or a field twice. Each was read rightly or refused.
- **Saved work:** replacing the book and undoing that, Ctrl+Z with the form open, a double click on Save, an unreadable saved book, full storage, and another tab's change under an open form or plan. Nothing was lost without a warning. Two tabs that were scripted to save in the same millisecond did lose one change, as README.md says.
- **"Copied."** at nine sizes of window. One toast never covered the verdict. Two or three at once did, in a narrow window at most 360 px high.

## 2027-01-09, a second review, at c47ad65

No new bug was found. The code hasn't changed since the review above, so its bug is still open. This one looked at the maps, hop by hop, copied text and the use of a mouse. Unless it says otherwise, a case starts from the example company.

### For the owner to decide

1. **Copied routes don't say that the mail fails.** Follow sales@oldfinch.example, open the bounce at managers, and choose "Copy as text". It gives "1. sales@oldfinch.example is an alias for sales@finch.example, which includes managers@finch.example.", and nothing of the refusal. Trace back Maya, and copy everyone's row under "Closed to this sender": its three routes end at Maya, and read just like deliveries. A row of "at least 223 routes" is copied as 223, with no word that there are more. README.md says that this text is for a reply, and the customer won't have the page's headings. Should it say how the routes end?
2. **Where links cross, one's scissors can lead to the other's preview.** Choose "Can Dana?", point at the link from sales to managers, and click the middle of the scissors that appear. The preview is for design → maya, and "Remove the link" takes Maya out of design. The highlight does move to that link as the pointer gets there, and the preview names it, so it's only a trap for someone who doesn't look.
3. **Tracing back can turn to another person.** Trace back Leo, click his box, and rename him by Edit. The answer becomes Maya's, and not that of his new address. If maya is made an alias, "Why does Maya get old sales mail?" traces back Inês. The headline names the new mailbox both times.
4. **A toast covers Download** in the address book, at 1400 by 900, just after an address is removed.

### What else was tried

All of it was in the built page, in Chromium, and none of it showed a fault.

- **652 random books** against a separately written model. It compared the marks on both maps' boxes, the forward map's links, the story of 1,482 hops, the address book's flags, and "Causes" and "Puts an end to" in 1,956 previews. No boxes overlapped, and no link ran through one.
- **13,000 random clicks, keys and typed addresses** in two tabs, one of them a phone's width. Nothing panicked, and the book never changed by itself.
- **The form's lists:** correcting one member and then clicking or removing another, correcting to a duplicate, double clicks, hovering before Enter, touch, and unfinished input from an IME. Save took what the form showed, or refused it.
- **Saved work:** Back to a page that another tab had since changed, a frozen tab, opening one file twice, odd addresses and owners through a reload and a download, and files with malformed restrictions or in Latin-1 or UTF-16. A plan also worked offline.
- **Size:** with 10,000 mailboxes, no step took more than 10 s, though a step of hop by hop took 8 s. With 1,000, each took under 1 s. A plan of 300 links took 1 s, and one on a chain of 200 aliases took 5 s.
