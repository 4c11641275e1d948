# Reviews

## 8 January 2027, at 9fe4617

**No bug was found.** Some cases that follow from the app's own rules could still hurt someone, and are listed below for the owner.

### What was tried
- The built server against a separate model, through 600 random notes, moves, deletions, hidings and restorings, with a kill halfway. The ranking, every place's notes, the diagram's figures and the wall always agreed.
- Sixteen calls as a visitor, as someone waiting for a team, and as a colleague. A repeated request, 80 notes sent 16 at a time against the limit of 50, and a data file cut short, which it refuses to open.
- Markup, NUL, Hebrew, 500 emoji, a team called `R&D: a,b 100%`, an address in another case, and months and page cursors that make no sense.
- The page in Chromium, 1,280 and 390 pixels wide. Sorting and filtering, a month that ends while a tab is open, and moving or disabling someone while a note to or from them is being typed.
- An office of 2,100 people, 200 teams and 5,000 notes. Each of seven queries took 40 ms or less. The Diagram screen took 10 seconds to draw, and five other screens under 2.

### For the owner to decide
Each of these was seen, and the worst is first.

1. **A manager can change a month's winner, and no screen shows it afterward.** At 23:00 UTC on 31 March, Bo is first with notes from Ann and Cy, and Mo, a manager, is second. Mo hides Bo's two notes, and sets the time zone to Pacific/Kiritimati, which ends March. Mo then restores both notes and sets UTC again. March's final ranking has Mo first and no Bo, while all three notes are on the wall and Reports lists no hidden note. Nobody can put it right. Likewise, a note that's hidden by mistake and restored a day after its month ends never counts. Should a restored note count again, or at least say that it doesn't?
2. **A report on the only manager's note reaches nobody.** A new office has just its admin. If Bo reports the admin's note, he's told "Your report is waiting for a manager", but no one can see the report or hide the note until there's a second manager. Should he be told that?
3. **Correcting an invitation's address splits a person in two.** Di is invited onto Design at a mistyped address, and Ann thanks her. The invitation is withdrawn, she's invited at the right address, and Cy thanks her. The ranking has two rows called Di, each with 1 team and 1 person, in place of one with 2 and 2. Ann's note isn't under her "To you", and the first Di can't be renamed. Should the notes follow her, or withdrawing warn of this?
4. **A note can go to a namesake.** Design has two people called Bo, offered as "Bo (Design)" and "Bo (Design) #2". Someone types all of "Bo (Design)", without picking it from the list, and starts on the note. A manager moves the first Bo to Support. "Post thanks" then thanks the second Bo, who now has that label, with no warning. If the first Bo was clicked in the list, the note goes to him.
5. **Everyone learns whose note was hidden, if its month had ended.** Ann's March note to Bo is hidden in April. Under "See the notes", Cy reads "Ann, Sales, New team, Hidden by a manager". Had it been hidden in March, he'd have seen nothing of it. This goes with the open question in NOTES.md.
6. **A finished month isn't final if the server's clock goes back.** With the clock set from 1 April to 31 March, Ann deletes her March note to Bo. Once the clock is right again, March's ranking has lost him.
7. **A note needn't say anything to count.** One that's only U+2800 looks empty, and puts Bo first. And once March is final, Ann can reword her note to "You did nothing", which "See the notes" shows as a reason for his place, with no sign that it was edited.
8. **A new note can close someone's dialog.** If the note that they're reporting is the last of the wall's 24, anyone's new note pushes it to the next page, and the dialog closes without asking. A notice quotes the reason that they'd typed, so they can copy it and start again.

## 8 January 2027, again, at 5620baa

**Two small bugs were found, both in what the wall shows.** Neither loses data or changes a ranking. This review looked where the one above didn't, and its eight cases still await the owner.

### Bugs
Both were seen in Chromium, against the built server.

1. **Search doesn't find a note by the words that its card shows.**
   - Input: Cy posts `Great job.  Thanks for the slides`, with two spaces after the period. The card shows one space. He searches for the card's words, `Great job. Thanks for the slides`.
   - Right answer: that note, since it's exactly what the wall says, and no reader can see the second space.
   - What it did: "No notes match." A name does the same: once Bo is saved as `Bo  Lee`, his cards say "Bo Lee", and a search for `Bo Lee` finds none of them. Nor does `for the slides` find a note that has a line break after "for".
2. **The wall says that it's empty while it has 24 notes.**
   - Input: Ann thanks Bo 25 times, presses "Older notes", and deletes the one note there. Or a manager hides that note while someone has that page open.
   - Right answer: that there are no older notes, as Reports and "See the notes" say past their last page. The wall and Bo's page each still have 24.
   - What it did: "The wall is empty. Who made your week easier?", even after a reload. The second page of Bo's notes says "No notes yet.", right under his first place. "Newest notes" does lead back to them.

### For the owner to decide
Each of these was seen, and the worst is first.

1. **An admin can learn who reported their note, and dismiss the report.** Bo reports the admin's note. The admin invites a second address of their own as a manager, signs in with it, reads Bo's name and reason, and dismisses the report. Mo, the other manager, then has none, and closed reports aren't kept. README.md says that a person is an account, but Bo was told "The note's author won't see this one". Should that promise be softer, or closed reports be kept?
2. **A manager can write thanks that seem to come from real colleagues.** Mo invites two addresses of his own as "Bo" in Design and "Cy" in Support, thanks himself from each, and disables them. He's first with 2 other teams, and "See the notes" lists Bo (Design) and Cy (Support), with nothing to tell them from the real two. Only the addresses under People show it. Should a note say when its author has a namesake, or has left?
3. **One person can bury the reports.** Cy reported 1,000 notes in under 3 seconds, by direct requests. Bo's real report then came on page 42. Disabling Cy left all 1,000 open, and each has to be dismissed by itself. Should reports have a limit, as notes do?
4. **An invitation that can't be delivered looks like one that was.** If the relay refuses the address for good, only the server's log says so. People lists the person as "Invited". Should the manager be told?
5. **The keyboard can open the wrong person's notes.** The focus is on Cy's "See the notes" when a new note moves him up the ranking. It stays in that row, which is now Ann's, so Enter opens her list. The heading does name her.

### What was tried
- Accounts, through the page: joining at an invited address and at a disabled one, inviting someone who has joined, being placed, unplaced or demoted with a screen open, a password changed elsewhere while a note is being typed, and signing out with a second tab open. Also twelve odd addresses, and starting with ADMIN_EMAIL set to a colleague's or an invitee's.
- Mail, through a relay that refused, deferred, hung and went down, with a kill while mail was waiting. Good mail wasn't held up, the deferred one came after five minutes, and a withdrawn invitation wasn't sent. Seventy people accepted from one IP address.
- Double clicks on Post, Dismiss and Restore, which each acted once. Hiding notes that have U+FEFF, CR, NUL or U+202E, and one that's reworded under the dialog. Editing a note in two tabs, nine tabs at once, and a kill while a note is being typed.
- Dragging someone while a team is added, while another manager moves them, and twice on a slow network. The grid while teams are added and renamed. Sorting tables of 70 rows, a filter across months, and eight screens at 320 pixels with 43 teams.
- A second server on the same data, data reached through a link, and DATA_THERE with no data.
- Not tried: backups, since `stet deploy docker` needs a tool that wasn't installed, and so made no out/backup.
