# Reviews

## 8 January 2027, at 9fe4617

**No bug was found.** Some cases that follow from the app's own rules could still hurt someone, and are listed below for the owner.

### What was tried
- The built server against a separate model, through 600 random notes, moves, deletions, hidings and restorings, with a kill halfway. The ranking, every place's notes, the diagram's figures and the wall always agreed.
- Sixteen calls as a visitor, as someone waiting for a team, and as a colleague. A repeated request, 80 notes sent 16 at a time against the limit of 50, and a data file cut short, which it refuses to open.
- Markup, NUL, Hebrew, 500 emoji, a team called `R&D: a,b 100%`, an address in another case, and months and page cursors that make no sense.
- The page in Chromium, 1,280 and 390 pixels wide. Sorting and filtering, a month that ends while a tab is open, and moving or disabling someone while a note to or from them is being typed.
- An office of 2,100 people, 200 teams and 5,000 notes. Each of seven queries took 40 ms or less. The Diagram screen took 10 seconds to draw, and five other screens under 2.

### For the owner to decide
Each of these was seen, and the worst is first.

1. **A manager can change a month's winner, and no screen shows it afterward.** At 23:00 UTC on 31 March, Bo is first with notes from Ann and Cy, and Mo, a manager, is second. Mo hides Bo's two notes, and sets the time zone to Pacific/Kiritimati, which ends March. Mo then restores both notes and sets UTC again. March's final ranking has Mo first and no Bo, while all three notes are on the wall and Reports lists no hidden note. Nobody can put it right. Likewise, a note that's hidden by mistake and restored a day after its month ends never counts. Should a restored note count again, or at least say that it doesn't?
2. **A report on the only manager's note reaches nobody.** A new office has just its admin. If Bo reports the admin's note, he's told "Your report is waiting for a manager", but no one can see the report or hide the note until there's a second manager. Should he be told that?
3. **Correcting an invitation's address splits a person in two.** Di is invited onto Design at a mistyped address, and Ann thanks her. The invitation is withdrawn, she's invited at the right address, and Cy thanks her. The ranking has two rows called Di, each with 1 team and 1 person, in place of one with 2 and 2. Ann's note isn't under her "To you", and the first Di can't be renamed. Should the notes follow her, or withdrawing warn of this?
4. **A note can go to a namesake.** Design has two people called Bo, offered as "Bo (Design)" and "Bo (Design) #2". Someone types all of "Bo (Design)", without picking it from the list, and starts on the note. A manager moves the first Bo to Support. "Post thanks" then thanks the second Bo, who now has that label, with no warning. If the first Bo was clicked in the list, the note goes to him.
5. **Everyone learns whose note was hidden, if its month had ended.** Ann's March note to Bo is hidden in April. Under "See the notes", Cy reads "Ann, Sales, New team, Hidden by a manager". Had it been hidden in March, he'd have seen nothing of it. This goes with the open question in NOTES.md.
6. **A finished month isn't final if the server's clock goes back.** With the clock set from 1 April to 31 March, Ann deletes her March note to Bo. Once the clock is right again, March's ranking has lost him.
7. **A note needn't say anything to count.** One that's only U+2800 looks empty, and puts Bo first. And once March is final, Ann can reword her note to "You did nothing", which "See the notes" shows as a reason for his place, with no sign that it was edited.
8. **A new note can close someone's dialog.** If the note that they're reporting is the last of the wall's 24, anyone's new note pushes it to the next page, and the dialog closes without asking. A notice quotes the reason that they'd typed, so they can copy it and start again.
