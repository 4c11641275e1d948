# Notes

## Open questions
None.

## Rules that always hold
Who may see and do what:

- A visitor can only join, sign in or reset a password.
- Someone who has joined sees nothing of the office until a manager puts them on a team.
- Everyone on a team reads the wall, the rankings, the notes behind each place and the diagram, and can thank anyone else on a team.
- Only a manager sets up teams, sorts people into them, corrects names, sets the office's time zone, sees email addresses, and sees who has gone longest without thanks. A manager needs no team to read, but needs one to thank or be thanked.
- An admin is a manager who also gives out roles.
- Sending an invitation again never changes anyone's name, role or team.

Notes:

- Nobody thanks themselves.
- Nobody writes a note in another person's name.
- A note never goes to anyone but the person whom its author chose.
- Nobody edits or deletes another person's note. A manager or an admin can hide one, and nothing more.
- A note is credited to the teams that both people were on when it was written, and stays so.
- Only a note's words can change. Its people, teams, date and month can't.
- A finished month's ranking is final. No note is added to that month, or deleted from it, though its author can still reword one, and a manager can hide or restore one.
- No note is accepted from someone who already has 50 from the last 24 hours, on the wall or hidden, even when they send several at once. Below that, the limit refuses nothing.

Reports and hidden notes:

- Anyone who reads the wall can report a note that someone else wrote, and has at most one open report on it.
- No report is accepted from someone who already has 20 open, even when they send several at once. Below that, the limit refuses nothing.
- A report changes nothing on the wall or in any count. It keeps the words that were reported, and stays open if the note is reworded or deleted.
- Only managers see reports. A note's author never learns from the app who reported it, even if the author is a manager.
- Only a manager dismisses a report, or hides or restores a note, and never for a note that they wrote.
- A hidden note's words reach nobody but its author and the managers, by any screen, search or request.
- A hidden note has no open report, and can't be reworded, deleted, reported or hidden again.
- No report, hiding or restoring changes a note's words, people, teams or date, or a finished month's ranking or diagram.

Rankings:

- People are ranked by how many other teams thanked them that month, and then by how many different people did.
- Repeated thanks from one colleague count once a month, in the ranking and in the diagram.
- One colleague never brings someone more than one team. If they change teams and thank the same person again that month, the first note counts.
- Until its month is finished, a hidden note counts as deleted, and a restored one as if it had never been hidden.
- A note on the wall is marked as not counting exactly when hiding left it out of its month.
- A finished month's ranking says how many notes were hidden when it ended, and names nobody. Later hidings and restorings don't change that number.
- The list behind a place has exactly as many entries as its row has people, and exactly as many "New team" marks as its row has other teams.

Teams:

- A team is never erased, so old notes can always name it.
- Nobody is on a team that's closed.

Saved data:

- Whatever an office has already saved still opens, with every note and ranking as before.

## Other rules
- A team is "other" if it wasn't the thanked person's team when the note was written. Teammates count as people, but not as a team.
- People who tie share a place, as in 1, 1, 3. Someone who wasn't thanked that month isn't listed.
- The ranking shows each person under the team that they were on when they were last thanked that month.
- "See the notes", in each row of the ranking, lists the notes that count for that person that month, 24 at a time and with no menus. Each entry has its author, their team at the time, its date and its words today. The first entry whose team was "other" when it was written is that team's "New team".
- That list is in the order that the notes were written, even if a clock that was set back dated them otherwise. Its dates are in the office's present time zone, so after a change of zone, one may fall just outside its month.
- A note that was hidden after its month ended keeps its entry and its mark, and says "Hidden by a manager", with no reason. Its author and the managers get its words there, and everyone else gets the entry without them. One that was hidden when its month ended has no entry, even once it's restored.
- The ranking's number of hidden notes includes repeats, and is there even if nobody is ranked. Nothing is said if it's 0, or if the month isn't finished. "Previous month" reaches a month whose notes were all left out, in the ranking but not in the diagram.
- A note that was hidden when its month ended says "Hidden when its month ended, so it doesn't count." whenever it's back on the wall or a colleague's page. While it's hidden, its author only sees the manager's reason.
- Someone who isn't in a month's ranking has an empty list, which only names them if they're on a team. A month that hasn't begun is refused, as its ranking is.
- The wall's summary shows each leader's number of other teams and of people.
- The wall's search looks in a note and in both of its names, and a match never runs from one into another. It ignores case, accents and white space at the ends of what's typed. Any other run of white space, line breaks included, counts as one space.
- On the wall and on a colleague's page, an empty page after the first says "No older notes.", filtered or not.
- A long name wraps, so that no page scrolls sideways. A table may still scroll within its own box.
- A colleague's page lists the last six months in which they were thanked. Someone with no team has no page unless a note to them is on the wall or in a ranking.
- If the note that counted is deleted or hidden before its month is finished, its author's next note to that person that month counts instead.
- In the diagram, help runs from the thanked person's team to the author's. Help within a team isn't drawn.
- Under the diagram, a grid has a row (gave help) and a column (got help) for every open team, and for each closed one with a ribbon that month, in order of name. A cell has its number of counted notes, even 0, and is shaded more strongly for more. A team's own cell is empty. The grid is there in a month with no ribbons too, and scrolls in its own box with the names in view.
- Months follow the office's time zone, which is UTC until a manager sets it. Changing it moves no note to another month, and reopens no finished month. A move east ends the month at once, if it's already over there.
- The app follows the server's clock, so setting that back into a finished month reopens it. A note that's written under a wrong clock keeps that date and month, and can't be deleted while it's another month. The refusal says whether that month is final or still to come. If it's dated in the future, its recipient's wait stays at 0 days until then, or until their next note.
- Time off a team counts as time without thanks, so someone who is back from a long leave may head the list.
- Time without thanks runs from a person's last note, or from when they were first let in if they have none. Changing teams, leaving and returning, or rewording a note doesn't restart it, a deleted note doesn't count, nor does a hidden one of any month, and it's never less than 0 days.
- A colleague who is taken off their team can't reword or delete their notes until they're on one again.
- A note has 1 to 500 characters, and a reason for reporting or hiding one has 1 to 200.
- Wherever a note, a name or a reason is entered or changed, it needs a character that isn't white space, a control character, or one of the invisible ones that comparing names ignores. Otherwise it's refused as an empty one is. Accepted text is saved as typed.
- A blank note or name that's already saved stays, and counts as before, until someone corrects it. Such a team can still change its color, or be closed.
- The limit of 50 notes is the same for every role. A note counts toward it until it's exactly 24 hours old, even if it's a repeat or hidden, but not once it's deleted or while it's dated in the future. No new month, team, time zone or restart resets it, and it never stops a rewording or a deletion. A refused note's words stay in the form.
- The limit of 20 reports is the same for every role, whoever wrote the notes. A report counts until it's closed, even if its note is deleted. Any that an earlier release saved over the limit stay, and count. A refused report's reason stays in the dialog.
- The Reports screen lists open reports oldest first, and hidden notes latest hidden first, 24 of each at a time. The bar has the number of open reports. A manager's own notes are left out of all three.
- "Dismiss" closes one report, and "Hide" closes all of a note's. "Hide" is in each note's menu too, for any month. "Restore" puts a note back in its old place, and reopens no report. Closed reports aren't kept, and no mail is sent.
- A report or a hiding is refused if the note has been reworded since it was shown, and so is a restoring if the note has been hidden afresh. Pressing again goes ahead.
- On the wall, an author finds their hidden note only under "From you", with the manager's reason but not the manager's name.
- Whether a hidden or restored note counts in its month goes by the clock when that was done. So if a clock that's set back reopens the month, whatever was done after its end still changes none of its figures. A note from a month that's still to come is treated as this month's are.
- If something has been entered in a dialog, Escape or a click outside asks before discarding it. Cancel doesn't.
- No two open teams have the same name, whatever its case, extra spaces or invisible characters. A team that's renamed shows its new name on old notes too.
- In the form for thanks, teammates whose names look alike are numbered, with the oldest account first. A name that's typed in full chooses whoever the list gives it to at that moment, as picking them does, and the list stays as it is until more is typed. If they're then moved or renamed, they still get the note. If they're no longer on a team, it's refused and its words stay.
- Colleagues can't rename themselves, and only an admin can rename an admin.
- Someone who is invited onto a team can be thanked before they accept.
- Inviting an address whose invitation is still waiting, or has expired, only sends a new link, which ends the old one. The page says that the name, role and team were left as they were.
- "Resend invitation", under People, does the same. It's only offered where it would work: a manager can't do it for another manager or an admin, and nobody can for an account that's disabled or has joined.
- Only an empty team can be closed.
- Disabling someone takes them off their team, so they can't be thanked. Their notes and past places stay. If they're enabled again, they wait for a team.
