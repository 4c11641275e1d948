# Notes

## Open questions
None.

## Rules that always hold
Who may see and do what:

- A visitor can only join, sign in or reset a password. Someone who has joined sees nothing of the office until a manager puts them on a team.
- Everyone on a team reads the wall, the rankings, the notes behind each place and the diagram, and can thank anyone else on a team. A manager needs no team to read, but needs one to thank or be thanked.
- Only a manager sets up teams, sorts people into them, corrects names, sets the time zone, and sees email addresses, reports, and who has gone longest without thanks. An admin is a manager who also gives out roles.
- Sending an invitation again never changes anyone's name, role or team.

Notes:

- Nobody thanks themselves, writes in another person's name, or edits or deletes another person's note.
- A note never goes to anyone but the person whom its author chose.
- Only a note's words can change. It keeps its people, its date, its month, and the teams that both people were on when it was written.
- No note is accepted from someone who already has 50 from the last 24 hours, whatever their role, and even if they send several at once. A note counts until it's exactly 24 hours old, even if it's a repeat or hidden, but not once it's deleted or while it's dated in the future. No new month, team, time zone or restart resets the count, and the limit refuses nothing else.

Reports and hidden notes:

- Anyone who reads the wall can report a note that someone else wrote, and has at most one open report on it.
- No report is accepted from someone who already has 20 open, whatever their role, and even if they send several at once. A report counts until it's closed, even if its note is deleted or an earlier release saved it over the limit. The limit refuses nothing else.
- A report changes nothing on the wall or in any count. It keeps the words that were reported, and stays open if the note is reworded or deleted.
- A note's author never learns from the app who reported it, even if the author is a manager.
- Only a manager dismisses a report, or hides or restores a note, and never for a note that they wrote. None of these changes the note itself.
- A hidden note's words reach nobody but its author and the managers, by any screen, search or request.
- A hidden note has no open report, and can't be reworded, deleted, reported or hidden again.

Rankings:

- People are ranked by how many other teams thanked them that month, and then by how many different people did. Someone who wasn't thanked isn't listed.
- Only a month's first note from one colleague to another counts, in the ranking and in the diagram, even if its author has since changed teams. If it's deleted or left out, their next one counts instead.
- The list behind a place has exactly as many entries as its row has people, and exactly as many "New team" marks as its row has other teams.
- A finished month's ranking and diagram are final. No note is added to that month or deleted from it, though one can still be reworded, hidden or restored.
- A month's figures leave out the notes that are hidden, as if they were deleted. When the month ends, what they leave out is fixed, so a note that's hidden later still counts, and one that's restored later still doesn't.
- What's left out is owned up to. A finished month's ranking gives the number of those notes and names nobody, and a note on the wall is marked as not counting exactly when it's one of them.

Teams and saved data:

- A team is never erased, so old notes can always name it. Nobody is on a closed team, so only an empty one can be closed.
- Whatever an office has already saved still opens, with every note and ranking as before.

## Other rules
The ranking and the diagram:

- A team is "other" if it wasn't the thanked person's team when the note was written. Teammates count as people, but not as a team.
- People who tie share a place, as in 1, 1, 3. Each is shown under the team that they were on when they were last thanked that month.
- The wall's summary shows each leader's number of other teams and of people.
- "See the notes" lists a place's notes in the order that they were written, whatever their dates, and with no menus. Each entry has its author, their team at the time, its words today, and its date in the office's present time zone, which may fall just outside its month. The first from each other team is marked "New team".
- Someone who isn't in a month's ranking has an empty list, which only names them if they're on a team. A month that hasn't begun is refused.
- A colleague's page lists the last six months in which they were thanked. Someone with no team has no page unless a note to them is on the wall or in a ranking.
- In the diagram, help runs from the thanked person's team to the author's. Help within a team isn't drawn.
- Under the diagram, even in a month with no ribbons, a grid has a row (gave help) and a column (got help) for every open team, and for each closed one with a ribbon, in order of name. A cell has its number of notes, even 0, and is shaded more strongly for more. A team's own cell is empty.

Months and the clock:

- Months follow the office's time zone, which is UTC until a manager sets it. Changing it moves no note to another month, and reopens no finished month. A move east ends the month at once, if it's already over there.
- A note that's written under a wrong clock keeps that date and month. It can't be deleted while it's another month, and the refusal says whether its month is final or still to come. Hiding treats a month that's still to come as it does the current one.
- The number of notes that a month left out includes repeats, and is shown even if nobody is ranked, but not if it's 0. "Previous month" reaches a month whose notes were all left out in the ranking, but not in the diagram.
- A note that's left out has no entry under "See the notes", and once it's restored, its card says "Hidden when its month ended, so it doesn't count." One that was hidden after its month ended keeps its entry and its mark, and says "Hidden by a manager", with no reason.

Time without thanks:

- It runs from the last note to a person that isn't deleted or hidden, or else from when they were first let in. Rewording a note or changing teams doesn't restart it, and time off a team counts, so someone who is back from a long leave may head the list.
- It's never less than 0 days, so a note that's dated in the future holds it at 0 until then, or until their next note.

Writing and reading notes:

- A note has 1 to 500 characters, a reason for reporting or hiding one has 1 to 200, a person's name 1 to 100 and a team's 1 to 30. What's accepted is saved as typed, and what's refused stays in its form.
- Any of those is refused as an empty one is if it has only white space, control characters and invisible characters (Unicode's default ignorable ones, such as U+200B). Others that merely look blank, such as U+2800, are allowed. A blank that's already saved stays and counts until it's corrected, and such a team can still change its color, or be closed.
- In the form for thanks, teammates whose names look alike are numbered, with the oldest account first, and everyone sees the same numbers. A name that's typed in full chooses whoever the list gives it to at that moment, and the list stays as it is until more is typed. If they're then moved or renamed, they still get the note. If they're no longer on a team, it's refused.
- A colleague who is taken off their team can't reword or delete their notes until they're on one again.
- The wall's search looks in a note and in both of its names, and a match never runs from one into another. It ignores case, accents and white space at the ends of what's typed. Any other run of white space counts as one space.
- Notes and reports come 24 to a page. An empty page after the first only says that there are no more, as in "No older notes.", filtered or not.
- If something has been entered in a dialog, Escape or a click outside asks before discarding it. Cancel doesn't.
- No page scrolls sideways, since a long name wraps. A table may scroll within its own box, where the grid keeps its names in view.

Reporting and hiding:

- The Reports screen lists open reports oldest first, and hidden notes latest hidden first. The bar has the number of open reports. A manager's own notes are in none of the three.
- "Dismiss" closes one report, and "Hide" closes all of a note's. "Hide" is in each note's menu too, for any month. "Restore" puts a note back in its old place, and reopens no report. Closed reports aren't kept, and no mail is sent.
- A report or a hiding is refused if the note has been reworded since it was shown, and so is a restoring if the note has been hidden afresh. Pressing again goes ahead.
- Someone at the limit who reports a note a second time is told that they've already reported it.
- On the wall, an author finds their hidden note only under "From you", with the manager's reason, but with no other mark and not the manager's name.

People and teams:

- No two open teams have the same name, whatever its case, extra spaces or invisible characters. A team that's renamed shows its new name on old notes too.
- Colleagues can't rename themselves, and only an admin can rename an admin.
- Inviting an address whose invitation is still waiting or has expired sends a new link, which ends the old one, and the page says that nothing else changed. "Resend invitation" does the same, and is only offered where it would work: a manager can't use it for another manager or an admin, and nobody can for an account that's disabled or has joined.
- Disabling someone takes them off their team, so they can't be thanked. Their notes and past places stay. If they're enabled again, they wait for a team.
