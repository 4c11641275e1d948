# Thanks Across Teams

A thank-you wall for an office. Colleagues post notes about the favors that they've been done. Each month, people are ranked by how many other teams thanked them, and then by how many different people did, so two friends gain little by trading compliments. Each row of the ranking leads to the notes that earned its place. A diagram shows which teams help which, and managers also see who has gone longest without thanks. Anyone can report a hurtful note, and a manager can hide it. A finished month says how many notes were hidden when it ended, since those don't count. NOTES.md has the rules.

A note, a name or a reason is refused as blank if it has only white space, control characters and invisible characters (Unicode's default ignorable ones, such as U+200B). Other characters that merely look blank, such as the empty Braille pattern U+2800, are allowed.

## Starting it

    ADMIN_EMAIL=you@example.com ADMIN_PASSWORD=a-long-password stet run

Open http://127.0.0.1:8080 and sign in with those. Add your teams under Teams, and invite colleagues under People, where you can also correct your own name. People can join by themselves too, and see nothing until a manager puts them on a team. `stet run` prints the mail that it would send.

An admin gives out the roles, and can demote or disable any other admin. `stet test` runs the tests, which need Node 22.15 or later and Chromium, and `stet prove` checks the proofs.

## Limits

- Reports on an only manager's note wait unseen, until there's another manager.
- Whoever can invite people can make second accounts, to thank themselves or, as an admin, to read reports on their own notes.
- Notes to a withdrawn invitation don't follow the person to a new one.
- An undeliverable invitation shows only in the server's log.

## What's proved

These rules are about the server. That the page sends it the right things, and shows its answers correctly, is only tested. Here "a manager" includes an admin.

For every change to the saved data, including any kind that's added later (src/state.stet). These are also checked as each change is made.

- Nobody thanks themselves, and only its author writes, edits or deletes a note.
- A new note has the current time and the teams that both people are on. Its people, teams, time and month never change.
- No new note leaves its author with more than 50 from the last 24 hours. Hidden notes count toward that, and deleted ones don't.
- A note is only added to, or deleted from, the current month. Changing the time zone never reopens a finished month, though it can end the current one early.
- Only a manager changes the teams, who is on them, the time zone, or the name of someone who has joined.
- No blank note, name or reason is added, and none is changed to a blank. Those that an earlier release saved stay.
- No team or name is erased, nobody is on a closed team, and no open team is given the name of another that's open.
- The time when someone was first let in is saved, and stays if they change teams, or leave and return.
- A report records who sent it and when, and the note's words and people at that time. It never changes. Nobody reports their own note, or has two open reports on one note.
- No new report leaves its sender with more than 20 open.
- Only a manager who didn't write a note closes its reports, hides it or restores it. While it's hidden, the record of who hid it and when never changes.
- A hidden note isn't reworded, deleted or reported, and hiding leaves it no open report.
- Until a month is finished, its figures leave out just its hidden notes. After that, what's left out stays fixed. So a note that's hidden later still counts, and one that's restored later still doesn't.

For what people can do today (src/notes.stet, reports.stet, hiding.stet, people.stet, teams.stet). These assume that the note or reason isn't blank or too long. A blank one is proved to be refused, and the length is checked on every call.

- A note is accepted exactly when it's between two different people who are both on teams, and its author is below the limit of 50. It's saved with the recipient and the words that were sent.
- A rewording is accepted exactly when it comes from the note's author, who can still read the wall and has seen the note's latest words, and the note isn't hidden. So is a deletion, if the note is from the current month.
- Writing, rewording or deleting a note takes effect, and touches no other note.
- A report is accepted exactly when the note is on the wall, and its sender can read the wall, didn't write the note, has seen its latest words, has no open report on it and has fewer than 20 open in all. It's saved with their reason, and changes nothing else.
- A manager can hide a note exactly when it's on the wall, isn't theirs, and has the words that they saw. That closes its reports and no others.
- A manager can dismiss a report exactly when it's open and isn't on their own note. That closes just that one.
- A manager can restore a hidden note exactly when it isn't theirs, and hasn't been hidden afresh since they saw it. That reopens no report.
- Neither hiding nor restoring changes any note, or the notes from which a finished month's ranking and diagram are worked out.
- Changing a role, or renaming an admin, takes an admin. It's only tested that giving a role by an invitation does too, and that a manager can't disable an admin or another manager.
- Inviting someone, or resending their invitation, never changes the name or team of an account that already has a name, and never sets its role. That Stet finds the same account again by its address, keeps its role and mails a new link is only tested.
- A move puts just that person on just that team, and never a disabled account. That a move is accepted, and placing someone by an invitation, are only tested.
- Disabling someone or withdrawing their invitation takes them off their team, and enabling them doesn't put them back.

For any answer that the server gives, whatever is saved (src/scoring.stet, ranking.stet, place_notes.stet, flows.stet, wall.stet, colleagues.stet, overlooked.stet):

- The ranking and the diagram come from all the notes of the month that was asked for, apart from those that hiding has left out, and from no others. Only that month's first note from one colleague to another counts.
- A finished month's ranking has exactly the number of its notes that hiding left out, and an unfinished month's has 0. A note on the wall or a colleague's page is marked as not counting exactly when hiding left it out.
- Everyone who was thanked is ranked once, and nobody else is. Each has exactly as many people and other teams as their counted notes do, and never more teams than people.
- A person's place is one more than the number of people who have more teams, or as many teams and more people. The best places come first. A colleague's page shows the same place and figures as each month's ranking does.
- The list behind a place has just the notes that count for that person that month, in the order that they were written. The first from each other team is marked "New team", and no other is. It has exactly as many entries as their row has people, and as many marks as it has other teams. It's empty exactly when they aren't ranked.
- That list comes 24 at a time, and while the notes stay the same, its pages miss none and repeat none. Each entry has its own note's author, and their team at the time.
- The diagram has one flow from each team to each other team that it helped, with exactly the number of counted notes that the second wrote to the first. The flows, the notes within a team and the repeats add up to the month's notes.
- The list of who has gone without thanks has everyone who is on a team, once, with the longest wait first. A wait runs from the last note to them that isn't deleted or hidden, or from when they were first let in if there's none.

For what's private (src/access.stet, privacy.stet, wall.stet, place_notes.stet, reports.stet):

- Managers and people on teams are let in to read, and nobody else is.
- Anyone else who has joined gets the same refusal whenever they ask for what a colleague can see or do, so it tells them nothing about the office. This covers the eleven calls listed in src/privacy.stet, and a new one has to be added there. The compiler also checks that the queries among them can't read an email address.
- The wall, its search and colleagues' pages give a hidden note only to its author, under "From you", with the manager's reason.
- The list behind a place has each note's words as they read today, but gives a hidden note's words only to its author and the managers. That nothing else gives hidden words away is only tested.
- The list behind a place only names its person if they're in that month's ranking or on a team.
- A manager's list of reports never has one on a note that they wrote. That no other request tells an author who reported them is only tested.

### Where the proofs stop

- They take Stet's word for its store, for who is signed in, and that a later note gets a later id. They say nothing of a call that panics, or of how long one takes.
- "The current month" is whatever src/calendar.stet makes of the server's clock. If that clock is set back past the start of a month, the month before reopens, though what was hidden or restored after its end still changes none of its figures.
- A person is an account. If a manager puts two of someone's accounts on teams, one can thank the other.
- The rules in src/state.stet are about changes. Of the rows that another release saved, a start only checks that nobody is on a closed team.

## What's only tested

- Which month it is in the office's time zone, and that no zone's change of clocks goes back a month before 2056.
- That the ranking, the notes behind a place, the diagram and the list of waits are given at all, and not refused. Also the names and dates in them, the team that someone is ranked under, the order of ties and flows, which teams the grid has, and telling an author that their note is a repeat. src/model.tests compares the server with a plain list of notes, through drawn histories of notes, floods, reports, hidings, moves, new months, clocks that are set back and crashes.
- The order and contents of the lists of reports and hidden notes, the number in the bar, the length of a reason, and that none of this sends mail.
- That the form for thanks sends the person whom its author chose, through moves, renamings and namesakes (src/namesakes.tests).
- The wall, its filters and its search, what an empty page says, which months can be stepped to, which a colleague's page lists, the diagram's shapes and grid, and everything else on the page.
- That visitors learn nothing, and that only managers get reports, the list of hidden notes, email addresses, the names of those who are waiting for a team, and the list of who has gone without thanks. Since everyone reads the wall, a patient colleague could work out much of that list.
- Which names count as the same, for teams and for namesakes.
- Which characters count as blank, and that a blank is refused just as an empty text is.
- Who is offered "Resend invitation", and the reason that's given when a note can't be deleted.
- That data from an earlier release opens, with its floods and blanks (src/earlier_release.tests), and with its hidden notes and its reports over the limit (src/with_reports.tests).
- That a colleague's screens keep up with a very large office, and with the longest search (src/scale.tests).
- That a note is saved, and just once, through lost replies, crashes and people acting at the same time. That reports and hidden notes survive a restart, and that just one of two hidings at once succeeds.

## Reading the code

Start with src/rows.stet and src/state.stet for the data and its rules, src/access.stet for who may see what, and src/scoring.stet for the ranking. src/specs.stet defines what the claims mean by the saved rows. Most other files in src/ export what the screens in site/src/ call.

The page uses Stet's look, tables, sortable board, combobox, dialogs, menus, tabs and toasts. The diagram is drawn by hand, since there's no part for charts. Its figures are in its labels and its grid, where a finger can reach them, so it doesn't use the tooltips widget. A note thanks one person, so the form has no MultiSelect. The grid is a data table with its own headers and rows, but not that package's `grid`, which is for editing cells. Reports, hidden notes and the notes behind a place are cards and not a data table, since each is several paragraphs, in a fixed order. The two wordings of a note are short, so both are shown whole, and not with diff_view.

## Putting it online
Stet's pages are experimental, and `stet doc KNOWN.pages` lists their known bugs.

For a hosting service, run `stet release --verify --target x86_64-linux-gnu` and then `stet deploy docker`, which adds a Dockerfile and out/backup. Ship everything in out/, and give it these settings. `stet doc DEPLOY BACKUPS` has the rest.
- HOST=0.0.0.0 serves other machines, and PORT is 8080 by default. HOSTS lists the names that people call it by, separated by commas, such as notes.example.com or a router's nas.lan or nas.fritz.box. The server refuses any other, apart from an address or a local name such as localhost.
- STET_BEHIND_PROXY=https says that a proxy in front of it handles TLS. With no proxy, as on a local network, set it to `none`. Passwords and cookies then travel unencrypted.
- DATA is the folder that it saves in, which has to be on a disk that lasts. After the first start, set DATA_THERE=1, so that it won't start empty if that disk is missing. Back it up with `out/backup --from FOLDER --to NEW_FOLDER`, and never with cp.
- ADMIN_EMAIL and ADMIN_PASSWORD add an admin. Use an address that's yours, since its mail can reset the password. If no admin can sign in, a new address adds another.
- SMTP is the mail relay's HOST:PORT, and SMTP_LOGIN is user:password@HOST if it needs a login. MAIL_FROM is the sender's address, and SITE_URL is where a mail's links lead.
