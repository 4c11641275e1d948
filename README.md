# Thanks Across Teams

This is a thank-you wall for an office. Colleagues post notes about the favors that they've been done, and everyone reads them. Each month, people are ranked by how many other teams thanked them, and then by how many different people did, so two friends gain little by trading compliments.

Each row of the ranking leads to the notes that earned its place, and a diagram shows which teams help which. Managers sort people into teams, and see who has gone longest without thanks. Anyone can report a hurtful note, and a manager can hide it. NOTES.md has the rules in full.

## Trying it

Start the server in this folder. It saves in data/, and runs until you press Ctrl-C.

    ADMIN_EMAIL=you@example.com ADMIN_PASSWORD=a-long-password stet run

1. Once it prints `ready 8080`, open http://127.0.0.1:8080 and sign in with that address and password.
2. Go to Teams, press "New team", and add Sales. Add Design in the same way.
3. Press "People", and then "Invite someone". Invite Ann, at ann@example.com, onto Sales. Then invite Bo, at bo@example.com, onto Design.
4. Look in the server's terminal. No mail relay is set, so it prints each invitation in place of sending it. Ann's lines end like this, with a code of her own:

       mail: not sent, to "ann@example.com": "You're invited"
       mail:   "http://127.0.0.1:8080/reset#981f9465302afcbf6cad0fff67aca3dn"

5. Open her link, without its quotes, and set the password `anns-own-password`. Press "Sign in with it", which signs the admin out, and sign in as ann@example.com.
6. Under "Who helped you?", type Bo and choose "Bo (Design)". He can be thanked before he has accepted. Write "Thanks for fixing my slides.", and press "Post thanks".
7. Go to Ranking. Bo is first, with 1 other team and 1 person, and "See the notes" leads to Ann's note.

People can also join by themselves, with a code that's mailed or printed in the same way. They see nothing until a manager puts them on a team. An admin is a manager who also gives out the roles, and can demote or disable any other admin. The first one is called Admin until they correct that under People.

## Limits

- Reports on an only manager's note wait unseen, until there's another manager.
- Whoever can invite people can make second accounts, to thank themselves or, as an admin, to read reports on their own notes.
- Notes to a withdrawn invitation don't follow the person to a new one.
- An undeliverable invitation shows only in the server's log.

## What's proved

`stet prove` shows that the server keeps these rules for every input. A manager here includes an admin.

**Every change to the saved data follows the rules in src/state/,** and so will any kind of change that's added later. They're also checked as each change is made.

- Nobody thanks themselves, and only its author writes, rewords or deletes a note. A note keeps the people, teams and time that it was written with, and only the current month gains or loses one.
- No new note takes its author over 50 in 24 hours, and no new report takes its sender over 20 that are open.
- Only a manager changes the teams, who is on them, the time zone, or the name of someone who has joined. No team or name is erased, nobody is on a closed team, and no open team is given another's name.
- Only a manager who didn't write a note closes its reports, hides it or restores it. A report or a hiding records who made it and when, and a hidden note isn't reworded, deleted or reported.
- An unfinished month leaves out just its hidden notes, and what a finished month leaves out never changes.
- No note, name or reason is made blank.

**People can do what they should be able to.** Writing, rewording, deleting, reporting, dismissing, hiding and restoring are each accepted exactly when their rules allow, and then take effect and touch no other note. Inviting someone again never changes the name or team of an account that has a name, and never sets its role. Changing an account's role, or renaming an admin, takes an admin. A move changes just that person's team, and disabling someone takes them off theirs.

**The figures are right.**

- The ranking and the diagram come from all of a month's notes that aren't left out, and only the first from one colleague to another counts. Everyone who was thanked is ranked once, with the right place, teams and people, and their own page shows the same. Each flow in the diagram has the right number of notes.
- The list behind a place has just the notes that count, with one entry for each person and one mark for each other team. While the notes stay the same, its pages miss none and repeat none.
- A finished month gives exactly the number of notes that it left out, and just those are marked on the wall.
- The list of who has gone without thanks has everyone who is on a team, once, with the longest wait first.

**What's private stays so in these places.**

- Only managers and people on teams are let in to read. Anyone else who has joined gets one and the same refusal from the eleven calls in src/privacy.stet, so those tell them nothing.
- The wall, its search and colleagues' pages give a hidden note only to its author, under "From you". The list behind a place gives its words only to its author and the managers.
- A manager's list of reports never has one on a note that they wrote.

### Where the proofs stop

- They're about the server, and not the page.
- They take Stet's word for its store, for who is signed in, and that a later note gets a later id. They say nothing of a call that panics, or of how long one takes.
- "The current month" is whatever src/calendar.stet makes of the server's clock. If that clock is set back past the start of a month, the month before reopens, though what was hidden or restored after its end still changes none of its figures.
- A person is an account. If a manager puts two of someone's accounts on teams, one can thank the other.
- The rules in src/state/ are about changes. Of the rows that another release saved, a start only checks that nobody is on a closed team.

## What's only tested

`stet test` runs the tests, which need Node 22.15 or later and Chromium. One of them follows the example above, and src/model.tests compares the server with a plain list of notes, through drawn histories that include crashes and clocks that are set back.

- The whole page is only tested. That includes its forms, dialogs and paging, and that a note goes to the person whom its author chose, even among namesakes.
- It's only tested that the rankings and lists are given at all, and not refused. So are their names and dates, the team that someone is ranked under, the order of ties, the lists of reports and hidden notes, which months a screen offers, telling an author that a note is a repeat, and the wall's filters and search.
- Which month it is in a time zone, which names count as the same, and which characters count as blank are only tested. The length of a note, a name or a reason is checked on every call.
- It's only tested that visitors learn nothing, that hidden words and reporters' names leak by no other request, and that only managers get reports, email addresses, the names of those who are waiting for a team, and the list of who has gone without thanks. Since everyone reads the wall, a patient colleague could work out much of that list.
- The rest of what's done with accounts is only tested, such as mail, finding an invitation by its address, who may give a role by an invitation, who may disable whom, and that a move is accepted.
- Tests also show that data from two earlier releases opens, that a very large office stays quick, and that a note is saved just once through lost replies, crashes and people acting at the same time.

## Reading the code

Start with src/rows.stet and src/state.stet for the data, src/state/ for each subject's rules, src/access.stet for who may see what, and src/scoring.stet for the ranking. src/specs.stet defines what the claims mean by the saved rows. Most other files in src/ export what the screens in site/src/ call. AGENTS.md says how to make a change.

The page uses Stet's look, tables, sortable board, combobox, dialogs, menus, tabs and toasts. The diagram is drawn by hand, since there's no part for charts. Its figures are in its labels and its grid, where a finger can reach them, so it doesn't use the tooltips widget. A note thanks one person, so the form has no MultiSelect. The grid is a data table with its own headers and rows, but not that package's `grid`, which is for editing cells. Reports, hidden notes and the notes behind a place are cards and not a data table, since each is several paragraphs, in a fixed order. The two wordings of a note are short, so both are shown whole, and not with diff_view.

## Putting it online
Stet's pages are experimental, and `stet doc KNOWN.pages` lists their known bugs.

For a hosting service, run `stet release --verify --target x86_64-linux-gnu` and then `stet deploy docker`, which adds a Dockerfile and out/backup. Ship everything in out/, and give it these settings. `stet doc DEPLOY BACKUPS` has the rest.
- HOST=0.0.0.0 serves other machines, and PORT is 8080 by default. HOSTS lists the names that people call it by, separated by commas, such as notes.example.com or a router's nas.lan or nas.fritz.box. The server refuses any other, apart from an address or a local name such as localhost.
- STET_BEHIND_PROXY=https says that a proxy in front of it handles TLS. With no proxy, as on a local network, set it to `none`. Passwords and cookies then travel unencrypted.
- DATA is the folder that it saves in, which has to be on a disk that lasts. After the first start, set DATA_THERE=1, so that it won't start empty if that disk is missing. Back it up with `out/backup --from FOLDER --to NEW_FOLDER`, and never with cp.
- ADMIN_EMAIL and ADMIN_PASSWORD add an admin. Use an address that's yours, since its mail can reset the password. If no admin can sign in, a new address adds another.
- SMTP is the mail relay's HOST:PORT, and SMTP_LOGIN is user:password@HOST if it needs a login. MAIL_FROM is the sender's address, and SITE_URL is where a mail's links lead.
