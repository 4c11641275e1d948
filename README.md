# Thanks Across Teams

A thank-you wall for an office. Colleagues post notes about the favors that they've been done. Each month, people are ranked by how many other teams thanked them, and then by how many different people did, so two friends gain little by trading compliments. A diagram shows which teams help which, and managers also see who has gone longest without thanks. NOTES.md has the rules.

## Starting it

    ADMIN_EMAIL=you@example.com ADMIN_PASSWORD=a-long-password stet run

Open http://127.0.0.1:8080 and sign in with those. Add your teams under Teams, and invite colleagues under People, where you can also correct your own name. People can join by themselves too, and see nothing until a manager puts them on a team. `stet run` prints the mail that it would send.

An admin gives out the roles, and can demote or disable any other admin. `stet test` runs the tests, which need Node 22.15 or later and Chromium, and `stet prove` checks the proofs.

## What's proved

For every mutation, including any that's added later (src/state.stet):

- Nobody thanks themselves, and only its author writes, edits or deletes a note.
- A new note has the current time and the teams that both people are on. Its people, teams, time and month never change.
- A note is only added to, or deleted from, the current month. Working out which month that is in the office's time zone is only tested, and trusts the server's clock.
- Only a manager or an admin changes the teams, who is on them, or the time zone. No team is erased, and nobody is on a closed one.

For any list of a month's notes (src/scoring.stet):

- Only the first note from one colleague to another counts.
- Everyone who was thanked is ranked once, and nobody else is. Each has exactly the people and the other teams of their counted notes, and never more teams than people.
- A person's place is one more than the number of people who have more teams, or as many teams and more people.

The check for reading passes exactly the managers, the admins and the people on teams. The check for a new note passes exactly the pairs of different people who are both on teams.

## What's only tested

- Finding a month's notes in the order that they were written, and showing the ranking that comes of them.
- The diagram's sums and shapes, who has gone longest without thanks, the wall's filters, and everything else on the page.
- That outsiders learn nothing, and that only managers get email addresses and the list of who has gone without thanks. The tables of notes, teams and who is on them are private to src/state.stet and its parts, and a query needs a `Viewer` to read them. Since everyone reads the wall, a patient colleague could work out much of that list.
- That a note is saved, and just once, through lost replies, crashes and people acting at the same time.

That only a manager sets someone else's name is checked on every change, but isn't proved.

## Reading the code

Start with src/rows.stet and src/state.stet for the data and its rules, src/access.stet for who may see what, and src/scoring.stet for the ranking. Most other files in src/ export what the screens in site/src/ call.

The page uses Stet's look, tables, sortable board, combobox, dialogs, menus, tabs and toasts. The diagram is drawn by hand, since there's no part for charts. Its figures are in its labels and its table, where a finger can reach them, so it doesn't use the tooltips widget. A note thanks one person, so the form has no MultiSelect.

## Putting it online
Stet's pages are experimental, and `stet doc KNOWN.pages` lists their known bugs.

For a hosting service, run `stet release --verify --target x86_64-linux-gnu` and then `stet deploy docker`, which adds a Dockerfile and out/backup. Ship everything in out/, and give it these settings. `stet doc DEPLOY BACKUPS` has the rest.
- HOST=0.0.0.0 serves other machines, and PORT is 8080 by default. HOSTS lists the names that people call it by, separated by commas, such as notes.example.com or a router's nas.lan or nas.fritz.box. The server refuses any other, apart from an address or a local name such as localhost.
- STET_BEHIND_PROXY=https says that a proxy in front of it handles TLS. With no proxy, as on a local network, set it to `none`. Passwords and cookies then travel unencrypted.
- DATA is the folder that it saves in, which has to be on a disk that lasts. After the first start, set DATA_THERE=1, so that it won't start empty if that disk is missing. Back it up with `out/backup --from FOLDER --to NEW_FOLDER`, and never with cp.
- ADMIN_EMAIL and ADMIN_PASSWORD add an admin. Use an address that's yours, since its mail can reset the password. If no admin can sign in, a new address adds another.
- SMTP is the mail relay's HOST:PORT, and SMTP_LOGIN is user:password@HOST if it needs a login. MAIL_FROM is the sender's address, and SITE_URL is where a mail's links lead.
