# Judged After the Rains

This is a web app for the conservation office of a Moroccan old city, which wants to know whose work lasts. The office records plaster, timber and tile repairs, and the workshop behind each. Architects rate a repair when it's new and again after every rainy season, and the workshop's head can reply. The app ranks the workshops of a craft on repairs of the same age, so fresh work never competes with weathered work.

A repair can be rated as new from the day that it's finished until 30 days later, and then once a year, between 1 May and 31 October. Each of those chances is called a visit. The app lists the visits that are due, and the badly rated repairs that need attention. Work that fails counts as lost at each later age, which is shown beside its workshop's average. NOTES.md has the rules in full.

The office invites everyone, and gives each person one role. A visitor sees only the sign-in form.

| Role | Sees | Does |
|-|-|-|
| Office | Everything, including email addresses | Invites people, keeps the register of workshops and repairs, and follows up bad scores. It can't rate or reply |
| Architect | Every workshop, repair, review and ranking | Rates the repairs that others commissioned |
| Workshop head | The rankings, and their own workshop's repairs and reviews | Replies to those reviews |

## From an empty register to a first ranking
The app is written in Stet. Start it from this folder:

    ADMIN_EMAIL=office@example.com ADMIN_PASSWORD=a-password stet run

It saves in the folder data/, and prints each mail in place of sending it. Once it prints `ready 8080`, open http://127.0.0.1:8080.

1. Sign in with that address and password. You're now the office.
2. Under Workshops, choose "Add a workshop", and save Tazi in the quarter Blida. Add Bennani in the same way.
3. Under People, choose "Invite someone", and invite Salma as an architect at salma@example.com. Her link appears in the terminal.
4. Under Repairs, choose "Record a repair". Save a Fountain in the building Dar Adiyel and the quarter Blida, made by Tazi in tile, finished yesterday and commissioned by Conservation office. Record a Floor in the same way, made by Bennani.
5. Sign out, open Salma's link, choose a password, and sign in as her.
6. Under Visits, open Fountain, choose "Good", write a few words, and save the review. Give Floor a review of "Fair".
7. Open Rankings. Under "Tile when new", Tazi is first with 4.00 and Bennani is second with 3.00. Each is marked "Only 1 repair rated".

Later ages take years to build up, so "How it works" has a made-up ranking to try.

## What's proved
The proofs cover the server and its arithmetic. They take Stet's word for its store, and for who is signed in and in what role. They take today's date as given, assume that the clock doesn't go back, and say nothing of a call that panics.

- Nobody rates a repair that their account is on record as having commissioned. Only its own architect writes, changes or withdraws a review, and only while its visit is open and it has no reply.
- Only the office changes workshops and repairs, and only a head of the workshop that made a repair replies to its reviews.
- Once a repair has been rated or has missed a visit, it can't be deleted, and its workshop, craft, finish date and commissioner can't change. A missed visit can never be rated. A struck-out repair never changes, and one that has a replacement can't be rated.
- A ranking uses all the reviews of its craft and age, apart from those of struck-out repairs, and no others. Its averages and places follow from those reviews alone, so a loss changes neither.
- A visit's score comes from its own reviews alone. One with no score is due, missed or lost just when NOTES.md says so, and is never two of those.
- Needs attention has just the repairs that were scored 1 or 2 at their latest rated age, and aren't ended, struck out or being watched. The lowest score comes first, and then the oldest review.
- Renaming a quarter reaches every workshop and repair with exactly that name, apart from struck-out repairs, and changes nothing else about them or their reviews.
- Resending or correcting an invitation changes nobody's name, role or workshop, and the office can't correct the address of someone who has accepted.
- A head's lists of repairs and reviews hold only their own workshop's. No code can open a review's words or photographs, or a reply's words, for another workshop's head.

A server that refused everything would keep many of those, so it's also proved that an allowed review or rename is accepted, unless it's too large for the store.

Three rules are checked at each change, and aren't proved: whoever heads a workshop has the role of head, a repair has one replacement at a time, and no two workshops have the very same name.

## What's only tested
- Everything that the page shows or sends is only tested, including the charts, the example above, the fit on a phone and text in Arabic.
- So is the rest of what concerns accounts, such as signing in, passwords, mail and the links in invitations.
- So are finding today's date in Morocco, the figures in "2 of 3 lost", the counts beside the links, how data from earlier releases is read, and that the other allowed actions succeed.
- The proofs don't stop a new query from reading a repair or a score straight from its table, or a count or a refusal from giving something away. src/access.tests tries every route for such leaks, and for leaks of email addresses.
- Tests also crash the server, lose replies, have people act at once, and compare the server with plain models on generated histories. They try many orders, but not all. test/full_size.py runs the built server with 2,000 repairs.

## Known limits
**Rankings and follow-up**
- Work that fails after it's rated isn't counted as lost until its next visit opens, so it can look perfect for over a year.
- "Resume its visits" doesn't ask first. Neither that nor correcting the cause leaves any trace of a failure or its losses.
- An earlier release let a watched repair be changed once its reviews were withdrawn, and any that was is now fixed as it stands. If its finish date was moved later, its note can keep a bad score at an earlier age off Needs attention. If it was moved to another workshop, that head reads the note. The office can strike it out and record it again.
- If a repair is rated while the office is correcting its commissioner, workshop, craft or date, that correction is dropped, and Save doesn't say so.

**People**
- Someone who is invited under a second address gets a second account, which can rate what the first commissioned. The invitation form only warns against that.
- The office isn't told when an invitation can't be mailed. Only the server's log says so.
- Disabling someone in the office leaves the invitations that they sent good, even those to the office.

**Screens**
- Workshops draws every unrated age with the star that means "visit missed" on Repairs. It shows an age with only losses as lost, without saying how many visits are still due.
- On a phone, a star's tip doesn't open, and one very old repair squeezes its craft's chart until it can't be read.
- Visits forgets its Quarter filter when you open a repair and go back.
- A table filter's labels may misplace a number at the end of an Arabic name. The notices that quote unsaved typing may do the same with a number or a full stop.
- Renaming a very large quarter is refused, in technical words. With the longest notes, 10,000 repairs were renamed and 15,000 weren't. A new name that's only an unseen direction mark is accepted.

## Working on it
Run `stet prove` to prove the claims, and `stet test --scripts` to run the tests. Those need Node 22.15 or later, Python 3 and Chromium. After changing a type that's saved, run `stet accept`. `stet run --watch` follows your edits, at http://127.0.0.1:8081.

The server is in src/, the page is in site/, and what both use is in share/. AGENTS.md says where to start reading.

The page uses Stet's own tables, tabs, dialogs, menus, toasts, tooltips, uploads, zoomable and combobox. A workshop, or a quarter to rename, is chosen in a plain select, which holds a few dozen and is easier on a phone. Stet has no part for charts, so they're drawn in site/src/chart.stet.

## Putting it online
This project has only run the app on one machine, with its mail printed or simulated. It hasn't tried a hosting service, a proxy or a real mail relay. Stet's pages are also still experimental.

`stet release` writes the server, with the page in it, to out/. For a hosting service, run `stet release --verify --target x86_64-linux-gnu`, and then `stet deploy docker`, which should add a Dockerfile and out/backup. This copy of Stet makes the release, but lacks the tools to verify it or to write those two files, so they haven't been tried. Ship everything in out/, and give it these settings.

- HOST=0.0.0.0 serves other machines, and PORT is 8080 by default. HOSTS lists the names that people call it by, separated by commas, such as notes.example.com or a router's nas.lan or nas.fritz.box. The server refuses any other, apart from an address or a local name such as localhost.
- STET_BEHIND_PROXY=https says that a proxy in front of it handles TLS. With no proxy, as on a local network, set it to `none`. Passwords and cookies then travel unencrypted.
- DATA is the folder that it saves in, which has to be on a disk that lasts. After the first start, set DATA_THERE=1, so that it won't start empty if that disk is missing.
- ADMIN_EMAIL and ADMIN_PASSWORD add the office's first account. Use an address that's yours, since its mail can reset the password. If nobody in the office can sign in, a new address adds another. Anyone in the office can demote or disable anyone else.
- SMTP is the mail relay's HOST:PORT, and SMTP_LOGIN is user:password@HOST if it needs a login. MAIL_FROM is the sender's address, and SITE_URL is where a mail's links lead. Nobody can be invited or change their address without these.

Stet's way to back up the data is `out/backup --from FOLDER --to NEW_FOLDER`, and never cp. No backup or restore has been tried, so try both before you rely on them. Back up before an upgrade too, since an earlier release may not open a later one's data. One from before withdrawals were recorded won't, once a review has been withdrawn.
