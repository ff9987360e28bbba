# Judged After the Rains

A web app for the conservation office of a Moroccan old city. The office records plaster, timber and tile repairs. Architects review each one when it's new and again after every rainy season, and the workshop's head can reply. The app lists the visits that are due, charts how each workshop's repairs age, and ranks the workshops of a craft on repairs of the same age. NOTES.md has its rules, and the questions that the brief left open.

## Starting it
It's written in Stet. Its tests and `stet run --watch` need Node 22.15 or later.

    ADMIN_EMAIL=you@example.com ADMIN_PASSWORD=a-password stet run --watch

Open http://127.0.0.1:8081 and sign in with those, as the office. Add a workshop, invite an architect and a head, and record a repair that was finished in the last 30 days, which the architect can then rate. `stet run` prints each invitation's link in place of mailing it. Ages take years to build up, so "How it works" has a made-up ranking to try.

    stet prove             # proves the claims
    stet test --scripts    # runs the tests, and then the built server
    stet accept            # records the saved types, after they change
    stet release           # writes a release of the server, with the page in it, to out/

## What's proved
For every change that the server can make (src/state.stet):
- Nobody rates a repair that they're on record as having commissioned. The record is the office's word.
- A review is written, changed or withdrawn only by its own architect, on a day when the repair has that age. Once the workshop has replied, it doesn't change.
- A rated repair isn't deleted, and keeps its workshop, craft, finish date and commissioner.
- Only the office changes workshops, repairs and who heads a workshop. Only a workshop's head replies for it.

For the functions that decide (share/ and src/access.stet):
- Work is new for just its first 30 days. After that it's rated only from May to October, at an age that fits its finish date, and a visit that has closed never reopens.
- A ranking doesn't depend on any rating of another age or craft. It has every workshop that was rated at its age and no other, with the higher averages first.
- A visit has a score only if the repair was rated at that very age.
- A review's words and photographs, and a reply's words, are opened only for an architect, the office or a head of the workshop that they're filed under.

## What's only tested
- Finding today's date in Morocco, on which the ages rest.
- The averages themselves, gathering the saved ratings for a ranking, and which visits are due or missed.
- That words and photographs are filed under the right workshop, and that a head sees no other workshop's repairs.
- That allowed actions succeed, and survive crashes, lost replies and people acting at once.
- Everything on the page, including the charts, and all that concerns accounts.
- A register of 2,000 repairs, and a photograph of 10 MB (test/full_size.py).

## Finding your way
- share/ has the calendar, the scores and the ranking, as plain functions that both sides use.
- src/ is the server. Start with records.stet, state.stet and access.stet. Each feature then has a file, with its tests beside it.
- site/ is the page, which starts in site/src/app.stet. It's in English, and takes text in any script.

The page uses Stet's own tables, tabs, dialogs, menus, toasts, tooltips, uploads and zoomable. It leaves out the combobox, since a plain select holds a few dozen workshops and is easier on a phone. Stet has no part for charts, so they're drawn in site/src/chart.stet.

## Putting it online
Stet's pages are experimental, and `stet doc KNOWN.pages` lists their known bugs.

For a hosting service, run `stet release --verify --target x86_64-linux-gnu` and then `stet deploy docker`, which adds a Dockerfile and out/backup. Ship everything in out/, and give it these settings. `stet doc DEPLOY BACKUPS` has the rest.
- HOST=0.0.0.0 serves other machines, and PORT is 8080 by default. HOSTS lists the names that people call it by, separated by commas, such as notes.example.com or a router's nas.lan or nas.fritz.box. The server refuses any other, apart from an address or a local name such as localhost.
- STET_BEHIND_PROXY=https says that a proxy in front of it handles TLS. With no proxy, as on a local network, set it to `none`. Passwords and cookies then travel unencrypted.
- DATA is the folder that it saves in, which has to be on a disk that lasts. After the first start, set DATA_THERE=1, so that it won't start empty if that disk is missing. Back it up with `out/backup --from FOLDER --to NEW_FOLDER`, and never with cp.
- ADMIN_EMAIL and ADMIN_PASSWORD add the office's first account. Use an address that's yours, since its mail can reset the password. If nobody in the office can sign in, a new address adds another. Anyone in the office can demote or disable anyone else.
- SMTP is the mail relay's HOST:PORT, and SMTP_LOGIN is user:password@HOST if it needs a login. MAIL_FROM is the sender's address, and SITE_URL is where a mail's links lead. Nobody can be invited without these.
