# Judged After the Rains

A web app for the conservation office of a Moroccan old city. The office records plaster, timber and tile repairs. Architects review each one when it's new and again after every rainy season, and the workshop's head can reply. The app lists the visits that are due, charts how each workshop's repairs age, and ranks the workshops of a craft on repairs of the same age. It lists badly rated repairs for the office to follow up. Work that fails counts as lost at each later age, beside its workshop's average, and is tied to the repair that replaces it. The office can strike out a wrong record, which stays on show but no longer counts, and can rename a quarter to bring its spellings together. NOTES.md has its rules.

A repair can be rated as new from the day that it's finished until 30 days later, and then once a year, between 1 May and 31 October. Each of those chances is called a visit.

The office invites everyone, and gives each person one role. A visitor sees only the sign-in form.

| Role | Sees | Does |
|-|-|-|
| Office | Everything, including email addresses | Invites people, keeps the register of workshops and repairs, and follows up bad scores. It can't rate or reply |
| Architect | Every workshop, repair, review and ranking | Rates the repairs that others commissioned |
| Workshop head | The rankings, and their own workshop's repairs and reviews | Replies to those reviews |

## Starting it
It's written in Stet. Its tests and `stet run --watch` need Node 22.15 or later, and the tests of layout need Chromium.

    ADMIN_EMAIL=you@example.com ADMIN_PASSWORD=a-password stet run --watch

Open http://127.0.0.1:8081 and sign in with those, as the office. Add a workshop, invite an architect and a head, and record a repair that was finished in the last 30 days, which the architect can then rate. `stet run` prints each invitation's link in place of mailing it. Ages take years to build up, so "How it works" has a made-up ranking to try.

    stet prove             # proves the claims
    stet test --scripts    # runs the tests, and then the built server
    stet accept            # records the saved types, after they change
    stet release           # writes a release of the server, with the page in it, to out/

## What's proved
The proofs take Stet's word for its store, and for who is signed in and in what role. They take today's date as given, assume that the clock doesn't go back, and say nothing of a call that panics. They cover the server and the arithmetic. What the page shows, and what its forms send, is only tested.

**Every change that the server can make** (src/state.stet)
- Nobody rates a repair that they're on record as having commissioned. The record is the office's word, and names an account, whatever its address. So it doesn't stop someone who is invited twice and has a second account. The invitation form warns against that. The office can correct an invitation's address instead, and people who have accepted can change their own.
- A review is written, changed or withdrawn only by its own architect, on a day when the repair has that age. Once the workshop has replied, it doesn't change.
- A repair is fixed while it stands as failed, and for good once it has been rated, whatever is withdrawn, or a visit has closed on or after the day that it was recorded. A fixed repair isn't deleted, and keeps its workshop, craft, finish date and commissioner. An earlier release kept no trace of a withdrawal, so a repair whose reviews were all withdrawn then counts as rated only if it has a note.
- No repair is given a finish date after its day of recording. That day never changes, and neither that day nor the end of its visits can be backdated.
- A visit that has been missed stays missed, and can't be rated (`misses_stay` in src/records.stet). A loss has no such guarantee: resuming a repair's visits, or correcting the cause of its ending, removes it.
- A struck-out repair never changes, nor do its reviews, photographs and replies. It bears the day that it was struck out, and the account that struck it.
- A repair that has a replacement stands as failed, and so nobody may rate it (`replaced_is_never_rated` in src/access.stet). Only a new repair becomes a replacement, and never of a struck-out one. It's never given a finish date before the old one's, or before the old one's latest review.
- The office's note on a repair bears its author's name and the day that it was written. It's never changed or removed.
- A review is first replied to on a later day than its own date.
- Only the office changes workshops, repairs, who heads a workshop, or someone else's name. That includes ending, watching, replacing, striking out and renaming a quarter.
- Whoever replies has the role of head, and heads the workshop that made the repair.
- Every reply has a review, every repair's and head's workshop exists, and no review has over four photographs.

A server that refused everything would keep those too. So it's also proved that an allowed review is accepted, with the score that was given (src/reviews.stet), and that an allowed rename is (below). That the other allowed actions succeed is only tested.

**Rankings,** from the saved reviews to what the server's query returns (src/rankings.stet, and league, ranking and scores in share/)
- Each craft has one ranking for each age at which it has been rated. A ranking uses all the reviews of that age and craft, and no others. It leaves out struck-out repairs.
- A ranking has each workshop that was rated at that age, once, and no other. The higher averages come first, and a place is one more than the number of workshops that did better.
- A workshop's average is the mean of its rated repairs' own means, to the nearest hundredth, and its count is of those repairs. The average lies between its lowest and highest scores. If over 16 architects rate one visit, that repair's mean may first be rounded down, by less than 0.000002.
- A loss changes no average or place, since those come from the reviews alone.
- A workshop's missed, lost and due visits are just those of its own repairs in that craft, apart from struck-out ones.
- A craft's list of ages has just those with a rating or a loss.
- A share lost is out of the repairs that were lost or rated, to the nearest percent with halves up (share/losses.stet). Counting those repairs at one age is only tested, so the figures in "2 of 3 lost" are too, in a ranking, on a star or in a chart.
- A workshop's line in a chart has a point for each age at which it has an average, or a share lost, and the point has that age's figure (site/src/chart.stet). Drawing the points, the gaps and the marks for losses is only tested.

**Visits** (ages and visits in share/, and records and repairs in src/)
- Work is new from the day that it's finished until 30 days later. After that it's rated only from May to October, and its age is the number of rainy seasons behind it. A visit that has closed never reopens.
- A review counts for a visit on every day from its opening date to its closing date, and on no other.
- A visit has a score if, and only if, the repair was rated at that age, and the score is the average of those saved reviews alone.
- A visit with no score is due while it's open, and missed once it has closed, unless it closed before the repair was recorded. A repair's schedule leaves none out, up to the next that's to come.
- While a repair's visits are ended, or once it's struck out, it's never due and misses no more. It keeps the visits that were made or missed by then.
- A failed repair that isn't struck out loses each unrated visit that has opened, unless it had closed before the repair was ended. No other visit is lost.
- Each age has one outcome, so it's at most one of rated, missed and lost. No loss takes the place of a visit that was made or missed.
- Each repair is sent with all of these visits, worked out from its own reviews, and with the day and the reason if it was struck out.

**Needs attention** (src/attention.stet)
- Of the repairs that the reader may see, the list has just those that were scored 1 or 2 at their latest rated age, and aren't ended, struck out or being watched.
- A watched repair comes back when it has a lower score at the age that was watched, or a 1 or 2 at a later age. It never comes back for an earlier age. That "Keep watching" saves the age and the score that the office was shown is only tested.
- The lowest score comes first, and then the oldest review that gives it.

**Renaming a quarter** (src/quarters.stet)
- The names that the server lists as in use are just those of the workshops, and of the repairs that aren't struck out.
- A rename is refused if the old name isn't in use, if the new one is the same, or if it would merge two quarters and the office hasn't agreed to that. Any other is accepted, unless it's too large for the server (below). That the form warns of a merge before it agrees is only tested.
- Every workshop and every repair with exactly the old name takes the new one, apart from struck-out repairs, and no other does. The counts in the reply are of just those, and of the struck-out ones that were left.
- Nothing else in a repair or a workshop changes, none is added or removed, and the reviews, withdrawals, replies, heads and people's names stay as they were. A refused rename changes nothing. That the rankings, visits and links are then shown as before is only tested, as is that a crash leaves all of a rename or none.

**A replacement's quarter** (src/replacements.stet)
- A replacement is saved in the quarter that the form sent, or if it sent none, in the one that the failed repair has at that moment. That the form sends one only if the office has typed or picked it is only tested.

**Invitations** (people and main in src/)
- Sending an invitation again, or correcting its address, changes nobody's name, workshop or commissions, and gives nobody a role.
- The office sets the address only of someone who hasn't accepted and isn't disabled. The only other way to change one is the account's own form, whose password and code are only tested.

**Who reads what** (access, repairs, reviews, feed, attention and replacements in src/)
- src/access.stet gives a workshop, a repair or a review to an architect, the office or a head of that workshop, and to nobody else.
- A review's words and photographs, and a reply's words, are locked to the workshop that made the repair, and are opened only for those people. The compiler checks that no other code can open them. The office's notes and reasons have no such lock.
- The list of repairs has all that the reader may see, and no others. The page makes its lists of visits from it.
- A reader is sent only the reviews of repairs that they may see, and a repair's screen is sent all of its own. That the Reviews screen leaves none out is only tested, as is that each review comes with its own score, words and reply.
- A repair's notes, all of them, go to just those who may read it. A link between a repair and its replacement leads to the other only for someone who may read that too. That they do get the link, with the right title, is only tested.

Those proofs don't stop a new query from reading a repair or a score straight from its table, and they don't cover what a count or a refusal gives away. The leak tests below look for both.

## What's checked as it runs
- Whoever heads a workshop has the role of head. This is checked at each change, since the prover can't follow the accounts.
- A repair has one replacement at a time, which the store's index refuses to break.
- A rename is one change, and the store refuses a change of over 64 MiB whole. A quarter of 10,000 repairs, each with the longest notes in Arabic, was renamed in 0.3 seconds, and one of 15,000 was refused.
- No two workshops have the very same name, and each text, score and date fits its type.
- The proved rules about changes are also checked at each change. When a new release starts, it checks `State.invariants` on the rows that it finds.

## What's only tested
- Finding today's date in Morocco.
- That no route tells a head another workshop's repair details, notes, reasons for ending or striking out, words or photographs, whether it has replied, or which of its repairs is linked to theirs, and that only the office learns an email address. src/access.tests plays each secret in two worlds and compares the replies, though not how long they take. Its first test reports that it learns nothing from to_do/counts, whose reply has no names, so that count has a test in two worlds.
- The counts beside the links. src/model.tests compares these, the averages, the losses, what needs attention, the quarters and what's refused with a plain model, on generated histories.
- That the page marks a failed repair, and a place or a workshop's star that has losses. That it marks a struck-out repair, and leaves it off the lists of visits and its workshop's faint lines. That a head is shown the day on which they can reply.
- Changing an address: that it takes the password and the mailed code, keeps the account, tells the old address, and doesn't give away an address that's in use.
- Invitations: that only the office sends or corrects one, that only the newest link works, and for a week, and that an address which is invalid, taken or already invited is refused. src/people_model.tests compares these, and everyone's role and workshop, with a plain model.
- That typed text is set apart from its neighbors on the office's screens and dialogs, so that Arabic leaves them in place (src/arabic.tests). Stet's notices that quote unsaved typing don't set it apart, since the marks would be copied with it. A number that begins such a quote, or a full stop that ends it, may be drawn at its other end.
- That actions survive crashes, lost replies and people acting at once. Each of thirteen races is run many times, which isn't every order.
- That the screens fit a phone 390 pixels wide, with a long word in each text (src/phone.tests).
- That repairs from an earlier release count as recorded on their finish date, that their endings count as another cause, and that a finish date which would now be refused can stay.
- That a workshop's name is taken however it's typed, that a valid correction to a repair is accepted, and that a review is redated only when it changes.
- That the Quarter field suggests the names in use and takes any other, and that a repair's form keeps its typing through a reload.
- The rest of the page, and all that concerns accounts.
- A register of 2,000 repairs, of which 1,500 change quarter before a restart and 399 are followed up, 800 withdrawn reviews, and a photograph of 10 MB (test/full_size.py).

## Known limits
**Rankings and follow-up**
- Work that fails after it's rated isn't counted as lost until its next visit opens, so it can look perfect for over a year.
- "Resume its visits" doesn't ask first. Neither that nor correcting the cause leaves any trace of a failure or its losses.
- An earlier release let a watched repair be changed once its reviews were withdrawn, and any that was is now fixed as it stands. If its finish date was moved later, its note can keep a bad score at an earlier age off Needs attention. If it was moved to another workshop, that head reads the note. The office can strike it out and record it again.
- If a repair is rated while the office is correcting its commissioner, workshop, craft or date, that correction is dropped, and Save doesn't say so.

**People**
- Someone who is invited under a second address gets a second account, which can rate what the first commissioned. The invitation form only warns against that.
- The office isn't told when an invitation can't be mailed. Only the server's log says so.
- Disabling someone in the office leaves the invitations that they sent good, even those to the office.

**Screens**
- Workshops draws every unrated age with the star that means "visit missed" on Repairs. It shows an age with only losses as lost, without saying how many visits are still due.
- On a phone, a star's tip doesn't open, and one very old repair squeezes its craft's chart until it can't be read.
- Visits forgets its Quarter filter when you open a repair and go back.
- A table filter's labels may misplace a number at the end of an Arabic name. The notices that quote unsaved typing may do the same with a number or a full stop.
- Renaming a very large quarter is refused, in technical words. With the longest notes, 10,000 repairs were renamed and 15,000 weren't. A new name that's only an unseen direction mark is accepted.

## Finding your way
- share/ has the calendar, the scores, the losses and the ranking, as plain functions that both sides use.
- src/ is the server. Start with records.stet, state.stet and access.stet. Each feature then has a file, with its tests beside it.
- site/ is the page, which starts in site/src/app.stet. It's in English, and takes text in any script. Draw what someone typed with `Typed` (site/src/typed.stet), or in a tip or an option with `isolated` (share/direction.stet). site/catalogs/en-GB.json does the same for one of Stet's own messages.

The page uses Stet's own tables, tabs, dialogs, menus, toasts, tooltips, uploads and zoomable, and its combobox suggests quarters. Choosing a workshop, or a quarter to rename, is left to a plain select, which holds a few dozen and is easier on a phone. Stet has no part for charts, so they're drawn in site/src/chart.stet.

## Putting it online
Stet's pages are experimental, and `stet doc KNOWN.pages` lists their known bugs.

For a hosting service, run `stet release --verify --target x86_64-linux-gnu` and then `stet deploy docker`, which adds a Dockerfile and out/backup. Ship everything in out/, and give it these settings. `stet doc DEPLOY BACKUPS` has the rest.
- HOST=0.0.0.0 serves other machines, and PORT is 8080 by default. HOSTS lists the names that people call it by, separated by commas, such as notes.example.com or a router's nas.lan or nas.fritz.box. The server refuses any other, apart from an address or a local name such as localhost.
- STET_BEHIND_PROXY=https says that a proxy in front of it handles TLS. With no proxy, as on a local network, set it to `none`. Passwords and cookies then travel unencrypted.
- DATA is the folder that it saves in, which has to be on a disk that lasts. After the first start, set DATA_THERE=1, so that it won't start empty if that disk is missing. Back it up with `out/backup --from FOLDER --to NEW_FOLDER`, and never with cp. Do that before an upgrade too: an earlier release won't open this one's data once a review has been withdrawn.
- ADMIN_EMAIL and ADMIN_PASSWORD add the office's first account. Use an address that's yours, since its mail can reset the password. If nobody in the office can sign in, a new address adds another. Anyone in the office can demote or disable anyone else.
- SMTP is the mail relay's HOST:PORT, and SMTP_LOGIN is user:password@HOST if it needs a login. MAIL_FROM is the sender's address, and SITE_URL is where a mail's links lead. Nobody can be invited or change their address without these.
