# Reviews

## 9 January 2027, at 1664b87
This looks where the review below didn't: accounts, mail, replies, photographs, the charts and damaged data. I found one small bug, which is in what's shown and not in what's saved. The code hasn't changed since that review, so its two bugs are still open.

### Bug
**3. A name in Arabic splits the date or the figures that follow it.**
- *Input.* An architect called "سلمى بناني" reviews a repair on 1 March 2027. Separately, a workshop called "ورشة الفاسي" has lost one of its two repairs after 3 seasons, and the reader points at that age in the "Share lost" chart.
- *Right answer.* The name is followed by "1 Mar 2027", or by "1 of 2 lost (50%)", in one piece. README.md says that the page "takes text in any script", and such names will be common.
- *What it did.* Chromium draws the first number on the far side of the name. From left to right, the review reads `1 ,NAME Mar 2027`, so it seems to have no day, and the tip reads `1 :NAME of 2 lost (50%) after 3 rainy seasons`. An average's tip reads `2.00 :NAME when new`. The text itself is in the right order, so it takes a picture to see this.

### For the owner to decide
I saw each of these. They're known or look deliberate, but could hurt someone. The worst come first.
- **Sending a head's invitation again makes them an architect, unless the office chooses their role again.** Hassan was invited as Tazi's head, and let the week pass. His menu has no way to resend, so the office typed his address and name in "Invite someone", whose role starts as Architect. That replaced his role and workshop, with no word that he'd been invited as anything else. He accepted, and gave a rival's repair a 1.
- **A mistyped invitation lets an architect rate their own commission.** Nadia was invited as nadai@example.com and named as a repair's commissioner, and Salma rated it 2. That invitation can't then be corrected or withdrawn ("Disable them instead"), and Nadia can't sign in to change the address, as the form's warning advises. Invited at the right one, she rated it 5. It shows "Commissioned by Nadia", her review and 3.5. This is the second account of the review below, but here the office has no other way to let her in.
- **Work that fails soon after it's rated can look perfect for over a year.** Tazi's only repair was rated 5 when new, and ended as failed on 10 March 2027. On 30 April 2028 Tazi was still first, with an unmarked 5.00 and "0 of 1 lost (0%)", and its card had a plain 5.
- **A correction of the commissioner is dropped if the repair is rated while the form is open.** The office changed it from Karim to Salma, and Salma rated it 5 before Save was pressed. The field went back to Karim and locked, and the gray note under it changed. Save then succeeded with no message, and her 5 counts.
- **Workshops draws every unrated age with the star that means "visit missed" on Repairs.** A repair from January 2021 that was recorded in May 2027 and rated at once gave its workshop seven of them, though nothing was missed. A new repair that's still due gets one too. Only the tip differs, with "no rating".
- **The Quarter filter on Visits is forgotten after each repair of a walk.** Filter by "Blida", open a repair, rate it and go Back, and every quarter is listed again.
- **The office isn't told when an invitation can't be sent.** The relay refused the address, and only the server's log said so. The call succeeded, and the person is listed as invited.
- **Disabling someone in the office leaves their invitations good.** One that they'd sent for the office's role was accepted afterwards, and could sign in.
- **One old repair makes its craft's chart unreadable on a phone.** With a repair from 1990 rated after 40 seasons, ten workshops' points for seasons 1 to 3 fall in a strip about 25 pixels wide.

### Tried, with no bug found
- Links of invitations that were replaced, withdrawn or disabled. Joining uninvited, a call from another site, other sessions after a change of password, and ADMIN_EMAIL set to an architect's address.
- A mail relay that refuses or defers one address among good ones, or is down until after a restart, and 130 invitations in a row.
- A reply while its review is amended or withdrawn, two heads replying and rewording at once, and withdrawing or deleting while someone else acts. Typing was kept or quoted each time.
- Photographs that are empty, a byte too large, SVG, HEIC or five at once, with a lost reply, or overtaken by a reply or an ending. A rival or a visitor asking for one.
- Tabs left open over midnight, two architects' drafts on one device, a head who is moved while reading, odd values in the page's address, and searching in Arabic and by date.
- Opening data from the release at 7b6c637. A log that's cut short stops the server with a clear message, and a photograph that's cut short or missing is refused.
- With 3,000 repairs and 60 workshops, the lists came in under 0.1 seconds for 20 callers at once, and the seven screens that I timed opened in Chromium in under 0.2.

I couldn't try a backup, since this toolchain doesn't write out/backup.

## 9 January 2027, at 67c7818
I found two bugs. Neither changes a score or a place.

### Bugs, worst first
**1. A repair that has been rated stops being fixed when its review is withdrawn, and can then fail without needing attention.**
- *Input.* On 10 May 2027 the office records a repair as finished on 1 May 2025, by mistake. An architect rates it 2 after 2 seasons, and the office chooses "Keep watching". The architect withdraws the review, and the office corrects the date to 1 May 2027. The repair is rated 1 when new that day, and 1 after 1 season on 10 May 2028.
- *Right answer.* The correction is refused, since NOTES.md says that "once a repair has been rated" it's fixed. If the owner would rather that a withdrawal freed it, then each 1 has to be listed, since it's lower and later than the only score that the office chose to watch.
- *What it did.* It saved the date. After each 1, Needs attention was empty, and the office's count was still 0 in 2028.
- *Also seen.* A repair of Tazi's is rated 1 and watched with the note "Tazi used cement", and the review is withdrawn. Edit then moves it to Bennani, whose head reads that note. Delete also works, and erases the note.

**2. A replacement that was begun before a rename is saved in the old quarter, though nobody typed it.**
- *Input.* Two repairs are in "Blida", and one has failed. The office opens "Record its replacement", chooses only the workshop, and leaves by the Repairs link. It renames "Blida" to "Lablida", and opens the form again, whose Quarter now reads "Lablida". It presses "Continue here", gives the date and the commissioner, and saves.
- *Right answer.* The replacement is in "Lablida". The form starts with the failed repair's quarter, and NOTES.md says that the old spelling isn't remembered. A correction that's begun before a rename does keep the new name.
- *What it did.* "Continue here" turned the Quarter back to "Blida" with no warning, and that was saved. Visits then offered both names, and filtering by "Lablida" left the replacement out.
- *Also seen.* If the form stays open through the rename, it keeps "Blida". The first Save is refused because "this has changed", without saying what has, and the second saves "Blida".

### For the owner to decide
I saw each of these. They're known or look deliberate, but could hurt someone.
- **One click on "Resume its visits" erases losses for good, without asking.** Two repairs were finished on 15 January 2027. One failed on 1 March, and the other was rated 5 in May. Resuming the first on 10 November, and at once ending it as failed again, turned a marked place with "1 of 2 lost (50%)" into an unmarked one with "0 of 1 lost (0%)" and a missed visit.
- **Workshops shows an age as lost without saying that most visits are still due.** With one failed repair and ten due on 1 May, the star is ×, and its tip says only "1 of 1 lost (100%)". The rankings add how many are still due.
- **A star's tip doesn't open on a phone,** by a tap or a long press, so its figures can't be read there. The tap doesn't open the workshop either.
- **An architect who is invited under a second address can rate their own commission.** Only a warning in the invitation form stands in the way.
- **A very large rename is refused, in technical words.** With the longest notes, 15,750 repairs were renamed in 0.5 seconds. At 18,000 nothing changed, and the reply was "this needs more than a request's memory limit of 268435456 bytes … ask for less at once", which the form has no way to do.
- **A new name that's only a text-direction mark (U+200F) is accepted,** and gives a quarter whose name can't be seen.

### Tried, with no bug found
- Renaming and filtering 17 odd spellings, with spaces, capitals, punctuation, digits and Arabic. The filter and the suggestions with 130 quarters.
- A rename from a visitor and an architect, with its reply lost, while its filter is on, and while a workshop is being edited.
- The built server, killed ten times during or just after a rename of 4,500 repairs. Each was saved whole or not at all. With 6,000 repairs from 1950 on, every list that I timed came in under half a second.
- Drafts in two tabs, after a closed tab or a lost reply, and after the repair was rated or struck out or its visit closed. Typing in a row that someone else's review pushes off the page is quoted, and not lost.
- A role that changes while a tab is open, inviting an address that's in use, odd addresses, a photograph after two years and a restart, and four runs of random steps on the page.
- The rename form, the suggestions and the stars, on a touch screen 390 pixels wide.
