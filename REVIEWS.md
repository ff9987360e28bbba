# Reviews

## 9 January 2027, at 67c7818
I found two bugs. Neither changes a score or a place.

### Bugs, worst first
**1. A repair that has been rated stops being fixed when its review is withdrawn, and can then fail without needing attention.**
- *Input.* On 10 May 2027 the office records a repair as finished on 1 May 2025, by mistake. An architect rates it 2 after 2 seasons, and the office chooses "Keep watching". The architect withdraws the review, and the office corrects the date to 1 May 2027. The repair is rated 1 when new that day, and 1 after 1 season on 10 May 2028.
- *Right answer.* The correction is refused, since NOTES.md says that "once a repair has been rated" it's fixed. If the owner would rather that a withdrawal freed it, then each 1 has to be listed, since it's lower and later than the only score that the office chose to watch.
- *What it did.* It saved the date. After each 1, Needs attention was empty, and the office's count was still 0 in 2028.
- *Also seen.* A repair of Tazi's is rated 1 and watched with the note "Tazi used cement", and the review is withdrawn. Edit then moves it to Bennani, whose head reads that note. Delete also works, and erases the note.

**2. A replacement that was begun before a rename is saved in the old quarter, though nobody typed it.**
- *Input.* Two repairs are in "Blida", and one has failed. The office opens "Record its replacement", chooses only the workshop, and leaves by the Repairs link. It renames "Blida" to "Lablida", and opens the form again, whose Quarter now reads "Lablida". It presses "Continue here", gives the date and the commissioner, and saves.
- *Right answer.* The replacement is in "Lablida". The form starts with the failed repair's quarter, and NOTES.md says that the old spelling isn't remembered. A correction that's begun before a rename does keep the new name.
- *What it did.* "Continue here" turned the Quarter back to "Blida" with no warning, and that was saved. Visits then offered both names, and filtering by "Lablida" left the replacement out.
- *Also seen.* If the form stays open through the rename, it keeps "Blida". The first Save is refused because "this has changed", without saying what has, and the second saves "Blida".

### For the owner to decide
I saw each of these. They're known or look deliberate, but could hurt someone.
- **One click on "Resume its visits" erases losses for good, without asking.** Two repairs were finished on 15 January 2027. One failed on 1 March, and the other was rated 5 in May. Resuming the first on 10 November, and at once ending it as failed again, turned a marked place with "1 of 2 lost (50%)" into an unmarked one with "0 of 1 lost (0%)" and a missed visit.
- **Workshops shows an age as lost without saying that most visits are still due.** With one failed repair and ten due on 1 May, the star is ×, and its tip says only "1 of 1 lost (100%)". The rankings add how many are still due.
- **A star's tip doesn't open on a phone,** by a tap or a long press, so its figures can't be read there. The tap doesn't open the workshop either.
- **An architect who is invited under a second address can rate their own commission.** Only a warning in the invitation form stands in the way.
- **A very large rename is refused, in technical words.** With the longest notes, 15,750 repairs were renamed in 0.5 seconds. At 18,000 nothing changed, and the reply was "this needs more than a request's memory limit of 268435456 bytes … ask for less at once", which the form has no way to do.
- **A new name that's only a text-direction mark (U+200F) is accepted,** and gives a quarter whose name can't be seen.

### Tried, with no bug found
- Renaming and filtering 17 odd spellings, with spaces, capitals, punctuation, digits and Arabic. The filter and the suggestions with 130 quarters.
- A rename from a visitor and an architect, with its reply lost, while its filter is on, and while a workshop is being edited.
- The built server, killed ten times during or just after a rename of 4,500 repairs. Each was saved whole or not at all. With 6,000 repairs from 1950 on, every list that I timed came in under half a second.
- Drafts in two tabs, after a closed tab or a lost reply, and after the repair was rated or struck out or its visit closed. Typing in a row that someone else's review pushes off the page is quoted, and not lost.
- A role that changes while a tab is open, inviting an address that's in use, odd addresses, a photograph after two years and a restart, and four runs of random steps on the page.
- The rename form, the suggestions and the stars, on a touch screen 390 pixels wide.
