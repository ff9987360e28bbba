# Notes

## Open questions
Each says what the app does until the owner decides otherwise. They keep the numbers that tickets know them by.

17. **Should anything be done about a watched repair that was changed while a withdrawal still freed it?** Nothing is. It's now fixed as it stands. If its finish date was moved later, its note still keeps scores at earlier ages off Needs attention, and if it was moved to another workshop, that head still reads the note. The office can strike it out and record it again.

## Rules that must always hold
- An architect never rates a repair that they commissioned, under whatever address their account has.
- A ranking for an age uses only ratings that were made at that age, of repairs in that craft.
- A missed visit is never filled in, whether by a late review, by an estimate or by a line on a chart.
- Only an architect writes a review. It's in their own name, and they have at most one for each repair at each age.
- Only its author can correct or withdraw a review, and only while its visit is open and the workshop hasn't replied.
- Once a repair has been rated, or a visit has closed on or after the day that it was recorded, it's fixed: it can't be deleted, and its workshop, craft, finish date and commissioner can't change. Neither withdrawing its reviews nor ending its visits avoids this. It's also fixed for as long as it stands as failed.
- A repair is never given a finish date that's later than its day of recording. One that was saved before this rule stays.
- Once a repair has missed a visit, no edit or deletion makes that visit ratable or hides the miss. Only striking out, which stays on show, takes it off the lists.
- At any age a repair counts as at most one of rated, missed and lost. A loss is never a score: it changes no average or place, and hides no miss.
- A repair has one replacement at a time. While it has one it stands as failed and can't be rated, so fresh work is never judged at the old work's age.
- A struck-out repair never changes, nor do its reviews, photographs and replies, and it counts in no ranking.
- Renaming a quarter changes nothing but quarters' names: no score, place, visit, loss, note or link.
- A rename is saved whole or not at all.
- Only the office records workshops, repairs and replacements, ends a repair's visits, keeps watching it or strikes it out, renames a quarter, and says who heads a workshop.
- Only a head of the workshop that made a repair can reply to its reviews, and a reply always has its review.
- A review is never first replied to on the day that it's dated.
- Once an invitation has been accepted, only its owner changes that account's address, with their password and a code that was mailed to the new one.
- Correcting or resending an invitation changes nobody's name, role, workshop or commissions, and only the office can do it.
- Whoever heads a workshop has the role of head, and their workshop is in the register.
- A workshop head never reads another workshop's repairs, reviews, photographs or replies. No list, note or link shows them one.

## Who may do what
Nobody joins by themselves, and a visitor sees only the sign-in form. The office invites everyone, and gives each person one role.

| Role | Sees | Does |
|-|-|-|
| Office | Everything, including email addresses | Invites people, resends and corrects invitations, records workshops and repairs, renames quarters, follows up those that need attention, and strikes out a wrong one. It can't rate or reply |
| Architect | Every workshop, repair, review and ranking | Rates the repairs that others commissioned |
| Workshop head | The rankings, and their own workshop's repairs and reviews | Replies to those reviews |

## Other rules
- Days begin and end by the clock in Morocco.
- The rains run from 1 November to 30 April, whatever the weather did, and weathered work is visited from 1 May to 31 October.
- A season counts for a repair that was finished by 31 January. A later one waits for the next season, so "after 1 rainy season" can compare work that's 3 months old with work that's 21.
- A repair is new from the day that it's finished until 30 days later.
- A review is dated on the day that it's saved, so a visit can't be written up afterwards, and paper reviews from earlier years can't be entered.
- Heads see every ranking and its chart, with how many repairs were rated, missed, lost or are still due, even where that lets them work out a rival's score.
- One repair is enough to be ranked on, but a place that rests on fewer than three is marked.
- A former head who becomes an architect may rate their old workshop's repairs.
- A visit stops being due once any architect has rated it.
- A withdrawn review counts in no average, and its visit can be rated again while it's open. A repair that was saved before withdrawals were recorded counts as having been rated if it has a review or a "Keep watching" note.
- A review is a score from 1 to 5 and some words. Several architects may review the same visit, and correcting a review dates it afresh.
- A workshop's average counts each repair once, however many architects rated it. It's rounded to two decimals, and workshops that are then equal share a place.
- A review can have four photographs of up to 10 MB each. Adding or removing one counts as correcting it. They're kept as they came, with whatever the camera recorded in them, such as the place.
- A review has one reply, which can be written from the day after the review's date, so a correction delays it. Until then the head is shown that day. Any head of the workshop can reword a reply at any time, which puts it in their name, but nobody can remove it.
- The Reviews screen goes by the day of the latest review or reply. Within a day, it isn't in order of time.
- The count beside a head's Reviews link is of the last 30 days' reviews that have no reply, and can be given one today.
- A repair is recorded once it's finished, with a date from 1950 on. Its commissioner is an architect or someone in the office when they're named, and stays on record if their role changes.
- A visit that closed before its repair was recorded isn't missed. It shows as "Before it was recorded", is in no missed list or count, and fixes nothing. Repairs that were saved before that day was kept count as recorded on the finish date that they had then.
- Correcting a finish date doesn't move the day of recording. So if a visit would have closed since that day, the repair has missed it, and is fixed at once.
- A repair needs attention if any architect scored it 1 or 2 at its latest rated age, unless it's ended or struck out. The lowest score comes first, then the oldest review that gives that score, and then the repair that was recorded first. Only the office has a count of them.
- "Keep watching" takes a note of up to 2,000 characters, and is only for a repair that's on that list. The repair then stays off it unless it has a lower score at that age than the one that was watched, or a 1 or 2 at a later age. So withdrawing the review that was watched doesn't bring back an earlier age's.
- Whoever reads a repair sees every note, with its day and author. A note can't be changed or removed.
- The office can end the visits to a repair that's no longer there, with a reason and a cause that its workshop sees: "The work failed" or "Another cause". It's then neither due nor missed, and its ratings still count. Endings from before there were causes count as another cause, and correcting a cause keeps the day.
- Resuming a repair's visits undoes its failure, and any visit that closed meanwhile shows as missed. Neither that nor correcting a cause leaves a trace of the failure or its losses.
- A failed repair is lost at each age whose visit has opened by today, has no rating, and hadn't closed before the day of the ending. A struck-out repair is never lost, and the lists mark it only as struck out.
- A workshop's share lost at an age is of its repairs that were lost or rated then, to the nearest percent with halves up. It's shown even when it's 0%, and not at all where nothing was lost or rated. "Still due" counts the visits at that age that are open today and unrated.
- A place is marked where there are losses at that age, and so is its point in the chart. A workshop with only losses has no place. An age with only losses can be chosen, but the rankings open on one only if nothing in that craft has been rated.
- On Workshops, a star is marked as its place is, and an age with only losses shows as lost, even while other visits are still due. Either has the share lost in its tip.
- The office can record a replacement, by any workshop, for a failed repair that isn't struck out. It's a new repair, whose finish date can't be before the old one's finish date or latest review, even if the old one has since been struck out.
- Until the office types in its Quarter field or picks a suggestion, a replacement shows and takes the quarter that the failed repair has when it's saved, even if the form was left or a rename overtook it. A typed quarter is saved as typed, even if it's the name that the field showed.
- While a repair has a replacement, it can't be resumed or have its cause changed, and its losses go on counting. Deleting or striking out the replacement frees it. A struck-out replacement still shows what it was recorded as replacing.
- A repair and its replacement link to each other. A head whose workshop made just one of them is told only that the other is another workshop's.
- The office can strike out any repair, with a reason of up to 2,000 characters, and that's final. It then counts in no ranking, chart, average, list of visits or count beside a link. Whoever could read it and its reviews still can, with the reason, the day and who struck it. Its own screen keeps the visits that were made or missed by then. If it's recorded again, the new record has none of its ratings.
- When someone changes their address, they keep their account and stay signed in, and the old address is told, but not what the new one is. An address that's in use is refused only once the code that was mailed to it is given, so nobody else learns that it's in use.
- An invitation's link is good for a week. "Send the invitation again" mails a new one and ends the earlier ones, unless the person has accepted or is disabled. "Invite someone" refuses an address that's already invited, whatever its capitals.
- The office can correct the address of an invitation, even an expired one, unless the person has accepted or is disabled. An address that's invalid or someone else's is refused. A new link goes to the new address, earlier links stop working, and the old address isn't told.
- Someone who is invited under a second address gets a second account, which the app can't tell is theirs. The invitation form warns against that, and two accounts that already exist stay two.
- An architect's own commission is marked on its screen, whether or not it has been rated.
- No two workshops share a name, whatever its capitals, spacing or unseen marks. Accents do count. One that has a repair or a head can't be deleted.
- A workshop may have several heads, but a person heads one workshop, and loses it if their role changes.
- A quarter is in use if a workshop is in it, or a repair that isn't struck out. It's matched exactly as it was saved, so capitals, accents and spaces all count.
- The office can rename a quarter that's in use, to any other name of up to 100 characters that isn't blank. Its workshops and repairs take the new name, even those that are rated, ended or fixed, and the office is told how many. Struck-out repairs keep the old one, and it's told how many of those there are too. The old spelling isn't remembered, and may be typed again.
- If the new name is in use, the two quarters become one, and the form says so first. A rename is refused if the old name has meanwhile gone out of use, or if the new one has come into use and the form hadn't yet said so.
- The Quarter field for a repair or a workshop suggests the names in use that contain what's been typed, whatever their capitals and accents, up to 100 at a time. It takes any other name too.
- What's typed in a repair's form stays on that device, for that account, until it's saved or canceled, or for six months.
- Whatever a person typed is drawn in its own direction, and leaves the words and figures beside it in their places, as a Latin name would. That goes for tips and messages too. It's saved as it was typed.
