# Notes

## Rules that must always hold
- An architect never rates a repair that they commissioned, under whatever address their account has.
- A ranking for an age uses only ratings that were made at that age, of repairs in that craft.
- A missed visit is never filled in or hidden, whether by a late review, an estimate, a line on a chart, an edit or a deletion. Only striking out, which stays on show, takes it off the lists.
- At any age a repair counts as at most one of rated, missed and lost. A loss is never a score: it changes no average or place, and hides no miss.
- Only an architect writes a review, in their own name, and they have at most one for each repair at each age. Only they can correct or withdraw it, and only while its visit is open and the workshop hasn't replied.
- Only a head of the workshop that made a repair can reply to its reviews. A reply always has its review, and is never first written on the day that the review is dated.
- Once a repair has been rated, or a visit has closed on or after the day that it was recorded, it's fixed: it can't be deleted, and its workshop, craft, finish date and commissioner can't change. Neither withdrawing its reviews nor ending its visits avoids this. It's also fixed for as long as it stands as failed.
- A repair is never given a finish date that's later than its day of recording.
- A repair has one replacement at a time. While it has one it stands as failed and can't be rated, so fresh work is never judged at the old work's age.
- A struck-out repair never changes, nor do its reviews, photographs and replies. It counts in no ranking, chart, average, list of visits or count beside a link, and is never lost.
- Renaming a quarter is saved whole or not at all, and changes nothing but quarters' names: no score, place, visit, loss, note or link.
- Only the office records workshops, repairs and replacements, ends a repair's visits, keeps watching it or strikes it out, renames a quarter, and says who heads a workshop.
- Only the office sends, resends or corrects an invitation. Resending or correcting one changes nobody's name, role, workshop or commissions.
- Once an invitation has been accepted, only its owner changes that account's address, with their password and a code that was mailed to the new one.
- Whoever heads a workshop has the role of head, and their workshop is in the register.
- A workshop head never reads another workshop's repairs, reviews, photographs or replies. No list, note or link shows them one.

## Other rules

### Ages and visits
- Days begin and end by the clock in Morocco. The rains run from 1 November to 30 April, whatever the weather did.
- A season counts for a repair that was finished by 31 January. A later one waits for the next season, so "after 1 rainy season" can compare work that's 3 months old with work that's 21.
- A visit stops being due once any architect has rated it.
- A visit that closed before its repair was recorded isn't missed. It shows as "Before it was recorded", is in no missed list or count, and fixes nothing.
- Correcting a finish date doesn't move the day of recording. So if a visit would have closed since that day, the repair has missed it, and is fixed at once.

### Repairs and workshops
- A repair is recorded once it's finished, with a date from 1950 on. Its commissioner is an architect or someone in the office when they're named, and stays on record if their role changes. An architect's own commission is marked on its screen, whether or not it has been rated.
- What's typed in a repair's form stays on that device, for that account, until it's saved or canceled, or for six months.
- No two workshops share a name, whatever its capitals, spacing or unseen marks. Accents do count. One that has a repair or a head can't be deleted.
- The office can strike out any repair, with a reason of up to 2,000 characters. Whoever could read it and its reviews still can, with the reason, the day and who struck it. Its own screen keeps the visits that were made or missed by then, and the lists mark it only as struck out, even if it had failed. If it's recorded again, the new record has none of its ratings.

### Reviews and replies
- A review is a score from 1 to 5 and some words, and several architects may review the same visit. It's dated on the day that it's saved or corrected, so a visit can't be written up afterwards, and paper reviews from earlier years can't be entered.
- A review can have four photographs of up to 10 MB each. Adding or removing one counts as correcting it. They're kept as they came, with whatever the camera recorded in them, such as the place.
- A withdrawn review counts in no average, and its visit can be rated again while it's open.
- A review has one reply. Correcting the review delays it, and the head is shown the day from which they can write it. Any head of the workshop can reword a reply at any time, which puts it in their name, but nobody can remove it.
- The Reviews screen goes by the day of the latest review or reply. Within a day, it isn't in order of time.
- The count beside a head's Reviews link is of the last 30 days' reviews that have no reply, and can be given one today.

### Rankings
- A workshop's average counts each repair once, however many architects rated it. It's rounded to two decimals, and workshops that are then equal share a place.
- One repair is enough to be ranked on, but a place that rests on fewer than three is marked.
- Heads see every ranking and its chart, with how many repairs were rated, missed, lost or are still due, even where that lets them work out a rival's score.
- A workshop's share lost at an age is of its repairs that were lost or rated then, to the nearest percent with halves up. It's shown even when it's 0%, and not at all where nothing was lost or rated. "Still due" counts the visits at that age that are open today and unrated.
- Where there are losses at an age, the workshop's place, its point in the chart and its star on Workshops are marked. With only losses it has no place, and its star shows as lost. Either star has the share lost in its tip.
- An age with only losses can be chosen, but the rankings open on one only if nothing in that craft has been rated.

### Following up
- A repair needs attention if any architect scored it 1 or 2 at its latest rated age, unless it's ended or struck out. The lowest score comes first, then the oldest review that gives that score, and then the repair that was recorded first. Only the office has a count of them.
- "Keep watching" takes a note of up to 2,000 characters, and is only for a repair that's on that list. The repair then stays off it unless it has a lower score at that age than the one that was watched, or a 1 or 2 at a later age. So withdrawing the review that was watched doesn't bring back an earlier age's.
- Whoever reads a repair sees every note, with its day and author. A note can't be changed or removed.
- The office can end the visits to a repair that's no longer there, with a reason and a cause that its workshop sees: "The work failed" or "Another cause". It's then neither due nor missed, and its ratings still count.
- A failed repair is lost at each age whose visit has opened by today, has no rating, and hadn't closed before the day of the ending.
- Correcting an ending's cause keeps its day. Resuming a repair's visits undoes its failure, and any visit that closed meanwhile shows as missed.
- The office can record a replacement, by any workshop, for a failed repair that isn't struck out. It's a new repair, whose finish date can't be before the old one's finish date or latest review, even if the old one has since been struck out.
- While a repair has a replacement, it can't be resumed or have its cause changed, and its losses go on counting. Deleting or striking out the replacement frees it.
- A repair and its replacement link to each other, and a struck-out replacement still shows what it was recorded as replacing. A head whose workshop made just one of them is told only that the other is another workshop's.

### Quarters
- A quarter is in use if a workshop is in it, or a repair that isn't struck out. It's matched exactly as it was saved, so capitals, accents and spaces all count.
- The Quarter field for a repair or a workshop suggests the names in use that contain what's been typed, whatever their capitals and accents, up to 100 at a time. It takes any other name too, even one that has been renamed.
- The office can rename a quarter that's still in use when the form is sent, to any other name of up to 100 characters that isn't blank. Its workshops and repairs take the new name, even those that are rated, ended or fixed, but struck-out repairs keep the old one, and the office is told how many there are of each. If the new name is in use, the two quarters become one, which is refused unless the form had said so.
- Until the office types in its Quarter field or picks a suggestion, a replacement shows and takes the quarter that the failed repair has when it's saved, even if the form was left or a rename overtook it. A typed quarter is saved as typed, even if it's the name that the field showed.

### People
- An invitation's link is good for a week, and "Invite someone" refuses an address that's already invited, whatever its capitals. Unless the person has accepted or is disabled, the office can send the invitation again or correct its address, even once it has expired. Either mails a new link and ends the earlier ones. A correction is refused if the address is invalid or someone else's, and the old address isn't told of it.
- When someone changes their own address, they keep their account and stay signed in, and the old address is told, but not what the new one is. An address that's in use is refused only once the code that was mailed to it is given, so nobody else learns that it's in use.
- A workshop may have several heads, but a person heads one workshop, and loses it if their role changes. A former head who becomes an architect may rate their old workshop's repairs.
- Whatever a person typed is saved as it was typed. It's drawn in its own direction, and leaves the words and figures beside it in their places, as a Latin name would. That goes for tips and messages too.

### Data from earlier releases
- A repair that has no day of recording counts as recorded on the finish date that it had then. A finish date that was saved later than the day of recording can stay.
- An ending that has no cause counts as "Another cause".
- A repair that was saved before withdrawals were recorded counts as having been rated if it has a review or a "Keep watching" note.
