# Notes

## Open questions
The brief leaves these open. Each says what the app does until the owner decides otherwise. Questions 7 to 10 leave ways round the brief's own rules, so please settle them before a release.

1. **When are the rains?** From 1 November to 30 April, every year, whatever the weather did. Visits are made in the dry months, from 1 May to 31 October, so that nobody rates a repair halfway through its next soaking.
2. **Does a season count for a repair that was finished during it?** Only if the repair stood through about half of it or more, which means that it was finished by 31 January. A later one waits for the next season. So "after 1 rainy season" can compare work that's 3 months old with work that's 21 months old and has also stood through February to April's rains. A shorter time for visits would narrow that.
3. **How long is a repair new?** From the day that it's finished until 30 days later.
4. **May a visit be written up afterwards?** No. A review is dated on the day that it's saved, since a date that could be typed would let a missed visit be filled in. So paper reviews from earlier years can't be entered either.
5. **May workshop heads see how other workshops do?** They see every ranking and its chart, but no other workshop's repairs or reviews. A ranking does show how many of a workshop's repairs were rated or missed at each age, and an average of one repair is that repair's score. A head who watches an average change can also work out each new score. The alternative is to show heads a ranking only once its visits have closed.
6. **Is one repair enough to be ranked on?** Yes, but a place that rests on fewer than three is marked.
7. **What if a rated repair turns out to have the wrong workshop, date or commissioner?** That can be corrected only if its reviews are withdrawn while their visit is open. After that, the office can only end its visits and record it again, and the old ratings go on counting. So a rating by the true commissioner, or one that's under the wrong workshop or age, stays in the rankings for good, and a repair that's recorded again can count twice. The alternative is to let the office strike out a record, with a reason that everyone can see.
8. **May the office rewrite a repair that has missed a visit?** Yes, until it's first rated, and no trace is kept. A later finish date makes weathered work new again, so that the missed visit can be filled in, and a new commissioner lets the old one rate it. The alternative is to keep and show each such change, or to fix those facts once a visit has closed.
9. **What if an architect's email address changes?** An address can't be changed, so they're invited again. The new account can rate what the old one commissioned, and review the same visit again. The alternative is to let the office change an address, which would let it sign in as anyone, or link the two accounts.
10. **Should a reply make a review final at once?** It does, so that a reply always sits under the words that it answered. But a head who answers quickly can lock in a score that was given by mistake, or keep out the photographs, which are added after the review is saved. The alternative is to give the architect a day before replies open.
11. **Should a ranking show repairs whose visits were ended?** It doesn't. One that fails and is replaced before it's rated is neither scored nor missed, which flatters its workshop. The alternative is to count them beside the missed visits.
12. **May a former head rate their old workshop's repairs?** Yes, once the office has made them an architect, since the brief bars only the commissioner. The alternative is to remember who has headed each workshop, and bar them too.

## Rules that must always hold
- An architect never rates a repair that they commissioned.
- A ranking for an age uses only ratings that were made at that age, of repairs in that craft.
- A missed visit is never filled in, whether by a late review, by an estimate or by a line on a chart.
- Only an architect writes a review. It's in their own name, and they have at most one for each repair at each age.
- Only its author can correct or withdraw a review, and only while its visit is open and the workshop hasn't replied.
- Once a repair has been rated, it can't be deleted, and its workshop, craft, finish date and commissioner can't change.
- Only the office records workshops and repairs, and says who heads a workshop.
- Only a head of the workshop that made a repair can reply to its reviews, and a reply always has its review.
- Whoever heads a workshop has the role of head, and their workshop is in the register.
- A workshop head never reads another workshop's repairs, reviews, photographs or replies.

## Who may do what
Nobody joins by themselves, and a visitor sees only the sign-in form. The office invites everyone, and gives each person one role.

| Role | Sees | Does |
|-|-|-|
| Office | Everything, including email addresses | Invites people, and records workshops and repairs. It can't rate or reply |
| Architect | Every workshop, repair, review and ranking | Rates the repairs that others commissioned |
| Workshop head | The rankings, and their own workshop's repairs and reviews | Replies to those reviews |

## Other rules
- Days begin and end by the clock in Morocco.
- A visit stops being due once any architect has rated it.
- A review is a score from 1 to 5 and some words. Several architects may review the same visit, and correcting a review dates it afresh.
- A workshop's average counts each repair once, however many architects rated it. It's rounded to two decimals, and workshops that are then equal share a place.
- A review can have four photographs of up to 10 MB each. Adding or removing one counts as correcting it. They're kept as they came, with whatever the camera recorded in them, such as the place.
- A review has one reply, which can be written at any time. Any head of the workshop can reword it, which puts it in their name, but nobody can remove it.
- The Reviews screen goes by the day of the latest review or reply. Within a day, it isn't in order of time.
- The count beside a head's Reviews link is of the last 30 days' reviews that have no reply.
- A repair is recorded once it's finished, with a date from 1950 on. Its commissioner is an architect or someone in the office when they're named, and stays on record if their role changes.
- The office can end the visits to a repair that's no longer there, with a reason that its workshop sees. It's then neither due nor missed, and its ratings still count. If they're resumed, any visit that closed meanwhile shows as missed.
- No two workshops share a name, whatever its capitals, spacing or unseen marks. Accents do count. One that has a repair or a head can't be deleted.
- A workshop may have several heads, but a person heads one workshop, and loses it if their role changes.
