# Notes

## Rules that must always hold
These hold for a relief as they do for anyone else, except where they speak of a pair.

1. Each of my dates has exactly one classification, and it agrees with what was recorded.
2. The leave that I earned, with all that was carried forward, always equals what I took, what I was
   paid for and what I'm still owed.
3. Every day aboard earns me the agreed leave, and no other day earns any. No day aboard, on standby or
   in training is ever counted as leave.
4. I never owe leave to the company, and I'm never paid for leave that I'm not owed.
5. Once a day of my leave is payable, it's never taken back as time ashore, in that period or a later
   one.
6. If `from` is moved later, with the same agreement, rotation and dated records, less the earlier
   payouts, and what `owed` showed for the day before is carried forward, then my remaining dates keep
   their classifications, and what I have in hand, to make up and payable is the same.
7. Anyone who's still aboard past the longest stay, or in a shared post, is listed for checking.
8. Every date of a plan has exactly one person in the post.
9. A plan never has me aboard on a date when I have training, or past the longest allowed stay, counting
   the days that I've already done in any post.
10. A plan never has me board or land on a day with no flight.
11. Taking all the plans together, I'm never in two posts on one date, and never board before I've had
    the least time ashore.
12. The handovers that are listed are exactly the plan's boardings and landings.
13. As one of a pair, I keep my normal dates if we've kept to our cycle, our only training is my opposite
    number's, from the first date of one coming stay through the last of that or a later one, and a
    relief is free for all those stays.
14. No fewer posts get plans than if they had chosen just once.
15. If I'm told that nobody can be aboard on a date, then every earlier date can be filled while I follow
    all the printed plans.
16. I'm never told to find another person for a date before the first flight, if special flights alone
    would fill it. Like a plan, this counts on at most one relief in the post.

## Other rules
These are the ones that neither SPEC.md nor README.md gives.

Records:
- The boarding date is aboard and the landing date is ashore. So a handover date belongs to the person
  who boards, and it can be the other's first day of leave. With a `least_ashore` of 5, someone who lands
  on the 1st can board on the 6th.
- Where a date has several records, being aboard comes first, then training, and then standby.
- A landing has to be on a later date than its boarding, so a day trip is entered as landing on the
  next date. Landing and boarding again on one date makes one unbroken stay, even if a relief changes
  posts on that date.
- Every command refuses a file that has any of these:
  - An unknown field, overlapping stays, or a boarding or landing after `through`.
  - A person who is listed twice, in a pair or as a relief.
  - A `flight_days` that's empty, repeats a day, or has anything but "Monday" to "Sunday", spelled just
    so. Their order doesn't matter.
  - A `cut_short` entry that isn't from before `from`, has 0 days, is payable before its boarding, or has
    the same `boarded` as another of that person's.
- `calendar` and `owed` refuse a payout that's outside the period, or is more than was owed at the end
  of its date. `plan` doesn't look at payouts.
- People and posts are known by their names. Accents count, but not case, the kind or number of spaces
  between words, or invisible characters. So two people with one name need something added to it. Two
  posts may share one, unless a relief names it, and they're still separate posts.
- A relief with no `covers` covers no post.
- Leave has two decimal places, and is never rounded. A rate can be up to 100, an amount up to a
  billion days, and a normal or longest stay up to 366 days. So a rate such as 4/3 can't be entered
  exactly.

Leave:
- A day of rest isn't set against leave that's earned later.
- A free day takes up to one day of leave: first from the latest stay, and then from the oldest cut
  that isn't yet payable. A date that takes only part of a day is still classified as leave.
- A payout settles the oldest cut first, and leave in hand last.
- Leave that's cut short becomes payable `make_up_days` after the boarding that cut it. If that
  boarding was out of turn, it waits for the person's next normal boarding date, if that's later.
- A boarding is out of turn if it's in the person's normal time ashore, or if they were aboard on an
  earlier date of the same normal stay, even one before `from`. A relief is never held, recalled or
  out of turn.
- A deadline after 9999-12-31 is written with a longer year, such as 10027-01-30, and `payable_from`
  takes the same.
- Leave that's brought forward is in hand until the period's first boarding. A cut that's carried forward
  keeps its own deadline, whatever the agreement now says, and is made up and paid out like any other.
  Both count as earned, and the oldest cut is the one with the earliest `boarded`.
- The reasons for a cut count the disturbed days since the previous boarding, within the period. They
  needn't add up to the days that were cut.
- Only stays that are still under way on `through` are listed for checking. Each row is for the whole
  unbroken stay, even from before `from`, and a relief is in the post of their last stay.

One post's plan:
- A plan ends when one of the pair boards on their normal date, after which the cycle meets none of their
  booked training. That has to be within eight cycles of its start, or of the pair's last training date
  that meets a normal stay. Standby doesn't affect it.
- Its relief may do the last stay. Keeping on a relief who's already aboard counts as using them.
- Anyone in the post who isn't kept on lands on the first date, so a plan adds no day to a stay that's
  already too long. If several land, each has a row, in the order of `owed`, and only the first names who
  boards.
- If the first date has no flight, it can only be filled by keeping on someone who's in the post alone.
- Safe plans are ranked by these totals, in order, and the lowest is the gentlest. It wins even if it
  keeps the pair off its cycle for months.
  1. The days by which the pair fall short of half their normal time ashore, rounded up.
  2. The days by which the pair's stays are longer or shorter than normal, plus the relief's days in
     this post from the plan's start. A stay that's missed altogether is no change. Whenever one of
     the pair boards on a date when any relief lands from the post, this also has the days by which
     their time ashore is shorter than normal, unless they've never landed. That includes the first
     date, and the boarding that's back on the cycle.
  3. The days between each of the pair's boardings and that person's nearest normal one.
  4. The relief's boardings.
  5. The days by which the pair's stays are longer or shorter than normal.
  6. The relief's place in the file.
- Between plans that are still tied, the opening date goes to the first person, then the second, and
  then the relief. Each handover in turn is then the later one, and who boards goes in that same order.

Sharing the reliefs:
- Posts whose pair has no plan alone choose reliefs first, and then the rest, each group in the file's
  order. A post fits its relief's stays before, between or after those that are already planned.
- If any post that a relief covers gets no plan, all the posts choose a second time, from scratch. Those
  posts go first, in the file's order, and then the rest in the same order as before. The second round is
  used only if more posts get plans, even if one that had a plan then has none. There's no third round.
- A relief who's aboard in another post counts as landing on the first flight day from the first date
  on, unless a plan that's already made keeps them on. Their own post can still keep them on, if that
  leaves the least time ashore before their next planned stay.

A post with no plan:
- Whoever is aboard counts as filling each date until their training or the longest stay stops them,
  whether or not there's a flight then. But a relief only fills a date if a later flight lands them in
  time to rest before their next planned stay.
