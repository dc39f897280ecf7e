# Notes

## Rules that must always hold
1. Each of my dates has exactly one classification, and it agrees with what was recorded.
2. The leave that I earned, with all that was carried forward, always equals what I took, what I was
   paid for and what I'm still owed.
3. Every day aboard earns me the agreed leave, and no day aboard, on standby or in training is ever
   counted as leave.
4. I never owe leave to the company, and I'm never paid for leave that I'm not owed.
5. Every date of a proposed return to the cycle has exactly one person in the post.
6. A proposed return never keeps me aboard past the longest allowed stay, counting the days that
   I've already done, in any post.
7. A proposed return never has me aboard on a date when I have training.
8. The handovers that are listed are exactly the plan's boardings and landings.
9. Once a day of my leave is payable, it's never taken back as time ashore, in that period or a later
   one.
10. If `from` is moved later, with the same agreement, rotation and dated records, less the earlier
    payouts, and what `owed` showed for the day before is carried forward, then my remaining dates keep
    their classifications, and what I have in hand, to make up and payable is the same.
11. Taking all the plans together, I'm never in two posts on one date, and never board before I've had
    the least time ashore.
12. I keep my normal dates if we've kept to our cycle, our only training is my opposite number's, from
    the first date of one coming stay through the last of that or a later one, and a relief is free for
    all those stays.
13. If I'm told that nobody can be aboard on a date, then every earlier date can be filled while I follow
    all the printed plans.
14. A plan never has me board or land on a day with no flight.
15. A file with all seven flight days gets the same answers as one without `flight_days`.
16. I'm never told to find another person for a date before the first flight, if special flights alone
    would fill it. Like a plan, this counts on at most one relief in the post.
17. No fewer posts get plans than if they had chosen just once.
18. Anyone who's still aboard past the longest stay, or in a shared post, is listed for checking.

Rules 1 to 11 and 14 hold for a relief as they do for anyone else.

## Other rules
Records:
- The boarding date is aboard and the landing date is ashore. So a handover date belongs to the person
  who boards, and it can be the other's first day of leave.
- Where a date has several records, being aboard comes first, then training, and then standby.
- A landing has to be on a later date than its boarding, so a day trip is entered as landing on the
  next date. Landing and boarding again on one date makes one unbroken stay, even if a relief changes
  posts on that date.
- The file is refused for an unknown field, overlapping stays, a boarding or landing after `through`,
  a normal stay over the longest allowed, a normal time ashore under the least allowed, or a person
  who is listed twice, in a pair or as a relief. Recorded stays may break both of those limits.
- It's refused if `flight_days` is empty, repeats a day, or has anything but the names "Monday" to
  "Sunday", or if any normal handover, however distant, is on a day with no flight. Recorded boardings
  and landings may be on any day.
- It's also refused for a `cut_short` entry that isn't from before `from`, has 0 days, is payable
  before its boarding, or has the same `boarded` as another of that person's.
- A person is known by their name. Its accents count, but not its case, the kind or number of spaces
  between its words, or invisible characters. So two people with one name need something added to it.
- A post's name is matched in the same way. Two posts may share one, unless a relief names it.
- A relief with no `covers` covers no post.
- `calendar` and `owed` refuse a payout that's outside the period, or is more than was owed at the end
  of its date. `plan` doesn't look at payouts.
- Leave has two decimal places, and is never rounded. A rate can be up to 100, an amount up to a
  billion days, and a normal or longest stay up to 366 days. So a rate such as 4/3 can't be entered
  exactly.

Leave:
- Only days aboard earn leave. Standby and training neither earn any nor use any up.
- A free day with no leave to take is "rest", and isn't set against leave that's earned later.
- A free day takes up to one day of leave: first from the latest stay, and then from the oldest cut
  that isn't yet payable. A date that takes only part of a day is still classified as leave.
- A payout settles the oldest cut first, and leave in hand last.
- Leave is cut short when its owner boards again without having taken it. It can be made up with time
  ashore until it becomes payable, and from then on only a payout settles it.
- Leave that's cut short becomes payable `make_up_days` after the boarding that cut it. If that
  boarding was out of turn, it waits for the person's next normal boarding date, if that's later.
- A boarding is out of turn if it's in the person's normal time ashore, or if they were aboard on an
  earlier date of the same normal stay, even one before `from`. A relief is never held, recalled or
  out of turn.
- A deadline after 9999-12-31 is written with a longer year, such as 10027-01-30, and `payable_from`
  takes the same.
- Leave that's brought forward counts as earned, and is in hand until the period's first boarding.
- A cut that's carried forward counts as earned, and keeps its own deadline, whatever the agreement now
  says. It's made up and paid out like any other, and the oldest is the one with the earliest `boarded`.
- The reasons for a cut count the disturbed days since the previous boarding, within the period. They
  needn't add up to the days that were cut.
- Only stays that are still under way on `through` are listed for checking. Two posts with one name don't
  make a shared post, and a relief is in the post of their last stay.

Plans:
- A plan begins on the day after `through`, with exactly one person in the post. It ends when one of
  the pair boards on their normal date, after which the cycle meets none of their booked training.
  Standby doesn't affect it.
- It may use one relief who covers the post, for any number of stays, including the last. Keeping on a
  relief who's already aboard counts as using them.
- Anyone aboard in the post who isn't kept on lands on the first date. If several do, each has a row,
  in the order of `owed`, and only the first names who boards.
- Someone who has already been aboard for too long lands on the plan's first date, so it adds no day
  to that stay.
- If the first date has no flight, a plan has to keep on the one person who's in the post. If there's
  nobody, more than one, or one who can't be kept on, that date can't be filled.
- Time ashore runs from the landing date up to the boarding date. So with a `least_ashore` of 5, someone
  who lands on the 1st can board on the 6th.
- Safe plans that keep to the flight days are ranked by these totals, in order, and the lowest wins:
  1. The days by which the pair fall short of half their normal time ashore, rounded up.
  2. The days by which the pair's stays are longer or shorter than normal, plus the relief's days in
     this post from the plan's start. A stay that's missed altogether is no change. Whenever one of
     the pair boards on a date when any relief lands from the post, this also has the days by which
     their time ashore is shorter than normal, unless they've never landed. That includes the first
     date, and the boarding that's back on the cycle.
  3. The days between each of the pair's boardings and that person's nearest normal one.
  4. The relief's boardings.
  5. The days by which the pair's stays are longer or shorter than normal.
  6. The relief's place in the file.
- A gentle return is better than a quick one, even if it keeps the pair off its cycle for months.
- Between plans that are still tied, the opening date goes to the first person, then the second, and
  then the relief. Each handover in turn is then the later one, and who boards goes in that same order.
- A plan has to end within eight cycles of its start, or of the pair's last training date that meets a
  normal stay.
- Posts whose pair has no plan alone choose reliefs first, and then the rest, each group in the file's
  order. A post fits its relief's stays before, between or after those that are already planned.
- If any post that a relief covers gets no plan, all the posts choose a second time, from scratch. Those
  posts go first, in the file's order, and then the rest in the same order as before. The second round is
  used only if more posts get plans, even if one that had a plan then has none. There's no third round.
- A relief who's aboard in another post counts as landing on the first flight day from the first date
  on, unless a plan that's already made keeps them on. Their own post can still keep them on, if that
  leaves the least time ashore before their next planned stay.
- If there's any date ahead that can't be filled, however distant, the post gets no plan, and the report
  names the first such date. It "needs a third person" if no relief covers it. Otherwise it "needs
  another relief", and the date is the one for the relief who lasts longest.
- It "needs a special flight" instead if there's no flight from the first date through that one, and a
  flight every day would let it be filled through that date. As in a plan, that's by the pair with at
  most one relief. Later dates aren't looked at, so the post may then turn out to need a person too.
  That line stands alone, with no last flight and no relief who's counted on.
- Each of those lines takes the reliefs' stays in all the printed plans as fixed, including those of posts
  that chose later. It sets nothing aside for other posts with no plan.
- The date that's named needn't be a flight day. Whoever is aboard counts as filling each date until
  their training or the longest stay stops them, so a replacement may have to fly out before it. But a
  relief only fills a date if a later flight lands them in time to rest before their next planned stay.
