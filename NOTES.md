# Notes

## Open questions for the owner
SPEC.md is silent on these. Each has the answer that the program uses today.

1. **Does the landing date count as a day aboard?** No. The boarding date is aboard and the landing
   date is ashore, so a handover date belongs to the person who boards, and it can be the other's
   first day of leave.
2. **When does owed leave become payable?** Leave is cut short when its owner boards again without
   having taken it. It's payable at once, unless the agreement gives a number of days in which to
   make it up with time ashore. Once it's payable, only a payout settles it.
3. **Can a worker owe days to the company?** No. A free day with no leave left is "rest", and isn't
   set against leave that's earned later.
4. **Do standby and training earn leave?** No, only days aboard do. They don't use any up either.
5. **What if someone has already been aboard for too long?** No plan can undo that. The proposal
   lands them on the next date, and so adds no day to that stay.
6. **How is leave that was already cut short carried into a new period?** It can't be, and a worker
   can lose pay by it. `brought_forward` is all leave in hand, so 2 payable days that are entered there
   are used up by the next spare days ashore, against rule 9 below. README.md says to keep `from` fixed
   until they're paid. The alternative is a list of earlier cuts in the file, each with its date.
7. **Does a brief recall cut short all the leave that's left?** Yes. With no `make_up_days`, one day
   aboard on the third day of 14 ashore makes 12 days payable, though the worker then has 11 more days
   at home. The alternative is to cut only what's still untaken at the next normal boarding.
8. **Is there a least time ashore between two stays?** No. If training leaves no better way, a plan
   has 14 days aboard, 1 ashore and 13 more aboard, with no warning. The alternative is a minimum in
   the agreement, below which the post needs a third person.
9. **Should a distant date that nobody can fill stop the whole plan?** It does. If both are booked on
   a course in October, January's report names that date and gives no handovers, even for someone who
   is overdue today. The alternative is to plan up to that date, and name it too.
10. **Is a gentle return better than a quick one?** Yes. After one two-week course, a 14 and 14 pair
    can be given 13 stays of 15 days, and be off its cycle for over six months, where a few short stays
    would end it in under two. The alternative is to rank plans by when they end.
11. **Does any agreement earn thirds of a day?** It can't be entered. 21 days aboard for 28 ashore
    needs 4/3. A rate of 1.33 loses 0.07 days a stay, and 1.34 makes 0.14 payable. The alternative is a
    rate that's given as two whole numbers.

## Rules that must always hold
1. Each of my dates has exactly one classification, and it agrees with what was recorded.
2. The leave that I earned always equals what I took, what I was paid for and what I'm still owed.
3. Every day aboard earns me the agreed leave, and no day aboard, on standby or in training is ever
   counted as leave.
4. I never owe leave to the company, and I'm never paid for leave that I'm not owed.
5. A proposed return to the cycle never leaves the post empty.
6. A proposed return never keeps me aboard past the longest allowed stay, counting the days that
   I've already done.
7. A proposed return never has me aboard on a date when I have training.
8. The handovers that are listed are exactly the plan's boardings and landings.
9. Once a day of my leave is payable, it's never taken back as time ashore.

## Other rules
Records:
- Where a date has several records, being aboard comes first, then training, and then standby.
- A landing has to be on a later date than its boarding, so a day trip is entered as landing on the
  next date. Landing and boarding again on one date makes one unbroken stay.
- The file is refused for an unknown field, overlapping stays, a boarding or landing after `through`,
  a normal stay over the longest allowed, or a person who is listed twice.
- A person is known by their name. Its accents count, but not its case, the kind or number of spaces
  between its words, or invisible characters. So two people with one name need something added to it.
- `calendar` and `owed` refuse a payout that's outside the period, or is more than was owed at the end
  of its date. `plan` doesn't look at payouts.
- Leave has two decimal places, and is never rounded. A rate can be up to 100, an amount up to a
  billion days, and a normal or longest stay up to 366 days.

Leave:
- A free day takes up to one day of leave: first from the latest stay, and then from the oldest cut
  that isn't yet payable. A date that takes only part of a day is still classified as leave.
- A payout settles the oldest cut first, and leave in hand last.
- Leave that's cut short becomes payable `make_up_days` after the boarding that cut it.
- Leave that's brought forward counts as earned, and is in hand until the period's first boarding.
- The reasons for a cut count the disturbed days since the previous boarding, within the period. They
  needn't add up to the days that were cut.

Plans:
- A plan begins on the day after `through`, with exactly one of the two aboard, and ends with a normal
  handover after which the cycle meets none of their booked training. Standby doesn't affect it.
- Of the safe plans, it takes the one in which people fall least short of half their normal time
  ashore, rounded up, then the one that changes the lengths of stays least, and then the one whose
  handovers are nearest the normal dates. That last is the total of the days between each boarding and
  that person's nearest normal one.
- Between plans that are still tied, the first person takes the opening date if either could, and then
  each handover in turn is the later one.
- A plan has to end within eight cycles of its start, or of the last training date that meets a
  normal stay.
- If there's any date ahead that neither of the two can fill, the post gets no plan, and the report
  names that date.
