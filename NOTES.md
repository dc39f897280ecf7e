# Notes

## Open questions for the owner
SPEC.md is silent on these. Each has the answer that the program uses today.

1. **Does the landing date count as a day aboard?** No. The boarding date is aboard and the landing
   date is ashore, so a handover date belongs to the person who boards, and it can be the other's
   first day of leave.
2. **When does owed leave become payable?** Leave is cut short when its owner boards again without
   having taken it. It's payable at once, unless the agreement gives a number of days in which to
   make it up with time ashore. Once it's payable, only a payout settles it.
3. **Can a worker owe days to the company?** No. A free day with no leave left is "rest", and isn't
   set against leave that's earned later.
4. **Do standby and training earn leave?** No, only days aboard do. They don't use any up either.
5. **What if someone has already been aboard for too long?** No plan can undo that. The proposal
   lands them on the next date, and so adds no day to that stay.

## Rules that must always hold
1. Each of my dates has exactly one classification, and it agrees with what was recorded.
2. The leave that I earned always equals what I took, what I was paid for and what I'm still owed.
3. Every day aboard earns me the agreed leave, and no day aboard, on standby or in training is ever
   counted as leave.
4. I never owe leave to the company, and I'm never paid for leave that I'm not owed.
5. A proposed return to the cycle never leaves the post empty.
6. A proposed return never keeps me aboard past the longest allowed stay, counting the days that
   I've already done.
