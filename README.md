# Offshore Days Owed

This program is for the coordinator of an offshore crew, where two people share each post and take
turns aboard. Late helicopters, training and early recalls disturb that rotation and cut their leave
short. You keep the crew's records in one JSON file. The program tells you how much leave each person is
owed, and proposes handovers that return each pair to its normal cycle. It's a command, and also a
library.

- [Running it](#running-it)
- [The crew file](#the-crew-file)
- [When a post gets no plan](#when-a-post-gets-no-plan)
- [Starting a new period](#starting-a-new-period)
- [The library](#the-library)
- [What's proved, and what's only tested](#whats-proved-and-whats-only-tested)

[NOTES.md](NOTES.md) has the finer rules, such as how plans are ranked.

## Running it
Build it with `stet build`, which writes tmp/main. It has three commands, and each takes a crew file, or
`-` for standard input. It exits with 1 for bad records, with 2 for a bad command line or a file that
can't be read, and with 3 if the report couldn't be written. Otherwise it exits with 0, even if a post
has no plan.

### What leave is owed

    $ tmp/main owed examples/vessel.json
    Leave from 2026-11-02 through 2027-01-06
    Name  Post            Earned  Taken  Paid  Owed  In hand  To make up  Payable
    Ana   Crane operator      41     25   0.5  15.5       12           2      1.5
    João  Crane operator      39     37     0     2        0           2        0

    Leave that was cut short
    Name  Boarded     Days  Made up  Paid  Owed  Status                   Why
    Ana   2026-11-30     2        0   0.5   1.5  payable                  held aboard 1
    Ana   2026-12-26     2        0     0     2  payable from 2027-01-25  recalled early 2
    João  2026-12-14     2        0     0     2  payable from 2027-01-13  training 3

What's owed has three parts. Leave *in hand* is from the latest stay, and can still be taken. Leave
*to make up* was cut short by a boarding, and can still be given as time ashore. *Payable* leave is
past its deadline for that, and only a payout settles it.

Two mistakes in the records make these figures wrong:
- **A payout that's entered twice counts twice,** with no warning, if that much was owed. If less was
  owed, `owed` and `calendar` refuse the file.
- **A stay with no landing goes on earning leave.** So `owed` ends with "Stays to check for a missing
  landing" if anyone is still aboard past the longest stay, or with someone else in their post. The
  figures still count those days.

### How each date was spent
`tmp/main calendar examples/vessel.json` lists each person's dates as aboard, held aboard (past a normal
handover), recalled (ahead of one), training, standby, leave, or rest (free, with no leave to take).

### How to get back on the cycle

    $ tmp/main plan examples/reliefs.json
    Rigger: on its normal cycle from 2027-02-15
    Date        Boards  Lands  After days aboard
    2027-02-01  Ana     João                  14
    2027-02-09  Rui     Ana                    8
    2027-02-15  João    Rui                    6

Here Ana has a course from 2027-02-09, so Rui, who is a relief, stands in for her. Each post gets the
gentlest safe plan. That may use one relief, for any number of stays.

Before you send out plans that use reliefs, check these:
- **A relief gets only the least time ashore.** By default that's one day, so they could do 15 days
  aboard, 1 ashore and 15 more. To spare their leave, raise `least_ashore`.
- **A relief who's aboard in a post with no plan is still offered to other posts.** They count as landing
  on the first flight after the records end. No row lists that landing, so arrange it yourself.
- **One of the pair may be called back early** to take over from a relief, where that's the gentlest plan.
- **Planning again can change the reliefs,** even if you've followed the plans exactly, because a file
  can't say that a relief is already booked.

### How long it takes
On 300 people's records for 20 years, each command takes under a second. With 20 reliefs who each cover
ten posts, `plan` takes 2 to 4 seconds.

**Planning is slow if every relief covers every post.** With courses up to a year ahead, that vessel
then took 31 seconds on a rotation of 14 and 14, and 132 seconds on 28 and 28. The time can double if a
post gets no plan. Long rotations and distant courses are slow too. One post with one relief took over 2
minutes on 366 and 366, and 70 seconds and 4.4 GB of memory with a course 8,000 years ahead.

## The crew file
Start from [examples/vessel.json](examples/vessel.json), or from
[examples/reliefs.json](examples/reliefs.json) if you have reliefs.

| Field | Meaning |
|-|-|
| `agreement.leave_per_day_aboard` | Days of leave that a day aboard earns, such as 1 or 1.5 |
| `agreement.longest_stay` | The most days that anyone may be aboard in a row |
| `agreement.make_up_days` | For how many days leave that was cut short can be made up. Optional, and 0 by default |
| `agreement.least_ashore` | The fewest days that a plan may leave between someone's landing and their next boarding, from 1 to 366. Optional, and 1 by default |
| `from`, `through` | The dates to count. The records must be complete for them, and plans begin on the next day |
| `posts` | Each has a `name`, a `rotation`, and two people, `first` and `second` |
| `rotation` | `first_boards` is any date on which the first person normally boards, for `first_days`. The second then does `second_days` |
| `reliefs` | People with no rotation, who stand in for others. Optional |
| `flight_days` | The weekdays on which the helicopter flies, such as `["Monday", "Thursday"]`. Optional, and every day by default |

A person has a `name`, and the rest is optional.

| Field | Meaning |
|-|-|
| `stays` | Each has `boarded` and, unless they're still aboard, `landed` |
| `standby`, `training` | Each has `from` and, for more than a day, `through`. Include training that's booked after the period, so that plans keep people ashore for it |
| `payouts` | Each has a `date` and the `days` of leave that were paid out |
| `brought_forward` | Days of leave that were in hand when `from` began. Days aboard before `from` earn nothing here, so include their leave in this |
| `cut_short` | Leave that was cut short before `from` and was still owed, in any order. Each has `boarded`, `days` and, unless it's payable already, `payable_from` |

A relief also has `covers`, which lists the posts that a plan may give them. Each of their stays names
its `post`, which needn't be one that they cover. They have one leave account for all their posts.

Every plan and every rotation has to keep to the longest stay, the least time ashore and the flight
days, and a file is refused if a rotation ever breaks them. So a cycle that isn't a whole number of
weeks, such as 10 and 10, needs flights on all seven days. Recorded stays may break all three, and the
flight days change nobody's leave.

## When a post gets no plan
The post gets one of these four lines in place of its handovers. DATE is the first date that can't be
filled while you follow all the printed plans.

| Line | What it means | What to do |
|-|-|-|
| `needs a special flight by DATE` | The post is empty, has several people in it, or has someone who can't stay until the first flight. Special flights alone would fill DATE, but a plan never counts on one. | Arrange one, record who boards and lands, and plan again. The post may then turn out to need a person too. |
| `needs a third person, since neither can be aboard on DATE` | The pair can't fill DATE, and no relief covers the post. | Add a relief who covers it, or move the training that's in the way. |
| `needs another relief, since nobody can be aboard on DATE` | The pair can't fill DATE with any one of the reliefs who cover the post. | Add a relief who's free, or move the training. Two reliefs might fill it between them, which you'd have to plan by hand. If other posts took the reliefs, reordering the posts or the reliefs in the file may help. |
| `no safe way back to the cycle was found` | No date was found that can't be filled, but no safe plan is back on the normal dates in the time that NOTES.md allows. The limits may leave no room to take up a late handover. | Raise `longest_stay` or lower `least_ashore`, if the agreement allows. On 14 and 14 with both at 14, a handover that's one day late gets this line, and a `least_ashore` of 13 gives a plan. |

A post that needs a third person or another relief can get these lines too.

| Line | What it means | What to do |
|-|-|-|
| `The last flight before that is on DATE.` | The date that can't be filled has no flight. | Send whoever you find by this flight, or arrange a special one. |
| `There is no flight before that.` | There's no flight from the day after `through` to the date that can't be filled. | Arrange a special flight for whoever you find. |
| `This counts on NAME, and no other relief, as the pair alone can't fill DATE.` | The post only gets past this earlier date with NAME, the relief who lasts longest, or the first in the file if several do. | Keep NAME for it, since a post with no plan books nobody. If two posts count on the same relief, either may be empty as early as its pair's date. |

**One clash, however distant, takes away a post's whole plan.** If both of a pair have a course on one
day next November, none of their handovers before it is listed. That can also free the post's relief for
another post, whose plan may then change.

## Starting a new period
1. Run `owed` with `through` as the day before the new `from`, on the records as they stood that day.
2. Enter each person's **In hand** as `brought_forward`, in place of the old figure, for reliefs too.
   Don't enter their whole Owed, or spare days ashore would use up leave that's payable.
3. Replace their `cut_short` with an entry for each of their cuts that isn't settled. Copy **Boarded** as
   `boarded`, and the cut's **Owed** (not its Days) as `days`. If its status has a date, copy that as
   `payable_from`.
4. Move `from`, and remove the payouts before it. Keep the stays, since one from before `from` can still
   decide a cut's deadline, or whether a day aboard is held or recalled.

After the report above, Ana would begin 2027-01-07 with this:

    "brought_forward": 12,
    "cut_short": [
      {"boarded": "2026-11-30", "days": 1.5},
      {"boarded": "2026-12-26", "days": 2, "payable_from": "2027-01-25"}
    ]

## The library
Add it to your program with `stet add FOLDER vessel/days_owed`, where FOLDER is this project.
[days_owed.stet](days_owed.stet) describes all that it offers, and none of it does any input or output.
Dates are day numbers, which `day_of` and `date_of` convert.

```stet
import io
import vessel/days_owed

fn main() {
  crew = days_owed.read_crew(io.read_stdin())
  for relief in crew.reliefs {
    account = days_owed.draw_up_relief(crew.agreement, crew.period, relief).account
    Console.print("{relief.person.name} is owed {account.owed()} days")
  }

  for at, outcome in days_owed.plan_crew(crew) {
    post = crew.posts[at]
    account = days_owed.draw_up(crew.agreement, crew.period, post, :first).account
    Console.print("{post.first.name} is owed {account.owed()} days")

    :planned(plan) = outcome else continue
    for change in plan.handovers(post, crew.reliefs) {
      boards = days_owed.person_of(change.boards else continue, post, crew.reliefs)
      Console.print("{boards.name} boards on {days_owed.date_of(change.day)}")
    }
  }
}
```

- `plan_crew` gives each post a plan, or one of the four reasons above.
- `propose` and `first_gap` are for one pair with no relief. Pass them `least_ashore` and `flight_days`,
  or they count on one day ashore and a flight every day.
- You can build a `Crew` yourself. A `Relief` then has to name posts exactly as they're spelled, with the
  post of a stay that's under way as `aboard_in`. `propose` and `plan_crew` panic for a rotation that a
  file couldn't have, and `draw_up` fails with `BadCut` for such a cut.
- To start a new period, give the `Person` the account's `in_hand` as `brought_forward`, and an
  `EarlierCut` in `cut_short` for each cut that's still `owed()`.

## What's proved, and what's only tested
The proofs cover the computed results, for every input. They don't cover reading the JSON or printing the
reports. `stet prove --list-claims` lists the exact claims.

**These are proved of everyone's leave:**
- Each date has exactly one classification, just as the records and the rotation say.
- Leave earned is what was brought forward, plus the agreed amount for each day aboard. It always equals
  leave taken, paid out and still owed, and none of these is ever negative.
- Only a date of leave uses any, and never more than one day. Each payout counts on its own date, and
  each date's balance follows from the one before.
- Which days are leave, and each cut's size, deadline and settlement, follow the rules that
  src/leave_rules.stet writes out. Payable leave is what's left of the cuts whose deadline has come, and
  it's never taken back as time ashore.
- An account is refused exactly when it has an impossible `cut_short`, or a payout that's outside the
  period or more than was owed.
- Starting a new period as above, with nothing else changed, leaves the same leave taken on each date,
  and the same in hand, to make up and payable.
- Nobody who's still aboard past the longest stay, or in a shared post, is left off the stays to check.

**These are proved of the plans, if they're followed,** including the normal cycle after them:
- Exactly one person is in the post on each date, and at most one relief, who covers it, is used.
- Nobody is aboard during their training, or past the longest stay, counting the days already done.
- Nobody boards before they've had the least time ashore, or boards or lands on a day with no flight.
- No relief is in two posts at once, or goes between them without the least time ashore. This counts on
  you to land one who's aboard in a post with no plan.
- The handovers are exactly the plan's boardings and landings, in order, with the right days aboard.
- When the posts choose reliefs a second time, no fewer get plans than the first time.

**These are proved of a post with no plan,** given the other posts' plans and at most one relief:
- No safe plan is back on the cycle in the time that NOTES.md allows.
- A date that's named is the first that can't be filled. But whoever fills the day before may have no
  flight home in time, so you may have to replace them on an earlier one.
- It needs a special flight exactly when that date is before the first flight, and daily flights would
  fill it.
- A post that needs another relief counts on one exactly when its pair can't reach that date alone. The
  pair's date is the first that they can't fill, and the relief is the first in the file who lasts.

It's also proved that a file is only accepted if its rotations keep to the limits, each `cut_short` is
possible, and nobody's stays overlap or outlast the period. The search for such a post's plan is proved to
end, and can only panic if its totals for ranking plans overflow. Sums of leave are checked for overflow
as they run.

**These are only tested,** mostly on generated crews:
- A plan is the gentlest, ties included, a date is named whenever one can't be filled, and the posts
  choose reliefs in the right order. These are compared with a search of every schedule, for pairs alone
  on stays of up to five weeks, and for up to four posts and three reliefs on shorter ones.
- One of a pair keeps their normal dates while a free relief does the other's stays.
- No day at home is called rest while leave from the same cycle is owed.
- The reasons for a cut, the last flight before a date and each date's weekday are right. The stays to
  check have the right details, and list nobody else.
- The printed reports match the results, and a new period can be copied from them.
- The file is read as it was written, and the other bad files are refused, such as one that lists someone
  twice in any spelling.
- The flight days change nobody's leave, the exit codes are as above, and the library passes its calls on
  to the proved code. These are tried on examples, as is the vessel of 300 people.
