# Offshore Days Owed

A library and a small command that count the shore leave that offshore workers earn and lose as late
helicopters, training and early recalls disturb their rotation. It classifies every date, finds leave
that was cut short, says what's owed or payable, and proposes handovers that return each pair to its
normal cycle, with a relief where that helps. [NOTES.md](NOTES.md) has the choices that the spec
left open.

## The command
Build it with `stet build`, which writes tmp/main.

    $ tmp/main owed examples/vessel.json
    Leave from 2026-11-02 through 2027-01-06
    Name  Post            Earned  Taken  Paid  Owed  In hand  To make up  Payable
    Ana   Crane operator      41     25   0.5  15.5       12           2      1.5
    João  Crane operator      39     37     0     2        0           2        0

    Leave that was cut short
    Name  Boarded     Days  Made up  Paid  Owed  Status                   Why
    Ana   2026-11-30     2        0   0.5   1.5  payable                  held aboard 1
    Ana   2026-12-26     2        0     0     2  payable from 2027-01-25  recalled early 2
    João  2026-12-14     2        0     0     2  payable from 2027-01-13  training 3

    $ tmp/main plan examples/vessel.json
    Crane operator: on its normal cycle from 2027-01-25
    Date        Boards  Lands  After days aboard
    2027-01-10  João    Ana                   15
    2027-01-25  Ana     João                  15

What's owed has three parts. Leave *in hand* is from the latest stay, and can still be taken. Leave
*to make up* was cut short by a boarding, and can still be given as time ashore. *Payable* leave is
past that deadline, which is `make_up_days` after the boarding. If that boarding was out of turn, as in
a brief recall, the deadline is no earlier than the person's next normal boarding date.

A stay with no landing goes on earning leave. So `owed` ends with a list of anyone who's still aboard on
`through`, if they've done more days than `longest_stay` or someone else is still aboard in their post:

    Stays to check for a missing landing
    Name  Boarded     Days aboard  Why
    Ana   2027-01-04           28  past the longest stay, post shared
    João  2027-01-18           14  post shared

Each row is for the whole unbroken stay, even from before `from`. The figures still count those days.

`tmp/main calendar examples/vessel.json` lists each person's dates, as aboard, held aboard (past a
normal handover), recalled (ahead of one), training, standby, leave, or rest (free, with no leave to
take).

The file can be `-`, for standard input. The exit code is 1 for bad records, 2 for a bad command line
or a file that can't be read, 3 if the report couldn't be written, and 0 for any report, even one in
which a post has no plan.

## The crew file
Start from [examples/vessel.json](examples/vessel.json).

| Field | Meaning |
|-|-|
| `agreement.leave_per_day_aboard` | Days of leave that a day aboard earns, such as 1 or 1.5 |
| `agreement.longest_stay` | The most days that anyone may be aboard in a row |
| `agreement.make_up_days` | For how many days leave that was cut short can be made up. Optional, and 0 by default |
| `agreement.least_ashore` | The fewest days that a plan may leave between someone's landing and their next boarding, from 1 to 366. Optional, and 1 by default. No rotation may give less, but recorded stays may |
| `from`, `through` | The dates to count. The records must be complete for them, and plans begin on the next day |
| `posts` | Each has a `name`, a `rotation`, and two people, `first` and `second` |
| `rotation` | `first_boards` is any date on which the first person normally boards, for `first_days`. The second then does `second_days` |
| `reliefs` | People with no rotation, who stand in for others. Optional |
| `flight_days` | The weekdays on which the helicopter flies, for the whole vessel. Optional, and every day by default |

A person has a `name`, and the rest is optional.

| Field | Meaning |
|-|-|
| `brought_forward` | Days of leave that were in hand when `from` began. Days aboard before `from` earn nothing here, so include their leave in this |
| `cut_short` | Leave that was cut short before `from`, and was still owed as it began, in any order. Each has `boarded`, the `days` that were still owed and, unless it's payable already, `payable_from` |
| `stays` | Each has `boarded` and, unless they're still aboard, `landed` |
| `standby`, `training` | Each has `from` and, for more than a day, `through`. Plans keep people ashore for training that's booked after the period |
| `payouts` | Each has a `date` and the `days` of leave that were paid out |

## Flight days
If the helicopter only flies on some weekdays, list them beside `posts`:

    "flight_days": ["Monday", "Thursday"]

The names are "Monday" to "Sunday", spelled just so, in any order. In a plan, everyone then boards and
lands on those days, reliefs included. It's the gentlest of the plans that do, which needn't be the usual
plan with its dates moved. Recorded boardings and landings may be on any day, and the flight days change
nothing that `calendar` and `owed` report.

Every command refuses a list that's empty, repeats a day or has anything else in it. They also refuse a
rotation if any of its normal handovers has no flight. So one whose cycle isn't a whole number of weeks,
such as 10 and 10, needs all seven days.

A plan never counts on a special flight, which matters in two places:
- If the day after `through` has no flight, a plan has to keep on the one person who's in the post. A post
  that's empty, has several people in it or has someone who can't be kept on until the first flight gets
  no plan. If special flights alone would fill the date, its line is `Cook: needs a special flight by
  2027-01-19`. Arrange one, record who boards and lands, and plan again.
- The date that a post with no plan is told needn't be a flight day. Without a special flight, whoever
  you find for it has to go out on an earlier one. So the next line is `The last flight before that is on
  2027-02-01.`, or `There is no flight before that.` if there's none from the day after `through` on.

## Reliefs
A relief has a person's fields, and `covers`, the posts that a plan may give them. Each of their stays
names its `post`, which needn't be one that they cover. This is from
[examples/reliefs.json](examples/reliefs.json), where Ana has a course from 2027-02-09:

    "reliefs": [{
      "name": "Rui",
      "covers": ["Rigger"],
      "stays": [{"post": "Rigger", "boarded": "2027-01-14", "landed": "2027-01-18"}]
    }]

    $ tmp/main owed examples/reliefs.json
    Leave from 2027-01-04 through 2027-01-24
    Name  Post    Earned  Taken  Paid  Owed  In hand  To make up  Payable
    Ana   Rigger      10     10     0     0        0           0        0
    João  Rigger       7      0     0     7        7           0        0
    Rui   relief       4      4     0     0        0           0        0

    No leave was cut short.

    $ tmp/main plan examples/reliefs.json
    Rigger: on its normal cycle from 2027-02-15
    Date        Boards  Lands  After days aboard
    2027-02-01  Ana     João                  14
    2027-02-09  Rui     Ana                    8
    2027-02-15  João    Rui                    6

A relief has one leave account for all their posts, under everyone's rules, but is never held, recalled
or out of turn. A post's plan may use one relief, for any number of stays, and does so only where that's
gentler by the ranking in NOTES.md.

Posts whose pair has no plan alone get first choice. If a post that a relief covers then has no plan, all
the posts choose again with such posts first, and that second round is used if more of them get plans.
There's no third round, so another order might still do better. To try one, reorder the posts or the
reliefs in the file. A file can't say that a relief is already booked, so planning again can change the
reliefs, even if you've followed the plans exactly.

If some date can't be filled with any relief who covers the post, its line says that it "needs another
relief". Every date before the one that it names can be filled while you follow all the printed plans.
But a post with no plan books nobody, so the dates for two such posts may count on the same relief.
If the date is later than the first that the pair can't fill alone, a last line says whom it counts on:

    Cook: needs another relief, since nobody can be aboard on 2027-02-21
    The last flight before that is on 2027-02-18.
    This counts on Rui, and no other relief, as the pair alone can't fill 2027-02-01.

That's the relief who lasts longest, or the earliest in the file if several do. If two posts count on
the same one, either may be empty as early as its pair's date.

If a pair is on its cycle, and one of them will miss whole stays that a relief is free for, the relief
does those stays and the other keeps their own dates. In other cases, someone may still be called back
early to take over from a relief, where that ranks best.

Before you send out plans that use reliefs, check two things:
- A relief who's aboard in a post that gets no plan is still offered to other posts. They count as
  landing on the first flight after `through`, and no row lists that landing, so you have to arrange it
  yourself.
- A plan gives a relief only the least time ashore. By default that's one day, so they could do 15 days
  aboard, 1 ashore and 15 more. To spare their leave, raise `least_ashore`.

## Starting a new period
1. Run `owed` with `through` as the day before the new `from`, on the records as they stood that day.
2. Enter each person's **In hand** as `brought_forward`, in place of the old figure, for reliefs too.
   Don't enter their whole Owed, or spare days ashore would use up leave that's payable.
3. Replace their `cut_short` with an entry for each of their cuts that isn't settled. Copy **Boarded** as
   `boarded`, and the cut's **Owed** (not its Days) as `days`. If its status has a date, copy that as
   `payable_from`.
4. Move `from`, and remove the payouts before it. Keep the stays, since one from before `from` can still
   decide whether a boarding is out of turn, or a day aboard is held or recalled.

After the report above, Ana would begin 2027-01-07 with this:

    "brought_forward": 12,
    "cut_short": [
      {"boarded": "2026-11-30", "days": 1.5},
      {"boarded": "2026-12-26", "days": 2, "payable_from": "2027-01-25"}
    ]

## The library
Add it to your program with `stet add FOLDER vessel/days_owed`, where FOLDER is this project.
[days_owed.stet](days_owed.stet) lists all that it offers, and none of it does any input or output. Get
a `Crew` from `read_crew`, or build one yourself. Dates are day numbers, which `day_of` and `date_of`
convert.

```stet
import io
import vessel/days_owed

fn main() {
  crew = days_owed.read_crew(io.read_stdin())
  for relief in crew.reliefs {
    account = days_owed.draw_up_relief(crew.agreement, crew.period, relief).account
    Console.print("{relief.person.name} is owed {account.owed()} days")
  }

  for at, outcome in days_owed.plan_crew(crew) {
    post = crew.posts[at]
    account = days_owed.draw_up(crew.agreement, crew.period, post, :first).account
    Console.print("{post.first.name} is owed {account.owed()} days")

    :planned(plan) = outcome else continue
    for change in plan.handovers(post, crew.reliefs) {
      boards = days_owed.person_of(change.boards else continue, post, crew.reliefs)
      Console.print("{boards.name} boards on {days_owed.date_of(change.day)}")
    }
  }
}
```

`plan_crew` gives each post a plan, or the reason why it has none. `:needs_special_flight` is a missing
flight, and `:needs_third_person` or `:needs_another_relief` a missing person. Turns and handovers name
people by a `Who`, which is `:first`, `:second` or `:relief` with a position in `crew.reliefs`. A
`Relief` that you build yourself names posts exactly as they're spelled, and has the post of a stay
that's under way as `aboard_in`. For one pair with no relief, `propose` makes a plan and `first_gap`
finds a date that no plan can fill. Pass those two the agreement's `least_ashore`, since they otherwise
take it to be 1.

A `Crew` has its `flight_days` as a list such as `[:monday, :thursday]`. `propose` and `first_gap` take
that too, and otherwise count on a flight every day.

`explain` says why one of an account's `cuts` happened, or that it was brought forward, and
`explain_relief` does so for a relief. Each cut's deadline is its `payable_from`. To start a new period,
give the `Person` the account's `in_hand` as `brought_forward`, and an `EarlierCut` in `cut_short` for
each cut that's still `owed()`. `draw_up` fails with `BadCut` for an entry that a file couldn't have.

## What's proved, and what's only tested
The proofs are about the library's results, for every input. They stop where the file is read and
where the reports are printed. Sums of leave are checked for overflow as they run.
`stet prove --list-claims` lists the claims.

Proved of a statement, whether it's a relief's or anyone else's (src/statement.stet, src/leave.stet):
- It has exactly one classification for each date, just as the records say. The rotation decides
  which days aboard are held or recalled, and with no rotation none is.
- Leave earned always equals leave taken, paid out and still owed, and none of these is ever negative.
- Leave earned is what was brought forward, in hand or cut short, plus the agreed amount for each day
  aboard. Only a date that's classified as leave uses any, and never more than one day.
- Each payout counts on the date that's recorded for it. What's owed on a date is the day before's
  figure, plus what the date earned, less what it took and paid. The last date's figure is the account's.
- Which free days are leave, what's in hand, and each cut's size, deadline and settlement follow the
  rules in NOTES.md. src/leave_rules.stet writes those out, so read it as part of the claims.
- What's payable is exactly what's left of the cuts whose deadline has come. No later date of the
  period takes any of it back as time ashore, whether it was cut in this period or carried into it.
- A statement is refused exactly when an earlier cut breaks a rule for `cut_short` in NOTES.md, or a
  payout is outside the period or is more than was owed on its date. A payout's refusal names such a date.

Proved of a new period (src/new_period.stet): if you carry forward what's in hand and each unsettled cut,
remove the earlier payouts and change nothing else, then every remaining date takes the same leave. It
also ends with the same in hand, to make up and payable. Copying from the printed report is only tested.

Proved of the stays to check (src/open_stays.stet): nobody who's still aboard past the longest stay, or in
a shared post, is left out. That nobody else is listed, and the rows' order, dates, days and reasons, are
only tested, on generated crews.

Proved of a plan, if it's followed (src/search.stet, src/plan.stet). These hold on every date from its
start, including the normal cycle after it:
- Exactly one person is in the post. The plan uses at most one relief, who covers the post.
- Nobody is aboard during their training, or past the longest stay, counting the days already done.
- Nobody boards before they've had the least time ashore.
- Nobody boards or lands in the post on a day with no flight.

Proved of its list of handovers: it has each boarding and landing in the post, once and in order, through
the return to the cycle. Each names the right people, and the exact days aboard of whoever lands. Several
who land on one date are in the order of `owed`, and only the first row says who boards.

Proved of all the plans together (src/sharing.stet): no two plans have the same relief on one date. No
relief boards before they've had the least time ashore since their last landing from any post, recorded
or planned. If a relief is aboard in a post that gets no plan, this counts on you to land them on the
first flight after `through`. No fewer posts get plans than in the first round of choosing.

Proved of a post that gets no plan (src/sharing.stet, src/gap.stet). These take the other posts' plans as
fixed, and allow the pair just one relief, so two reliefs between them may still be able to fill the post:
- No plan that keeps the rules above is back on the cycle in the time that NOTES.md allows.
- If its line names a date, that's the first that can't be filled. The dates before it can all be filled,
  with no rule broken on any of them. But whoever fills the last of those may have no flight home before
  their training or the longest stay, so you may have to replace them on an earlier flight.
- It needs a special flight, and not a person, exactly when that date is before the first flight and a
  flight every day would let the post be filled through it.
- If it needs another relief, one is said to be counted on exactly when the pair can't reach that date
  alone. The pair's date is their first gap, and the relief is the first in the file who does reach it.
  That there is such a relief is checked on every call. Gathering the other plans' stays for this line is
  only tested, and so is the last flight that's named.

The search for a post's plan is proved to end. With a rotation that a file could have, it can only panic
if its totals for ranking plans overflow.

Proved of a file that's accepted (src/crew_file.stet): nobody's stays overlap or outlast the period,
each `cut_short` keeps to its rules, and each rotation keeps to the longest stay and the least time
ashore, and has a flight for every normal handover. For a post that you build yourself, `propose` and
`plan_crew` check the rotation on every call, and panic if it breaks any of those three.

These are only tested:
- That a plan is the gentlest, ties included, and that a date is named whenever one can't be filled.
  Both are compared with a search of every schedule, on generated rotations. For a pair alone, those have
  stays of up to five weeks. With a relief or a least time ashore, they have stays of up to four days,
  and plans are also compared on 14 and 14. With flight days, they have cycles of one or two weeks.
- That each date is given its weekday in the calendar, and that the flight days change nothing in
  `calendar` and `owed`.
- That I keep my normal dates while a free relief does my opposite number's stays. That's tried on
  generated rotations with stays of up to four weeks, and absences of up to four stays.
- The order in which posts choose in each round, when the second is used, and which relief each gets.
  Those are compared with the same search, on small crews of up to four posts and three reliefs.
- The printed reports, which are read back for generated crews. The printed handovers are flown day by
  day, and have to be safe and the gentlest. With reliefs, all the posts' are flown together. The
  calendar and the balances have to match the statement.
- Starting a new period from the printed report, on any date of those crews.
- That no day at home is called rest while leave from the same cycle is owed, for generated cycles that
  begin on time and are then broken up.
- The reasons given for a cut, which are counted again for those crews.
- Reading the file. Generated crews are read back unchanged, and generated rosters are refused exactly
  when someone is listed twice, in any spelling. The other refusals, and matching a relief's posts by
  name, are tried on examples.
- That another program can add the library, and that days_owed.stet passes its calls on to the proved
  functions.
- The exit codes, and running on 300 people's records for 20 years. There each command was measured at
  under a second. With 20 reliefs who each cover ten posts, `plan` took about 2 seconds, even with a long
  absence in every post or a second round, and less with fewer flight days. A test allows each such plan
  30 seconds.

Planning takes longer with each relief who covers a post, and the further ahead its pair's training is
booked. With courses up to two years ahead, such a vessel took 3 to 4 seconds. One post with one relief
took over 2 minutes on a rotation of 366 and 366, and 70 seconds and 4.4 GB of memory with a course 8,000
years ahead. A second round of choosing can double the time.
