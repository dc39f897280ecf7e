# Reviews

## 2027-01-07, at 6874008
**No bug was found.** Some documented gaps could hurt a user, and are listed below for the owner.

### What was tried
- A separate model, written from NOTES.md, on 1,144 random crews. They had up to three posts and three
  reliefs, cycles of two to six weeks, one to seven flight days, late handovers and training. All 1,932
  plans, ties included, all 359 dates that can't be filled and all the balances matched. The flight days
  changed nothing in `calendar` or `owed`. These crews had no payouts.
- 1,500 long absences, on stays of up to six weeks. The other of the pair always kept their dates.
- 1,500 new periods, copied from the printed report. What was owed never changed.
- README.md's library sample, in another program. It agreed with the command on 300 crews.
- 19 wrong values of `flight_days`, odd numbers, dates and names, repeated keys, other encodings, a file
  that's cut short, doubled or linked, a full disk, and the calendar's last month.
- 150 posts on 14 and 14, with 20 reliefs who each cover ten. `plan` took 3 seconds at most.

### For the owner to decide
Each follows README.md or NOTES.md, so none is counted as a bug. Unless it says otherwise, Ana and João
are on 14 and 14, she normally boards on Monday 2027-01-04, and the longest stay is 21.

1. **A missed flight gets "needs a third person", and no plan.** Flights are on Monday and Thursday, and
   the longest stay is 15. Monday's flight doesn't come, so Ana is still aboard with `through` as
   2027-01-18. The line says that "neither can be aboard on 2027-01-19", though João is at home and
   rested. It says the same if João did board and both are there. With `through` two days later, each
   case gets a plan by the pair alone. This is NOTES.md's open question, and any late helicopter can
   raise it. Should the line ask for a flight, or the plan begin with the next one?
2. **The date that's named can be too late to act on.** Flights are on Monday only, and both have a course
   on Sunday 2027-02-07. The line names that date. But the last flight before it is on 2027-02-01, and
   whoever is aboard after that misses the course. Should the line name that flight too?
3. **One distant clash takes away a post's whole plan, and can take its relief.** If both have a course on
   2027-11-10, `plan` lists none of the handovers before it. Say too that Rui is aboard as Cook with
   `through` as 2027-01-24, the Cook's pair train through 2027-02-05, and the Rigger's Ana trains from
   2027-02-01 through 2027-02-14. Both posts get plans that share Rui. Now book Rui and the Cook's pair
   on one course in November. The Rigger's plan boards Rui on 2027-02-01, and not 2027-02-07. The Cook is
   told that nobody can be aboard on 2027-01-31, no row lands Rui, and nothing points to November.
4. **"Needs another relief" is printed while another who covers the post is free.** Both train for all of
   February, and Rui and Eva are free. The line says that "nobody can be aboard on 2027-02-22", since a
   plan may use only one of them. Should it say so?
5. **A plan can give a relief 15 days aboard, 1 ashore and 15 more**, with the default `least_ashore`.
   That was seen with a longest stay of 15. The owner has already chosen to keep it.
6. **A payout that's entered twice is counted twice**, with no warning, if that much was owed. Two entries
   of 2 days on 2027-01-20 showed as 4 paid. They could be two real payouts.
7. **Planning is slow if every relief covers every post.** With 150 posts, 20 such reliefs and courses up
   to a year ahead, it took 31 seconds on 14 and 14, and 132 on 28 and 28. With ten posts each, those took
   3 and 12 seconds.

## 2027-01-07, at 35a939f
**No bug was found.** This review looked where the one above didn't, and adds six gaps for the owner.

### What was tried
- A separate model of the leave rules on 3,000 random crews, with 38,000 payouts, cuts carried forward,
  standby and six rates. Every row of `calendar` and `owed` matched, deadlines and reasons included.
- 3,000 crews with no `flight_days`, and again with all seven. Their plans were those of c11cd52, from
  before flight days.
- 4,000 absences of up to 26 stays, some on very uneven rotations or with one day of records. The other of
  the pair always kept their dates.
- Following the printed plans of 3,287 crews, and planning again on the way. See gap 9.
- The library, on records built by hand: unsorted, overlapping and future stays, and an empty period.
- Control characters in names, the most distant deadlines, no posts, and a report piped back in.
- Times for 150 posts and 20 reliefs, changing the limits and the training. On 14 and 14, `plan` took
  6 seconds at most. With a cut in every cycle for 20 years, the other commands took under a second.

### For the owner to decide
Each follows README.md or NOTES.md, so none is counted as a bug. Ana and João are as above, in the Cook's
post. The Rigger's pair is on the same cycle and later in the file, and `through` is 2027-01-13.

8. **"Needs another relief" is printed when the reliefs on hand could fill every post.** Both pairs have a
   course on 2027-02-10. Rui covers both posts, and Eva, who's listed second, covers only the Cook's. The
   Cook gets Rui, Eva gets nothing, and the Rigger is told that nobody can be aboard that day. With Eva
   listed first, both get plans. It's the order of choosing that the owner asked for, but nothing hints
   that a swap would do. Should a post leave a relief to one that has nobody else?
9. **Following the plans exactly can lose a post its plan.** Take gap 8, and add a course on 2027-01-20 for
   Rui and the Cook's pair. Now both posts get plans, with Eva as Cook and Rui as Rigger on 2027-02-10.
   Record Eva's boarding on 2027-01-18 as planned, and plan again with `through` as 2027-01-20. The Cook
   takes Rui, and the Rigger "needs another relief", though the first plans still work. Of the 3,287 random
   crews, 3 lost a plan and 133 more had dates or people changed. A file can't say that a relief is already
   booked. Should it be able to, or should README.md warn of this?
10. **A forgotten landing earns leave, with no warning.** Leave out Ana's landing on 2027-01-18, record
    João's boarding, and set `through` to 2027-01-31. She's owed 28 days where it should be 0, and `owed`
    says nothing of a stay that's past the longest, or of two people in one post. Recorded stays may break
    the limits, so it could be true. Should `owed` point such a stay out?
11. **"No safe way back to the cycle was found" comes with no reason and no handovers.** With a longest
    stay and a least time ashore of 14, one handover that's a day late is enough: João boards on
    2027-01-19, and `through` is 2027-01-23. It's true, and a `least_ashore` of 13 gives a plan. But neither
    README.md nor NOTES.md quotes that line, or says what to do about it.
12. **Two posts with no plan can both count on one relief.** Both pairs train for all of February, and Rui
    alone covers them. Each line names 2027-02-22, but he can only keep one post filled until then.
    README.md warns of this, and the report doesn't.
13. **An absence with no known end is slow if it's entered as lasting until 9999-12-31.** For Ana alone,
    with one relief, `plan` took 34 seconds and 4 GB, and printed about 208,000 rows. Until 2099, it took
    0.3 seconds. Long rotations are slow too: 27 seconds for 20 posts on 90 and 90, where four posts
    had ten reliefs each.
