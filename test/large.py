#!/usr/bin/env python3
# Runs each command on a whole vessel's records for 20 years, and on every date of the calendar.
import copy, json, os, subprocess, sys, time
from datetime import date, timedelta


def post(number, start, cycles):
    """Every handover to the second person is a day late."""
    def day(offset):
        return str(start + timedelta(offset))

    def stays(boards, lands):
        return [{"boarded": day(28 * n + boards), "landed": day(28 * n + lands)} for n in range(cycles)]

    return {
        "name": f"Post {number}",
        "rotation": {"first_boards": day(0), "first_days": 14, "second_days": 14},
        "first": {"name": f"First {number}", "stays": stays(0, 15)},
        "second": {"name": f"Second {number}", "stays": stays(15, 28)},
    }


def run(command, crew):
    began = time.monotonic()
    output = subprocess.run(
        [os.environ["PROGRAM"], command, "-"],
        input=json.dumps(crew).encode(), stdout=subprocess.PIPE, check=True,
    ).stdout.decode()
    print(f"{command}: {time.monotonic() - began:.1f} s", file=sys.stderr)
    return [line.split() for line in output.splitlines()]


start, cycles, posts = date(2007, 1, 1), 260, 150
agreement = {"leave_per_day_aboard": 1, "longest_stay": 15}
vessel = {
    "agreement": agreement,
    "from": str(start),
    "through": str(start + timedelta(28 * cycles)),
    "posts": [post(number, start, cycles) for number in range(posts)],
}

days_listed = sum(int(row[-5]) for row in run("calendar", vessel)[1:])
assert days_listed == 2 * posts * (28 * cycles + 1), days_listed

# Each cycle but the last has cut 2 days short, and the last has 1 day left to take.
earned, payable = 15 * cycles, 2 * (cycles - 1)
balance = [earned, earned - payable - 1, 0, payable + 1, 1, 0, payable]
row = run("owed", vessel)[2]
assert row[4:] == [str(number) for number in balance], row

assert sum("normal" in row for row in run("plan", vessel)) == posts

# 20 reliefs each cover ten posts. In each post that they cover, both of the pair have one course.
short_handed = copy.deepcopy(vessel)
short_handed["agreement"]["least_ashore"] = 5
short_handed["reliefs"] = [
    {"name": f"Relief {number}", "covers": [f"Post {(number * 10 + n) % posts}" for n in range(10)]}
    for number in range(20)
]
for number, each in enumerate(short_handed["posts"]):
    course = {"from": str(start + timedelta(28 * (cycles + 1 + number % 10) + 13))}
    each["first"]["training"] = each["second"]["training"] = [course]

began = time.monotonic()
planned = run("plan", short_handed)
assert time.monotonic() - began < 30, "planning with reliefs should take seconds"
assert sum("normal" in row for row in planned) == posts
assert sum(row[1:2] == ["Relief"] for row in planned) == posts
assert [row[2] for row in run("owed", short_handed)[302:322]] == ["relief"] * 20

# The normal handovers are on Mondays. The plans begin on a Tuesday, and the courses are on Sundays.
began = time.monotonic()
planned = run("plan", {**short_handed, "flight_days": ["Tuesday", "Saturday", "Monday"]})
assert time.monotonic() - began < 30, "planning with flight days should take seconds"
assert sum("normal" in row for row in planned) == posts
assert sum(row[1:2] == ["Relief"] for row in planned) == posts
weekdays = {date.fromisoformat(row[0]).isoweekday() for row in planned if row and row[0][0].isdigit()}
assert weekdays == {1, 2, 6}, weekdays

# A relief can't last through a month's course. So every other post has no plan, and they all choose twice.
stranded = copy.deepcopy(short_handed)
away = start + timedelta(28 * (cycles + 12))
for each in stranded["posts"][::2]:
    course = {"from": str(away), "through": str(away + timedelta(30))}
    each["first"]["training"] = each["second"]["training"] = [course]

began = time.monotonic()
planned = run("plan", stranded)
assert time.monotonic() - began < 30, "a second round should take seconds"
assert sum("normal" in row for row in planned) == posts // 2
assert sum(row[:3] == ["This", "counts", "on"] for row in planned) == posts // 2

# Nobody's last landing was recorded.
forgotten = copy.deepcopy(vessel)
for each in forgotten["posts"]:
    del each["first"]["stays"][-1]["landed"], each["second"]["stays"][-1]["landed"]

listed = run("owed", forgotten)[-2 * posts - 2:]
assert listed[0][:3] == ["Stays", "to", "check"], listed[0]
assert [row[3] for row in listed[2:]] == ["29", "14"] * posts

# Now each first person misses three stays instead, and no two of a relief's posts need them at once.
for number, each in enumerate(short_handed["posts"]):
    away = start + timedelta(28 * (cycles + 1 + 3 * (number % 10)))
    each["first"]["training"] = [{"from": str(away), "through": str(away + timedelta(69))}]
    each["second"]["training"] = []

began = time.monotonic()
planned = run("plan", short_handed)
assert time.monotonic() - began < 30, "planning long absences should take seconds"
assert sum(row[1:2] == ["Relief"] for row in planned) == 3 * posts

# The records leave each post empty on their last day, so just the first stay is a day short.
stays = [row[-1] for row in planned if row and row[0][0].isdigit()]
assert stays.count("-") == stays.count("13") == posts
assert stays.count("14") == len(stays) - 2 * posts

# The last day becomes a period of its own, and all of those years' cuts are carried into it.
for each in vessel["posts"]:
    each["first"]["brought_forward"] = 2
    each["first"]["cut_short"] = [
        {"boarded": stay["boarded"], "days": 2} for stay in reversed(each["first"]["stays"][1:])
    ]

carried = run("owed", {**vessel, "from": vessel["through"]})
assert carried[2][7:] == row[7:], carried[2]
assert sum("brought" in line for line in carried) == posts * (cycles - 1)

# The longest period, and the longest search: a course at the calendar's end that meets a stay.
lone = post(0, start, 1)
all_time = {"agreement": agreement, "from": "0000-01-01", "through": "9999-12-31", "posts": [lone]}
assert sum(int(row[-5]) for row in run("calendar", all_time)[1:]) == 2 * 3_652_425

lone["first"]["training"] = [{"from": "9998-01-01", "through": "9998-01-15"}]
far_course = {**all_time, "from": "2007-01-01", "through": "2007-02-01"}
assert "normal" in run("plan", far_course)[0]
