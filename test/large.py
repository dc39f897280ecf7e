#!/usr/bin/env python3
# Runs each command on a whole vessel's records for 20 years, and on every date of the calendar.
# Each check builds its own crew, so it can be read and run alone.
import json, os, subprocess, sys, time
from datetime import date, timedelta

START, CYCLES, POSTS, RELIEFS = date(2007, 1, 1), 260, 150, 20
MAX_PLAN_SECONDS = 30


def day(cycle, offset=0):
    return str(START + timedelta(28 * cycle + offset))


def post(number, cycles):
    """Every handover to the second person is a day late."""
    def stays(boards, lands):
        return [{"boarded": day(n, boards), "landed": day(n, lands)} for n in range(cycles)]

    return {
        "name": f"Post {number}",
        "rotation": {"first_boards": day(0), "first_days": 14, "second_days": 14},
        "first": {"name": f"First {number}", "stays": stays(0, 15)},
        "second": {"name": f"Second {number}", "stays": stays(15, 28)},
    }


def vessel(posts=POSTS, cycles=CYCLES):
    return {
        "agreement": {"leave_per_day_aboard": 1, "longest_stay": 15},
        "from": day(0),
        "through": day(cycles),
        "posts": [post(number, cycles) for number in range(posts)],
    }


def vessel_with_reliefs():
    """Each relief covers ten posts, and every post is covered."""
    crew = vessel()
    crew["agreement"]["least_ashore"] = 5
    crew["reliefs"] = [
        {"name": f"Relief {number}", "covers": [f"Post {(number * 10 + n) % POSTS}" for n in range(10)]}
        for number in range(RELIEFS)
    ]
    return crew


def short_handed_vessel():
    """Both of each pair have the same one-day course, so every post needs a relief."""
    crew = vessel_with_reliefs()
    for number, each in enumerate(crew["posts"]):
        course = {"from": day(CYCLES + 1 + number % 10, 13)}
        each["first"]["training"] = each["second"]["training"] = [course]

    return crew


def run(command, crew):
    """Returns the words of each line that's printed."""
    began = time.monotonic()
    output = subprocess.run(
        [os.environ["PROGRAM"], command, "-"],
        input=json.dumps(crew).encode(), stdout=subprocess.PIPE, check=True,
    ).stdout.decode()
    seconds = time.monotonic() - began
    print(f"  {command}: {seconds:.1f} s", file=sys.stderr)
    if command == "plan" and "reliefs" in crew:
        assert seconds < MAX_PLAN_SECONDS, "planning with reliefs should take seconds"

    return [line.split() for line in output.splitlines()]


def count_days(calendar):
    return sum(int(row[-5]) for row in calendar[1:])


def count_plans(planned):
    return sum("normal" in row for row in planned)


def handovers(planned):
    return [row for row in planned if row and row[0][0].isdigit()]


def count_relief_boardings(planned):
    return sum(row[1] == "Relief" for row in handovers(planned))


def first_balance():
    """Each cycle but the last has cut 2 days short, and the last has 1 day left to take."""
    earned, payable = 15 * CYCLES, 2 * (CYCLES - 1)
    return [str(days) for days in [earned, earned - payable - 1, 0, payable + 1, 1, 0, payable]]


def check_twenty_years():
    crew = vessel()
    assert count_days(run("calendar", crew)) == 2 * POSTS * (28 * CYCLES + 1)
    row = run("owed", crew)[2]
    assert row[4:] == first_balance(), row
    assert count_plans(run("plan", crew)) == POSTS


def check_forgotten_landings():
    """Nobody's last landing was recorded."""
    crew = vessel()
    for each in crew["posts"]:
        del each["first"]["stays"][-1]["landed"], each["second"]["stays"][-1]["landed"]

    listed = run("owed", crew)[-2 * POSTS - 2:]
    assert listed[0][:3] == ["Stays", "to", "check"], listed[0]
    assert [row[3] for row in listed[2:]] == ["29", "14"] * POSTS


def check_new_period():
    """The last day becomes a period of its own, and all of those years' cuts are carried into it."""
    crew = vessel()
    crew["from"] = crew["through"]
    for each in crew["posts"]:
        each["first"]["brought_forward"] = 2
        each["first"]["cut_short"] = [
            {"boarded": stay["boarded"], "days": 2} for stay in reversed(each["first"]["stays"][1:])
        ]

    # What's owed, and its three parts, are as they were.
    carried = run("owed", crew)
    assert carried[2][7:] == first_balance()[3:], carried[2]
    assert sum("brought" in line for line in carried) == POSTS * (CYCLES - 1)


def check_reliefs():
    crew = short_handed_vessel()
    planned = run("plan", crew)
    assert count_plans(planned) == count_relief_boardings(planned) == POSTS
    balances = run("owed", crew)[2:]
    assert [row[2] for row in balances[2 * POSTS:2 * POSTS + RELIEFS]] == ["relief"] * RELIEFS


def check_flight_days():
    """The normal handovers are on Mondays. The plans begin on a Tuesday, and the courses are on Sundays."""
    crew = short_handed_vessel()
    crew["flight_days"] = ["Tuesday", "Saturday", "Monday"]
    planned = run("plan", crew)
    assert count_plans(planned) == count_relief_boardings(planned) == POSTS
    weekdays = {date.fromisoformat(row[0]).isoweekday() for row in handovers(planned)}
    assert weekdays == {1, 2, 6}, weekdays


def check_second_round():
    """A relief can't last through a month's course. So every other post has no plan, and all choose twice."""
    crew = short_handed_vessel()
    course = {"from": day(CYCLES + 12), "through": day(CYCLES + 12, 30)}
    for each in crew["posts"][::2]:
        each["first"]["training"] = each["second"]["training"] = [course]

    planned = run("plan", crew)
    assert count_plans(planned) == POSTS // 2
    assert sum(row[:3] == ["This", "counts", "on"] for row in planned) == POSTS // 2


def check_long_absences():
    """Each first person misses three stays, and no two of a relief's posts need them at once."""
    crew = vessel_with_reliefs()
    for number, each in enumerate(crew["posts"]):
        cycle = CYCLES + 1 + 3 * (number % 10)
        each["first"]["training"] = [{"from": day(cycle), "through": day(cycle, 69)}]

    planned = run("plan", crew)
    assert count_relief_boardings(planned) == 3 * POSTS

    # The records leave each post empty on their last day, so just the first stay is a day short.
    stays = [row[-1] for row in handovers(planned)]
    assert stays.count("-") == stays.count("13") == POSTS
    assert stays.count("14") == len(stays) - 2 * POSTS


def check_longest_period():
    crew = {**vessel(posts=1, cycles=1), "from": "0000-01-01", "through": "9999-12-31"}
    assert count_days(run("calendar", crew)) == 2 * 3_652_425


def check_longest_search():
    """A course at the calendar's end meets a stay."""
    crew = {**vessel(posts=1, cycles=1), "through": "2007-02-01"}
    crew["posts"][0]["first"]["training"] = [{"from": "9998-01-01", "through": "9998-01-15"}]
    assert "normal" in run("plan", crew)[0]


if __name__ == "__main__":
    for check in [
        check_twenty_years,
        check_forgotten_landings,
        check_new_period,
        check_reliefs,
        check_flight_days,
        check_second_round,
        check_long_absences,
        check_longest_period,
        check_longest_search,
    ]:
        print(check.__name__, file=sys.stderr)
        check()
