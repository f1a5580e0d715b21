#!/usr/bin/env python3
"""Runs three calendars of nearly ten thousand years through the built program, $PROGRAM, and
compares its answers with ones that are worked out day by day."""
import datetime
import os
import random
import subprocess

DATES = [datetime.date.fromordinal(n + 1).isoformat() for n in range(datetime.date.max.toordinal())]
DAYS = range(len(DATES))


def roster(*arguments, calendar=None):
    command = [os.environ["PROGRAM"], "book", *map(str, arguments)]
    return subprocess.check_output(command, input=calendar, text=True)


def add(name, days):
    calendar = "".join(f"{date} {'home' if home else 'away'}\n" for date, home in zip(DATES, days))
    roster("add", name, "-", calendar=calendar)
    assert roster("days", name) == calendar, f"{name} doesn't read back"


def check_breaks(shared, mark=""):
    firsts = [day for before, day in zip([None] + shared, shared) if before != day - 1]
    lasts = [day for day, after in zip(shared, shared[1:] + [None]) if after != day + 1]
    for fewest in [1, 7]:
        assert roster("breaks", DATES[0], DATES[-1], "--days", fewest) == "".join(
            f"{DATES[first]},{DATES[last]},{last - first + 1}{mark}\n"
            for first, last in zip(firsts, lasts)
            if last - first + 1 >= fewest
        ), fewest


def check_questions(shared):
    count = roster("count", DATES[0], DATES[-1])
    assert count == f"{len(shared):,} days together from {DATES[0]} to {DATES[-1]}\n", count
    for n in [1, 10, len(shared) // 2, len(shared)]:
        assert roster("nth", n, "--from", DATES[0]) == f"{DATES[shared[n - 1]]}\n", n
    week = next(first for first, last in zip(shared, shared[6:]) if last == first + 6)
    assert roster("free", "--from", DATES[0]) == f"{DATES[week]} to {DATES[week + 6]}\n"
    check_breaks(shared)


random.seed(1)
mine = [(day % 21 >= 14) != (random.random() < 0.005) for day in DAYS]
shifts = [(day + day // 1500) % 8 >= 4 or day % 400 < 16 for day in DAYS]
noise = [random.random() < 0.5 for _ in DAYS]

add("mine", mine)
assert os.path.getsize("book") < len(DAYS) / 8 / 10, "a regular roster should take far less than its bits"
add("shifts", shifts)
add("noise", noise)
assert roster("cycles").startswith("mine: 3,652,059 days from 0001-01-01 to 9999-12-31, in 1 piece ")

all_three = [day for day in DAYS if mine[day] and shifts[day] and noise[day]]
check_questions(all_three)
roster("change", "noise", "home", "0000-01-01", "9999-12-31")
check_questions([day for day in DAYS if mine[day] and shifts[day]])
roster("undo", "noise", "0000-01-01", "9999-12-31")
check_questions(all_three)

# A plan under ten thousand recorded years shows only once a short calendar has replaced them.
size = os.path.getsize("book")
planned = [day % 366 >= 100 for day in DAYS]
differing = sum(was != now for was, now in zip(noise, planned))
summary = roster("plan", "noise", "100a266h", DATES[0])
assert summary == (
    f"noise: planned {DATES[0]} to {DATES[-1]}, recorded days that differ: {differing:,} of {len(DAYS):,}\n"
), summary
assert os.path.getsize("book") < size + 200, "a plan shouldn't be expanded"
check_questions(all_three)

roster("add", "noise", "-", calendar=f"{DATES[0]} away\n")
roster("unplan", "noise", DATES[1_000_000], DATES[1_999_999])
shared = [day for day in DAYS if mine[day] and shifts[day] and planned[day] and day // 1_000_000 != 1]
count = roster("count", DATES[0], DATES[-1])
assert count.endswith(f": 0 recorded, {len(shared):,} projected\n"), count
assert roster("nth", len(shared), "--from", DATES[0]) == f"{DATES[shared[-1]]} (projected)\n"
check_breaks(shared, ",projected")

# Every other day at home gives the most breaks that there can be.
roster("plan", "noise", "ah", DATES[0])
lines = roster("breaks", DATES[0], DATES[-1], "--who", "noise")
assert lines == "".join(f"{date},{date},1,projected\n" for date in DATES[1::2])
