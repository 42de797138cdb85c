#!/usr/bin/env python3
"""Publishes a full-size session, revises it, and checks what changed against the CSV files."""
import random
import re
from collections import Counter, defaultdict
from datetime import date as Date
from pathlib import Path

from support.clock import moment
from support.files import edit_file, write_files
from support.printed import places_in_report, room_lists
from support.program import run
from support.reasons import Judge
from support.revisions import disturbance, publish, revise
from support.session import Session


def place_text(place):
    return "{:%a} {} {}, {}".format(Date.fromisoformat(place[0]), *place) if place else "none"


def reasons_to_leave(session, lists, exam, date, start, pins):
    if (date, start) not in session.ends:
        return ["the period is no longer listed"]
    if pins.get(exam, (date, start)) != (date, start):
        return ["is pinned to another period"]
    others = [(*place, [seat for seat in seats if seat[1] != exam]) for *place, seats in lists]
    judge = Judge(session, [one for one in others if one[0] == date and one[3]])
    reasons = judge.reasons(exam, moment(date, start), session.ends[date, start])
    return "\n".join(reasons).splitlines()


def check_changes(report, was, pins, lent=()):
    """Works out the CHANGES section again."""
    session = Session("in", lent=lent)
    now, lists = places_in_report(report), list(room_lists(report))
    table, *blocks = report.split("CHANGES\n")[1].split("\n\nEXAMS THAT")[0].split("\n\n")
    assert [re.split("  +", line) for line in table.splitlines()[1:]] == [
        [*paper, place_text(was.get(paper)), place_text(now.get(paper))]
        for paper in sorted({*was, *now})
        if was.get(paper) != now.get(paper)
    ]

    starts = {exam: place[:2] for (_, exam), place in now.items()}
    assert all(starts[exam] == pin for exam, pin in pins.items()), "a pin wasn't kept"
    left = {exam: place[:2] for (_, exam), place in was.items() if starts[exam] != place[:2]}
    assert len(blocks) == len(left)
    for block, (exam, (date, start)) in zip(blocks, sorted(left.items())):
        heading, *lines = block.splitlines()
        assert heading == f"{exam} can't stay at {Date.fromisoformat(date):%a} {date} {start}"
        expected = reasons_to_leave(session, lists, exam, date, start, pins)
        assert lines and sorted(line.strip() for line in lines) == sorted(expected), block


# With periods to spare, no revision may take longer than planning afresh did.
was, afresh = publish(days=10)
published = Path("published.csv").read_text()
for options in [("--seed", "2"), ("--effort", "0")]:
    assert run("in", "--keep", "published.csv", "--csv", *options) == (0, published)

exams_at, sizes = defaultdict(set), defaultdict(int)
for (_, exam), place in was.items():
    exams_at[place[:2]].add(exam)
    sizes[exam] += 1

# The largest hall is lent for its busiest afternoon.
in_hall = Counter(place[:2] for place in was.values() if place[2] == "Hall0")
afternoon = max((period for period in in_hall if period[1] == "13:00"), key=in_hall.get)
lent = [("Hall0", *afternoon)]
write_files(".", lent=lent)
report = revise("--lent", "lent.csv", seconds_allowed=afresh, lent=lent)
check_changes(report, was, pins={}, lent=lent)
moved, reseated = disturbance(was, report)
assert in_hall[afternoon] <= moved + reseated <= in_hall[afternoon] * 2, (moved, reseated)

# Each of 24 late students joins an exam that clashes with one of theirs, and 12 withdraw from one.
rng = random.Random(1)
papers = rng.sample(sorted(was), 36)
clashes = [
    (student, exam, rng.choice(sorted(exams_at[was[student, exam][:2]] - {exam})))
    for student, exam in papers[:24]
]
withdrawn = papers[24:]
late = [(student, other) for student, _, other in clashes]
edit_file("in", "enrollments", lambda old: [row for row in old if row not in withdrawn] + late)
report = revise(seconds_allowed=afresh)
check_changes(report, was, pins={})
moved, reseated = disturbance(was, report)
smaller_sides = sum(min(sizes[exam], sizes[other]) for _, exam, other in clashes)

# Many exams have no free period, so others make way. Fifteen times the effort moves 1.6 times this.
assert moved <= smaller_sides * 2 and reseated <= 100, (moved, smaller_sides, reseated)

# Then a hall and a period fall through too, and an exam is promised another date.
periods = sorted(exams_at)
edit_file("in", "rooms", lambda old: [row for row in old if row[0] != "Hall5"])
edit_file("in", "periods", lambda old: [row for row in old if row[:2] != periods[8]])
promised = min(exams_at[periods[0]])
pins = {promised: periods[3]}
write_files(".", pins=[(promised, *pins[promised])])
report = revise("--pins", "pins.csv", seconds_allowed=afresh)
check_changes(report, was, pins)
moved, reseated = disturbance(was, report)
in_the_period = sum(place[:2] == periods[8] for place in was.values())
in_the_hall = sum(place[2] == "Hall5" for place in was.values())
in_the_way = {e for student, e in was if (student, promised) in was} & exams_at[periods[3]]
forced = smaller_sides + in_the_period + sum(sizes[exam] for exam in {promised, *in_the_way})
assert moved <= forced * 2 and reseated <= in_the_hall * 1.5, (moved, forced, reseated, in_the_hall)
