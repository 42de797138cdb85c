#!/usr/bin/env python3
"""Counts the small sessions with rooms to spare whose spread brute force can beat.

To measure the rate that README.md gives, run this in an empty folder, with the built program's path
in PROGRAM and the argument 8000.
"""
import csv
import random
import sys
from collections import namedtuple
from dataclasses import dataclass
from functools import cache
from itertools import combinations
from math import inf

from support.clock import minute
from support.files import write_files
from support.program import run

DAYS = [
    [("09:00", "12:00"), ("13:00", "16:00"), ("16:30", "18:30")],
    [("09:00", "11:00"), ("11:30", "14:30"), ("15:00", "18:00")],
    [("08:30", "11:30"), ("12:00", "14:00"), ("14:30", "17:30"), ("18:00", "19:30")],
    [("09:00", "12:00"), ("14:00", "16:00")],
]

Period = namedtuple("Period", "day start end")


@dataclass(eq=False)
class Session:
    periods: list
    lengths: list
    takers: list
    grants: dict
    rest: int


def draw_session(rng):
    days = sorted(rng.sample(range(10, 15), rng.randint(1, 3)))
    times = rng.choice(DAYS)
    periods = [Period(day, *span) for day in days for span in times if rng.random() < 0.9]
    students = range(rng.randint(2, 12))
    lengths = [rng.choice([60, 90, 120, 120, 180, 180]) for _ in range(rng.randint(2, 6))]
    takers = [set(rng.sample(students, rng.randint(1, len(students)))) for _ in lengths]
    grants = {student: rng.choice([0, 0, 0, 0, 25, 50]) for student in set().union(*takers)}
    return Session(periods, lengths, takers, grants, rng.choice([0, 30, 30, 60, 90]))


def plan(session):
    """Runs the program, with a room for each exam. Returns their periods' positions, or None."""
    starts = [(f"2027-05-{period.day}", period.start) for period in session.periods]
    exams = range(len(session.lengths))
    write_files(
        ".",
        periods=[(*start, period.end) for start, period in zip(starts, session.periods)],
        rooms=[(exam, 100, "Main") for exam in exams],
        exams=enumerate(session.lengths),
        enrollments=[(student, exam) for exam in exams for student in session.takers[exam]],
        extra_time=session.grants.items(),
    )
    code, printed = run(".", "--csv", "--break", str(session.rest))
    assert code in (0, 1)
    papers = csv.reader(printed.splitlines()[1:])
    found = {int(exam): starts.index((date, start)) for _, exam, date, start, *_ in papers}
    return [found.get(exam) for exam in exams]


@cache
def pair_penalty(session, a, b):
    """For two (exam, period) pairs. It's infinite if a student can't sit both."""
    (first, early), (second, late) = sorted([a, b], key=lambda placed: placed[1])
    both = session.takers[first] & session.takers[second]
    days = session.periods[late].day - session.periods[early].day
    gap = days * 1440 + minute(session.periods[late].start) - minute(session.periods[early].start)
    for student in both:
        if session.lengths[first] * (100 + session.grants[student]) > (gap - session.rest) * 100:
            return inf
    apart, in_a_row = {0: (20, 40), 1: (3, 5), 2: (1, 1)}.get(days, (0, 0))
    return len(both) * (in_a_row if late == early + 1 else apart)


def added_penalty(session, chosen, at):
    """What the next exam adds in this period, by the weights of src/penalty.stet."""
    exam = len(chosen)
    if at is None:
        return 0
    _, start, end = session.periods[at]
    if session.lengths[exam] > minute(end) - minute(start):
        return inf
    others = [placed for placed in enumerate(chosen) if placed[1] is not None]
    penalty = sum(pair_penalty(session, (exam, at), other) for other in others)
    for (a, a_at), (b, b_at) in combinations(others, 2):
        first, _, last = sorted([at, a_at, b_at])
        if last == first + 2 and session.periods[first].day == session.periods[last].day:
            penalty += 200 * len(session.takers[exam] & session.takers[a] & session.takers[b])
    return penalty


def can_beat(session, planned, limit, penalty=0, chosen=()):
    """Whether the exams that were placed could have periods with a penalty of less than this."""
    if penalty >= limit or len(chosen) == len(planned):
        return penalty < limit
    choices = [None] if planned[len(chosen)] is None else range(len(session.periods))
    totals = ((penalty + added_penalty(session, chosen, at), at) for at in choices)
    return any(can_beat(session, planned, limit, total, (*chosen, at)) for total, at in totals)


def main(sessions):
    missed = []
    for seed in range(sessions):
        session = draw_session(random.Random(seed))
        planned = plan(session)
        penalty = sum(added_penalty(session, planned[:exam], at) for exam, at in enumerate(planned))
        assert penalty < inf, f"session {seed} breaks a rule"
        if can_beat(session, planned, penalty):
            missed.append(seed)
        pair_penalty.cache_clear()
    print(f"{len(missed)} of {sessions} missed the best spread: {missed}")
    assert len(missed) <= sessions / 200


if __name__ == "__main__":
    main(int(sys.argv[1]) if sys.argv[1:] else 1000)
