"""Checks a printed report against the CSV files."""
import re
from collections import Counter, defaultdict
from datetime import date as Date
from itertools import groupby

from .clock import minute, moment
from .files import rows
from .printed import figure, room_lists, section
from .reasons import Judge


def busy_days(folder, report):
    """Each day with two papers or more, as its row of the table, from the hardest down."""
    starts, papers = defaultdict(list), defaultdict(dict)
    for date, start, _ in sorted(rows(folder, "periods")):
        starts[date].append(start)
    for date, start, _, seats in room_lists(report):
        for student, exam, end in seats:
            papers[student, date][start] = exam, minute(end) - minute(start)

    days = []
    for (student, date), day in sorted(papers.items()):
        runs = groupby(start in day for start in starts[date])
        in_a_row = max(len(list(group)) for is_writing, group in runs if is_writing)
        minutes = sum(minutes for _, minutes in day.values())
        exams = ", ".join(f"{start} {day[start][0]}" for start in sorted(day))
        weekday = f"{Date.fromisoformat(date):%a}"
        if len(day) >= 2:
            days.append((student, f"{weekday} {date}", len(day), in_a_row, minutes, exams))
    return sorted(days, key=lambda day: day[2:5], reverse=True)


def check_figures(folder, report, listed):
    """Works out the summary and the hardest days again, from the room lists."""
    enrollments = rows(folder, "enrollments")
    placed = {exam for *_, seats in room_lists(report) for _, exam, _ in seats}
    days = busy_days(folder, report)
    expected = {
        "Students": len({student for student, _ in enrollments}),
        "Exams placed": len(placed),
        "Exams not placed": len({exam for _, exam in enrollments} - placed),
        "two or more papers": len(days),
        "two or more back to back": sum(day[3] >= 2 for day in days),
        "three or more back to back": sum(day[3] >= 3 for day in days),
    }
    assert {label: figure(report, label) for label in expected} == expected

    hardest = {}
    for day in days:
        hardest.setdefault(day[0], " ".join(map(str, day)).split())
    assert section(report, "STUDENTS WITH THE HARDEST DAYS") == list(hardest.values())[:listed]


def loan_spans(folder, lent):
    """Turns each loan's room, date and start into its room, first minute and end."""
    ends = {(date, start): moment(date, end) for date, start, end in rows(folder, "periods")}
    return [(room, moment(date, start), ends[date, start]) for room, date, start in lent]


def check_report(folder, report, listed=20, rest=30, lent=()):
    rooms = {room: (int(seats), site) for room, seats, site in rows(folder, "rooms")}
    lengths = {exam: int(minutes) for exam, minutes in rows(folder, "exams")}
    grants = {student: int(percent) for student, percent in rows(folder, "extra_time")}
    periods = rows(folder, "periods")
    period_ends = {(date, start): moment(date, end) for date, start, end in periods}
    loans = loan_spans(folder, lent)

    busy, places, parts, seated = defaultdict(list), defaultdict(set), Counter(), []
    for date, start, room, seats in room_lists(report):
        assert len(seats) <= rooms[room][0], f"{room} is overfull"
        assert len({lengths[exam] for _, exam, _ in seats}) == 1, f"{room} mixes lengths"
        last_end = max(end for _, _, end in seats)
        busy[room, date].append((start, last_end))
        for since, until in (loan[1:] for loan in loans if loan[0] == room):
            is_apart = moment(date, last_end) <= since or until <= moment(date, start)
            assert is_apart, f"{room} is used while it's lent"
        for student, exam, end in seats:
            allowed = -(-lengths[exam] * (100 + grants.get(student, 0)) // 100)
            assert minute(end) - minute(start) == allowed, f"{student} has the wrong time"
            ordinary_end = moment(date, start) + lengths[exam]
            assert ordinary_end <= period_ends[date, start], f"{exam} is too long"
            busy[student, date].append((start, end))
            places[exam].add((date, start, rooms[room][1]))
            parts[date, start, exam, room] += 1
            seated.append((student, exam))

    for who, spans in busy.items():
        spans.sort()
        assert all(a[1] <= b[0] for a, b in zip(spans, spans[1:])), f"{who} is double-booked"
    assert all(len(found) == 1 for found in places.values()), "a split exam is scattered"

    printed = re.findall(r"^\w{3} (\S+) (\S+)  \S+ +(\S+) +(\S+) +(\d+)", report, re.M)
    assert {row[:4]: int(row[4]) for row in printed} == parts, "the timetable and lists differ"

    unplaced = dict(re.findall(r"^(\S+) \(.*minutes\)\n((?:  .*\n)+)", report, re.M))
    enrollments = rows(folder, "enrollments")
    assert sorted(seated) == sorted(row for row in enrollments if row[1] not in unplaced)
    assert len(unplaced) == figure(report, "Exams not placed")
    judge = Judge(rooms, lengths, grants, enrollments, room_lists(report), rest, loans)
    for student, papers in judge.papers.items():
        spans = sorted(paper[1:] for paper in papers)
        assert all(a[1] + rest <= b[0] for a, b in zip(spans, spans[1:])), f"{student} has no break"
    for exam, reasons in unplaced.items():
        blocked = re.findall(r"^  \w{3} (\S+) (\S+)\n    \w", reasons, re.M)
        assert blocked == list(period_ends), f"{exam} lacks a blocker"
        by_period = re.findall(r"^  \w{3} (\S+) (\S+)\n((?:    .*\n)+)", reasons, re.M)
        for date, start, lines in by_period:
            expected = judge.reasons(exam, moment(date, start), period_ends[date, start])
            printed = [line.strip() for line in lines.splitlines()]
            problem = f"{exam} at {date} {start}: {printed}, not {expected}"
            assert sorted(printed) == sorted("\n".join(expected).splitlines()), problem
            assert all(reason in "\n".join(printed) for reason in expected), problem
    check_figures(folder, report, listed)
