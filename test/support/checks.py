"""Checks a printed report against the CSV files."""
from collections import Counter, defaultdict
from datetime import date as Date
from itertools import groupby

from .clock import minute, moment
from .printed import figure, room_lists, section, timetable, unplaced
from .reasons import Judge
from .session import Session


def check_report(folder, report, listed=20, rest=30, lent=()):
    """`listed`, `rest` and `lent` are what the run had for --hardest, --break and --lent."""
    session, lists = Session(folder, rest, lent), list(room_lists(report))
    check_rooms(session, lists)
    check_loans(session, lists)
    check_times(session, lists)
    check_students(session, lists)
    check_splits(session, lists)
    check_timetable(lists, report)
    check_everyone_is_seated(session, lists, report)
    check_reasons(session, lists, report)
    days = busy_days(session, lists)
    check_summary(session, lists, days, report)
    check_hardest_days(days, report, listed)


def papers_on(lists):
    """Yields each paper's date, start, room, student, exam and end."""
    return ((*place, *seat) for *place, seats in lists for seat in seats)


def are_apart(spans, gap=0):
    in_order = sorted(spans)
    return all(a[1] + gap <= b[0] for a, b in zip(in_order, in_order[1:]))


def span_of_use(date, start, seats):
    return moment(date, start), max(moment(date, end) for *_, end in seats)


def check_rooms(session, lists):
    uses = defaultdict(list)
    for date, start, room, seats in lists:
        assert len(seats) <= session.rooms[room][0], f"{room} is overfull"
        assert len({session.lengths[exam] for _, exam, _ in seats}) == 1, f"{room} mixes lengths"
        uses[room].append(span_of_use(date, start, seats))
    for room, spans in uses.items():
        assert are_apart(spans), f"{room} is double-booked"


def check_loans(session, lists):
    for date, start, room, seats in lists:
        use = span_of_use(date, start, seats)
        for loan in (loan[1:] for loan in session.loans if loan[0] == room):
            assert are_apart([use, loan]), f"{room} is used while it's lent"


def check_times(session, lists):
    for date, start, _, student, exam, end in papers_on(lists):
        minutes = minute(end) - minute(start)
        assert minutes == session.allowed(exam, student), f"{student} has the wrong time"
        ordinary_end = moment(date, start) + session.lengths[exam]
        assert ordinary_end <= session.ends[date, start], f"{exam} is too long"


def check_students(session, lists):
    papers = defaultdict(list)
    for date, start, _, student, _, end in papers_on(lists):
        papers[student].append((moment(date, start), moment(date, end)))
    for student, spans in papers.items():
        assert are_apart(spans), f"{student} is double-booked"
        assert are_apart(spans, gap=session.rest), f"{student} has no break"


def check_splits(session, lists):
    places = defaultdict(set)
    for date, start, room, _, exam, _ in papers_on(lists):
        places[exam].add((date, start, session.rooms[room][1]))
    assert all(len(found) == 1 for found in places.values()), "a split exam is scattered"


def check_timetable(lists, report):
    parts = Counter((date, start, exam, room) for date, start, room, _, exam, _ in papers_on(lists))
    assert timetable(report) == parts, "the timetable and lists differ"


def check_everyone_is_seated(session, lists, report):
    """Everyone has one seat for each of their exams, unless it's listed as unplaced."""
    left_out = unplaced(report)
    seated = [(student, exam) for *_, student, exam, _ in papers_on(lists)]
    assert sorted(seated) == sorted(row for row in session.enrollments if row[1] not in left_out)
    assert len(left_out) == figure(report, "Exams not placed")


def check_reasons(session, lists, report):
    judge = Judge(session, lists)
    for exam, periods in unplaced(report).items():
        assert [period[:2] for period in periods] == list(session.ends), f"{exam} lacks a blocker"
        for date, start, printed in periods:
            expected = judge.reasons(exam, moment(date, start), session.ends[date, start])
            problem = f"{exam} at {date} {start}: {printed}, not {expected}"
            assert sorted(printed) == sorted("\n".join(expected).splitlines()), problem
            assert all(reason in "\n".join(printed) for reason in expected), problem


def busy_days(session, lists):
    """Each day with two papers or more, as its row of the table, from the hardest down."""
    starts, papers = defaultdict(list), defaultdict(dict)
    for date, start in sorted(session.ends):
        starts[date].append(start)
    for date, start, _, seats in lists:
        for student, exam, end in seats:
            papers[student, date][start] = exam, minute(end) - minute(start)

    days = []
    for (student, date), day in sorted(papers.items()):
        runs = groupby(start in day for start in starts[date])
        in_a_row = max(len(list(group)) for is_writing, group in runs if is_writing)
        minutes = sum(minutes for _, minutes in day.values())
        exams = ", ".join(f"{start} {day[start][0]}" for start in sorted(day))
        weekday = f"{Date.fromisoformat(date):%a}"
        if len(day) >= 2:
            days.append((student, f"{weekday} {date}", len(day), in_a_row, minutes, exams))
    return sorted(days, key=lambda day: day[2:5], reverse=True)


def check_summary(session, lists, days, report):
    placed = {exam for *_, exam, _ in papers_on(lists)}
    expected = {
        "Students": len({student for student, _ in session.enrollments}),
        "Exams placed": len(placed),
        "Exams not placed": len({exam for _, exam in session.enrollments} - placed),
        "two or more papers": len(days),
        "two or more back to back": sum(day[3] >= 2 for day in days),
        "three or more back to back": sum(day[3] >= 3 for day in days),
    }
    assert {label: figure(report, label) for label in expected} == expected


def check_hardest_days(days, report, listed):
    hardest = {}
    for day in days:
        hardest.setdefault(day[0], " ".join(map(str, day)).split())
    assert section(report, "STUDENTS WITH THE HARDEST DAYS") == list(hardest.values())[:listed]
